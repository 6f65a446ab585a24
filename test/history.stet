// Checks that no call is slowed by what a heap used to hold. For each way of having been large, it
// times each kind of work beside a heap that never was.

import ../bench/shapes { Shape }
import ../handover { Heap, Parcel, Ref, page_size }
import ../support/lists { build_list, whole_page }

const capacity = 1 << 19

// The two heaps should take the same time, so this only has to allow for noise.
const allowed_ratio = 3

type Past = variables | traced_variables | pages | kept_data | received_data | moved_data

// Makes the heap large, and then small again, so that it holds just one object in one variable.
fn Past.live_through(self, edit heap: Heap) {
  var peer = Heap.new(0, capacity)
  match self {
    :variables | :traced_variables => {
      variables = List.filled_by(200_000, _ => heap.keep(heap.allocate(0, 8)))
      if self is :traced_variables { _ = heap.send(heap.allocate(0, 8), edit peer) }
      keep_one(edit heap)
      for variable in take variables { heap.release(variable) }
      heap.collect()
    }
    :pages => {
      keep_one(edit heap)
      for _ in 0..1 << 18 { _ = whole_page(edit heap) }

      // The last page goes by itself, so that its number is the next to be used.
      last = heap.keep(whole_page(edit heap))
      _ = heap.send(heap.get(last), edit peer)
      _ = heap.send(heap.release(last), edit peer)
    }
    :kept_data => {
      keep_one(edit heap)
      tree = heap.keep(Shape.tree.build(edit heap, 1_000_000))
      _ = heap.send(heap.get(tree), edit peer)
      _ = heap.send(heap.release(tree), edit peer)
    }
    :received_data => {
      keep_one(edit heap)
      delivery = peer.send(build_list(edit peer, 1_000_000), edit heap)
      _ = heap.send(delivery.message, edit peer)
    }
    :moved_data => {
      keep_one(edit heap)
      send_and_move(edit heap, edit peer, pages: 50_000)
    }
  }
}

fn keep_one(edit heap: Heap) { _ = heap.keep(whole_page(edit heap)) }

// Sends a list whose pages each have an entry that has to be moved, and then drops the entries.
fn send_and_move(edit heap: Heap, edit peer: Heap, pages: Int) {
  var cell = whole_page(edit heap), entry = whole_page(edit heap)
  for _ in 0..pages {
    (next_cell, next_entry) = (heap.allocate(1, page_size - 28), heap.allocate(1, 4))
    heap.set_link(next_cell, 0, cell)
    heap.set_link(next_entry, 0, entry)
    (cell, entry) = (next_cell, next_entry)
  }

  entries = heap.keep(entry)
  if heap.send(cell, edit peer).bytes_moved != 16 * pages { panic("the entries weren't moved") }
  _ = heap.send(heap.release(entries), edit peer)
}

// Collecting comes last, since it would hide some of a heap's past from the others.
type Work =
  | send
  | send_and_release
  | send_and_move
  | packed_send
  | refused_send
  | receive
  | post
  | receive_parcel
  | refused_parcel
  | collect

fn Work.run(self, edit heap: Heap, edit peer: Heap, edit oversized: Parcel) {
  match self {
    :send => _ = heap.send(heap.allocate(0, 8), edit peer)
    :send_and_release => {
      variable = heap.keep(heap.allocate(0, 8))
      _ = heap.send(heap.get(variable), edit peer)
      _ = heap.send(heap.release(variable), edit peer)
    }
    :send_and_move => send_and_move(edit heap, edit peer, pages: 3)
    :packed_send => {
      var small = Heap.new(3, 1)
      (message, _, other) =
        (heap.allocate(1, 0), heap.allocate(0, page_size - 24), heap.allocate(0, 0))
      heap.set_link(message, 0, other)
      if heap.send(message, edit small).bytes_copied != 24 { panic("the message wasn't packed") }
    }
    :refused_send => {
      var full = Heap.new(3, 0)
      message = heap.allocate(0, 8)
      _ = heap.send(message, edit full) catch _ { heap.send(message, edit peer) }
    }
    :receive => _ = heap.send(peer.send(peer.allocate(0, 8), edit heap).message, edit peer)
    :post => _ = heap.post([heap.allocate(0, 8)])
    :receive_parcel => {
      var parcel = peer.post([whole_page(edit peer), whole_page(edit peer)])
      _ = heap.receive(edit parcel)
      _ = heap.post([])
    }
    :refused_parcel => {
      _ = heap.receive_making_room(edit oversized) catch _ { return }
      panic("the parcel wasn't refused")
    }
    :collect => heap.collect()
  }
}

fn Work.time(self, edit heap: Heap, edit oversized: Parcel) -> Duration {
  var peer = Heap.new(0, capacity)
  start = Clock.monotonic()
  for _ in 0..20 { @run(edit heap, edit peer, edit oversized) }
  Clock.monotonic() - start
}

// Its one object takes all of a heap's capacity, so no heap that keeps anything can make room for
// it.
fn oversized_parcel() -> Parcel {
  var poster = Heap.new(4, capacity)
  poster.post([poster.allocate(0, capacity * page_size - 8)])
}

fn main() -> u8 {
  var is_slowed = false, oversized = oversized_parcel()
  for past in Past.all {
    var fresh = Heap.new(1, capacity), veteran = Heap.new(2, capacity)
    keep_one(edit fresh)
    past.live_through(edit veteran)
    for work in Work.all {
      // The best of many short turns is much the same however busy the machine is.
      var expected = 1h, actual = 1h
      for _ in 0..200 {
        expected = min(expected, work.time(edit fresh, edit oversized))
        actual = min(actual, work.time(edit veteran, edit oversized))
      }

      if actual > expected * allowed_ratio {
        Log.line("after {past.name}, {work.name} takes {actual} and not {expected}")
        is_slowed = true
      }
    }
  }

  u8(is_slowed)
}
