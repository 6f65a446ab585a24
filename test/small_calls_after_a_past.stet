// Checks that a heap's past adds nothing to the cost of a tiny call, as it would if the call went
// through a table of all that the heap once held. It times each kind beside a new heap.

import ../handover { Heap, Parcel, page_size }
import ../support/lists { whole_page }
import ../support/past { Past, capacity, keep_settings, send_and_move }

// The two heaps should take the same time, so this only has to allow for noise.
const allowed_ratio = 3

// Collecting comes last, since it would hide some of a heap's past from the others.
type Work =
  | send
  | send_and_release
  | send_and_move
  | packed_send
  | refused_send
  | receive
  | post
  | receive_parcel
  | refused_parcel
  | collect

fn Work.run(self, edit heap: Heap, edit peer: Heap, edit oversized: Parcel) {
  match self {
    :send => _ = heap.send(heap.allocate(0, 8), edit peer)
    :send_and_release => {
      variable = heap.keep(heap.allocate(0, 8))
      _ = heap.send(heap.get(variable), edit peer)
      _ = heap.send(heap.release(variable), edit peer)
    }
    :send_and_move => send_and_move(edit heap, edit peer, pages: 3)
    :packed_send => {
      var small = Heap.new(3, 1)
      (message, _, other) =
        (heap.allocate(1, 0), heap.allocate(0, page_size - 24), heap.allocate(0, 0))
      heap.set_link(message, 0, other)
      if heap.send(message, edit small).bytes_copied != 24 { panic("the message wasn't packed") }
    }
    :refused_send => {
      var full = Heap.new(3, 0)
      message = heap.allocate(0, 8)
      _ = heap.send(message, edit full) catch _ { heap.send(message, edit peer) }
    }
    :receive => _ = heap.send(peer.send(peer.allocate(0, 8), edit heap).message, edit peer)
    :post => _ = heap.post([heap.allocate(0, 8)])
    :receive_parcel => {
      var parcel = peer.post([whole_page(edit peer), whole_page(edit peer)])
      _ = heap.receive(edit parcel)
      _ = heap.post([])
    }
    :refused_parcel => {
      _ = heap.receive_making_room(edit oversized) catch _ { return }
      panic("the parcel wasn't refused")
    }
    :collect => heap.collect()
  }
}

fn Work.time(self, edit heap: Heap, edit oversized: Parcel) -> Duration {
  var peer = Heap.new(0, capacity)
  start = Clock.monotonic()
  for _ in 0..20 { @run(edit heap, edit peer, edit oversized) }
  Clock.monotonic() - start
}

// Its one object takes all of a heap's capacity, so no heap that keeps anything can make room for
// it.
fn oversized_parcel() -> Parcel {
  var poster = Heap.new(4, capacity)
  poster.post([poster.allocate(0, capacity * page_size - 8)])
}

fn main() -> u8 {
  var is_slowed = false, oversized = oversized_parcel()
  for past in Past.all {
    var fresh = Heap.new(1, capacity), veteran = past.heap(has_settings: true)
    keep_settings(edit fresh)
    for work in Work.all {
      // The best of many short turns is much the same however busy the machine is.
      var expected = 1h, actual = 1h
      for _ in 0..200 {
        expected = min(expected, work.time(edit fresh, edit oversized))
        actual = min(actual, work.time(edit veteran, edit oversized))
      }

      if actual > expected * allowed_ratio {
        Log.line("after {past.name}, {work.name} takes {actual} and not {expected}")
        is_slowed = true
      }
    }
  }

  u8(is_slowed)
}
