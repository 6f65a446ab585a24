// The ways that a heap can have been large, and then have given it all up. None may leave it slower
// than a new heap, which two scripts in test/ check: one for small calls, and one for large ones.

import random
import ../bench/shapes { Shape }
import ../handover { Heap, Ref, Variable, page_size }
import ./lists { build_list, whole_page }

pub const capacity = 1 << 19

pub type Past =
  | variables
  | traced_variables
  | pages
  | kept_data
  | received_data
  | moved_data
  | passed_on_gaps
  | posted_list
  | every_second_page
  | random_batches

// Returns a heap that has had this past. It holds nothing, or else just a page of settings.
pub fn Past.heap(self, has_settings: Bool) -> Heap {
  var heap = Heap.new(2, capacity), peer = Heap.new(0, capacity)
  if has_settings and self is not (:variables | :traced_variables) { keep_settings(edit heap) }
  match self {
    :variables | :traced_variables => {
      variables = List.filled_by(200_000, _ => heap.keep(heap.allocate(0, 8)))
      if self is :traced_variables { _ = heap.send(heap.allocate(0, 8), edit peer) }

      // Here the settings come last, so that theirs is the highest slot.
      if has_settings { keep_settings(edit heap) }
      for variable in take variables { heap.release(variable) }
      heap.collect()
    }
    :pages => {
      for _ in 0..1 << 18 { _ = whole_page(edit heap) }

      // The last page goes by itself, so that its number is the next to be used.
      last = heap.keep(whole_page(edit heap))
      _ = heap.send(heap.get(last), edit peer)
      _ = heap.send(heap.release(last), edit peer)
    }
    :kept_data => {
      tree = heap.keep(Shape.tree.build(edit heap, 1_000_000))
      _ = heap.send(heap.get(tree), edit peer)
      _ = heap.send(heap.release(tree), edit peer)
    }
    :received_data => {
      delivery = peer.send(build_list(edit peer, 1_000_000), edit heap)
      _ = heap.send(delivery.message, edit peer)
    }
    :moved_data => send_and_move(edit heap, edit peer, pages: 50_000)
    :passed_on_gaps => {
      var parcel = peer.post([build_list_in_parts(edit peer, 100, cells: 10_000)])
      _ = heap.post(heap.receive(edit parcel).messages)
    }
    :posted_list => _ = heap.post([build_list(edit heap, 1_000_000)])
    :every_second_page => {
      var others = List<Ref>(), kept = List<Variable>()
      for _ in 0..50_000 {
        kept.push(heap.keep(whole_page(edit heap)))
        others.push(whole_page(edit heap))
      }

      _ = heap.post(others)
      release_and_post(edit heap, kept)
    }
    :random_batches => {
      var kept = List.filled_by(20_000, _ => heap.keep(whole_page(edit heap))), rng = random.new(1)
      rng.shuffle(edit kept)
      for _ in 0..20 {
        release_and_post(edit heap, kept.split_off(kept.size - 1000))
      }
    }
  }

  heap
}

pub fn keep_settings(edit heap: Heap) { _ = heap.keep(whole_page(edit heap)) }

fn release_and_post(edit heap: Heap, take variables: List<Variable>) {
  var objects = List<Ref>()
  for variable in take variables { objects.push(heap.release(variable)) }
  _ = heap.post(objects)
}

// Sends a list whose pages each have an entry that has to be moved, and then drops the entries.
pub fn send_and_move(edit heap: Heap, edit peer: Heap, pages: Int) {
  var cell = whole_page(edit heap), entry = whole_page(edit heap)
  for _ in 0..pages {
    (next_cell, next_entry) = (heap.allocate(1, page_size - 28), heap.allocate(1, 4))
    heap.set_link(next_cell, 0, cell)
    heap.set_link(next_entry, 0, entry)
    (cell, entry) = (next_cell, next_entry)
  }

  entries = heap.keep(entry)
  if heap.send(cell, edit peer).bytes_moved != 16 * pages { panic("the entries weren't moved") }
  _ = heap.send(heap.release(entries), edit peer)
}

// Builds a list in parts of this many cells, with a buffer that nothing refers to between them.
pub fn build_list_in_parts(edit heap: Heap, parts: Int, cells: Int) -> Ref {
  var list = build_list(edit heap, cells)
  for _ in 1..parts {
    _ = heap.allocate(0, 5000)
    list = build_list(edit heap, cells, list)
  }

  list
}
