// Examples of a collection that could take room away, if it packed in the wrong order.

import ../handover { Heap, NoRoom }
import ../support/lists { length }
import ./list_heap { ListHeap }

// It has two pages, and keeps a cell on the first.
fn heap_with_cell() -> ListHeap {
  var receiver = ListHeap { heap: Heap.new(2, 2) }
  receiver.add_entries(1)
  receiver
}

test "the room beside a kept cell outlasts a collection, though a full page came after it" {
  var sender = Heap.new(1, 1), receiver = heap_with_cell()
  _ = receiver.heap.keep(sender.send(sender.allocate(0, 4088), edit receiver.heap).message)
  receiver.heap.collect()
  receiver.add_entries(255)
  expect receiver.heap.allocate(1, 4) fails NoRoom { pages_needed: 1, pages_free: 0 }
  expect length(receiver.heap, receiver.newest_entry()) == 256
}

test "a collection doesn't split that room between two pages" {
  var sender = Heap.new(1, 1), receiver = heap_with_cell()
  message = sender.allocate(1, 1988)
  sender.set_link(message, 0, sender.allocate(0, 2088))
  _ = receiver.heap.keep(sender.send(message, edit receiver.heap).message)
  receiver.heap.collect()
  expect receiver.heap.allocate(0, 4072) succeeds
}
