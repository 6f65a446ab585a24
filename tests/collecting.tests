// Examples of a collection.

import ../handover { Heap, NoRoom, Variable }
import ../support/lists { build_list, length }
import ./list_heap { ListHeap }

test "collecting packs survivors that were scattered over a full heap" {
  var heap = Heap.new(1, 8), lists = List<Variable>()
  for _ in 0..8 {
    _ = build_list(edit heap, 224)
    lists.push(heap.keep(build_list(edit heap, 32)))
  }

  expect heap.pages_free() == 0
  heap.collect()
  expect heap.pages_used() == 1
  for list in lists { expect length(heap, heap.get(list)) == 32 }
}

test "a heap that's full of live objects can be collected" {
  var heap = Heap.new(1, 5)
  large = heap.allocate(1, 5000)
  heap.set_link(large, 0, build_list(edit heap, 3 * 256))
  variable = heap.keep(large)
  heap.collect()
  expect heap.pages_free() == 0
  expect heap.link(heap.get(variable), 0) is some(list) and length(heap, list) == 768
}

test "a variable keeps only the object that it holds now" {
  var heap = Heap.new(1, 8)
  variable = heap.keep(build_list(edit heap, 1000))
  heap.set(variable, build_list(edit heap, 3))
  heap.collect()
  expect heap.pages_used() == 1
  list = heap.release(variable)
  expect length(heap, list) == 3
  heap.collect()
  expect heap.pages_used() == 0
}

// In the next two, a collection would take room away if it packed in the wrong order.

// It has two pages, and keeps a cell on the first.
fn heap_with_cell() -> ListHeap {
  var receiver = ListHeap { heap: Heap.new(2, 2) }
  receiver.add_entries(1)
  receiver
}

test "the room beside a kept cell outlasts a collection, though a full page came after it" {
  var sender = Heap.new(1, 1), receiver = heap_with_cell()
  _ = receiver.heap.keep(sender.send(sender.allocate(0, 4088), edit receiver.heap).message)
  receiver.heap.collect()
  receiver.add_entries(255)
  expect receiver.heap.allocate(1, 4) fails NoRoom { pages_needed: 1, pages_free: 0 }
  expect length(receiver.heap, receiver.newest_entry()) == 256
}

test "a collection doesn't split that room between two pages" {
  var sender = Heap.new(1, 1), receiver = heap_with_cell()
  message = sender.allocate(1, 1988)
  sender.set_link(message, 0, sender.allocate(0, 2088))
  _ = receiver.heap.keep(sender.send(message, edit receiver.heap).message)
  receiver.heap.collect()
  expect receiver.heap.allocate(0, 4072) succeeds
}
