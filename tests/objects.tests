// Examples of making objects, and of reading and writing them.

import ../handover { Heap, NoRoom }

test "an object starts empty, and keeps the links and data that it's given" {
  var heap = Heap.new(1, 8)
  first = heap.allocate(links: 3, bytes: 5)
  large = heap.allocate(links: 2000, bytes: 5000)
  expect heap.link_count(first) == 3 and heap.link(first, 2) is none
  expect heap.data(first) == [0; 5] and heap.data(large).size == 5000

  heap.set_link(first, 0, first)
  heap.set_link(first, 1, large)
  heap.set_link(large, 1999, first)
  heap.data(first).copy_from("hello")
  expect heap.link(first, 0) == first and heap.link(first, 1) == large
  expect heap.link(large, 1999) == first and heap.data(first) == "hello"

  heap.set_link(first, 1, none)
  expect heap.link(first, 1) is none
}

test "a heap fills to its last word, and then refuses" {
  var heap = Heap.new(1, 1)
  for _ in 0..512 { _ = heap.allocate(0, 0) }
  expect heap.pages_used() == 1 and heap.pages_free() == 0
  expect heap.allocate(0, 0) fails NoRoom { pages_needed: 1, pages_free: 0 }
}

test "the largest object is refused before any memory is taken for it" {
  var heap = Heap.new(1, 100)
  expect heap.allocate(0xffff_ffff, 0xffff_ffff) fails NoRoom { pages_needed: 5_242_881, .. }
}
