import sim
import tasks

test "an object starts empty, and keeps the links and data that it's given" {
  var heap = Heap.new(1, 8)
  first = heap.allocate(links: 3, bytes: 5)
  large = heap.allocate(links: 2000, bytes: 5000)
  expect heap.link_count(first) == 3 and heap.link(first, 2) is none
  expect heap.data(first) == [0; 5] and heap.data(large).size == 5000

  heap.set_link(first, 0, first)
  heap.set_link(first, 1, large)
  heap.set_link(large, 1999, first)
  heap.data(first).copy_from("hello")
  expect heap.link(first, 0) == first and heap.link(first, 1) == large
  expect heap.link(large, 1999) == first and heap.data(first) == "hello"

  heap.set_link(first, 1, none)
  expect heap.link(first, 1) is none
}

test "a heap fills to its last word, and then refuses" {
  var heap = Heap.new(1, 1)
  for _ in 0..512 { _ = heap.allocate(0, 0) }
  expect heap.pages_used() == 1 and heap.pages_free() == 0
  expect heap.allocate(0, 0) fails NoRoom { pages_needed: 1, pages_free: 0 }
}

test "the largest object is refused before any memory is taken for it" {
  var heap = Heap.new(1, 100)
  expect heap.allocate(0xffff_ffff, 0xffff_ffff) fails NoRoom { pages_needed: 5_242_881, .. }
}

// Runs `misuse` on two new heaps, and says whether it panicked.
fn panics(misuse: concurrent fn(edit Heap, edit Heap) fails NoRoom) -> Bool {
  sim.allow_panics(1)
  tasks.isolated(() => {
    var mine = Heap.new(1, 4), yours = Heap.new(2, 4)
    misuse(edit mine, edit yours)
  }) catch tasks.StopReport(_) {
    return true
  }

  false
}

test "a link can't be made to another heap's object" {
  expect not panics((mine, _) => mine.set_link(mine.allocate(1, 0), 0, mine.allocate(1, 0)))
  expect panics((mine, yours) => mine.set_link(mine.allocate(1, 0), 0, yours.allocate(1, 0)))
}

test "a link's index can't reach into the object's header or data" {
  index = each(-1, 1)
  expect panics((mine, _) => mine.set_link(mine.allocate(1, 8), index, none))
}
