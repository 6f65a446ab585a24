// Examples of the ways that a send can go.

import ../handover { Capacity, Delivery, Heap, NoRoom, Ref }
import ../support/lists { length }
import ./list_heap { ListHeap, ample, scattered_sender }

// Copied, moved and handed over.
fn counts(delivery: Delivery) -> (Int, Int, Int) {
  (delivery.bytes_copied, delivery.bytes_moved, delivery.bytes_handed_over)
}

test "a fresh result changes owner, though a cache entry was made on each of its pages" {
  var sender = ListHeap { heap: Heap.new(1, Capacity(each(ample, 3946))) }
  var receiver = Heap.new(2, ample)
  sender.add_rounds(10_000, cells: 100)
  delivery = sender.heap.send(sender.message(), edit receiver)
  expect counts(delivery) == (160_000, 160_000, 16_000_000)
  expect receiver.pages_used() == 3946 and sender.heap.pages_used() == 40
  expect length(receiver, delivery.message) == 1_000_000
  expect length(sender.heap, sender.newest_entry()) == 10_000
}

test "entries that were moved are still known to be kept at the next send" {
  var sender = ListHeap {}, receiver = Heap.new(2, ample), third = Heap.new(3, ample)
  sender.add_rounds(10_000, cells: 100)
  _ = sender.heap.send(sender.message(), edit receiver)
  delivery = sender.heap.send(sender.newest_entry(), edit third)
  expect counts(delivery) == (160_000, 0, 0)
  expect length(third, delivery.message) == 10_000
  expect length(sender.heap, sender.newest_entry()) == 10_000
}

// The older object has a page to itself. The first entry is moved until its page is half full.
test "an older object's link follows an entry that's moved over and over" {
  var sender = ListHeap {}, receiver = Heap.new(2, ample)
  older = sender.heap.keep(sender.heap.allocate(1, 4084))
  sender.add_entries(1)
  sender.heap.set_link(sender.heap.get(older), 0, sender.newest_entry())
  for round in 1..=60 {
    sender.newest_cell = none
    sender.add_rounds(4, cells: 255)
    expect sender.heap.send(sender.message(), edit receiver).bytes_moved > 0

    var oldest = sender.newest_entry()
    for _ in 0..4 * round {
      oldest = sender.heap.link(oldest, 0) else panic("the entries end early")
    }

    expect sender.heap.link(sender.heap.get(older), 0) == oldest
  }
}

test "a shared object that's moved ends up in both heaps" {
  var sender = ListHeap {}, receiver = Heap.new(2, ample)
  for _ in 0..100 {
    sender.add_entries(1)
    for _ in 0..100 {
      cell = sender.heap.allocate(2, 4)
      sender.heap.set_link(cell, 0, sender.newest_cell)
      sender.heap.set_link(cell, 1, sender.newest_entry())
      sender.newest_cell = cell
    }
  }

  delivery = sender.heap.send(sender.message(), edit receiver)
  expect counts(delivery) == (1600, 1600, 241_600)

  newest = receiver.link(delivery.message, 1) else panic("a cell has an entry")
  var next: Ref? = delivery.message, entry: Ref? = newest
  for _ in 0..100 {
    for _ in 0..100 {
      cell = next else panic("the list ends early")
      expect receiver.link(cell, 1) == entry
      next = receiver.link(cell, 0)
    }

    entry = receiver.link(entry else panic("the entries end early"), 0)
  }

  expect next is none and entry is none
  expect length(receiver, newest) == 100 and length(sender.heap, sender.newest_entry()) == 100

  receiver.data(newest).fill(1)
  expect sender.heap.data(sender.newest_entry()).load_le32(0) == 99
  sender.heap.data(sender.newest_entry()).fill(2)
  expect receiver.data(newest) == [1; 4]
}

test "nothing is moved unless that saves more than 8,192 bytes" {
  (cells, expected) = each((5, (8240, 0, 0)), (6, (48, 48, 8256)))
  var sender = ListHeap {}, receiver = Heap.new(2, ample)
  sender.add_rounds(2, cells: 255)
  sender.add_rounds(1, cells)
  delivery = sender.heap.send(sender.message(), edit receiver)
  expect counts(delivery) == expected
  expect length(receiver, delivery.message) == 510 + cells
  expect length(sender.heap, sender.newest_entry()) == 3
}

test "a page stays if the sender's side is as large as the message's" {
  var sender = ListHeap {}, receiver = Heap.new(2, ample)
  sender.add_rounds(3, cells: 255)
  sender.add_rounds(128, cells: 1)
  sender.add_cells(1)
  sender.add_entries(255)
  delivery = sender.heap.send(sender.message(), edit receiver)
  expect counts(delivery) == (2112, 48, 12_240) and receiver.pages_used() == 4
  expect length(receiver, delivery.message) == 894
  expect length(sender.heap, sender.newest_entry()) == 386
}

// Each of its first 1,000 pages has two cells and an entry, and the last is full of cells.
fn sparse_sender() -> ListHeap {
  var sender = ListHeap {}
  for _ in 0..1000 {
    sender.add_rounds(1, cells: 2)
    sender.add_garbage(4040)
  }

  sender.add_cells(256)
  sender
}

test "nothing is moved unless the receiver has room for the pages" {
  (capacity, used, expected) =
    each((1001, 1001, (16_000, 16_000, 36_096)), (1000, 9, (32_000, 0, 4096)))
  var sender = sparse_sender(), receiver = Heap.new(2, Capacity(capacity))
  delivery = sender.heap.send(sender.message(), edit receiver)
  expect counts(delivery) == expected and receiver.pages_used() == used
  expect length(receiver, delivery.message) == 2256
  expect length(sender.heap, sender.newest_entry()) == 1000
}

test "a send that's refused moves nothing, and the same Ref can be sent again" {
  var sender = sparse_sender(), small = Heap.new(2, 8), receiver = Heap.new(3, 1001)
  entry = sender.newest_entry()
  expect sender.heap.send(sender.message(), edit small) fails NoRoom {
    pages_needed: 9,
    pages_free: 8,
  }

  expect sender.heap.pages_used() == 1001 and small.pages_used() == 0
  expect sender.newest_entry() == entry and length(sender.heap, entry) == 1000

  delivery = sender.heap.send(sender.message(), edit receiver)
  expect counts(delivery) == (16_000, 16_000, 36_096) and receiver.pages_free() == 0
  expect length(receiver, delivery.message) == 2256
}

test "a scattered message is packed for a receiver that has no room for its pages" {
  var sender = scattered_sender(), receiver = Heap.new(2, Capacity(each(999, 100, 4)))
  delivery = sender.heap.send(sender.message(), edit receiver)
  expect counts(delivery) == (16_000, 0, 0)
  expect receiver.pages_used() == 4 and sender.heap.pages_used() == 0
  expect length(receiver, delivery.message) == 1000
}

test "a scattered message's pages change owner if the receiver has room for them" {
  var sender = scattered_sender(), receiver = Heap.new(2, 1000)
  delivery = sender.heap.send(sender.message(), edit receiver)
  expect counts(delivery) == (0, 0, 16_000)
  expect receiver.pages_free() == 0 and length(receiver, delivery.message) == 1000
}

test "a scattered message that's refused asks only for the room of a packed copy" {
  var sender = scattered_sender(), receiver = Heap.new(2, 3)
  expect sender.heap.send(sender.message(), edit receiver) fails NoRoom {
    pages_needed: 4,
    pages_free: 3,
  }

  expect sender.heap.pages_used() == 1000 and receiver.pages_used() == 0
  expect length(sender.heap, sender.message()) == 1000
}

test "a list is copied while any variable holds it, and changes owner once none does" {
  var sender = ListHeap {}, receiver = Heap.new(2, ample)
  sender.add_cells(1000)
  first = sender.heap.keep(sender.message())
  second = sender.heap.keep(sender.message())
  copied = sender.heap.send(sender.heap.release(first), edit receiver)
  expect counts(copied) == (16_000, 0, 0)
  expect sender.heap.pages_used() == 4 and receiver.pages_used() == 4

  handed_over = sender.heap.send(sender.heap.release(second), edit receiver)
  expect counts(handed_over) == (0, 0, 16_000)
  expect sender.heap.pages_used() == 0 and receiver.pages_used() == 8
  expect length(receiver, copied.message) == 1000 and length(receiver, handed_over.message) == 1000
}

test "a large object that links to itself is copied while it's kept, and then changes owner" {
  var sender = Heap.new(1, ample), small = Heap.new(2, 2)
  object = sender.allocate(1, 10_000)
  sender.set_link(object, 0, object)
  variable = sender.keep(object)
  expect sender.send(object, edit small) fails NoRoom { pages_needed: 3, pages_free: 2 }

  var first = Heap.new(3, 3), second = Heap.new(4, 3)
  copied = sender.send(object, edit first)
  expect counts(copied) == (10_016, 0, 0) and first.link(copied.message, 0) == copied.message

  handed_over = sender.send(sender.release(variable), edit second)
  expect counts(handed_over) == (0, 0, 10_016) and sender.pages_used() == 0
  expect second.link(handed_over.message, 0) == handed_over.message
}

test "README.md's example moves nothing" {
  var sender = ListHeap {}, receiver = Heap.new(2, 1000)
  settings = sender.heap.keep(sender.heap.allocate(links: 0, bytes: 8))
  sender.newest_cell = sender.heap.get(settings)
  sender.add_cells(100_000)
  expect counts(sender.heap.send(sender.message(), edit receiver)) == (4096, 0, 1_595_920)
}
