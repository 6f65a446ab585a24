// Examples of the ways that a send can go. A cell is part of the message, and an entry is part of
// what the sender keeps. Each has a number, and links to the previous one of its own kind.

import ../handover { Capacity, Count, Heap, NoRoom, Ref, Variable }

const ample = 10_000

type Sender { heap: Heap = Heap.new(1, ample), newest_cell: Ref? = none, cache: Variable? = none }

fn add_to_list(edit heap: Heap, previous: Ref?) -> Ref {
  object = heap.allocate(1, 4)
  number = if previous is some(other) { heap.data(other).load_le32(0) + 1 } else { 0 }
  heap.data(object).store_le32(0, number)
  heap.set_link(object, 0, previous)
  object
}

// Expects the numbers to count down to 0, and returns how many there are.
fn length(heap: Heap, head: Ref) -> Int {
  count = Int(heap.data(head).load_le32(0)) + 1
  var next: Ref? = head
  for number in reverse 0..count {
    object = next else panic("the list ends early")
    expect heap.data(object).load_le32(0) == number
    next = heap.link(object, 0)
  }

  expect next is none
  count
}

fn Sender.add_cells(edit self, count: Int) {
  for _ in 0..count { @newest_cell = add_to_list(edit @heap, @newest_cell) }
}

// One variable holds the newest entry.
fn Sender.add_entries(edit self, count: Int) {
  for _ in 0..count {
    if @cache is some(variable) {
      @heap.set(variable, add_to_list(edit @heap, @heap.get(variable)))
    } else {
      @cache = @heap.keep(add_to_list(edit @heap, none))
    }
  }
}

// Makes some cells and then an entry, over and over.
fn Sender.add_rounds(edit self, rounds: Int, cells: Int) {
  for _ in 0..rounds {
    @add_cells(cells)
    @add_entries(1)
  }
}

fn Sender.add_garbage(edit self, bytes: Count) { _ = @heap.allocate(0, bytes) }

fn Sender.message(self) -> Ref { @newest_cell else panic("there's a cell") }

fn Sender.newest_entry(self) -> Ref { @heap.get(@cache else panic("there's an entry")) }

test "a fresh result changes owner, though a cache entry was made on each of its pages" {
  var sender = Sender { heap: Heap.new(1, Capacity(each(ample, 3946))) }
  var receiver = Heap.new(2, ample)
  sender.add_rounds(10_000, cells: 100)
  delivery = sender.heap.send(sender.message(), edit receiver)
  expect delivery.bytes_copied == 160_000 and delivery.bytes_handed_over == 16_000_000
  expect receiver.pages_used() == 3946 and sender.heap.pages_used() == 40
  expect length(receiver, delivery.message) == 1_000_000
  expect length(sender.heap, sender.newest_entry()) == 10_000
}

// Each of its 1,000 pages has one cell.
fn scattered_sender() -> Sender {
  var sender = Sender {}
  for _ in 0..1000 {
    sender.add_cells(1)
    sender.add_garbage(4072)
  }

  sender
}

test "a scattered message is packed for a receiver that has no room for its pages" {
  var sender = scattered_sender(), receiver = Heap.new(2, Capacity(each(999, 100, 4)))
  delivery = sender.heap.send(sender.message(), edit receiver)
  expect delivery.bytes_copied == 16_000 and delivery.bytes_handed_over == 0
  expect receiver.pages_used() == 4 and sender.heap.pages_used() == 0
  expect length(receiver, delivery.message) == 1000
}

test "a scattered message's pages change owner if the receiver has room for them" {
  var sender = scattered_sender(), receiver = Heap.new(2, 1000)
  delivery = sender.heap.send(sender.message(), edit receiver)
  expect delivery.bytes_copied == 0 and delivery.bytes_handed_over == 16_000
  expect receiver.pages_free() == 0 and length(receiver, delivery.message) == 1000
}

test "a scattered message that's refused asks only for the room of a packed copy" {
  var sender = scattered_sender(), receiver = Heap.new(2, 3)
  expect sender.heap.send(sender.message(), edit receiver) fails NoRoom {
    pages_needed: 4,
    pages_free: 3,
  }

  expect sender.heap.pages_used() == 1000 and receiver.pages_used() == 0
  expect length(sender.heap, sender.message()) == 1000
}
