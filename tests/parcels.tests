// Examples of posting a parcel and receiving it.

import ../handover { Capacity, Heap, NoRoom, Parcel, Receipt }
import ./lists { Sender, add_to_list, ample, length, scattered_sender }

// Copied, moved and handed over.
fn counts(parcel: Parcel) -> (Int, Int, Int) {
  (parcel.bytes_copied, parcel.bytes_moved, parcel.bytes_handed_over)
}

// Copied and handed over.
fn taken(receipt: Receipt) -> (Int, Int) { (receipt.bytes_copied, receipt.bytes_handed_over) }

test "a post has the counts of a send, and the parcel has the pages that its receiver would" {
  var poster = Sender {}
  settings = poster.heap.keep(poster.heap.allocate(links: 0, bytes: 8))
  poster.newest_cell = poster.heap.get(settings)
  poster.add_cells(100_000)
  parcel = poster.heap.post([poster.message()])
  expect counts(parcel) == (4096, 0, 1_595_920) and parcel.ref_count == 1
  expect parcel.pages_used() == 391 and poster.heap.pages_used() == 1
}

test "a full heap can post, and take back a parcel that another has refused" {
  var poster = Sender { heap: Heap.new(1, 3946) }
  poster.add_rounds(10_000, cells: 100)
  var parcel = poster.heap.post([poster.message()])
  expect counts(parcel) == (160_000, 160_000, 16_000_000)
  expect parcel.pages_used() == 3946 and poster.heap.pages_used() == 40

  var small = Heap.new(2, 3906)
  expect small.receive(edit parcel) fails NoRoom { pages_needed: 3907, pages_free: 3906 }
  expect small.pages_used() == 0 and parcel.pages_used() == 3946

  receipt = poster.heap.receive(edit parcel)
  expect taken(receipt) == (16_000_000, 0) and poster.heap.pages_free() == 0
  expect length(poster.heap, receipt.messages[0]) == 1_000_000
  expect length(poster.heap, poster.newest_entry()) == 10_000
}

test "a scattered parcel is packed for a heap that has no room for its pages" {
  var poster = scattered_sender(), small = Heap.new(2, 3)
  var parcel = poster.heap.post([poster.message()])
  expect counts(parcel) == (0, 0, 16_000) and parcel.pages_used() == 1000
  expect small.receive(edit parcel) fails NoRoom { pages_needed: 4, pages_free: 3 }

  var receiver = Heap.new(3, Capacity(each(4, 999)))
  receipt = receiver.receive(edit parcel)
  expect taken(receipt) == (16_000, 0) and receiver.pages_used() == 4
  expect length(receiver, receipt.messages[0]) == 1000
  expect parcel.pages_used() == 0 and counts(parcel) == (0, 0, 16_000) and parcel.ref_count == 1
}

test "an empty post frees the poster's garbage, and its Refs expire" {
  var poster = Heap.new(1, 1)
  cell = poster.allocate(1, 4)
  var parcel = poster.post([])
  expect counts(parcel) == (0, 0, 0) and parcel.ref_count == 0 and not poster.has(cell)
  expect poster.pages_used() == 0 and parcel.pages_used() == 0

  var receiver = Heap.new(2, 0)
  receipt = receiver.receive(edit parcel)
  expect taken(receipt) == (0, 0) and receipt.messages.is_empty()
}

test "an object that's posted twice, or that several messages reach, arrives once" {
  var poster = Heap.new(1, ample), receiver = Heap.new(2, ample)
  a = add_to_list(edit poster, none)
  (b, c) = (add_to_list(edit poster, a), add_to_list(edit poster, a))
  var parcel = poster.post([b, c, b])
  expect counts(parcel) == (0, 0, 48) and parcel.ref_count == 3 and parcel.pages_used() == 1

  receipt = receiver.receive(edit parcel)
  [first, second, third] = receipt.messages else panic("three were posted")
  expect taken(receipt) == (48, 0) and first == third and first != second
  expect length(receiver, first) == 2 and receiver.link(first, 0) == receiver.link(second, 0)
}

test "small notes don't take a page each, and can be received in any order" {
  var poster = Heap.new(1, ample), receiver = Heap.new(2, 4)
  var parcels = List.filled_by(1000, number => {
    cell = poster.allocate(1, 4)
    poster.data(cell).store_le32(0, u32(number))
    poster.post([cell])
  })

  var notes = List<handover.Ref>()
  for number in reverse 0..1000 { notes += receiver.receive(edit parcels[number]).messages }
  expect notes.reversed().map(note => Int(receiver.data(note).load_le32(0)))
    == List.filled_by(1000, number => number)
}
