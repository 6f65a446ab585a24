// Examples of posting a parcel and receiving it.

import ../handover { Heap, Parcel }
import ./lists { Sender, length, scattered_sender }

// Copied, moved and handed over.
fn counts(parcel: Parcel) -> (Int, Int, Int) {
  (parcel.bytes_copied, parcel.bytes_moved, parcel.bytes_handed_over)
}

test "a post has the counts of a send, and the parcel has the pages that its receiver would" {
  var poster = Sender {}
  settings = poster.heap.keep(poster.heap.allocate(links: 0, bytes: 8))
  poster.newest_cell = poster.heap.get(settings)
  poster.add_cells(100_000)
  parcel = poster.heap.post([poster.message()])
  expect counts(parcel) == (4096, 0, 1_595_920) and parcel.ref_count == 1
  expect parcel.pages_used() == 391 and poster.heap.pages_used() == 1
}

test "a full heap can post, and moves its entries off the pages" {
  var poster = Sender { heap: Heap.new(1, 3946) }
  poster.add_rounds(10_000, cells: 100)
  parcel = poster.heap.post([poster.message()])
  expect counts(parcel) == (160_000, 160_000, 16_000_000)
  expect parcel.pages_used() == 3946 and poster.heap.pages_used() == 40
  expect length(poster.heap, poster.newest_entry()) == 10_000
}

test "a post never packs a scattered message" {
  var poster = scattered_sender()
  parcel = poster.heap.post([poster.message()])
  expect counts(parcel) == (0, 0, 16_000) and parcel.pages_used() == 1000
}

test "an empty post frees the poster's garbage, and its Refs expire" {
  var poster = Heap.new(1, 1)
  cell = poster.allocate(1, 4)
  parcel = poster.post([])
  expect counts(parcel) == (0, 0, 0) and parcel.ref_count == 0 and not poster.has(cell)
  expect poster.pages_used() == 0 and parcel.pages_used() == 0
}
