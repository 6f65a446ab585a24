// Examples of a heap that's asked to make room for a parcel.

import ../handover { Capacity, Heap, NoRoom, Parcel, Receipt }
import ../support/lists { length }
import ./list_heap { ListHeap, scattered_sender }

// Copied, handed over, and whether the heap collected.
fn outcome(receipt: Receipt) -> (Int, Int, Bool) {
  (receipt.bytes_copied, receipt.bytes_handed_over, receipt.has_collected)
}

fn parcel_of(cells: Int) -> Parcel {
  var poster = ListHeap {}
  poster.add_cells(cells)
  poster.heap.post([poster.message()])
}

fn new_receiver(capacity: Capacity) -> ListHeap { ListHeap { heap: Heap.new(2, capacity) } }

test "a heap that's full of garbage collects, where an ordinary receipt refuses" {
  var receiver = new_receiver(10), parcel = parcel_of(1000)
  receiver.add_cells(2560)
  expect receiver.heap.receive(edit parcel) fails NoRoom { pages_needed: 4, pages_free: 0 }

  receipt = receiver.heap.receive_making_room(edit parcel)
  expect outcome(receipt) == (0, 16_000, true) and receiver.heap.pages_used() == 4
  expect not receiver.heap.has(receiver.message()) and parcel.pages_used() == 0
  expect length(receiver.heap, receipt.messages[0]) == 1000
}

test "a heap collects only if it has no room even for a packed copy" {
  (cells, used, expected) = each(
    (1536, 10, (0, 16_000, false)),
    (1560, 10, (16_000, 0, false)),
    (1561, 4, (0, 16_000, true)),
  )
  var receiver = new_receiver(10), parcel = parcel_of(1000)
  receiver.add_cells(cells)
  receipt = receiver.heap.receive_making_room(edit parcel)
  expect outcome(receipt) == expected and receiver.heap.pages_used() == used
  expect length(receiver.heap, receipt.messages[0]) == 1000
  expect receiver.heap.has(receiver.message()) == (not receipt.has_collected)
  if not receipt.has_collected { expect length(receiver.heap, receiver.message()) == cells }
}

test "packing what's kept makes room, and isn't counted as copying" {
  var receiver = new_receiver(10), parcel = parcel_of(1280)
  for _ in 0..1280 {
    receiver.add_entries(1)
    receiver.add_cells(1)
  }

  receipt = receiver.heap.receive_making_room(edit parcel)
  expect outcome(receipt) == (0, 20_480, true) and receiver.heap.pages_used() == 10
  expect length(receiver.heap, receiver.newest_entry()) == 1280
  expect length(receiver.heap, receipt.messages[0]) == 1280
}

test "a collection may make room for just a packed copy" {
  var poster = scattered_sender(), receiver = new_receiver(4)
  var parcel = poster.heap.post([poster.message()])
  receiver.add_entries(24)
  receiver.add_cells(1000)
  receipt = receiver.heap.receive_making_room(edit parcel)
  expect outcome(receipt) == (16_000, 0, true) and receiver.heap.pages_used() == 4
  expect length(receiver.heap, receiver.newest_entry()) == 24
  expect length(receiver.heap, receipt.messages[0]) == 1000
}

test "an empty parcel needs no room, and a collection can make room without freeing a page" {
  var poster = Heap.new(1, 1), receiver = new_receiver(1)
  var empty = poster.post([]), note = parcel_of(1)
  receiver.add_entries(1)
  receiver.add_cells(255)
  nothing = receiver.heap.receive_making_room(edit empty)
  expect outcome(nothing) == (0, 0, false) and nothing.messages.is_empty()

  receipt = receiver.heap.receive_making_room(edit note)
  expect outcome(receipt) == (16, 0, true) and receiver.heap.pages_used() == 1
  expect length(receiver.heap, receipt.messages[0]) == 1
}

test "a coordinator that keeps only its latest result collects whenever it's full" {
  var heap = Heap.new(2, 12), first = parcel_of(1000), collected_for = List<Int>()
  first_receipt = heap.receive_making_room(edit first)
  expect outcome(first_receipt) == (0, 16_000, false)
  latest = heap.keep(first_receipt.messages[0])
  for number in 2..=100 {
    var parcel = parcel_of(1000)
    receipt = heap.receive_making_room(edit parcel)
    expect receipt.bytes_copied == 0 and receipt.bytes_handed_over == 16_000
    if receipt.has_collected { collected_for.push(number) }
    heap.set(latest, receipt.messages[0])
  }

  expect collected_for == List.filled_by(49, index => 4 + 2 * index) and heap.pages_used() == 8
  expect length(heap, heap.get(latest)) == 1000
}

// With one entry fewer, this is the heap that had room for just a packed copy.
test "a heap doesn't collect for a parcel that wouldn't fit even then" {
  var receiver = new_receiver(4), parcel = parcel_of(1000)
  receiver.add_entries(25)
  receiver.add_cells(999)
  entry = receiver.newest_entry()
  expect receiver.heap.receive_making_room(edit parcel) fails NoRoom {
    pages_needed: 4,
    pages_free: 0,
  }

  expect receiver.heap.pages_used() == 4 and parcel.pages_used() == 4
  expect length(receiver.heap, entry) == 25 and length(receiver.heap, receiver.message()) == 999

  // The refusal doesn't hide a later change to what's kept.
  receiver.heap.set_link(entry, 0, none)
  receipt = receiver.heap.receive_making_room(edit parcel)
  expect outcome(receipt) == (16_000, 0, true)
    and length(receiver.heap, receipt.messages[0]) == 1000
}

// Each kept object takes just over half a page, so their sizes alone would suggest there's room.
test "room that a collection would leave between objects is no use to a parcel" {
  var heap = Heap.new(2, 4), parcel = parcel_of(256)
  objects = List.filled_by(4, _ => heap.allocate(0, 2048))
  for object in objects { _ = heap.keep(object) }
  expect heap.receive_making_room(edit parcel) fails NoRoom { pages_needed: 1, pages_free: 0 }
  expect objects.all(object => heap.has(object))
}
