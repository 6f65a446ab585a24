// Examples of posting a parcel and receiving it.

import queue
import tasks
import ../handover { Capacity, Count, Heap, NoRoom, Parcel, Receipt, Ref, page_size }
import ../support/lists { add_cell, build_list, length }
import ./list_heap { ListHeap, ample, scattered_sender }

// Copied, moved and handed over.
fn counts(parcel: Parcel) -> (Int, Int, Int) {
  (parcel.bytes_copied, parcel.bytes_moved, parcel.bytes_handed_over)
}

// Copied and handed over.
fn taken(receipt: Receipt) -> (Int, Int) { (receipt.bytes_copied, receipt.bytes_handed_over) }

test "a parcel arrives as it was posted, whatever has become of its poster" {
  var poster = ListHeap {}, coordinator = Heap.new(2, 1000)
  settings = poster.heap.keep(poster.heap.allocate(links: 0, bytes: 8))
  poster.newest_cell = poster.heap.get(settings)
  poster.add_cells(100_000)
  var parcel = poster.heap.post([poster.message()])
  expect counts(parcel) == (4096, 0, 1_595_920) and parcel.ref_count == 1
  expect parcel.pages_used() == 391 and poster.heap.pages_used() == 1

  poster.heap.data(poster.heap.get(settings)).fill(0xff)
  poster.heap.collect()
  _ = take poster

  receipt = coordinator.receive(edit parcel)
  expect taken(receipt) == (0, 1_600_016) and coordinator.pages_used() == 391
  var object = receipt.messages[0]
  for number in reverse 1..=100_000 {
    expect coordinator.data(object).load_le32(0) == number
    object = coordinator.link(object, 0) else panic("the list ends early")
  }

  expect coordinator.link_count(object) == 0 and coordinator.data(object) == [0; 8]
}

test "lists that were built side by side change owner together" {
  var poster = Heap.new(1, ample), receiver = Heap.new(2, ample)
  var lists = [add_cell(edit poster, none), add_cell(edit poster, none)]
  for _ in 1..500_000 {
    for edit list in lists { list = add_cell(edit poster, list) }
  }

  // The two would otherwise look the same.
  poster.data(lists[1]).store_le32(0, 7)
  var parcel = poster.post(lists)
  expect counts(parcel) == (0, 0, 16_000_000)
  expect parcel.pages_used() == 3907 and poster.pages_used() == 0

  receipt = receiver.receive(edit parcel)
  [first, second] = receipt.messages else panic("two were posted")
  expect taken(receipt) == (0, 16_000_000) and length(receiver, first) == 500_000
  expect receiver.data(second).load_le32(0) == 7
  expect receiver.link(second, 0) is some(rest) and length(receiver, rest) == 499_999
}

test "a full heap can post, and take back a parcel that another has refused" {
  var poster = ListHeap { heap: Heap.new(1, 3946) }
  poster.add_rounds(10_000, cells: 100)
  var parcel = poster.heap.post([poster.message()])
  expect counts(parcel) == (160_000, 160_000, 16_000_000)
  expect parcel.pages_used() == 3946 and poster.heap.pages_used() == 40

  var small = Heap.new(2, 3906)
  expect small.receive(edit parcel) fails NoRoom { pages_needed: 3907, pages_free: 3906 }
  expect small.pages_used() == 0 and parcel.pages_used() == 3946

  receipt = poster.heap.receive(edit parcel)
  expect taken(receipt) == (16_000_000, 0) and poster.heap.pages_free() == 0
  expect length(poster.heap, receipt.messages[0]) == 1_000_000
  expect length(poster.heap, poster.newest_entry()) == 10_000
}

fn post_results(edit worker: ListHeap, count: Int) {
  for _ in 0..count {
    worker.newest_cell = none
    worker.add_rounds(20, cells: 100)
    _ = worker.heap.post([worker.message()])
  }
}

test "a growing cache keeps a cycle, and is freed once its variable lets go of it" {
  var worker = ListHeap {}
  worker.add_entries(1)
  post_results(edit worker, 100)
  var oldest = worker.newest_entry()
  while worker.heap.link(oldest, 0) is some(entry) { oldest = entry }
  worker.heap.set_link(oldest, 0, worker.newest_entry())
  post_results(edit worker, 100)

  var next = worker.newest_entry(), entries = List<Ref>()
  for number in reverse 0..4001 {
    expect worker.heap.data(next).load_le32(0) == number
    entries.push(next)
    next = worker.heap.link(next, 0) else panic("the entries end in a cycle")
  }

  expect next == entries[2000]
  worker.heap.set(worker.cache else panic("there's an entry"), add_cell(edit worker.heap, none))
  _ = worker.heap.post([])
  expect worker.heap.pages_used() == 1
}

test "a scattered parcel is packed just for a heap that has no room for its pages" {
  var poster = scattered_sender(), small = Heap.new(2, 3)
  var parcel = poster.heap.post([poster.message()])
  expect counts(parcel) == (0, 0, 16_000) and parcel.pages_used() == 1000
  expect small.receive(edit parcel) fails NoRoom { pages_needed: 4, pages_free: 3 }

  (capacity, used, expected) =
    each((4, 4, (16_000, 0)), (999, 4, (16_000, 0)), (1000, 1000, (0, 16_000)))
  var receiver = Heap.new(3, Capacity(capacity))
  receipt = receiver.receive(edit parcel)
  expect taken(receipt) == expected and receiver.pages_used() == used
  expect length(receiver, receipt.messages[0]) == 1000
  expect parcel.pages_used() == 0 and counts(parcel) == (0, 0, 16_000) and parcel.ref_count == 1
}

// Makes four objects of these sizes, each on a page that's otherwise garbage, and posts them in
// another order.
fn parcel_of_sizes(sizes: [Int]) -> Parcel {
  var poster = Heap.new(1, ample)
  objects = sizes.map(size => {
    object = poster.allocate(0, Count(size - 8))
    _ = poster.allocate(0, Count(page_size - size - 8))
    object
  })

  poster.post([objects[3], objects[0], objects[2], objects[1]])
}

test "a packed copy places the objects in the order that they lie on the parcel's pages" {
  var receiver = Heap.new(2, 2), awkward = parcel_of_sizes([3000, 3000, 1096, 1096])
  expect awkward.pages_used() == 4
  expect receiver.receive(edit awkward) fails NoRoom { pages_needed: 3, pages_free: 2 }

  var snug = parcel_of_sizes([3000, 1096, 3000, 1096])
  expect taken(receiver.receive(edit snug)) == (8192, 0)
  expect receiver.allocate(0, 0) fails NoRoom { pages_needed: 1, pages_free: 0 }
}

test "an empty post frees the poster's garbage, and its Refs expire" {
  var poster = Heap.new(1, 1)
  cell = poster.allocate(1, 4)
  var parcel = poster.post([])
  expect counts(parcel) == (0, 0, 0) and parcel.ref_count == 0 and not poster.has(cell)
  expect poster.pages_used() == 0 and parcel.pages_used() == 0

  var receiver = Heap.new(2, 0)
  receipt = receiver.receive(edit parcel)
  expect taken(receipt) == (0, 0) and receipt.messages.is_empty()
}

test "an object that's posted twice, or that several messages reach, arrives once" {
  var poster = Heap.new(1, ample), receiver = Heap.new(2, ample)
  a = add_cell(edit poster, none)
  (b, c) = (add_cell(edit poster, a), add_cell(edit poster, a))
  var parcel = poster.post([b, c, b])
  expect counts(parcel) == (0, 0, 48) and parcel.ref_count == 3 and parcel.pages_used() == 1

  receipt = receiver.receive(edit parcel)
  [first, second, third] = receipt.messages else panic("three were posted")
  expect taken(receipt) == (48, 0) and first == third and first != second
  expect length(receiver, first) == 2 and receiver.link(first, 0) == receiver.link(second, 0)
}

test "a parcel's page changes owner only if it has over 2,048 bytes, and there's room" {
  (cells, capacity, used, expected) =
    each((128, ample, 1, (2048, 0)), (129, ample, 2, (0, 2064)), (129, 1, 1, (2064, 0)))
  var poster = ListHeap {}, receiver = Heap.new(2, Capacity(capacity))
  own = add_cell(edit receiver, none)
  poster.add_cells(cells)
  var parcel = poster.heap.post([poster.message()])
  receipt = receiver.receive(edit parcel)
  expect taken(receipt) == expected and receiver.pages_used() == used
  expect length(receiver, receipt.messages[0]) == cells and length(receiver, own) == 1
}

test "small notes don't take a page each, and can be received in any order" {
  var poster = Heap.new(1, ample), receiver = Heap.new(2, 4)
  var parcels = List.filled_by(1000, number => {
    cell = poster.allocate(1, 4)
    poster.data(cell).store_le32(0, u32(number))
    poster.post([cell])
  })

  var notes = List<Ref>()
  for number in reverse 0..1000 { notes += receiver.receive(edit parcels[number]).messages }
  expect notes.reversed().map(note => Int(receiver.data(note).load_le32(0)))
    == List.filled_by(1000, number => number)
}

shared port Inbox = queue.Queue<Parcel> { handle }

fn inbox(take request: queue.Request<Parcel>) -> queue.Response<Parcel> { Inbox.handle(request) }

fn post_lists(id: u32, lengths: [Int]) {
  var worker = Heap.new(id, ample)
  for cells in lengths {
    expect queue.put(inbox, worker.post([build_list(edit worker, cells)]))
  }
}

test "parcels wait in a queue while their workers go on" with Inbox = queue.Queue<Parcel>.new(2) {
  var coordinator = Heap.new(0, ample), lists = List<Ref>()
  _ = tasks.all(
    () => {
      while lists.size < 6 and queue.pop(inbox) is :ok(waiting) {
        var parcel = waiting
        lists += coordinator.receive(edit parcel).messages
      }
    },
    () => post_lists(1, [1, 300, 1000]),
    () => post_lists(2, [700, 2, 129]),
  )

  expect lists.map(list => length(coordinator, list)).sorted() == [1, 2, 129, 300, 700, 1000]
}
