// Tests of savings that README.md promises, and that no answer shows. They look inside the heap, as
// only this file can, so they need no clock. The tests of what callers see are in tests/.

import random { Rng }
import ./support/lists { build_list, length }

// First, what's kept isn't traced or read again.

// This does what no caller can: it changes a link behind the collector's back, and sees whether a
// send notices.
test "the kept data isn't traced again until one of its links is written" {
  var sender = Heap.new(1, 8), receiver = Heap.new(2, 8)
  kept = sender.keep(sender.allocate(1, page_size - 12))
  _ = sender.send(build_list(edit sender, 256), edit receiver)

  message = build_list(edit sender, 256)
  sender.space.set_link(sender.get(kept).address, 0, message.address)
  change = each(Change.all)
  match change {
    :nothing => {}
    :data => sender.data(sender.get(kept)).fill(1)
    :new_variable => _ = sender.keep(sender.allocate(0, 0))
    :passing_variable => sender.release(sender.keep(message))
    :overlapping_variables => {
      older = sender.keep(message)
      _ = sender.keep(sender.allocate(0, 0))
      sender.release(older)
    }
    :received_message => _ = receiver.send(build_list(edit receiver, 1), edit sender)
    :kept_link => sender.set_link(sender.get(kept), 0, message)
  }

  is_traced = sender.send(message, edit receiver).bytes_copied > 0
  expect is_traced == (change is :kept_link)
}

type Change =
  | nothing
  | data
  | new_variable
  | passing_variable
  | overlapping_variables
  | received_message
  | kept_link

// Builds a list of 3 pages, each of which also has one object that's kept.
fn Heap.make_lopsided_list(edit self) -> Ref {
  var head: Ref? = none
  for _ in 0..3 {
    head = build_list(edit self, 255, head)
    _ = @keep(build_list(edit self, 1))
  }

  head else panic("the list isn't empty")
}

test "the kept data isn't traced again just because some of it was moved" {
  var sender = Heap.new(1, 8), receiver = Heap.new(2, 8)
  kept = sender.keep(sender.allocate(1, page_size - 12))
  expect sender.send(sender.make_lopsided_list(), edit receiver).bytes_moved == 48

  message = sender.allocate(0, page_size - 8)
  sender.space.set_link(sender.get(kept).address, 0, message.address)
  expect sender.send(message, edit receiver).bytes_copied == 0
}

// Builds a list, and meanwhile puts some runs of new entries in front of what the variables hold.
fn Heap.make_list_and_entries(edit self, edit rng: Rng, caches: [Variable]) -> Ref {
  var head = build_list(edit self, 1)
  for _ in 0..rng.below(12) {
    head = build_list(edit self, 1 + rng.below(300), head)
    at = rng.below(caches.size)
    count = 1 + rng.below(if rng.below(10) == 0 { 600 } else { 3 })
    @set(caches[at], build_list(edit self, count, @get(caches[at])))
  }

  build_list(edit self, 1 + rng.below(600), head)
}

// The oldest entries are given headers that no trace or search could read without a panic.
test "however new entries are put in front of a cache, its older ones aren't read" (seed: u32) {
  var rng = random.new(seed), worker = Heap.new(1, 1000), receiver = Heap.new(2, 1000)
  var caches = List.filled_by(1 + rng.below(4), _ => worker.keep(build_list(edit worker, 600)))
  oldest = caches.map(cache => worker.last_cell(worker.get(cache)).address)
  expect worker.post([worker.make_lopsided_list()]).bytes_moved > 0

  worker.write_link_counts(oldest, 0xffff_ffff)
  for _ in 0..12 {
    result = worker.make_list_and_entries(edit rng, caches)
    if rng.below(4) == 0 {
      var full = Heap.new(3, 0)
      expect worker.send(result, edit full) fails NoRoom { .. }
    }

    if rng.below(4) == 0 { _ = worker.keep(build_list(edit worker, 1)) }
    if rng.below(4) == 0 {
      caches.push(worker.keep(build_list(edit worker, 1, worker.release(caches.remove(0)))))
    }

    if rng.below(2) == 0 {
      _ = worker.post([result])
    } else {
      _ = worker.send(result, edit receiver)
    }
  }

  worker.write_link_counts(oldest, 1)
  for cache in caches { expect length(worker, worker.get(cache)) >= 600 }
}

fn Heap.last_cell(self, head: Ref) -> Ref {
  var cell = head
  while @link(cell, 0) is some(next) { cell = next }
  cell
}

fn Heap.write_link_counts(edit self, cells: [Address], link_count: u32) {
  for cell in cells {
    layout.write_shape(edit @space.page(cell.page()), cell.word(), Shape {
      link_count,
      data_size: 4,
    })
  }
}

// Second, pages are lined up, so that their links aren't rewritten.

// The links of a list's cells, in the form that they have in memory.
fn Heap.stored_links(self, head: Ref) -> List<layout.Link> {
  var links = List<layout.Link>(), next: Ref? = head
  while next is some(cell) {
    links.push(layout.link_at(@space.page(cell.address.page()), cell.address.word(), 0))
    next = @link(cell, 0)
  }

  links
}

test "pages that the sender's objects were moved off are lined up like any others" {
  var sender = Heap.new(1, 8), receiver = Heap.new(2, 8)
  head = sender.make_lopsided_list()
  before = sender.stored_links(head)
  delivery = sender.send(head, edit receiver)
  expect delivery.bytes_moved == 48 and receiver.stored_links(delivery.message) == before
}

test "a message's pages stay as far apart as they were, so its links needn't be rewritten" {
  var sender = Heap.new(1, 8), receiver = Heap.new(2, 8)
  tail = build_list(edit sender, 256)
  _ = build_list(edit sender, 256)
  head = build_list(edit sender, 2 * 256, tail)
  before = sender.stored_links(head)
  expect receiver.stored_links(sender.send(head, edit receiver).message) == before
  expect sender.collector.relocation.kept_formation()
}

test "a heap that passes parcels on can go on lining up new ones" (seed: u32) {
  var rng = random.new(seed), worker = Heap.new(1, 100), coordinator = Heap.new(2, 100)
  var lists = Deque<Variable>()
  for round in 0..12 {
    // Each list has a gap, which a page of garbage leaves.
    tail = build_list(edit worker, 2 * 256)
    _ = build_list(edit worker, 256)
    head = build_list(edit worker, 256 * (1 + rng.below(4)), tail)
    before = worker.stored_links(head)
    var parcel = worker.post([head])
    worker.collect()

    arrived = coordinator.receive(edit parcel).messages[0]
    expect coordinator.stored_links(arrived) == before
    lists.push_back(coordinator.keep(arrived))
    if round > 0 and lists.pop_front() is some(list) {
      _ = coordinator.post([coordinator.release(list)])
    }
  }
}

// Builds a list in up to three parts, with garbage between them.
fn Heap.make_list_with_gaps(edit self, edit rng: Rng) -> Ref {
  var head = build_list(edit self, 512 + rng.below(500))
  for _ in 0..rng.below(3) {
    _ = @allocate(0, 5000)
    head = build_list(edit self, 256 + rng.below(500), head)
  }

  head
}

// The heap makes, receives and is sent objects, and gives them all up in some order.
fn Heap.live_through_a_past(edit self, edit rng: Rng) {
  var other = Heap.new(9, 1000), variables = List<Variable>()
  for _ in 0..rng.below(12) {
    match rng.below(3) {
      0 => for _ in 0..rng.below(40) { variables.push(@keep(@allocate(0, page_size - 8))) }
      1 => {
        var parcel = other.post([other.make_list_with_gaps(edit rng)])
        variables.push(@keep(@receive(edit parcel).messages[0]))
      }
      else =>
        variables.push(@keep(other.send(other.make_list_with_gaps(edit rng), edit self).message))
    }

    if rng.below(3) == 0 { @give_up_some(edit rng, edit variables) }
  }

  while not variables.is_empty() { @give_up_some(edit rng, edit variables) }
}

fn Heap.give_up_some(edit self, edit rng: Rng, edit variables: List<Variable>) {
  rng.shuffle(edit variables)
  for variable in take variables.split_off(variables.size / 2) { @release(variable) }
  _ = @post([])
}

// The heap gets lists in each way that it can, and passes them on. Returns the links of each, as
// they're stored here and where it goes next.
fn Heap.links_of_passing_lists(edit self, seed: u32) -> List<List<layout.Link>> {
  var rng = random.new(seed), links = List<List<layout.Link>>()
  for _ in 0..4 {
    var worker = Heap.new(8, 100), next = Heap.new(9, 100)
    list = match rng.below(3) {
      0 => @make_list_with_gaps(edit rng)
      1 => worker.send(worker.make_list_with_gaps(edit rng), edit self).message
      else => {
        var parcel = worker.post([worker.make_list_with_gaps(edit rng)])
        @receive(edit parcel).messages[0]
      }
    }

    links.push(@stored_links(list))
    links.push(next.stored_links(@send(list, edit next).message))
  }

  links
}

test "a heap that has given up its pages rewrites no more links than a new one" (seed: u32) {
  var rng = random.new(seed), heap = Heap.new(1, 1000), fresh = Heap.new(2, 1000)
  if rng.below(2) == 0 {
    _ = heap.keep(heap.allocate(0, page_size - 8))
    _ = fresh.keep(fresh.allocate(0, page_size - 8))
  }

  heap.live_through_a_past(edit rng)
  expect heap.links_of_passing_lists(seed) == fresh.links_of_passing_lists(seed)
}

// Builds a list whose objects each have a page to themselves.
fn Heap.make_pages(edit self, count: Int, bytes: Count = page_size - 12) -> Ref {
  var head: Ref? = none
  for _ in 0..count {
    object = @allocate(1, bytes)
    @set_link(object, 0, head)
    head = object
  }

  head else panic("the list isn't empty")
}

// A coordinator that keeps a note on each result. When it has more results than it holds, it passes
// on the oldest or any one, or else just drops it.
type NoteKeeper { note_cells: Int, held: Int, picks_any: Bool = false, drops: Bool = false }

// Has the heap receive results of up to this many pages, and counts those whose links it rewrites.
fn NoteKeeper.rewrites(self, edit heap: Heap, edit rng: Rng, count: Int, most_pages: Int) -> Int {
  var worker = Heap.new(8, 1000), results = List<Variable>(), rewrites = 0
  for _ in 0..count {
    list = worker.make_pages(most_pages - rng.below(most_pages * 10 / 11))
    before = worker.stored_links(list)
    var parcel = worker.post([list])
    arrived = heap.receive(edit parcel).messages[0]
    if heap.stored_links(arrived) != before { rewrites += 1 }
    results.push(heap.keep(arrived))
    _ = heap.keep(build_list(edit heap, @note_cells))
    if results.size <= @held { continue }

    result = heap.release(results.remove(if @picks_any { rng.below(results.size) } else { 0 }))
    _ = if @drops { heap.post([]) } else { heap.post([result]) }
  }

  rewrites
}

// These take as many pages as the results in slow/notes.stet, which times them.
test "a coordinator that keeps notes doesn't rewrite the links of what it receives" {
  set_time_limit(120s)
  (keeper, count) = each(
    (NoteKeeper { note_cells: 1, held: 0 }, 3000),
    (NoteKeeper { note_cells: 20, held: 1 }, 300),
    (NoteKeeper { note_cells: 20, held: 0 }, 300),
    (NoteKeeper { note_cells: 200, held: 4, picks_any: true }, 300),
  )
  var heap = Heap.new(1, 10_000), rng = random.new(1)
  expect keeper.rewrites(edit heap, edit rng, count, most_pages: 860) == 0
}

test "whatever notes a coordinator keeps, it rewrites the links of few results" (seed: u32) {
  set_time_limit(120s)
  var rng = random.new(seed), heap = Heap.new(1, 10_000)
  if rng.below(2) == 0 { _ = heap.keep(heap.make_pages(1 + rng.below(100))) }
  if rng.below(2) == 0 { heap.live_through_a_past(edit rng) }
  keeper = NoteKeeper {
    note_cells: 1 + rng.below(1 << rng.below(10)),
    held: rng.below(5),
    picks_any: rng.below(2) == 0,
    drops: rng.below(4) == 0,
  }

  expect keeper.rewrites(edit heap, edit rng, 80, most_pages: 40) <= 1
}

test "a coordinator's notes don't scatter just because it once posted a list of its own" {
  var heap = Heap.new(1, 10_000), rng = random.new(1)
  keeper = NoteKeeper { note_cells: 20, held: 0 }
  _ = keeper.rewrites(edit heap, edit rng, 1, most_pages: 100)
  _ = heap.post([heap.make_pages(50)])
  expect keeper.rewrites(edit heap, edit rng, 300, most_pages: 100) == 0
}

fn Heap.receive_pages(edit self, count: Int) -> Variable {
  var worker = Heap.new(8, 1000)
  var parcel = worker.post([worker.make_pages(count)])
  @keep(@receive(edit parcel).messages[0])
}

// Such a hole would be the place for a note.
test "a coordinator that sends lists of its own doesn't start them in a small hole" {
  bytes = Count(each(page_size - 12, 5000))
  var heap = Heap.new(1, 1000), next = Heap.new(2, 10_000)
  small = heap.receive_pages(3)
  _ = heap.receive_pages(20)
  _ = heap.send(heap.make_pages(10, bytes), edit next)
  large = heap.receive_pages(40)
  _ = heap.receive_pages(1)
  _ = heap.post([heap.release(small), heap.release(large)])
  for _ in 0..50 {
    result = heap.receive_pages(40)
    _ = heap.post([heap.release(result)])
    list = heap.make_pages(10, bytes)
    before = heap.stored_links(list)
    expect next.stored_links(heap.send(list, edit next).message) == before
  }
}

test "a parcel arrives whole in a heap whose vacant numbers are too scattered to line it up" {
  var worker = Heap.new(1, 100), coordinator = Heap.new(2, 100)
  for page in 0..80 {
    list = build_list(edit coordinator, 256)
    if page % 8 == 0 { _ = coordinator.keep(list) }
  }

  _ = coordinator.post([])
  head = build_list(edit worker, 8 * 256)
  before = worker.stored_links(head)
  var parcel = worker.post([head])
  receipt = coordinator.receive(edit parcel)
  expect receipt.bytes_copied == 0 and coordinator.stored_links(receipt.messages[0]) != before
  expect length(coordinator, receipt.messages[0]) == 8 * 256
}

// Third, a parcel takes little more memory than its pages.

// A heap sets memory aside for its next page, which would double what a waiting parcel takes.
test "a parcel that objects were copied to has memory for no more pages than it holds" {
  var worker = Heap.new(1, 1)
  variable = worker.keep(build_list(edit worker, 1))
  expect space.has_spare_memory(edit worker.space)

  var parcel = worker.post([worker.get(variable)])
  expect parcel.bytes_copied == 16 and parcel.pages_used() == 1
  expect not space.has_spare_memory(edit parcel.unreceived().space)
}

// The rest of this file shows the random runs in tests/ what they can't see for themselves.

pub fn address_of(object: Ref) -> Address { object.address }

// The bytes that are left on the page that's being filled.
pub fn open_room(heap: Heap) -> Int { heap.space.room }

// The pages in use and the open room that the heap expects a collection to leave.
pub fn forecast_collection(edit heap: Heap) -> (Int, Int) {
  demand = forecast_compaction(edit heap.collector, heap.space, heap.variables)
  (demand.pages, demand.room)
}

// Whether two heaps have the same bytes on the same pages, and would accept the same Refs.
pub fn are_twins(heap: Heap, other: Heap) -> Bool {
  heap.epoch == other.epoch
    and heap.variables.roots() == other.variables.roots()
    and heap.space.occupied == other.space.occupied
    and heap.space.room == other.space.room
    and heap.space.occupied.all(number => heap.space.page(number) == other.space.page(number))
}
