import random { Rng }
import ./support/lists { build_list, length }
import ./tests/model { Graph }
import ./tests/paging { Counts, Paging }

// The next few tests are of savings that README.md promises, and that no answer shows.

// This does what no caller can: it changes a link behind the collector's back, and sees whether a
// send notices.
test "the kept data isn't traced again until one of its links is written" {
  var sender = Heap.new(1, 8), receiver = Heap.new(2, 8)
  kept = sender.keep(sender.allocate(1, page_size - 12))
  _ = sender.send(build_list(edit sender, 256), edit receiver)

  message = build_list(edit sender, 256)
  sender.space.set_link(sender.get(kept).address, 0, message.address)
  change = each(Change.all)
  match change {
    :nothing => {}
    :data => sender.data(sender.get(kept)).fill(1)
    :new_variable => _ = sender.keep(sender.allocate(0, 0))
    :passing_variable => sender.release(sender.keep(message))
    :overlapping_variables => {
      older = sender.keep(message)
      _ = sender.keep(sender.allocate(0, 0))
      sender.release(older)
    }
    :received_message => _ = receiver.send(build_list(edit receiver, 1), edit sender)
    :kept_link => sender.set_link(sender.get(kept), 0, message)
  }

  is_traced = sender.send(message, edit receiver).bytes_copied > 0
  expect is_traced == (change is :kept_link)
}

type Change =
  | nothing
  | data
  | new_variable
  | passing_variable
  | overlapping_variables
  | received_message
  | kept_link

// Builds a list of 3 pages, each of which also has one object that's kept.
fn Heap.make_lopsided_list(edit self) -> Ref {
  var head: Ref? = none
  for _ in 0..3 {
    head = build_list(edit self, 255, head)
    _ = @keep(build_list(edit self, 1))
  }

  head else panic("the list isn't empty")
}

test "the kept data isn't traced again just because some of it was moved" {
  var sender = Heap.new(1, 8), receiver = Heap.new(2, 8)
  kept = sender.keep(sender.allocate(1, page_size - 12))
  expect sender.send(sender.make_lopsided_list(), edit receiver).bytes_moved == 48

  message = sender.allocate(0, page_size - 8)
  sender.space.set_link(sender.get(kept).address, 0, message.address)
  expect sender.send(message, edit receiver).bytes_copied == 0
}

// Builds a list, and meanwhile puts some runs of new entries in front of what the variables hold.
fn Heap.make_list_and_entries(edit self, edit rng: Rng, caches: [Variable]) -> Ref {
  var head = build_list(edit self, 1)
  for _ in 0..rng.below(12) {
    head = build_list(edit self, 1 + rng.below(300), head)
    at = rng.below(caches.size)
    count = 1 + rng.below(if rng.below(10) == 0 { 600 } else { 3 })
    @set(caches[at], build_list(edit self, count, @get(caches[at])))
  }

  build_list(edit self, 1 + rng.below(600), head)
}

// The oldest entries are given headers that no trace or search could read without a panic.
test "however new entries are put in front of a cache, its older ones aren't read" (seed: u32) {
  var rng = random.new(seed), worker = Heap.new(1, 1000), receiver = Heap.new(2, 1000)
  var caches = List.filled_by(1 + rng.below(4), _ => worker.keep(build_list(edit worker, 600)))
  oldest = caches.map(cache => worker.last_cell(worker.get(cache)).address)
  expect worker.post([worker.make_lopsided_list()]).bytes_moved > 0

  worker.write_link_counts(oldest, 0xffff_ffff)
  for _ in 0..12 {
    result = worker.make_list_and_entries(edit rng, caches)
    if rng.below(4) == 0 {
      var full = Heap.new(3, 0)
      expect worker.send(result, edit full) fails NoRoom { .. }
    }

    if rng.below(4) == 0 { _ = worker.keep(build_list(edit worker, 1)) }
    if rng.below(4) == 0 {
      caches.push(worker.keep(build_list(edit worker, 1, worker.release(caches.remove(0)))))
    }

    if rng.below(2) == 0 {
      _ = worker.post([result])
    } else {
      _ = worker.send(result, edit receiver)
    }
  }

  worker.write_link_counts(oldest, 1)
  for cache in caches { expect length(worker, worker.get(cache)) >= 600 }
}

fn Heap.last_cell(self, head: Ref) -> Ref {
  var cell = head
  while @link(cell, 0) is some(next) { cell = next }
  cell
}

fn Heap.write_link_counts(edit self, cells: [Address], link_count: u32) {
  for cell in cells {
    layout.write_shape(edit @space.page(cell.page()), cell.word(), Shape {
      link_count,
      data_size: 4,
    })
  }
}

test "pages that the sender's objects were moved off are lined up like any others" {
  var sender = Heap.new(1, 8), receiver = Heap.new(2, 8)
  head = sender.make_lopsided_list()
  before = sender.stored_links(head)
  delivery = sender.send(head, edit receiver)
  expect delivery.bytes_moved == 48 and receiver.stored_links(delivery.message) == before
}

test "a message's pages stay as far apart as they were, so its links needn't be rewritten" {
  var sender = Heap.new(1, 8), receiver = Heap.new(2, 8)
  tail = build_list(edit sender, 256)
  _ = build_list(edit sender, 256)
  head = build_list(edit sender, 2 * 256, tail)
  before = sender.stored_links(head)
  expect receiver.stored_links(sender.send(head, edit receiver).message) == before
  expect sender.collector.relocation.kept_formation()
}

test "a heap that passes parcels on can go on lining up new ones" (seed: u32) {
  var rng = random.new(seed), worker = Heap.new(1, 100), coordinator = Heap.new(2, 100)
  var lists = Deque<Variable>()
  for round in 0..12 {
    // Each list has a gap, which a page of garbage leaves.
    tail = build_list(edit worker, 2 * 256)
    _ = build_list(edit worker, 256)
    head = build_list(edit worker, 256 * (1 + rng.below(4)), tail)
    before = worker.stored_links(head)
    var parcel = worker.post([head])
    worker.collect()

    arrived = coordinator.receive(edit parcel).messages[0]
    expect coordinator.stored_links(arrived) == before
    lists.push_back(coordinator.keep(arrived))
    if round > 0 and lists.pop_front() is some(list) {
      _ = coordinator.post([coordinator.release(list)])
    }
  }
}

// Builds a list in up to three parts, with garbage between them.
fn Heap.make_list_with_gaps(edit self, edit rng: Rng) -> Ref {
  var head = build_list(edit self, 512 + rng.below(500))
  for _ in 0..rng.below(3) {
    _ = @allocate(0, 5000)
    head = build_list(edit self, 256 + rng.below(500), head)
  }

  head
}

// The heap makes, receives and is sent objects, and gives them all up in some order.
fn Heap.live_through_a_past(edit self, edit rng: Rng) {
  var other = Heap.new(9, 1000), variables = List<Variable>()
  for _ in 0..rng.below(12) {
    match rng.below(3) {
      0 => for _ in 0..rng.below(40) { variables.push(@keep(@allocate(0, page_size - 8))) }
      1 => {
        var parcel = other.post([other.make_list_with_gaps(edit rng)])
        variables.push(@keep(@receive(edit parcel).messages[0]))
      }
      else =>
        variables.push(@keep(other.send(other.make_list_with_gaps(edit rng), edit self).message))
    }

    if rng.below(3) == 0 { @give_up_some(edit rng, edit variables) }
  }

  while not variables.is_empty() { @give_up_some(edit rng, edit variables) }
}

fn Heap.give_up_some(edit self, edit rng: Rng, edit variables: List<Variable>) {
  rng.shuffle(edit variables)
  for variable in take variables.split_off(variables.size / 2) { @release(variable) }
  _ = @post([])
}

// The heap gets lists in each way that it can, and passes them on. Returns the links of each, as
// they're stored here and where it goes next.
fn Heap.links_of_passing_lists(edit self, seed: u32) -> List<List<layout.Link>> {
  var rng = random.new(seed), links = List<List<layout.Link>>()
  for _ in 0..4 {
    var worker = Heap.new(8, 100), next = Heap.new(9, 100)
    list = match rng.below(3) {
      0 => @make_list_with_gaps(edit rng)
      1 => worker.send(worker.make_list_with_gaps(edit rng), edit self).message
      else => {
        var parcel = worker.post([worker.make_list_with_gaps(edit rng)])
        @receive(edit parcel).messages[0]
      }
    }

    links.push(@stored_links(list))
    links.push(next.stored_links(@send(list, edit next).message))
  }

  links
}

test "a heap that has given up its pages rewrites no more links than a new one" (seed: u32) {
  var rng = random.new(seed), heap = Heap.new(1, 1000), fresh = Heap.new(2, 1000)
  if rng.below(2) == 0 {
    _ = heap.keep(heap.allocate(0, page_size - 8))
    _ = fresh.keep(fresh.allocate(0, page_size - 8))
  }

  heap.live_through_a_past(edit rng)
  expect heap.links_of_passing_lists(seed) == fresh.links_of_passing_lists(seed)
}

// Builds a list whose objects each have a page to themselves.
fn Heap.make_pages(edit self, count: Int, bytes: Count = page_size - 12) -> Ref {
  var head: Ref? = none
  for _ in 0..count {
    object = @allocate(1, bytes)
    @set_link(object, 0, head)
    head = object
  }

  head else panic("the list isn't empty")
}

// A coordinator that keeps a note on each result. When it has more results than it holds, it passes
// on the oldest or any one, or else just drops it.
type NoteKeeper { note_cells: Int, held: Int, picks_any: Bool = false, drops: Bool = false }

// Has the heap receive results of up to this many pages, and counts those whose links it rewrites.
fn NoteKeeper.rewrites(self, edit heap: Heap, edit rng: Rng, count: Int, most_pages: Int) -> Int {
  var worker = Heap.new(8, 1000), results = List<Variable>(), rewrites = 0
  for _ in 0..count {
    list = worker.make_pages(most_pages - rng.below(most_pages * 10 / 11))
    before = worker.stored_links(list)
    var parcel = worker.post([list])
    arrived = heap.receive(edit parcel).messages[0]
    if heap.stored_links(arrived) != before { rewrites += 1 }
    results.push(heap.keep(arrived))
    _ = heap.keep(build_list(edit heap, @note_cells))
    if results.size <= @held { continue }

    result = heap.release(results.remove(if @picks_any { rng.below(results.size) } else { 0 }))
    _ = if @drops { heap.post([]) } else { heap.post([result]) }
  }

  rewrites
}

// These take as many pages as the results in slow/notes.stet, which times them.
test "a coordinator that keeps notes doesn't rewrite the links of what it receives" {
  set_time_limit(120s)
  (keeper, count) = each(
    (NoteKeeper { note_cells: 1, held: 0 }, 3000),
    (NoteKeeper { note_cells: 20, held: 1 }, 300),
    (NoteKeeper { note_cells: 20, held: 0 }, 300),
    (NoteKeeper { note_cells: 200, held: 4, picks_any: true }, 300),
  )
  var heap = Heap.new(1, 10_000), rng = random.new(1)
  expect keeper.rewrites(edit heap, edit rng, count, most_pages: 860) == 0
}

test "whatever notes a coordinator keeps, it rewrites the links of few results" (seed: u32) {
  set_time_limit(120s)
  var rng = random.new(seed), heap = Heap.new(1, 10_000)
  if rng.below(2) == 0 { _ = heap.keep(heap.make_pages(1 + rng.below(100))) }
  if rng.below(2) == 0 { heap.live_through_a_past(edit rng) }
  keeper = NoteKeeper {
    note_cells: 1 + rng.below(1 << rng.below(10)),
    held: rng.below(5),
    picks_any: rng.below(2) == 0,
    drops: rng.below(4) == 0,
  }

  expect keeper.rewrites(edit heap, edit rng, 80, most_pages: 40) <= 1
}

test "a coordinator's notes don't scatter just because it once posted a list of its own" {
  var heap = Heap.new(1, 10_000), rng = random.new(1)
  keeper = NoteKeeper { note_cells: 20, held: 0 }
  _ = keeper.rewrites(edit heap, edit rng, 1, most_pages: 100)
  _ = heap.post([heap.make_pages(50)])
  expect keeper.rewrites(edit heap, edit rng, 300, most_pages: 100) == 0
}

fn Heap.receive_pages(edit self, count: Int) -> Variable {
  var worker = Heap.new(8, 1000)
  var parcel = worker.post([worker.make_pages(count)])
  @keep(@receive(edit parcel).messages[0])
}

// Such a hole would be the place for a note.
test "a coordinator that sends lists of its own doesn't start them in a small hole" {
  bytes = Count(each(page_size - 12, 5000))
  var heap = Heap.new(1, 1000), next = Heap.new(2, 10_000)
  small = heap.receive_pages(3)
  _ = heap.receive_pages(20)
  _ = heap.send(heap.make_pages(10, bytes), edit next)
  large = heap.receive_pages(40)
  _ = heap.receive_pages(1)
  _ = heap.post([heap.release(small), heap.release(large)])
  for _ in 0..50 {
    result = heap.receive_pages(40)
    _ = heap.post([heap.release(result)])
    list = heap.make_pages(10, bytes)
    before = heap.stored_links(list)
    expect next.stored_links(heap.send(list, edit next).message) == before
  }
}

test "a parcel arrives whole in a heap whose vacant numbers are too scattered to line it up" {
  var worker = Heap.new(1, 100), coordinator = Heap.new(2, 100)
  for page in 0..80 {
    list = build_list(edit coordinator, 256)
    if page % 8 == 0 { _ = coordinator.keep(list) }
  }

  _ = coordinator.post([])
  head = build_list(edit worker, 8 * 256)
  before = worker.stored_links(head)
  var parcel = worker.post([head])
  receipt = coordinator.receive(edit parcel)
  expect receipt.bytes_copied == 0 and coordinator.stored_links(receipt.messages[0]) != before
  expect length(coordinator, receipt.messages[0]) == 8 * 256
}

// A heap sets memory aside for its next page, which would double what a waiting parcel takes.
test "a parcel that objects were copied to has memory for no more pages than it holds" {
  var worker = Heap.new(1, 1)
  variable = worker.keep(build_list(edit worker, 1))
  expect space.has_spare_memory(edit worker.space)

  var parcel = worker.post([worker.get(variable)])
  expect parcel.bytes_copied == 16 and parcel.pages_used() == 1
  expect not space.has_spare_memory(edit parcel.unreceived().space)
}

// The links of a list's cells, in the form that they have in memory.
fn Heap.stored_links(self, head: Ref) -> List<layout.Link> {
  var links = List<layout.Link>(), next: Ref? = head
  while next is some(cell) {
    links.push(layout.link_at(@space.page(cell.address.page()), cell.address.word(), 0))
    next = @link(cell, 0)
  }

  links
}

// The rest of this file runs real heaps beside the plain version.

type Worker {
  heap: Heap,
  graph: Graph = Graph {},
  paging: Paging = Paging {},
  variables: List<Variable> = [],
  // The model's object for each variable.
  roots: List<Int> = [],
  // Every object that the worker has a current Ref to, by its position in the model.
  known: Map<Int, Ref> = Map(),
}

// Walks the heap and the model together, from the variables and from what's known, and expects the
// same graph: the same contents, and one real object for each of the model's.
fn Worker.compare(edit self) {
  var pending = @known.map((id, object) => (id, object)), addresses = Set<Address>()
  for index, variable in @variables { pending.push((@roots[index], @heap.get(variable))) }
  expect @heap.pages_used() == @paging.used()
  @known = Map()
  while pending.pop() is some((id, object)) {
    if @known.get(id) is some(earlier) {
      expect earlier == object
      continue
    }

    expect not addresses.has(object.address)
    addresses.add(object.address)
    @known[id] = object

    node = @graph.nodes[id]
    expect @heap.data(object) == node.bytes and @heap.link_count(object) == node.links.size
    for index, link in node.links {
      target = @heap.link(object, index)
      expect (target is none) == (link is none)
      if link is some(next_id) and target is some(next) { pending.push((next_id, next)) }
    }
  }
}

// Recent objects are picked more often, so that some pages come to hold only one message.
fn Worker.pick(self, edit rng: Rng) -> Int? {
  ids = @known.keys().sorted()
  rng.choice(if rng.below(4) == 0 { ids[..] } else { ids.last_items(4) })
}

fn Worker.link(edit self, edit rng: Rng, from: Int, to: Int?) {
  link_count = @graph.nodes[from].links.size
  if link_count == 0 { return }
  @set_link(from, rng.below(link_count), to)
}

fn Worker.set_link(edit self, from: Int, index: Int, to: Int?) {
  @graph.nodes[from].links[index] = to
  @heap.set_link(@known[from], index, to.map(id => @known[id]))
}

fn Worker.add_object(edit self, edit rng: Rng) {
  (links, size) = match rng.below(24) {
    0 => (rng.below(3), page_size - 24 + rng.below(24))
    1 => (1000 + rng.below(100), rng.below(9))
    2..=9 => (rng.below(5), rng.below(1500))
    else => (rng.below(4), rng.below(20))
  }

  id = @allocate(edit rng, links, size) catch _ { return @collect() }
  for _ in 0..4 { @link(edit rng, id, @pick(edit rng)) }
}

fn Worker.allocate(edit self, edit rng: Rng, links: Count, size: Count) -> Int {
  object = @heap.allocate(links, size)
  expect @heap.data(object).all(byte => byte == 0)
  start = rng.below(256)
  bytes = List.filled_by(size, index => u8.wrap(start + index))
  @heap.data(object).copy_from(bytes)

  id = @graph.allocate(links, bytes)
  @paging.place(id, @graph.nodes[id].size())
  @known[id] = object
  id
}

// Builds a result of many small objects in one go, as a list, a tree or a graph with cycles. Some
// of them are garbage, and some link to older objects. Returns its root.
fn Worker.add_result(edit self, edit rng: Rng) -> Int {
  older = @known.keys()
  (width, has_cycles) = (1 + rng.below(2), rng.below(3) == 0)
  var ids = List<Int>()
  for _ in 0..1 + rng.below(250) {
    if rng.below(5) == 0 {
      _ = @allocate(edit rng, 0, if rng.below(40) == 0 { 5000 } else { 8 })
    }

    ids.push(
      @allocate(edit rng, width + rng.below(if rng.below(9) == 0 { 6 } else { 3 }), rng.below(90))
    )
  }

  if rng.below(2) == 0 { ids.reverse() }
  for position, id in ids {
    for index in 0..@graph.nodes[id].links.size {
      target = if index < width {
        ids.get(position * width + index + 1)
      } else if rng.below(30) == 0 {
        rng.choice(older)
      } else if has_cycles {
        rng.choice(ids)
      } else {
        none
      }

      @set_link(id, index, target)
    }
  }

  ids[0]
}

fn Worker.collect(edit self) {
  forecast = forecast_compaction(edit @heap.collector, @heap.space, @heap.variables)
  free_before = (@heap.pages_free(), @heap.space.room)
  @heap.collect()
  expect (@heap.pages_free(), @heap.space.room) >= free_before
  expect forecast.pages == @heap.pages_used() and forecast.room == @heap.space.room
  @paging.collect(@graph, @graph.reachable(@roots))
  @known = Map()
  @compare()

  // Each page but the last was closed by an object that didn't fit, so they're half full on
  // average.
  live_bytes = @known.keys().sum(id => @graph.nodes[id].size())
  expect @heap.pages_used() <= (2 * live_bytes).ceil_div(page_size)
}

fn Worker.keep(edit self, id: Int) {
  @variables.push(@heap.keep(@known[id]))
  @roots.push(id)
}

// Makes one random change to the worker's own heap.
fn Worker.work(edit self, edit rng: Rng) {
  id = @pick(edit rng) else return @add_object(edit rng)
  match rng.below(30) {
    0..=4 => @link(edit rng, id, if rng.below(5) == 0 { none } else { @pick(edit rng) })
    5 | 6 => @keep(id)
    7 | 8 if @roots.size > 0 => {
      slot = rng.below(@roots.size)
      expect @heap.release(@variables.remove(slot)) == @known[@roots.remove(slot)]
    }
    9 if @roots.size > 0 => {
      slot = rng.below(@roots.size)
      @heap.set(@variables[slot], @known[id])
      @roots[slot] = id
    }
    else => @add_object(edit rng)
  }
}

// The pages that these objects are on, with how much of the capacity each one takes.
fn Worker.pages_under(self, ids: Set<Int>) -> Map<Int, Int> {
  var spans = Map<Int, Int>()
  for id in ids {
    spans[@known[id].address.page()] = @graph.nodes[id].size().ceil_div(page_size)
  }

  spans
}

type Option { way: paging.Way, pages_needed: Int, counts: Counts }

// What each way that's tried would do in the plain version, in order.
fn Worker.options(self, kept: Set<Int>, sent: Set<Int>, receiver: Paging) -> List<Option> {
  var options = paging.Way.all.map(way => {
    var from = copy @paging, to = copy receiver
    counts = from.send(way, @graph, kept, Map.of(sent.keys(), id => (id, id)), edit to)
    Option { way, pages_needed: to.used() - receiver.used(), counts }
  })

  if options[1].counts.copied - options[0].counts.copied <= 8192 { _ = options.remove(0) }
  options
}

// Sends a message, and expects all that the spec says of a send. Returns none if it's refused.
fn Worker.send(edit self, message: Int, edit receiver: Worker) -> Delivery? {
  kept = @graph.reachable(@roots)
  sent = @graph.reachable([message])
  message_pages = @pages_under(sent).values().sum()
  options = @options(kept, sent, receiver.paging)

  used_before = @heap.pages_used()
  free_before = receiver.heap.pages_free()
  delivery = @heap.send(@known[message], edit receiver.heap) catch refusal {
    expect free_before == refusal.pages_free < refusal.pages_needed <= message_pages
    expect refusal.pages_needed == options.map(option => option.pages_needed).min()
    expect @heap.pages_used() == used_before and receiver.heap.pages_free() == free_before
    @compare()
    receiver.compare()
    return none
  }

  chosen = options.first_where(option => option.pages_needed <= free_before)
    else panic("the send should have been refused")
  expect chosen.counts == Counts {
    copied: delivery.bytes_copied,
    moved: delivery.bytes_moved,
    handed_over: delivery.bytes_handed_over,
  }

  expect free_before - receiver.heap.pages_free() == chosen.pages_needed <= message_pages

  copies = @graph.send([message], edit receiver.graph)
  _ = @paging.send(chosen.way, @graph, kept, copies, edit receiver.paging)
  receiver.known[copies[message]] = delivery.message
  receiver.compare()

  @compare_after_sending(chosen.way, kept, used_before)
  delivery
}

fn Worker.compare_after_sending(edit self, way: paging.Way, kept: Set<Int>, used_before: Int) {
  known_before = replace(edit @known, Map())
  expect known_before.all((_, object) => not @heap.has(object))
  @compare()
  expect @heap.pages_used() == @pages_under(kept).values().sum() <= used_before
  if way is not :smaller_side_moves {
    expect kept.all(id => @known[id].address == known_before[id].address)
  }
}

test "three workers that trade messages agree with the plain version" (seed: u32) {
  var rng = random.new(seed)
  var workers = List.filled_by(3, id => Worker { heap: Heap.new(u32(id), 2 + rng.below(20)) })
  for _ in 0..30 {
    from = rng.below(3)
    for _ in 0..rng.below(25) { workers[from].work(edit rng) }
    if rng.below(8) == 0 { workers[from].collect() }

    message = workers[from].pick(edit rng) else continue
    workers.edit_two(from, (from + 1 + rng.below(2)) % 3, (sender, receiver) => {
      _ = sender.send(message, edit receiver)
    })
  }
}

// Many of these sends come with no change to what the sender keeps, or with only a small one.
test "workers that trade whole results agree with the plain version" (seed: u32) {
  var rng = random.new(seed)
  var workers = List.filled_by(2, id => Worker { heap: Heap.new(u32(id), 8 + rng.below(40)) })
  for _ in 0..12 {
    from = rng.below(2)
    for _ in 0..rng.below(3) { workers[from].work(edit rng) }
    result = workers[from].add_result(edit rng) catch _ {
      workers[from].collect()
      continue
    }

    if rng.below(4) == 0 { workers[from].keep(result) }
    if rng.below(4) == 0 { workers[from].work(edit rng) }
    if not workers[from].known.has(result) { continue }
    workers.edit_two(from, 1 - from, (sender, receiver) => {
      if sender.send(result, edit receiver) is none {
        receiver.collect()
        _ = sender.send(result, edit receiver)
      }
    })
  }
}

// Builds a chain of several pages, and makes about one in `rarity` of its objects for the worker to
// keep. The two kinds link to each other now and then, and to older objects. Returns the chain.
fn Worker.add_mixed_result(edit self, edit rng: Rng, rarity: Int) -> Int {
  older = @known.keys()
  var chain: List<Int> = [@allocate(edit rng, 0, 8)], own = List<Int>()
  (garbage, has_cycles) = (rng.below(3) * rng.below(200), rng.below(4) == 0)
  for _ in 0..rng.below(200) {
    if garbage > 0 { _ = @allocate(edit rng, 0, rng.below(garbage)) }
    id = @allocate(
      edit rng,
      2 + rng.below(3),
      if rng.below(150) == 0 { 5000 } else { rng.below(400) },
    )
    if rng.below(rarity) > 0 {
      @set_link(id, 0, chain.last())
      if rng.below(30) == 0 {
        @set_link(id, 1, rng.choice(if rng.below(2) == 0 { own } else { older }))
      }

      chain.push(id)
      continue
    }

    // It's kept by a variable, by an older object, or by the next of its kind.
    @set_link(id, 0, own.last())
    if rng.below(10) == 0 { @set_link(id, 1, rng.choice(chain.first_items(4))) }
    if rng.below(10) == 0 { @keep(id) }
    if rng.below(10) == 0 and rng.choice(@roots) is some(root) { @link(edit rng, root, id) }
    own.push(id)
  }

  if own.last() is some(last) { @keep(last) }
  if has_cycles {
    for ids in [chain, own] {
      if rng.choice(ids) is some(id) and @graph.nodes[id].links.size > 0 {
        @set_link(id, 1, rng.choice(ids))
      }
    }
  }

  chain[chain.size - 1]
}

// These sends go each of the three ways, and some are refused. The kept marks outlast most of them.
test "workers that keep objects from among their results agree with the plain version" (seed: u32) {
  var rng = random.new(seed)
  var workers = List.filled_by(2, id => Worker { heap: Heap.new(u32(id), 15 + rng.below(30)) })
  for _ in 0..8 {
    from = rng.below(2)
    if rng.below(3) == 0 { workers[from].work(edit rng) }
    result = workers[from].add_mixed_result(edit rng, 2 + rng.below(20)) catch _ {
      workers[from].collect()
      continue
    }

    workers.edit_two(from, 1 - from, (sender, receiver) => {
      if sender.send(result, edit receiver) is none {
        receiver.collect()
        _ = sender.send(result, edit receiver)
      }

      if rng.below(2) == 0 and sender.pick(edit rng) is some(id) {
        _ = sender.send(id, edit receiver)
      }
    })
  }
}

// Makes an entry that links to a variable's object, and has the variable hold it. Its other link
// leads to an older object, to a newer one or nowhere. Now and then it isn't in front after all.
fn Worker.add_entry(edit self, edit rng: Rng, slot: Int) {
  id = @allocate(edit rng, 2, if rng.below(60) == 0 { 5000 } else { rng.below(40) })
  @set_link(id, 0, if rng.below(60) == 0 { @pick(edit rng) } else { @roots[slot] })
  match rng.below(4) {
    0 => @set_link(id, 1, rng.choice(@graph.reachable(@roots).keys()))
    1 => @set_link(id, 1, @allocate(edit rng, 0, rng.below(300)))
    else => {}
  }

  @heap.set(@variables[slot], @known[id])
  @roots[slot] = id
}

// Most of these calls move some entries, and most keep the marks that the last one left.
test "a worker whose caches grow and change agrees with the plain version" (seed: u32) {
  var rng = random.new(seed), worker = Worker { heap: Heap.new(1, 300) }
  for _ in 0..1 + rng.below(3) { worker.keep(worker.allocate(edit rng, 1, 4)) }
  for _ in 0..16 {
    var result = worker.allocate(edit rng, 0, 0)
    for _ in 0..rng.below(40) {
      cell = worker.allocate(edit rng, 1, rng.below(1500))
      worker.set_link(cell, 0, result)
      result = cell
      if rng.below(3) == 0 and worker.roots.size > 0 {
        worker.add_entry(edit rng, rng.below(worker.roots.size))
      }

      if rng.below(60) == 0 {
        var full = Worker { heap: Heap.new(2, 0) }
        expect worker.send(result, edit full) is none
      }
    }

    if rng.below(6) == 0 { worker.work(edit rng) }
    _ = worker.post([result])
  }
}

test "however a result is mixed with what's kept, little more than that is copied" (seed: u32) {
  var rng = random.new(seed)
  var sender = Worker { heap: Heap.new(1, 300) }, receiver = Heap.new(2, 300)
  for _ in 0..rng.below(10) { sender.work(edit rng) }
  result = sender.add_mixed_result(edit rng, 2 + rng.below(50))
  kept = sender.graph.reachable(sender.roots).keys().sum(id => sender.graph.nodes[id].size())
  expect sender.heap.send(sender.known[result], edit receiver).bytes_copied <= kept + 8192
}

test "whatever a heap has been through, at most two pages of a fresh result are copied" (
  seed: u32,
) {
  var rng = random.new(seed)
  var sender = Worker { heap: Heap.new(1, 300) }, other = Worker { heap: Heap.new(2, 300) }
  var receiver = Heap.new(3, 300)
  for _ in 0..rng.below(4) {
    for _ in 0..rng.below(30) { sender.work(edit rng) }
    if rng.below(3) == 0 { sender.collect() }
    if sender.pick(edit rng) is some(id) { _ = sender.send(id, edit other) }
  }

  // The sender keeps the objects just before and just after the result.
  sender.keep(sender.allocate(edit rng, 0, rng.below(100)))
  count = 1 + rng.below(3000)
  result = build_list(edit sender.heap, count)
  _ = sender.heap.keep(sender.heap.allocate(0, 0))
  delivery = sender.heap.send(result, edit receiver)
  expect delivery.bytes_copied < 2 * page_size
  expect length(receiver, delivery.message) == count
}

// Makes a random send to a receiver that starts with one page that's partly full. Returns the pages
// that it then has, or none if the send was refused.
fn pages_after_send(seed: u32, capacity: Capacity, is_kept: Bool = false) -> Size? {
  var rng = random.new(seed)
  var sender = Worker { heap: Heap.new(1, 200) }, receiver = Worker { heap: Heap.new(2, capacity) }
  _ = receiver.allocate(edit rng, 0, rng.below(page_size - 8))
  for _ in 0..60 { sender.work(edit rng) }

  message = sender.pick(edit rng) else panic("it has made objects")
  if is_kept { sender.keep(message) }
  _ = try sender.send(message, edit receiver)
  receiver.heap.pages_used()
}

test "a send succeeds with exactly enough room, and is refused if no way needs less" (seed: u32) {
  needed = pages_after_send(seed, 200) else panic("the receiver is as large as the sender")
  packed = pages_after_send(seed, 200, is_kept: true) else panic("so is this one")
  expect pages_after_send(seed, Capacity(needed)) == needed
  least = min(needed, packed)
  if least > 1 { expect pages_after_send(seed, Capacity(least - 1)) is none }
}

test "a receiver that would take a message that's kept takes it when it isn't" (seed: u32) {
  packed = pages_after_send(seed, 200, is_kept: true) else panic("the receiver is large enough")
  expect pages_after_send(seed, Capacity(packed)) is not none
}

// A parcel, beside the plain version of an empty heap that was sent the same objects.
type Mail { parcel: Parcel, graph: Graph, paging: Paging, messages: List<Int> }

// Posts some messages, and expects all that README.md says of a post.
fn Worker.post(edit self, messages: [Int]) -> Mail {
  kept = @graph.reachable(@roots)
  chosen = @options(kept, @graph.reachable(messages), Paging {})[0]
  used_before = @heap.pages_used()
  parcel = @heap.post(messages.map(id => @known[id]))
  expect parcel.pages_used() == chosen.pages_needed and parcel.ref_count == messages.size
  expect chosen.counts == Counts {
    copied: parcel.bytes_copied,
    moved: parcel.bytes_moved,
    handed_over: parcel.bytes_handed_over,
  }

  var graph = Graph {}, pages = Paging {}
  copies = @graph.send(messages, edit graph)
  _ = @paging.send(chosen.way, @graph, kept, copies, edit pages)
  @compare_after_sending(chosen.way, kept, used_before)
  Mail { parcel, graph, paging: pages, messages: messages.map(id => copies[id]) }
}

// Each way that's tried for a parcel, in order, and the pages that it needs in the plain version.
fn Mail.options(self, receiver: Paging) -> List<(paging.Taking, Int)> {
  same_ids = Map.of(@graph.reachable(@messages).keys(), id => (id, id))
  paging.Taking.all.filter(way => way is :packed_copy or @size() > 2048).map(way => {
    var to = copy receiver
    to.receive(way, @paging, @graph, same_ids)
    (way, to.used() - receiver.used())
  })
}

fn Mail.size(self) -> Int { @graph.nodes.sum(node => node.size()) }

// The first of them that fits.
fn Mail.way_into(self, receiver: Paging, capacity: Int) -> paging.Taking? {
  @options(receiver).first_where(((_, needed)) => receiver.used() + needed <= capacity)?.0
}

// Receives a parcel, and expects all that README.md says of a receipt. Returns false if it's
// refused.
fn Worker.receive(edit self, edit mail: Mail, makes_room: Bool = false) -> Bool {
  (free, capacity) = (@heap.pages_free(), @heap.space.capacity)
  collects = makes_room and mail.way_into(@paging, capacity) is none
  var pages = copy @paging
  if collects { pages.collect(@graph, @graph.reachable(@roots)) }
  chosen = mail.way_into(pages, capacity)

  receipt = (if makes_room {
    @heap.receive_making_room(edit mail.parcel)
  } else {
    @heap.receive(edit mail.parcel)
  }) catch refusal {
    expect chosen is none and free == refusal.pages_free < refusal.pages_needed
    expect refusal.pages_needed == mail.options(@paging).map(((_, needed)) => needed).min()
    expect mail.parcel.pages_used() == mail.paging.used()
    @compare()
    return false
  }

  way = chosen else panic("it should have been refused")
  expect (receipt.bytes_copied, receipt.bytes_handed_over)
    == if way is :packed_copy { (mail.size(), 0) } else { (0, mail.size()) }
  expect receipt.messages.size == mail.messages.size and receipt.has_collected == collects
  if collects {
    expect replace(edit @known, Map()).all((_, object) => not @heap.has(object))
    @paging = pages
  }

  copies = mail.graph.send(mail.messages, edit @graph)
  @paging.receive(way, mail.paging, mail.graph, copies)
  for index, id in mail.messages {
    expect @known.get_or_insert(copies[id], receipt.messages[index]) == receipt.messages[index]
  }

  @compare()
  true
}

// Makes some objects of one kind or another, and returns up to three messages.
fn Worker.add_messages(edit self, edit rng: Rng) -> List<Int> {
  var messages = List<Int>()
  for _ in 0..rng.below(4) {
    match rng.below(4) {
      0 => messages.push(@add_result(edit rng))
      1 => messages.push(@add_mixed_result(edit rng, 2 + rng.below(20)))
      2 => messages.push(@allocate(edit rng, 0, rng.below(2100)))
      else => if @pick(edit rng) is some(id) { messages.push(id) }
    }
  }

  messages
}

// Parcels wait while every heap goes on changing, and are then offered to any of them in any order.
test "workers that post, receive and send agree with the plain version" (seed: u32) {
  var rng = random.new(seed), waiting = List<Mail>()
  var workers = List.filled_by(3, id => Worker { heap: Heap.new(u32(id), 2 + rng.below(40)) })
  for _ in 0..24 {
    at = rng.below(3)
    for _ in 0..rng.below(4) { workers[at].work(edit rng) }
    match rng.below(8) {
      0 => if workers[at].pick(edit rng) is some(id) {
        workers.edit_two(at, (at + 1) % 3, (sender, receiver) => {
          _ = sender.send(id, edit receiver)
        })
      }
      1..=4 if not waiting.is_empty() => {
        index = rng.below(waiting.size)
        if workers[at].receive(edit waiting[index], makes_room: rng.below(2) == 0) {
          _ = waiting.remove(index)
        }
      }
      else => {
        messages = workers[at].add_messages(edit rng) catch _ {
          workers[at].collect()
          continue
        }

        waiting.push(workers[at].post(messages))
      }
    }
  }

  // However often it was refused, none has been lost.
  for edit mail in waiting {
    var last = Worker { heap: Heap.new(3, Capacity(mail.parcel.pages_used())) }
    expect last.receive(edit mail)
  }
}

// The receiver keeps every eighth page of those that it once had, so most of these parcels can't be
// lined up.
test "a heap with scattered pages receives what the plain version does" (seed: u32) {
  var rng = random.new(seed)
  var poster = Worker { heap: Heap.new(1, 200) }, receiver = Worker { heap: Heap.new(2, 400) }
  for page in 0..400 {
    id = receiver.allocate(edit rng, 0, page_size / 2)
    if page % 8 == 0 { receiver.keep(id) }
  }

  _ = receiver.post([])
  messages = List.filled_by(2, _ => poster.add_mixed_result(edit rng, 2 + rng.below(20)))
  var mail = poster.post(messages)
  expect receiver.receive(edit mail)
}

// Works until the heap is nearly full, so that a parcel often doesn't fit.
fn Worker.fill(edit self, edit rng: Rng) {
  for _ in 0..40 {
    if @heap.pages_free() <= rng.below(3) { return }
    @work(edit rng)
    if rng.below(4) == 0 {
      _ = @add_result(edit rng) catch _ { return }
    }
  }
}

fn random_mail(edit rng: Rng) -> Mail {
  var poster = Worker { heap: Heap.new(1, 300) }
  poster.post(poster.add_messages(edit rng))
}

// Some of these parcels fit, some do after a collection, and some never would. The marks that a
// refusal or a post leaves are often there for the next.
test "a coordinator that makes room agrees with the plain version" (seed: u32) {
  var rng = random.new(seed), coordinator = Worker { heap: Heap.new(2, 1 + rng.below(20)) }
  for _ in 0..8 {
    if rng.below(5) == 0 { _ = coordinator.post([]) }
    coordinator.fill(edit rng)
    var mail = random_mail(edit rng)
    _ = coordinator.receive(edit mail, makes_room: true)
  }
}

// Whether two heaps have the same bytes on the same pages, and would accept the same Refs.
fn Heap.is_twin_of(self, other: Heap) -> Bool {
  @epoch == other.epoch
    and @variables.roots() == other.variables.roots()
    and @space.occupied == other.space.occupied
    and @space.room == other.space.room
    and @space.occupied.all(number => @space.page(number) == other.space.page(number))
}

// The same seed gives the same heap and parcel.
fn full_heap_and_parcel(seed: u32) -> (Heap, Parcel) {
  var rng = random.new(seed), receiver = Worker { heap: Heap.new(2, 1 + rng.below(20)) }
  receiver.fill(edit rng)
  mail = random_mail(edit rng)
  (take receiver.heap, take mail.parcel)
}

// The heap keeps nearly all that it makes and is sent, so a collection seldom frees a page.
fn crowded_heap(seed: u32) -> Heap {
  var rng = random.new(seed), sender = Heap.new(2, 100)
  var heap = Heap.new(1, 2 + rng.below(5))
  spare_pages = rng.below(2)
  while heap.pages_free() > spare_pages {
    object = if rng.below(2) == 0 {
      heap.allocate(0, rng.below(3000))
    } else {
      size = rng.below(3000)
      message = sender.allocate(1, size)
      sender.set_link(message, 0, sender.allocate(0, 4060 - size - rng.below(500)))
      sender.send(message, edit heap).message
    }

    if rng.below(10) > 0 { _ = heap.keep(object) }
  }

  heap
}

type Arrival = made | sent | posted

// Whether the heap has room for objects of these sizes.
fn Arrival.fits(self, edit heap: Heap, sizes: [Count]) -> Bool {
  var sender = Heap.new(2, 100), list: Ref? = none
  for size in sizes {
    if self is :made {
      _ = heap.allocate(1, size) catch _ { return false }
    }

    object = sender.allocate(1, size)
    sender.set_link(object, 0, list)
    list = object
  }

  message = list else return true
  match self {
    :made => {}
    :sent => _ = sender.send(message, edit heap) catch _ { return false }
    :posted => {
      var parcel = sender.post([message])
      _ = heap.receive(edit parcel) catch _ { return false }
    }
  }

  true
}

test "whatever a heap has room for still fits after it collects" (seed: u32) {
  var rng = random.new(seed), sizes = List<Count>()
  arrival = each(Arrival.all)
  loop {
    sizes.push(Count(rng.below(if rng.below(8) == 0 { 5000 } else { 1000 })))
    var heap = crowded_heap(seed), collected_heap = crowded_heap(seed)
    if not arrival.fits(edit heap, sizes) { return }
    collected_heap.collect()
    expect arrival.fits(edit collected_heap, sizes)
  }
}

test "making room is just like collecting by hand, and a refusal changes nothing" (seed: u32) {
  var (heap, parcel) = full_heap_and_parcel(seed)
  var (twin, twin_parcel) = full_heap_and_parcel(seed)
  receipt = heap.receive_making_room(edit parcel) catch refusal {
    expect twin.receive(edit twin_parcel) fails NoRoom(same) and same == refusal
    expect heap.is_twin_of(twin)
    twin.collect()
    expect twin.receive(edit twin_parcel) fails NoRoom { .. }
    return
  }

  if receipt.has_collected {
    expect twin.receive(edit twin_parcel) fails NoRoom { .. }
    twin.collect()
  }

  expect twin.receive(edit twin_parcel) == Receipt { ..receipt, has_collected: false }
  expect heap.is_twin_of(twin)
}
