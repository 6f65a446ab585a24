// A real heap beside the plain version, for the random runs. Each call is made on both, and expects
// them to agree.

import random { Rng }
import ../handover {
  Count, Delivery, Heap, Parcel, Ref, Variable, address_of, forecast_collection, open_room,
  page_size,
}
import ../src/layout
import ./model { Graph }
import ./paging { Counts, Paging }

pub data Worker {
  heap: Heap,
  graph: Graph = Graph {},
  paging: Paging = Paging {},
  variables: List<Variable> = [],
  // The model's object for each variable.
  roots: List<Int> = [],
  // Every object that the worker has a current Ref to, by its position in the model.
  known: Map<Int, Ref> = Map(),
}

// Walks the heap and the model together, from the variables and from what's known, and expects the
// same graph: the same contents, and one real object for each of the model's.
fn Worker.compare(edit self) {
  var pending = @known.map((id, object) => (id, object)), addresses = Set<layout.Address>()
  for index, variable in @variables { pending.push((@roots[index], @heap.get(variable))) }
  expect @heap.pages_used() == @paging.used()
  @known = Map()
  while pending.pop() is some((id, object)) {
    if @known.get(id) is some(earlier) {
      expect earlier == object
      continue
    }

    expect not addresses.has(address_of(object))
    addresses.add(address_of(object))
    @known[id] = object

    node = @graph.nodes[id]
    expect @heap.data(object) == node.bytes and @heap.link_count(object) == node.links.size
    for index, link in node.links {
      target = @heap.link(object, index)
      expect (target is none) == (link is none)
      if link is some(next_id) and target is some(next) { pending.push((next_id, next)) }
    }
  }
}

pub fn Worker.allocate(edit self, edit rng: Rng, links: Count, size: Count) -> Int {
  object = @heap.allocate(links, size)
  expect @heap.data(object).all(byte => byte == 0)
  start = rng.below(256)
  bytes = List.filled_by(size, index => u8.wrap(start + index))
  @heap.data(object).copy_from(bytes)

  id = @graph.allocate(links, bytes)
  @paging.place(id, @graph.nodes[id].size())
  @known[id] = object
  id
}

pub fn Worker.set_link(edit self, from: Int, index: Int, to: Int?) {
  @graph.nodes[from].links[index] = to
  @heap.set_link(@known[from], index, to.map(id => @known[id]))
}

pub fn Worker.keep(edit self, id: Int) {
  @variables.push(@heap.keep(@known[id]))
  @roots.push(id)
}

pub fn Worker.collect(edit self) {
  forecast = forecast_collection(edit @heap)
  free_before = (@heap.pages_free(), open_room(@heap))
  @heap.collect()
  expect (@heap.pages_free(), open_room(@heap)) >= free_before
  expect forecast == (@heap.pages_used(), open_room(@heap))
  @paging.collect(@graph, @graph.reachable(@roots))
  @known = Map()
  @compare()

  // Each page but the last was closed by an object that didn't fit, so they're half full on
  // average.
  live_bytes = @known.keys().sum(id => @graph.nodes[id].size())
  expect @heap.pages_used() <= (2 * live_bytes).ceil_div(page_size)
}

// The pages that these objects are on, with how much of the capacity each one takes.
fn Worker.pages_under(self, ids: Set<Int>) -> Map<Int, Int> {
  var spans = Map<Int, Int>()
  for id in ids {
    spans[address_of(@known[id]).page()] = @graph.nodes[id].size().ceil_div(page_size)
  }

  spans
}

type Option { way: paging.Way, pages_needed: Int, counts: Counts }

// What each way that's tried would do in the plain version, in order.
fn Worker.options(self, kept: Set<Int>, sent: Set<Int>, receiver: Paging) -> List<Option> {
  var options = paging.Way.all.map(way => {
    var from = copy @paging, to = copy receiver
    counts = from.send(way, @graph, kept, Map.of(sent.keys(), id => (id, id)), edit to)
    Option { way, pages_needed: to.used() - receiver.used(), counts }
  })

  if options[1].counts.copied - options[0].counts.copied <= 8192 { _ = options.remove(0) }
  options
}

// Sends a message, and expects all that the spec says of a send. Returns none if it's refused.
pub fn Worker.send(edit self, message: Int, edit receiver: Worker) -> Delivery? {
  kept = @graph.reachable(@roots)
  sent = @graph.reachable([message])
  message_pages = @pages_under(sent).values().sum()
  options = @options(kept, sent, receiver.paging)

  used_before = @heap.pages_used()
  free_before = receiver.heap.pages_free()
  delivery = @heap.send(@known[message], edit receiver.heap) catch refusal {
    expect free_before == refusal.pages_free < refusal.pages_needed <= message_pages
    expect refusal.pages_needed == options.map(option => option.pages_needed).min()
    expect @heap.pages_used() == used_before and receiver.heap.pages_free() == free_before
    @compare()
    receiver.compare()
    return none
  }

  chosen = options.first_where(option => option.pages_needed <= free_before)
    else panic("the send should have been refused")
  expect chosen.counts == Counts {
    copied: delivery.bytes_copied,
    moved: delivery.bytes_moved,
    handed_over: delivery.bytes_handed_over,
  }

  expect free_before - receiver.heap.pages_free() == chosen.pages_needed <= message_pages

  copies = @graph.send([message], edit receiver.graph)
  _ = @paging.send(chosen.way, @graph, kept, copies, edit receiver.paging)
  receiver.known[copies[message]] = delivery.message
  receiver.compare()

  @compare_after_sending(chosen.way, kept, used_before)
  delivery
}

fn Worker.compare_after_sending(edit self, way: paging.Way, kept: Set<Int>, used_before: Int) {
  known_before = replace(edit @known, Map())
  expect known_before.all((_, object) => not @heap.has(object))
  @compare()
  expect @heap.pages_used() == @pages_under(kept).values().sum() <= used_before
  if way is not :smaller_side_moves {
    expect kept.all(id => address_of(@known[id]) == address_of(known_before[id]))
  }
}

// A parcel, beside the plain version of an empty heap that was sent the same objects.
pub data Mail { parcel: Parcel, graph: Graph, paging: Paging, messages: List<Int> }

// Posts some messages, and expects all that README.md says of a post.
pub fn Worker.post(edit self, messages: [Int]) -> Mail {
  kept = @graph.reachable(@roots)
  chosen = @options(kept, @graph.reachable(messages), Paging {})[0]
  used_before = @heap.pages_used()
  parcel = @heap.post(messages.map(id => @known[id]))
  expect parcel.pages_used() == chosen.pages_needed and parcel.ref_count == messages.size
  expect chosen.counts == Counts {
    copied: parcel.bytes_copied,
    moved: parcel.bytes_moved,
    handed_over: parcel.bytes_handed_over,
  }

  var graph = Graph {}, pages = Paging {}
  copies = @graph.send(messages, edit graph)
  _ = @paging.send(chosen.way, @graph, kept, copies, edit pages)
  @compare_after_sending(chosen.way, kept, used_before)
  Mail { parcel, graph, paging: pages, messages: messages.map(id => copies[id]) }
}

// Each way that's tried for a parcel, in order, and the pages that it needs in the plain version.
fn Mail.options(self, receiver: Paging) -> List<(paging.Taking, Int)> {
  same_ids = Map.of(@graph.reachable(@messages).keys(), id => (id, id))
  paging.Taking.all.filter(way => way is :packed_copy or @size() > 2048).map(way => {
    var to = copy receiver
    to.receive(way, @paging, @graph, same_ids)
    (way, to.used() - receiver.used())
  })
}

fn Mail.size(self) -> Int { @graph.nodes.sum(node => node.size()) }

// The first of them that fits.
fn Mail.way_into(self, receiver: Paging, capacity: Int) -> paging.Taking? {
  @options(receiver).first_where(((_, needed)) => receiver.used() + needed <= capacity)?.0
}

// Receives a parcel, and expects all that README.md says of a receipt. Returns false if it's
// refused.
pub fn Worker.receive(edit self, edit mail: Mail, makes_room: Bool = false) -> Bool {
  free = @heap.pages_free()
  capacity = free + @heap.pages_used()
  collects = makes_room and mail.way_into(@paging, capacity) is none
  var pages = copy @paging
  if collects { pages.collect(@graph, @graph.reachable(@roots)) }
  chosen = mail.way_into(pages, capacity)

  receipt = (if makes_room {
    @heap.receive_making_room(edit mail.parcel)
  } else {
    @heap.receive(edit mail.parcel)
  }) catch refusal {
    expect chosen is none and free == refusal.pages_free < refusal.pages_needed
    expect refusal.pages_needed == mail.options(@paging).map(((_, needed)) => needed).min()
    expect mail.parcel.pages_used() == mail.paging.used()
    @compare()
    return false
  }

  way = chosen else panic("it should have been refused")
  expect (receipt.bytes_copied, receipt.bytes_handed_over)
    == if way is :packed_copy { (mail.size(), 0) } else { (0, mail.size()) }
  expect receipt.messages.size == mail.messages.size and receipt.has_collected == collects
  if collects {
    expect replace(edit @known, Map()).all((_, object) => not @heap.has(object))
    @paging = pages
  }

  copies = mail.graph.send(mail.messages, edit @graph)
  @paging.receive(way, mail.paging, mail.graph, copies)
  for index, id in mail.messages {
    expect @known.get_or_insert(copies[id], receipt.messages[index]) == receipt.messages[index]
  }

  @compare()
  true
}

// The rest of this file makes objects at random.

// Recent objects are picked more often, so that some pages come to hold only one message.
pub fn Worker.pick(self, edit rng: Rng) -> Int? {
  ids = @known.keys().sorted()
  rng.choice(if rng.below(4) == 0 { ids[..] } else { ids.last_items(4) })
}

fn Worker.link(edit self, edit rng: Rng, from: Int, to: Int?) {
  link_count = @graph.nodes[from].links.size
  if link_count == 0 { return }
  @set_link(from, rng.below(link_count), to)
}

fn Worker.add_object(edit self, edit rng: Rng) {
  (links, size) = match rng.below(24) {
    0 => (rng.below(3), page_size - 24 + rng.below(24))
    1 => (1000 + rng.below(100), rng.below(9))
    2..=9 => (rng.below(5), rng.below(1500))
    else => (rng.below(4), rng.below(20))
  }

  id = @allocate(edit rng, links, size) catch _ { return @collect() }
  for _ in 0..4 { @link(edit rng, id, @pick(edit rng)) }
}

// Makes one random change to the worker's own heap.
pub fn Worker.work(edit self, edit rng: Rng) {
  id = @pick(edit rng) else return @add_object(edit rng)
  match rng.below(30) {
    0..=4 => @link(edit rng, id, if rng.below(5) == 0 { none } else { @pick(edit rng) })
    5 | 6 => @keep(id)
    7 | 8 if @roots.size > 0 => {
      slot = rng.below(@roots.size)
      expect @heap.release(@variables.remove(slot)) == @known[@roots.remove(slot)]
    }
    9 if @roots.size > 0 => {
      slot = rng.below(@roots.size)
      @heap.set(@variables[slot], @known[id])
      @roots[slot] = id
    }
    else => @add_object(edit rng)
  }
}

// Builds a result of many small objects in one go, as a list, a tree or a graph with cycles. Some
// of them are garbage, and some link to older objects. Returns its root.
pub fn Worker.add_result(edit self, edit rng: Rng) -> Int {
  older = @known.keys()
  (width, has_cycles) = (1 + rng.below(2), rng.below(3) == 0)
  var ids = List<Int>()
  for _ in 0..1 + rng.below(250) {
    if rng.below(5) == 0 {
      _ = @allocate(edit rng, 0, if rng.below(40) == 0 { 5000 } else { 8 })
    }

    ids.push(
      @allocate(edit rng, width + rng.below(if rng.below(9) == 0 { 6 } else { 3 }), rng.below(90))
    )
  }

  if rng.below(2) == 0 { ids.reverse() }
  for position, id in ids {
    for index in 0..@graph.nodes[id].links.size {
      target = if index < width {
        ids.get(position * width + index + 1)
      } else if rng.below(30) == 0 {
        rng.choice(older)
      } else if has_cycles {
        rng.choice(ids)
      } else {
        none
      }

      @set_link(id, index, target)
    }
  }

  ids[0]
}

// Builds a chain of several pages, and makes about one in `rarity` of its objects for the worker to
// keep. The two kinds link to each other now and then, and to older objects. Returns the chain.
pub fn Worker.add_mixed_result(edit self, edit rng: Rng, rarity: Int) -> Int {
  older = @known.keys()
  var chain: List<Int> = [@allocate(edit rng, 0, 8)], own = List<Int>()
  (garbage, has_cycles) = (rng.below(3) * rng.below(200), rng.below(4) == 0)
  for _ in 0..rng.below(200) {
    if garbage > 0 { _ = @allocate(edit rng, 0, rng.below(garbage)) }
    id = @allocate(
      edit rng,
      2 + rng.below(3),
      if rng.below(150) == 0 { 5000 } else { rng.below(400) },
    )
    if rng.below(rarity) > 0 {
      @set_link(id, 0, chain.last())
      if rng.below(30) == 0 {
        @set_link(id, 1, rng.choice(if rng.below(2) == 0 { own } else { older }))
      }

      chain.push(id)
      continue
    }

    // It's kept by a variable, by an older object, or by the next of its kind.
    @set_link(id, 0, own.last())
    if rng.below(10) == 0 { @set_link(id, 1, rng.choice(chain.first_items(4))) }
    if rng.below(10) == 0 { @keep(id) }
    if rng.below(10) == 0 and rng.choice(@roots) is some(root) { @link(edit rng, root, id) }
    own.push(id)
  }

  if own.last() is some(last) { @keep(last) }
  if has_cycles {
    for ids in [chain, own] {
      if rng.choice(ids) is some(id) and @graph.nodes[id].links.size > 0 {
        @set_link(id, 1, rng.choice(ids))
      }
    }
  }

  chain[chain.size - 1]
}

// Makes some objects of one kind or another, and returns up to three messages.
pub fn Worker.add_messages(edit self, edit rng: Rng) -> List<Int> {
  var messages = List<Int>()
  for _ in 0..rng.below(4) {
    match rng.below(4) {
      0 => messages.push(@add_result(edit rng))
      1 => messages.push(@add_mixed_result(edit rng, 2 + rng.below(20)))
      2 => messages.push(@allocate(edit rng, 0, rng.below(2100)))
      else => if @pick(edit rng) is some(id) { messages.push(id) }
    }
  }

  messages
}
