// Sends messages of millions of objects, which the other tests are too small to show anything
// about: a list far deeper than any stack, one object with millions of links, and a random graph.

import ../bench/shapes { Shape, fingerprint }
import ../handover { Heap, Ref, page_size }
import ../support/checks { check }
import ../support/lists { add_cell }

const count = 2_000_000
const capacity = 1 << 16

fn build_array(edit heap: Heap) -> Ref {
  array = heap.allocate(count - 1, 4)
  for number in 1..count {
    item = heap.allocate(0, 4)
    heap.data(item).store_le32(0, u32(number))
    heap.set_link(array, number - 1, item)
  }

  array
}

// Hands a fresh message over, copies it back, and then collects.
fn round_trip(name: Str, build: fn(edit Heap) -> Ref fails handover.NoRoom) {
  var sender = Heap.new(1, capacity), receiver = Heap.new(2, capacity)
  _ = sender.keep(sender.allocate(0, 100))
  message = build(edit sender)
  expected = fingerprint(sender, message, count)

  there = sender.send(message, edit receiver)
  check(there.bytes_copied < page_size, "{name}: less than a page is copied")
  check(sender.pages_used() == 1, "{name}: the sender is left with one page")
  check(fingerprint(receiver, there.message, count) == expected, "{name}: it arrives")

  variable = receiver.keep(there.message)
  back = receiver.send(there.message, edit sender)
  size = there.bytes_copied - there.bytes_moved + there.bytes_handed_over
  check(back.bytes_copied == size, "{name}: all that's kept is copied")
  check(fingerprint(sender, back.message, count) == expected, "{name}: its copy arrives")

  receiver.collect()
  kept = receiver.get(variable)
  check(fingerprint(receiver, kept, count) == expected, "{name}: it survives a collection")
}

// Builds a list, with one entry of a kept list after every 100 cells. The sender is then full.
fn move_entries() {
  entry_count = count / 100
  var sender = Heap.new(1, ((count + entry_count) * 16).ceil_div(page_size))
  var receiver = Heap.new(2, capacity), cell: Ref? = none, entry: Ref? = none
  for number in 0..count {
    cell = add_cell(edit sender, cell)
    if number % 100 == 0 { entry = add_cell(edit sender, entry) }
  }

  (some(message), some(newest)) = (cell, entry) else panic("the lists aren't empty")
  cache = sender.keep(newest)
  expected = (fingerprint(sender, message, count), fingerprint(sender, newest, entry_count))
  delivery = sender.send(message, edit receiver)
  check(delivery.bytes_moved == entry_count * 16, "entries: they're moved")
  check(delivery.bytes_copied == delivery.bytes_moved, "entries: nothing else is copied")
  check(sender.pages_used() == (entry_count * 16).ceil_div(page_size), "entries: they're packed")
  check(fingerprint(receiver, delivery.message, count) == expected.0, "entries: the list arrives")
  check(fingerprint(sender, sender.get(cache), entry_count) == expected.1, "entries: they survive")
}

// Builds a list among garbage, for a receiver that has just the room for its cells.
fn pack_scattered_list() {
  var sender = Heap.new(1, capacity), receiver = Heap.new(2, (count * 16).ceil_div(page_size))
  var cell: Ref? = none
  for _ in 0..count {
    cell = add_cell(edit sender, cell)
    _ = sender.allocate(0, 40)
  }

  message = cell else panic("the list isn't empty")
  expected = fingerprint(sender, message, count)
  delivery = sender.send(message, edit receiver)
  check(delivery.bytes_copied == count * 16 and sender.pages_used() == 0, "scattered: it's packed")
  check(fingerprint(receiver, delivery.message, count) == expected, "scattered: it arrives")
}

// A send's counts would be the same if it copied the pages that it hands over, so this goes by
// time.
fn hand_over_without_copying() {
  var sender = Heap.new(1, capacity), receiver = Heap.new(2, capacity)
  var message = sender.allocate(0, 64 << 20), handing_over = 1h
  for _ in 0..10 {
    start = Clock.monotonic()
    there = sender.send(message, edit receiver)
    message = receiver.send(there.message, edit sender).message
    handing_over = min(handing_over, Clock.monotonic() - start)
  }

  _ = sender.keep(message)
  start = Clock.monotonic()
  _ = sender.send(message, edit receiver)
  check(handing_over * 100 < Clock.monotonic() - start, "handing over is far faster than copying")
}

fn main() {
  for shape in Shape.all {
    round_trip(shape.name, heap => shape.build(edit heap, count))
  }

  round_trip("array", build_array)
  move_entries()
  pack_scattered_list()
  hand_over_without_copying()
}
