// Sends messages of millions of objects, which the other tests are too small to show anything
// about: a list far deeper than any stack, one object with millions of links, and a random graph.

import ../bench/shapes { Shape, fingerprint }
import ../handover { Heap, Ref, page_size }

const count = 2_000_000
const capacity = 1 << 16

fn check(holds: Bool, what: Str) {
  if not holds {
    Log.line("failed: {what}")
    panic("a check failed")
  }
}

fn build_array(edit heap: Heap) -> Ref {
  array = heap.allocate(count - 1, 4)
  for number in 1..count {
    item = heap.allocate(0, 4)
    heap.data(item).store_le32(0, u32(number))
    heap.set_link(array, number - 1, item)
  }

  array
}

// Hands a fresh message over, copies it back, and then collects.
fn round_trip(name: Str, build: fn(edit Heap) -> Ref fails handover.NoRoom) {
  var sender = Heap.new(1, capacity), receiver = Heap.new(2, capacity)
  _ = sender.keep(sender.allocate(0, 100))
  message = build(edit sender)
  expected = fingerprint(sender, message, count)

  there = sender.send(message, edit receiver)
  check(there.bytes_copied < page_size, "{name}: less than a page is copied")
  check(sender.pages_used() == 1, "{name}: the sender is left with one page")
  check(fingerprint(receiver, there.message, count) == expected, "{name}: it arrives")

  variable = receiver.keep(there.message)
  back = receiver.send(there.message, edit sender)
  size = there.bytes_copied - there.bytes_moved + there.bytes_handed_over
  check(back.bytes_copied == size, "{name}: all that's kept is copied")
  check(fingerprint(sender, back.message, count) == expected, "{name}: its copy arrives")

  receiver.collect()
  kept = receiver.get(variable)
  check(fingerprint(receiver, kept, count) == expected, "{name}: it survives a collection")
}

// A send's counts would be the same if it copied the pages that it hands over, so this goes by
// time.
fn hand_over_without_copying() {
  var sender = Heap.new(1, capacity), receiver = Heap.new(2, capacity)
  var message = sender.allocate(0, 64 << 20), handing_over = 1h
  for _ in 0..10 {
    start = Clock.monotonic()
    there = sender.send(message, edit receiver)
    message = receiver.send(there.message, edit sender).message
    handing_over = min(handing_over, Clock.monotonic() - start)
  }

  _ = sender.keep(message)
  start = Clock.monotonic()
  _ = sender.send(message, edit receiver)
  check(handing_over * 100 < Clock.monotonic() - start, "handing over is far faster than copying")
}

fn main() {
  for shape in Shape.all {
    round_trip(shape.name, heap => shape.build(edit heap, count))
  }

  round_trip("array", build_array)
  hand_over_without_copying()
}
