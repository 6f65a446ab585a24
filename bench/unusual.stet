// Times uses that are unlike bench/load.stet, so that tuning for that doesn't slow them unnoticed.

import random
import ../handover { Heap, Ref }
import ./shapes { Shape }

const capacity = 1 << 18

// Each case sends messages, and returns the total of their sizes.
fn time_case(label: Str, work: fn(edit Heap, edit Heap) -> Int fails handover.NoRoom) {
  var sender = Heap.new(1, capacity), receiver = Heap.new(2, capacity)
  start = Clock.monotonic()
  bytes = work(edit sender, edit receiver)
  time = "{(Clock.monotonic() - start).ms()}"
  Console.print("{label.pad_end(52)}{time.pad_start(6)} ms{"{bytes}".pad_start(12)} bytes")
}

fn send(edit sender: Heap, message: Ref, edit receiver: Heap) -> Int {
  delivery = sender.send(message, edit receiver)
  delivery.bytes_copied - delivery.bytes_moved + delivery.bytes_handed_over
}

fn repeat(times: Int, work: fn() -> Int fails handover.NoRoom) -> Int {
  var total = 0
  for _ in 0..times { total += work() }
  total
}

// Builds a list, and keeps another that has one entry for every 100 of its cells.
fn list_among_entries(edit heap: Heap, entries: Int) -> Ref {
  var cell = heap.allocate(1, 4), entry = heap.allocate(1, 4)
  for _ in 0..entries {
    for _ in 0..100 { cell = link_to(edit heap, cell) }
    entry = link_to(edit heap, entry)
  }

  _ = heap.keep(entry)
  cell
}

fn link_to(edit heap: Heap, previous: Ref) -> Ref {
  object = heap.allocate(1, 4)
  heap.set_link(object, 0, previous)
  object
}

fn main() {
  time_case("new heaps, for one object each", (_, _) => repeat(200_000, () => {
    var sender = Heap.new(1, 1), receiver = Heap.new(2, 1)
    send(edit sender, sender.allocate(0, 8), edit receiver)
  }))

  time_case("one object at a time", (sender, receiver) => repeat(200_000, () => {
    if receiver.pages_used() == 1000 { receiver.collect() }
    send(edit sender, sender.allocate(0, 8), edit receiver)
  }))

  time_case("one object at a time, in a parcel", (sender, receiver) => repeat(200_000, () => {
    var parcel = sender.post([sender.allocate(0, 8)])
    receiver.receive(edit parcel).bytes_copied
  }))

  time_case("collecting one object", (heap, _) => {
    _ = heap.keep(heap.allocate(0, 8))
    for _ in 0..200_000 { heap.collect() }
    0
  })

  time_case("a kept tree that changes before every send", (sender, receiver) => {
    tree = sender.keep(Shape.tree.build(edit sender, 100_000))
    repeat(200, () => {
      root = sender.get(tree)
      sender.set_link(root, 0, sender.link(root, 0))
      send(edit sender, Shape.list.build(edit sender, 1000), edit receiver)
    })
  })

  time_case("another variable before every send", (sender, receiver) => repeat(10_000, () => {
    _ = sender.keep(sender.allocate(0, 8))
    send(edit sender, sender.allocate(0, 8), edit receiver)
  }))

  time_case("a list whose cells are in a random order", (sender, receiver) => {
    var cells = List.filled_by(2_000_000, _ => sender.allocate(1, 4)), rng = random.new(1)
    rng.shuffle(edit cells)
    for index in 1..cells.size { sender.set_link(cells[index - 1], 0, cells[index]) }
    send(edit sender, cells[0], edit receiver)
  })

  time_case("a list with pages of garbage between its parts", (sender, receiver) => {
    var head = sender.allocate(1, 4)
    for number in 0..5_000_000 {
      if number % 256 == 0 { _ = sender.allocate(0, 10_000) }
      cell = sender.allocate(1, 4)
      sender.set_link(cell, 0, head)
      head = cell
    }

    send(edit sender, head, edit receiver)
  })

  time_case("a list with kept entries on each of its pages", (sender, receiver) => {
    send(edit sender, list_among_entries(edit sender, 100_000), edit receiver)
  })

  time_case("100 small ones, beside a million kept objects", (sender, receiver) => {
    _ = sender.keep(Shape.tree.build(edit sender, 1_000_000))
    repeat(100, () => send(edit sender, list_among_entries(edit sender, 20), edit receiver))
  })

  time_case("large arrays of objects with eight links", (sender, receiver) => repeat(20, () => {
    array = sender.allocate(100_000, 0)
    for index in 0..100_000 {
      item = sender.allocate(8, 100)
      sender.set_link(array, index, item)
      for slot in 0..8 {
        sender.set_link(item, slot, sender.link(array, index >> slot))
      }
    }

    send(edit sender, array, edit receiver)
  }))
}
