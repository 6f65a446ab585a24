// Examples of what a send delivers, what it leaves and when it's refused. tests/ways.tests has
// those of the way that it goes.

import ../handover { Heap, NoRoom, page_size }
import ../support/lists { build_list, length }

test "a fresh result changes owner, and none of it is copied" {
  var sender = Heap.new(1, 40), receiver = Heap.new(2, 40)
  delivery = sender.send(build_list(edit sender, 10_000), edit receiver)
  expect delivery.bytes_copied == 0 and delivery.bytes_handed_over == 160_000
  expect sender.pages_used() == 0 and receiver.pages_used() == 40
  expect length(receiver, delivery.message) == 10_000
}

test "only the part of a fresh result that's on a page with older data is copied" {
  var sender = Heap.new(1, 50), receiver = Heap.new(2, 50)
  older = sender.keep(build_list(edit sender, 200))
  delivery = sender.send(build_list(edit sender, 10_000), edit receiver)
  expect delivery.bytes_copied == 56 * 16 and sender.pages_used() == 1
  expect length(receiver, delivery.message) == 10_000
  expect length(sender, sender.get(older)) == 200
}

test "what the sender still reaches is copied, and the two sides are then independent" {
  var sender = Heap.new(1, 8), receiver = Heap.new(2, 8)
  tail = build_list(edit sender, 512)
  variable = sender.keep(tail)
  delivery = sender.send(build_list(edit sender, 256, tail), edit receiver)
  expect delivery.bytes_copied == 512 * 16 and delivery.bytes_handed_over == 256 * 16

  sender.data(sender.get(variable)).fill(9)
  sender.set_link(sender.get(variable), 0, none)
  sender.collect()
  _ = build_list(edit sender, 1000)
  expect length(receiver, delivery.message) == 256 + 512
}

test "a send sees what's been linked to or cut from the kept data since the last one" {
  var sender = Heap.new(1, 8), receiver = Heap.new(2, 8)
  variable = sender.keep(sender.allocate(1, page_size - 12))
  expect sender.send(build_list(edit sender, 256), edit receiver).bytes_copied == 0

  list = build_list(edit sender, 256)
  sender.set_link(sender.get(variable), 0, list)
  expect sender.send(list, edit receiver).bytes_copied == page_size

  kept = sender.link(sender.get(variable), 0) else panic("it was linked")
  expect length(sender, kept) == 256
  sender.set_link(sender.get(variable), 0, none)
  expect sender.send(kept, edit receiver).bytes_copied == 0 and sender.pages_used() == 1
}

test "a refused send doesn't hide a later change to the variables" {
  var sender = Heap.new(1, 8), full = Heap.new(2, 0), receiver = Heap.new(3, 8)
  message = build_list(edit sender, 256)
  variable = sender.keep(message)
  expect sender.send(message, edit full) fails NoRoom { pages_needed: 1, .. }
  expect sender.send(sender.release(variable), edit receiver).bytes_copied == 0
}

test "sharing and a cycle survive, between a page that's handed over and one that's copied" {
  var sender = Heap.new(1, 8), receiver = Heap.new(2, 8)
  _ = sender.keep(sender.allocate(0, 0))
  on_mixed_page = sender.allocate(2, 0)
  large = sender.allocate(2, 2 * page_size)
  for index in 0..2 { sender.set_link(large, index, on_mixed_page) }
  sender.set_link(on_mixed_page, 0, large)
  sender.set_link(on_mixed_page, 1, on_mixed_page)

  delivery = sender.send(large, edit receiver)
  expect delivery.bytes_copied == 16
  expect receiver.link(delivery.message, 0) is some(small)
    and receiver.link(delivery.message, 1) == small
    and receiver.link(small, 0) == delivery.message
    and receiver.link(small, 1) == small
}

test "a message's links are right however far apart its pages are" {
  gap = each(0, 1, 40)
  var sender = Heap.new(1, 50), receiver = Heap.new(2, 50)
  _ = build_list(edit receiver, each(1, 1000))
  tail = build_list(edit sender, 256)
  for _ in 0..gap { _ = build_list(edit sender, 256) }
  delivery = sender.send(build_list(edit sender, 512, tail), edit receiver)
  expect delivery.bytes_copied == 0
  expect length(receiver, delivery.message) == 512 + 256
}

test "garbage that links to the message doesn't hold it back, and takes none of the receiver's room" {
  var sender = Heap.new(1, 8), receiver = Heap.new(2, 1)
  message = build_list(edit sender, 256)
  _ = build_list(edit sender, 1000, message)
  expect sender.send(message, edit receiver).bytes_copied == 0
  expect sender.pages_used() == 0
}

test "a receiver with no free page takes copies that fit on its last one" {
  var sender = Heap.new(1, 1), receiver = Heap.new(2, 1)
  own = build_list(edit receiver, 250)
  variable = sender.keep(build_list(edit sender, 6))
  delivery = sender.send(sender.get(variable), edit receiver)
  expect length(receiver, delivery.message) == 6
  expect length(receiver, own) == 250
  expect sender.send(sender.get(variable), edit receiver) fails NoRoom { pages_needed: 1, .. }
}

test "a refused message can be sent again once the receiver has collected" {
  var sender = Heap.new(1, 8), receiver = Heap.new(2, 4)
  garbage = build_list(edit receiver, 1)
  message = build_list(edit sender, 4 * 256)
  expect sender.send(message, edit receiver) fails NoRoom { pages_needed: 4, pages_free: 3 }
  expect sender.pages_used() == 4 and length(sender, message) == 1024
  expect receiver.pages_used() == 1 and length(receiver, garbage) == 1

  receiver.collect()
  delivery = sender.send(message, edit receiver)
  expect length(receiver, delivery.message) == 1024
}
