import sim
import tasks

test "an object starts empty, and keeps the links and data that it's given" {
  var heap = Heap.new(1, 8)
  first = heap.allocate(links: 3, bytes: 5)
  large = heap.allocate(links: 2000, bytes: 5000)
  expect heap.link_count(first) == 3 and heap.link(first, 2) is none
  expect heap.data(first) == [0; 5] and heap.data(large).size == 5000

  heap.set_link(first, 0, first)
  heap.set_link(first, 1, large)
  heap.set_link(large, 1999, first)
  heap.data(first).copy_from("hello")
  expect heap.link(first, 0) == first and heap.link(first, 1) == large
  expect heap.link(large, 1999) == first and heap.data(first) == "hello"

  heap.set_link(first, 1, none)
  expect heap.link(first, 1) is none
}

test "a heap fills to its last word, and then refuses" {
  var heap = Heap.new(1, 1)
  for _ in 0..512 { _ = heap.allocate(0, 0) }
  expect heap.pages_used() == 1 and heap.pages_free() == 0
  expect heap.allocate(0, 0) fails NoRoom { pages_needed: 1, pages_free: 0 }
}

test "the largest object is refused before any memory is taken for it" {
  var heap = Heap.new(1, 100)
  expect heap.allocate(0xffff_ffff, 0xffff_ffff) fails NoRoom { pages_needed: 5_242_881, .. }
}

// Runs `misuse` on two new heaps, and says whether it panicked.
fn panics(misuse: concurrent fn(edit Heap, edit Heap) fails NoRoom) -> Bool {
  sim.allow_panics(1)
  tasks.isolated(() => {
    var mine = Heap.new(1, 4), yours = Heap.new(2, 4)
    misuse(edit mine, edit yours)
  }) catch tasks.StopReport(_) {
    return true
  }

  false
}

test "a link can't be made to another heap's object" {
  expect not panics((mine, _) => mine.set_link(mine.allocate(1, 0), 0, mine.allocate(1, 0)))
  expect panics((mine, yours) => mine.set_link(mine.allocate(1, 0), 0, yours.allocate(1, 0)))
}

test "a link's index can't reach into the object's header or data" {
  index = each(-1, 1)
  expect panics((mine, _) => mine.set_link(mine.allocate(1, 8), index, none))
}

// Builds a list of `count` cells of 16 bytes each, which hold 0, 1, 2 and so on.
fn Heap.make_list(edit self, count: Int, tail: Ref? = none) -> Ref {
  var head = tail
  for number in reverse 0..count {
    cell = @allocate(1, 4)
    @data(cell).store_le32(0, u32(number))
    @set_link(cell, 0, head)
    head = cell
  }

  head else panic("the list isn't empty")
}

fn Heap.read_list(self, head: Ref) -> List<Int> {
  var numbers = List<Int>(), next: Ref? = head
  while next is some(cell) {
    numbers.push(@data(cell).load_le32(0))
    next = @link(cell, 0)
  }

  numbers
}

fn count_to(count: Int) -> List<Int> { List.filled_by(count, number => number) }

test "collecting packs survivors that were scattered over a full heap" {
  var heap = Heap.new(1, 8), lists = List<Variable>()
  for _ in 0..8 {
    _ = heap.make_list(224)
    lists.push(heap.keep(heap.make_list(32)))
  }

  expect heap.pages_free() == 0
  heap.collect()
  expect heap.pages_used() == 1
  for list in lists { expect heap.read_list(heap.get(list)) == count_to(32) }
}

test "a heap that's full of live objects can be collected" {
  var heap = Heap.new(1, 5)
  large = heap.allocate(1, 5000)
  heap.set_link(large, 0, heap.make_list(3 * 256))
  variable = heap.keep(large)
  heap.collect()
  expect heap.pages_free() == 0
  expect heap.link(heap.get(variable), 0) is some(list) and heap.read_list(list) == count_to(768)
}

test "a variable keeps only the object that it holds now" {
  var heap = Heap.new(1, 8)
  variable = heap.keep(heap.make_list(1000))
  heap.set(variable, heap.make_list(3))
  heap.collect()
  expect heap.pages_used() == 1
  expect heap.read_list(heap.release(variable)) == [0, 1, 2]
  heap.collect()
  expect heap.pages_used() == 0
}

test "a Ref can't be used after a collection" {
  expect panics((mine, _) => {
    object = mine.allocate(0, 0)
    _ = mine.keep(object)
    mine.collect()
    _ = mine.link_count(object)
  })
}

test "a variable can't be used with another heap" {
  expect panics((mine, yours) => {
    _ = mine.keep(mine.allocate(0, 0))
    _ = mine.get(yours.keep(yours.allocate(0, 0)))
  })
}

test "a fresh result changes owner, and none of it is copied" {
  var sender = Heap.new(1, 40), receiver = Heap.new(2, 40)
  delivery = sender.send(sender.make_list(10_000), edit receiver)
  expect delivery.bytes_copied == 0 and delivery.bytes_handed_over == 160_000
  expect sender.pages_used() == 0 and receiver.pages_used() == 40
  expect receiver.read_list(delivery.message) == count_to(10_000)
}

test "only the part of a fresh result that's on a page with older data is copied" {
  var sender = Heap.new(1, 50), receiver = Heap.new(2, 50)
  older = sender.keep(sender.make_list(200))
  delivery = sender.send(sender.make_list(10_000), edit receiver)
  expect delivery.bytes_copied == 56 * 16 and sender.pages_used() == 1
  expect receiver.read_list(delivery.message) == count_to(10_000)
  expect sender.read_list(sender.get(older)) == count_to(200)
}

test "what the sender still reaches is copied, and the two sides are then independent" {
  var sender = Heap.new(1, 8), receiver = Heap.new(2, 8)
  tail = sender.make_list(512)
  variable = sender.keep(tail)
  delivery = sender.send(sender.make_list(256, tail), edit receiver)
  expect delivery.bytes_copied == 512 * 16 and delivery.bytes_handed_over == 256 * 16

  sender.data(sender.get(variable)).fill(9)
  sender.set_link(sender.get(variable), 0, none)
  sender.collect()
  _ = sender.make_list(1000)
  expect receiver.read_list(delivery.message) == count_to(256) + count_to(512)
}

test "sharing and a cycle survive, between a page that's handed over and one that's copied" {
  var sender = Heap.new(1, 8), receiver = Heap.new(2, 8)
  _ = sender.keep(sender.allocate(0, 0))
  on_mixed_page = sender.allocate(2, 0)
  large = sender.allocate(2, 2 * page_size)
  for index in 0..2 { sender.set_link(large, index, on_mixed_page) }
  sender.set_link(on_mixed_page, 0, large)
  sender.set_link(on_mixed_page, 1, on_mixed_page)

  delivery = sender.send(large, edit receiver)
  expect delivery.bytes_copied == 16
  expect receiver.link(delivery.message, 0) is some(small)
    and receiver.link(delivery.message, 1) == small
    and receiver.link(small, 0) == delivery.message
    and receiver.link(small, 1) == small
}

test "garbage that links to the message doesn't hold it back, and takes none of the receiver's room" {
  var sender = Heap.new(1, 8), receiver = Heap.new(2, 1)
  message = sender.make_list(256)
  _ = sender.make_list(1000, message)
  expect sender.send(message, edit receiver).bytes_copied == 0
  expect sender.pages_used() == 0
}

test "a receiver with no free page takes copies that fit on its last one" {
  var sender = Heap.new(1, 1), receiver = Heap.new(2, 1)
  own = receiver.make_list(250)
  variable = sender.keep(sender.make_list(6))
  delivery = sender.send(sender.get(variable), edit receiver)
  expect receiver.read_list(delivery.message) == count_to(6)
  expect receiver.read_list(own) == count_to(250)
  expect sender.send(sender.get(variable), edit receiver) fails NoRoom { pages_needed: 1, .. }
}

test "a refused message can be sent again once the receiver has collected" {
  var sender = Heap.new(1, 8), receiver = Heap.new(2, 4)
  garbage = receiver.make_list(1)
  message = sender.make_list(4 * 256)
  expect sender.send(message, edit receiver) fails NoRoom { pages_needed: 4, pages_free: 3 }
  expect sender.pages_used() == 4 and sender.read_list(message) == count_to(1024)
  expect receiver.pages_used() == 1 and receiver.read_list(garbage) == [0]

  receiver.collect()
  delivery = sender.send(message, edit receiver)
  expect receiver.read_list(delivery.message) == count_to(1024)
}

test "the sender can't use a message that it has sent" {
  expect panics((mine, yours) => {
    message = mine.allocate(0, 0)
    _ = mine.keep(mine.allocate(0, 0))
    _ = mine.send(message, edit yours)
    _ = mine.link_count(message)
  })
}

test "a message can't go to a heap with the same id, whose Refs would look like the sender's" {
  expect panics((mine, _) => {
    var twin = Heap.new(1, 4)
    _ = mine.send(mine.allocate(0, 0), edit twin)
  })
}
