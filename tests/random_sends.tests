// Random runs of workers that send, beside the plain version.

import random { Rng }
import ../handover { Capacity, Heap, page_size }
import ../support/lists { build_list, length }
import ./worker { Worker }

test "three workers that trade messages agree with the plain version" (seed: u32) {
  var rng = random.new(seed)
  var workers = List.filled_by(3, id => Worker { heap: Heap.new(u32(id), 2 + rng.below(20)) })
  for _ in 0..30 {
    from = rng.below(3)
    for _ in 0..rng.below(25) { workers[from].work(edit rng) }
    if rng.below(8) == 0 { workers[from].collect() }

    message = workers[from].pick(edit rng) else continue
    workers.edit_two(from, (from + 1 + rng.below(2)) % 3, (sender, receiver) => {
      _ = sender.send(message, edit receiver)
    })
  }
}

// Many of these sends come with no change to what the sender keeps, or with only a small one.
test "workers that trade whole results agree with the plain version" (seed: u32) {
  var rng = random.new(seed)
  var workers = List.filled_by(2, id => Worker { heap: Heap.new(u32(id), 8 + rng.below(40)) })
  for _ in 0..12 {
    from = rng.below(2)
    for _ in 0..rng.below(3) { workers[from].work(edit rng) }
    result = workers[from].add_result(edit rng) catch _ {
      workers[from].collect()
      continue
    }

    if rng.below(4) == 0 { workers[from].keep(result) }
    if rng.below(4) == 0 { workers[from].work(edit rng) }
    if not workers[from].known.has(result) { continue }
    workers.edit_two(from, 1 - from, (sender, receiver) => {
      if sender.send(result, edit receiver) is none {
        receiver.collect()
        _ = sender.send(result, edit receiver)
      }
    })
  }
}

// These sends go each of the three ways, and some are refused. The kept marks outlast most of them.
test "workers that keep objects from among their results agree with the plain version" (seed: u32) {
  var rng = random.new(seed)
  var workers = List.filled_by(2, id => Worker { heap: Heap.new(u32(id), 15 + rng.below(30)) })
  for _ in 0..8 {
    from = rng.below(2)
    if rng.below(3) == 0 { workers[from].work(edit rng) }
    result = workers[from].add_mixed_result(edit rng, 2 + rng.below(20)) catch _ {
      workers[from].collect()
      continue
    }

    workers.edit_two(from, 1 - from, (sender, receiver) => {
      if sender.send(result, edit receiver) is none {
        receiver.collect()
        _ = sender.send(result, edit receiver)
      }

      if rng.below(2) == 0 and sender.pick(edit rng) is some(id) {
        _ = sender.send(id, edit receiver)
      }
    })
  }
}

// Makes an entry that links to a variable's object, and has the variable hold it. Its other link
// leads to an older object, to a newer one or nowhere. Now and then it isn't in front after all.
fn Worker.add_entry(edit self, edit rng: Rng, slot: Int) {
  id = @allocate(edit rng, 2, if rng.below(60) == 0 { 5000 } else { rng.below(40) })
  @set_link(id, 0, if rng.below(60) == 0 { @pick(edit rng) } else { @roots[slot] })
  match rng.below(4) {
    0 => @set_link(id, 1, rng.choice(@graph.reachable(@roots).keys()))
    1 => @set_link(id, 1, @allocate(edit rng, 0, rng.below(300)))
    else => {}
  }

  @heap.set(@variables[slot], @known[id])
  @roots[slot] = id
}

// Most of these calls move some entries, and most keep the marks that the last one left.
test "a worker whose caches grow and change agrees with the plain version" (seed: u32) {
  var rng = random.new(seed), worker = Worker { heap: Heap.new(1, 300) }
  for _ in 0..1 + rng.below(3) { worker.keep(worker.allocate(edit rng, 1, 4)) }
  for _ in 0..16 {
    var result = worker.allocate(edit rng, 0, 0)
    for _ in 0..rng.below(40) {
      cell = worker.allocate(edit rng, 1, rng.below(1500))
      worker.set_link(cell, 0, result)
      result = cell
      if rng.below(3) == 0 and worker.roots.size > 0 {
        worker.add_entry(edit rng, rng.below(worker.roots.size))
      }

      if rng.below(60) == 0 {
        var full = Worker { heap: Heap.new(2, 0) }
        expect worker.send(result, edit full) is none
      }
    }

    if rng.below(6) == 0 { worker.work(edit rng) }
    _ = worker.post([result])
  }
}

test "however a result is mixed with what's kept, little more than that is copied" (seed: u32) {
  var rng = random.new(seed)
  var sender = Worker { heap: Heap.new(1, 300) }, receiver = Heap.new(2, 300)
  for _ in 0..rng.below(10) { sender.work(edit rng) }
  result = sender.add_mixed_result(edit rng, 2 + rng.below(50))
  kept = sender.graph.reachable(sender.roots).keys().sum(id => sender.graph.nodes[id].size())
  expect sender.heap.send(sender.known[result], edit receiver).bytes_copied <= kept + 8192
}

test "whatever a heap has been through, at most two pages of a fresh result are copied" (
  seed: u32,
) {
  var rng = random.new(seed)
  var sender = Worker { heap: Heap.new(1, 300) }, other = Worker { heap: Heap.new(2, 300) }
  var receiver = Heap.new(3, 300)
  for _ in 0..rng.below(4) {
    for _ in 0..rng.below(30) { sender.work(edit rng) }
    if rng.below(3) == 0 { sender.collect() }
    if sender.pick(edit rng) is some(id) { _ = sender.send(id, edit other) }
  }

  // The sender keeps the objects just before and just after the result.
  sender.keep(sender.allocate(edit rng, 0, rng.below(100)))
  count = 1 + rng.below(3000)
  result = build_list(edit sender.heap, count)
  _ = sender.heap.keep(sender.heap.allocate(0, 0))
  delivery = sender.heap.send(result, edit receiver)
  expect delivery.bytes_copied < 2 * page_size
  expect length(receiver, delivery.message) == count
}

// Makes a random send to a receiver that starts with one page that's partly full. Returns the pages
// that it then has, or none if the send was refused.
fn pages_after_send(seed: u32, capacity: Capacity, is_kept: Bool = false) -> Size? {
  var rng = random.new(seed)
  var sender = Worker { heap: Heap.new(1, 200) }, receiver = Worker { heap: Heap.new(2, capacity) }
  _ = receiver.allocate(edit rng, 0, rng.below(page_size - 8))
  for _ in 0..60 { sender.work(edit rng) }

  message = sender.pick(edit rng) else panic("it has made objects")
  if is_kept { sender.keep(message) }
  _ = try sender.send(message, edit receiver)
  receiver.heap.pages_used()
}

test "a send succeeds with exactly enough room, and is refused if no way needs less" (seed: u32) {
  needed = pages_after_send(seed, 200) else panic("the receiver is as large as the sender")
  packed = pages_after_send(seed, 200, is_kept: true) else panic("so is this one")
  expect pages_after_send(seed, Capacity(needed)) == needed
  least = min(needed, packed)
  if least > 1 { expect pages_after_send(seed, Capacity(least - 1)) is none }
}

test "a receiver that would take a message that's kept takes it when it isn't" (seed: u32) {
  packed = pages_after_send(seed, 200, is_kept: true) else panic("the receiver is large enough")
  expect pages_after_send(seed, Capacity(packed)) is not none
}
