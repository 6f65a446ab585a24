// The load that the package is tuned on. Four workers each keep a lookup tree, and take turns to
// build a fresh result and send it to a coordinator, which reads it and keeps the latest eight.
//
// The totals are printed, so that two builds can be compared, and the times go to the log.

import random { Rng }
import ../handover { Delivery, Heap, Ref, Variable }

const worker_count = 4
const worker_capacity = 16_384
const lookup_tree_size = 200_000
const results_per_worker = 108
const result_sizes = [1_000, 30_000, 300_000]
const coordinator_capacity = 65_536
const results_kept = 8

type Kind = list | tree | graph

type Worker { heap: Heap, rng: Rng, lookup_tree: Variable? = none }

fn Worker.new(id: u32) -> Worker {
  var worker = Worker { heap: Heap.new(id, worker_capacity), rng: random.new(id) }
  root = build_tree(edit worker, 0, lookup_tree_size, Worker.add_plain)
  worker.lookup_tree = worker.heap.keep(root else panic("the tree isn't empty"))
  worker
}

// Builds a balanced tree of the numbers in `from..to`.
fn build_tree(
  edit worker: Worker,
  from: Int,
  to: Int,
  add: fn(edit Worker, Int) -> Ref fails handover.NoRoom,
) -> Ref? {
  if from == to { return none }
  middle = (from + to) / 2
  node = add(edit worker, middle)

  // allow(may-not-terminate): each call has at most half of the range.
  worker.heap.set_link(node, 0, build_tree(edit worker, from, middle, add))
  worker.heap.set_link(node, 1, build_tree(edit worker, middle + 1, to, add))
  node
}

// An object has two or three links and 8 to 40 bytes of data, which start with its number.
fn Worker.add_object(edit self, number: Int, links: handover.Count) -> Ref {
  object = @heap.allocate(links, 8 + @rng.below(33))
  edit bytes = @heap.data(object)
  bytes.store_le64(bytes.size - 8, @rng.next())
  bytes.store_le32(0, u32(number))
  object
}

fn Worker.add_plain(edit self, number: Int) -> Ref { @add_object(number, links: 2 + @rng.below(2)) }

fn Worker.random_leaf(edit self) -> Ref {
  variable = @lookup_tree else panic("a worker keeps its tree throughout")
  var node = @heap.get(variable)
  loop {
    side = @rng.below(2)
    node = @heap.link(node, side) else @heap.link(node, 1 - side) else return node
  }
}

// Adds one of a result's objects. Its first two links are left for the caller to set.
fn Worker.add_to_result(edit self, number: Int) -> Ref {
  if number % 4 == 3 { _ = @add_plain(number) }  // This one is scratch.
  if number % 1000 != 999 { return @add_plain(number) }

  object = @add_object(number, links: 3)
  @heap.set_link(object, 2, @random_leaf())
  object
}

// The objects are numbered from `lookup_tree_size`, so that a reader can tell them from the leaves.
fn Worker.build(edit self, kind: Kind, count: Int) -> Ref {
  first = lookup_tree_size
  match kind {
    :list => {
      var head = @add_to_result(first)
      for number in first + 1..first + count {
        cell = @add_to_result(number)
        @heap.set_link(cell, 0, head)
        head = cell
      }

      head
    }
    :tree => build_tree(edit self, first, first + count, Worker.add_to_result)
      else panic("the tree isn't empty")
    :graph => {
      nodes = List.filled_by(count, index => @add_to_result(first + index))
      for index, node in nodes {
        @heap.set_link(node, 0, nodes[(index + 1) % count])
        @heap.set_link(node, 1, nodes[@rng.below(count)])
      }

      nodes[0]
    }
  }
}

type Coordinator {
  heap: Heap = Heap.new(0, coordinator_capacity),
  latest: Deque<Variable> = Deque(),
  objects_read: Int = 0,
  checksum: u64 = 0,
}

// Visits each of a result's `count` objects, and the leaves that they link to.
fn Coordinator.read(edit self, result: Ref, count: Int) {
  var is_seen = List.filled(lookup_tree_size + count, false), pending: List<Ref> = [result]
  while pending.pop() is some(object) {
    bytes = @heap.data(object)
    if replace(edit is_seen[bytes.load_le32(0)], true) { continue }
    @objects_read += 1
    @checksum = @checksum *% 31 +% bytes.load_le64(bytes.size - 8)
    for index in reverse 0..@heap.link_count(object) {
      if @heap.link(object, index) is some(target) { pending.push(target) }
    }
  }
}

fn Coordinator.keep(edit self, result: Ref) {
  @latest.push_back(@heap.keep(result))
  if @latest.size > results_kept and @latest.pop_front() is some(oldest) { @heap.release(oldest) }
}

fn timed<R>(edit total: Duration, work: fn() -> R fails handover.NoRoom) -> R {
  start = Clock.monotonic()
  answer = work() catch refusal {
    total += Clock.monotonic() - start
    fail refusal
  }

  total += Clock.monotonic() - start
  answer
}

type Times {
  build: Duration = 0s,
  send: Duration = 0s,
  collect: Duration = 0s,
  read: Duration = 0s,
}

fn deliver(edit from: Heap, result: Ref, edit to: Heap, edit times: Times) -> Delivery {
  timed(edit times.send, () => from.send(result, edit to)) catch _ {
    timed(edit times.collect, () => to.collect())
    timed(edit times.send, () => from.send(result, edit to))
  }
}

fn main() {
  var workers = List.filled_by(worker_count, index => Worker.new(u32(index + 1)))
  var coordinator = Coordinator {}, times = [Times {}; 3], copied = 0, handed_over = 0
  for turn in 0..results_per_worker {
    kind = Kind.all[turn % 3]
    edit spent = times[Int(kind)]
    for index, edit worker in workers {
      count = result_sizes[(turn / 3 + index) % 3]
      result = timed(edit spent.build, () => worker.build(kind, count))
      delivery = deliver(edit worker.heap, result, edit coordinator.heap, edit spent)
      timed(edit spent.read, () => coordinator.read(delivery.message, count))
      coordinator.keep(delivery.message)
      copied += delivery.bytes_copied
      handed_over += delivery.bytes_handed_over
    }
  }

  Console.print("{coordinator.objects_read} objects read, with checksum {coordinator.checksum}")
  Console.print("{handed_over} bytes handed over, and {copied} copied")
  Console.print("{coordinator.heap.pages_used()} of the coordinator's pages in use")
  for kind in Kind.all {
    Times { build, send, collect, read } = times[Int(kind)]
    Log.line("{kind}: build {build}, send {send}, collect {collect}, read {read}")
  }
}
