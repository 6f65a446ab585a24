// Checks what only the built program shows of parcels: that they pass between threads, and how long
// large ones take. Each time is the best of a few tries, since the machine may be busy.

import ../handover { Heap, Parcel, Ref, Variable, page_size }
import ../support/checks { check, holds_at_some_try }
import ../support/lists { build_list, length }

const cells = 10_000_000
const capacity = 1 << 18
const tries = 5

fn post_many_results() -> Duration {
  start = Clock.monotonic()
  var poster = Heap.new(1, capacity), receiver = Heap.new(2, capacity), results = List<Ref>()
  variables = List.filled_by(20_000, number => {
    cell = poster.allocate(1, 4)
    poster.data(cell).store_le32(0, u32(number))
    poster.keep(cell)
  })

  for variable in take variables { results.push(poster.release(variable)) }
  var parcel = poster.post(results)
  check(parcel.bytes_copied == 0 and parcel.bytes_moved == 0, "many: nothing is copied")
  check(parcel.bytes_handed_over == 320_000 and parcel.pages_used() == 79, "many: all go together")
  numbers =
    receiver.receive(edit parcel).messages.map(cell => Int(receiver.data(cell).load_le32(0)))
  check(numbers == List.filled_by(20_000, number => number), "many: they arrive in order")
  Clock.monotonic() - start
}

type Worker { heap: Heap, list: Ref? = none, parcel: Parcel? = none }

// Returns the time of the posts, which run side by side, and of each receipt.
fn gather_large_lists() -> (Duration, List<Duration>) {
  var workers = List.filled_by(4, index => Worker { heap: Heap.new(u32(index + 1), capacity) })
  workers.parallel_each((_, worker) => { worker.list = build_list(edit worker.heap, cells) })
  start = Clock.monotonic()
  workers.parallel_each((_, worker) => {
    worker.parcel = worker.heap.post([worker.list else panic("it has been built")])
  })

  posting = Clock.monotonic() - start
  var coordinator = Heap.new(0, capacity), lists = List<Variable>(), receiving = List<Duration>()
  _ = coordinator.keep(coordinator.allocate(1, 4))
  for edit worker in workers {
    edit parcel = worker.parcel else panic("it has been posted")
    before = Clock.monotonic()
    receipt = coordinator.receive(edit parcel)
    receiving.push(Clock.monotonic() - before)
    check(
      receipt.bytes_copied == 0 and receipt.bytes_handed_over == 16 * cells,
      "large: handed over",
    )
    lists.push(coordinator.keep(receipt.messages[0]))
  }

  var other = Heap.new(5, capacity)
  delivery = coordinator.send(coordinator.release(lists.remove(1)), edit other)
  check(delivery.bytes_copied == 0 and delivery.bytes_moved == 0, "large: sending copies nothing")
  check(delivery.bytes_handed_over == 16 * cells, "large: it's handed on")
  coordinator.collect()
  check(length(other, delivery.message) == cells, "large: the list that was sent is whole")
  check(lists.all(list => length(coordinator, coordinator.get(list)) == cells), "large: all whole")
  (posting, receiving)
}

// A coordinator in its steady state passes on each list after the next has come. Returns the total
// time of the posts, and of the receipts.
fn pass_lists_on() -> (Duration, Duration) {
  var worker = Heap.new(1, capacity), coordinator = Heap.new(0, capacity)
  var latest: Variable? = none, posting = 0s, receiving = 0s
  _ = worker.keep(worker.allocate(1, 4))
  for round in 0..20 {
    count = 100_000 * (1 + round * 7 % 10)
    list = build_list(edit worker, count)
    start = Clock.monotonic()
    var parcel = worker.post([list])
    posted = Clock.monotonic()
    arrived = coordinator.receive(edit parcel).messages[0]
    receiving += Clock.monotonic() - posted
    posting += posted - start
    check(length(coordinator, arrived) == count, "steady: each list is whole")
    if replace(edit latest, coordinator.keep(arrived)) is some(older) {
      _ = coordinator.post([coordinator.release(older)])
    }
  }

  (posting, receiving)
}

// A heap with room for one list is asked to make room for two in turn, and keeps neither. Returns
// the time of a post, and of each receipt.
fn make_room_for_lists() -> (Duration, List<Duration>) {
  var worker = Heap.new(1, capacity), posting = 1h, receiving = List<Duration>()
  var coordinator = Heap.new(0, handover.Capacity((16 * cells).ceil_div(page_size)))
  for round in 0..2 {
    list = build_list(edit worker, cells)
    start = Clock.monotonic()
    var parcel = worker.post([list])
    posted = Clock.monotonic()
    receipt = coordinator.receive_making_room(edit parcel)
    receiving.push(Clock.monotonic() - posted)
    posting = min(posting, posted - start)
    check(receipt.has_collected == (round == 1), "full: it collects just for the second")
    check(length(coordinator, receipt.messages[0]) == cells, "full: each list is whole")
  }

  (posting, receiving)
}

fn main() {
  check(holds_at_some_try(tries, () => post_many_results() < 100ms), "many: it's quick")
  check(
    holds_at_some_try(tries, () => {
      (posting, receiving) = gather_large_lists()
      receiving.all(time => time * 10 < posting)
    }),
    "large: each receipt takes under a tenth of a post's time",
  )
  check(
    holds_at_some_try(tries, () => {
      (posting, receiving) = pass_lists_on()
      receiving * 10 < posting
    }),
    "steady: receipts take under a tenth of the posts' time",
  )

  // The second receipt frees the first list. Tracing either would take as long as a post.
  check(
    holds_at_some_try(tries, () => {
      (posting, receiving) = make_room_for_lists()
      receiving[0] * 10 < posting and receiving[1] * 2 < posting
    }),
    "full: making room takes no time for a parcel's objects",
  )
}
