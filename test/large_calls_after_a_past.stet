// Checks that a heap's past adds nothing to the cost of passing on a large list, as it would if the
// list's links had to be rewritten. Each time is the best of many rounds.

import ../handover { Heap }
import ../support/checks { holds_at_some_try }
import ../support/lists { build_list }
import ../support/past { Past, build_list_in_parts, capacity }

// These differ in the gaps among the pages and in the order that they went. Timing every past would
// take about a minute.
const pasts = [Past.passed_on_gaps, :posted_list, :every_second_page, :random_batches]

const rounds = 20
const tries = 10

type Call = receipt | post | send_to_it | send_with_gap_to_it | send_from_it

// Times the call on a new list, and leaves the heap with just what it had.
fn Call.time(self, edit heap: Heap, cells: Int) -> Duration {
  var worker = Heap.new(3, capacity)
  match self {
    :receipt | :post => {
      var parcel = worker.post([build_list(edit worker, cells)])
      (receipt, receiving) = timed(() => heap.receive(edit parcel))
      (_, posting) = timed(() => heap.post(receipt.messages))
      if self is :receipt { receiving } else { posting }
    }
    :send_to_it | :send_with_gap_to_it => {
      parts = if self is :send_to_it { 1 } else { 2 }
      list = build_list_in_parts(edit worker, parts, cells / parts)
      (delivery, sending) = timed(() => worker.send(list, edit heap))
      _ = heap.post([delivery.message])
      sending
    }
    :send_from_it => {
      list = build_list(edit heap, cells)
      timed(() => heap.send(list, edit worker)).1
    }
  }
}

fn timed<R>(work: fn() -> R fails handover.NoRoom) -> (R, Duration) {
  start = Clock.monotonic()
  answer = work()
  (answer, Clock.monotonic() - start)
}

// A receipt has to take under a tenth of a post's time, and the others under 1.5 times as long as
// with a new heap.
fn Call.limit(self, cells: Int) -> Duration {
  var fresh = Heap.new(1, capacity)
  if self is :receipt {
    Call.post.time(edit fresh, cells) / 10
  } else {
    @time(edit fresh, cells) * 3 / 2
  }
}

fn Call.is_within_limit(self, edit heap: Heap, cells: Int) -> Bool {
  var limit = 1h, time = 1h
  for _ in 0..rounds {
    limit = min(limit, @limit(cells))
    time = min(time, @time(edit heap, cells))
  }

  if time >= limit { Log.line("{@name} takes {time}, over {limit}") }
  time < limit
}

fn leaves_heap_quick(past: Past, has_settings: Bool) -> Bool {
  var heap = past.heap(has_settings), is_quick = true
  cells = if past is :passed_on_gaps { 20_000 } else { 100_000 }
  for call in Call.all {
    if holds_at_some_try(tries, () => call.is_within_limit(edit heap, cells)) { continue }
    Log.line("after {past.name}, with settings {has_settings}, {call.name} is slow")
    is_quick = false
  }

  is_quick
}

fn main() -> u8 {
  var is_slowed = false
  for past in pasts {
    for has_settings in [false, true] {
      if not leaves_heap_quick(past, has_settings) { is_slowed = true }
    }
  }

  u8(is_slowed)
}
