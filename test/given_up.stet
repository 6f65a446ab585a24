// Checks that a heap is as quick as a new one after it has given up its pages, whatever gaps they
// had and whatever order they went in. Each time is the best of many rounds.

import random
import ../handover { Heap, Ref, Variable }
import ../support/checks { holds_at_some_try }
import ../support/lists { build_list, whole_page }

const capacity = 1 << 18
const rounds = 20
const tries = 10

// Builds a list in parts of this many cells, with a buffer that nothing refers to between them.
fn build_list_in_parts(edit heap: Heap, parts: Int, cells: Int) -> Ref {
  var list = build_list(edit heap, cells)
  for _ in 1..parts {
    _ = heap.allocate(0, 5000)
    list = build_list(edit heap, cells, list)
  }

  list
}

type Past = passed_on_gaps | posted_list | every_second_page | random_batches

fn Past.live_through(self, edit heap: Heap) {
  match self {
    :passed_on_gaps => {
      var worker = Heap.new(3, capacity)
      var parcel = worker.post([build_list_in_parts(edit worker, 100, cells: 10_000)])
      _ = heap.post(heap.receive(edit parcel).messages)
    }
    :posted_list => _ = heap.post([build_list(edit heap, 1_000_000)])
    :every_second_page => {
      var others = List<Ref>(), kept = List<Variable>()
      for _ in 0..50_000 {
        kept.push(heap.keep(whole_page(edit heap)))
        others.push(whole_page(edit heap))
      }

      _ = heap.post(others)
      release_and_post(edit heap, kept)
    }
    :random_batches => {
      var kept = List.filled_by(20_000, _ => heap.keep(whole_page(edit heap))), rng = random.new(1)
      rng.shuffle(edit kept)
      for _ in 0..20 {
        release_and_post(edit heap, kept.split_off(kept.size - 1000))
      }
    }
  }
}

fn release_and_post(edit heap: Heap, take variables: List<Variable>) {
  var objects = List<Ref>()
  for variable in take variables { objects.push(heap.release(variable)) }
  _ = heap.post(objects)
}

type Call = receipt | post | send_to_it | send_with_gap_to_it | send_from_it

// Times the call on a new list, and leaves the heap with just what it had.
fn Call.time(self, edit heap: Heap, cells: Int) -> Duration {
  var worker = Heap.new(3, capacity)
  match self {
    :receipt | :post => {
      var parcel = worker.post([build_list(edit worker, cells)])
      (receipt, receiving) = timed(() => heap.receive(edit parcel))
      (_, posting) = timed(() => heap.post(receipt.messages))
      if self is :receipt { receiving } else { posting }
    }
    :send_to_it | :send_with_gap_to_it => {
      parts = if self is :send_to_it { 1 } else { 2 }
      list = build_list_in_parts(edit worker, parts, cells / parts)
      (delivery, sending) = timed(() => worker.send(list, edit heap))
      _ = heap.post([delivery.message])
      sending
    }
    :send_from_it => {
      list = build_list(edit heap, cells)
      timed(() => heap.send(list, edit worker)).1
    }
  }
}

fn timed<R>(work: fn() -> R fails handover.NoRoom) -> (R, Duration) {
  start = Clock.monotonic()
  answer = work()
  (answer, Clock.monotonic() - start)
}

// A receipt has to take under a tenth of a post's time, and the others under 1.5 times as long as
// with a new heap.
fn Call.limit(self, cells: Int) -> Duration {
  var fresh = Heap.new(1, capacity)
  if self is :receipt {
    Call.post.time(edit fresh, cells) / 10
  } else {
    @time(edit fresh, cells) * 3 / 2
  }
}

fn Call.is_within_limit(self, edit heap: Heap, cells: Int) -> Bool {
  var limit = 1h, time = 1h
  for _ in 0..rounds {
    limit = min(limit, @limit(cells))
    time = min(time, @time(edit heap, cells))
  }

  if time >= limit { Log.line("{@name} takes {time}, over {limit}") }
  time < limit
}

fn Past.leaves_heap_quick(self, has_settings: Bool) -> Bool {
  var heap = Heap.new(2, capacity), is_quick = true
  if has_settings { _ = heap.keep(whole_page(edit heap)) }
  @live_through(edit heap)

  cells = if self is :passed_on_gaps { 20_000 } else { 100_000 }
  for call in Call.all {
    if holds_at_some_try(tries, () => call.is_within_limit(edit heap, cells)) { continue }
    Log.line("after {@name}, with settings {has_settings}, {call.name} is slow")
    is_quick = false
  }

  is_quick
}

fn main() -> u8 {
  var is_slowed = false
  for past in Past.all {
    for has_settings in [false, true] {
      if not past.leaves_heap_quick(has_settings) { is_slowed = true }
    }
  }

  u8(is_slowed)
}
