// Checks that a cache that grows at the front doesn't slow a worker's posts.

import ../handover { Heap, Ref, Variable }
import ../support/checks { check, holds_at_some_try }
import ../support/lists { add_cell, build_list, length }

const capacity = 1 << 18
const tries = 3

// Where a worker makes each result's 20 entries.
type Entries = nowhere | among_cells | after_cells

fn Entries.build_result(self, edit heap: Heap, cache: Variable) -> Ref {
  var list: Ref? = none
  for _ in 0..20 {
    list = build_list(edit heap, 100, list)
    if self is :among_cells { add_entry(edit heap, cache) }
  }

  if self is :after_cells {
    for _ in 0..20 { add_entry(edit heap, cache) }
  }

  list else panic("the list isn't empty")
}

fn add_entry(edit heap: Heap, cache: Variable) {
  heap.set(cache, add_cell(edit heap, heap.get(cache)))
}

// The totals of the posts' counts, and the pages that the worker ends with.
type Outcome { copied: Int = 0, moved: Int = 0, handed_over: Int = 0, pages: Int = 0 }

fn Entries.post_results(self, count: Int) -> (Outcome, Duration) {
  var worker = Heap.new(1, capacity), coordinator = Heap.new(2, capacity), outcome = Outcome {}
  cache = worker.keep(add_cell(edit worker, none))
  start = Clock.monotonic()
  for _ in 0..count {
    var parcel = worker.post([@build_result(edit worker, cache)])
    outcome.copied += parcel.bytes_copied
    outcome.moved += parcel.bytes_moved
    outcome.handed_over += parcel.bytes_handed_over
    list = coordinator.receive(edit parcel).messages[0]
    check(length(coordinator, list) == 2000, "each result arrives")
    _ = coordinator.post([])
  }

  time = Clock.monotonic() - start
  entries = if self is :nowhere { 1 } else { 1 + 20 * count }
  check(length(worker, worker.get(cache)) == entries, "the entries read back in order")
  (Outcome { ..outcome, pages: worker.pages_used() }, time)
}

fn Entries.posts_quickly(self, results: Int, expected: Outcome) -> Bool {
  (_, plain) = Entries.nowhere.post_results(results)
  (outcome, time) = @post_results(results)
  check(outcome == expected, "{@name}: the counts and pages are right")
  if time < plain * 4 { return true }
  Log.line("with entries {@name}, {results} results take {time}, against {plain} with none")
  false
}

fn main() -> u8 {
  among = Outcome { copied: 15_288_640, moved: 12_638_304, handed_over: 317_349_664, pages: 1429 }
  after = Outcome { copied: 20_477_952, moved: 0, handed_over: 139_522_048, pages: 5391 }
  verdicts = [
    holds_at_some_try(tries, () => Entries.among_cells.posts_quickly(10_000, among)),
    holds_at_some_try(tries, () => Entries.after_cells.posts_quickly(5000, after)),
  ]
  u8(verdicts.has(false))
}
