// Checks that a coordinator that keeps a note on each result still receives them quickly.
//
// It takes minutes in the build that test/'s scripts get, so run it by hand:
//
//     stet build slow/notes.stet -o tmp/notes && tmp/notes

import random { Rng }
import ../handover { Heap, Ref, Variable }
import ../support/checks { check, holds_at_some_try }
import ../support/lists { build_list, length }

const capacity = 1 << 18
const tries = 3

// Which of its results a coordinator passes on, when it has one too many.
type Choice = oldest | any_one

type Case {
  results: Int = 300,
  runs: Int = 10,
  note_cells: Int = 0,
  held: Int,
  choice: Choice = :oldest,
  // The pages that the coordinator ends with.
  pages: Int? = none,
}

// The time that the worker's calls took, and the coordinator's receipts.
type Times { worker: Duration = 0s, receipts: Duration = 0s }

type Route = posted | sent

// Builds a result, and gets it to the coordinator.
fn Route.deliver(
  self,
  edit worker: Heap,
  edit coordinator: Heap,
  cells: Int,
  edit times: Times,
) -> Ref {
  list = build_list(edit worker, cells)
  start = Clock.monotonic()
  if self is :sent {
    delivery = worker.send(list, edit coordinator)
    times.worker += Clock.monotonic() - start
    return delivery.message
  }

  var parcel = worker.post([list])
  posted = Clock.monotonic()
  receipt = coordinator.receive(edit parcel)
  times.receipts += Clock.monotonic() - posted
  times.worker += posted - start
  check(parcel.bytes_copied == 0 and receipt.bytes_copied == 0, "nothing is copied")
  check(
    parcel.bytes_handed_over == 16 * cells and receipt.bytes_handed_over == 16 * cells,
    "each result is handed over",
  )
  receipt.messages[0]
}

fn Case.run(self, route: Route, edit rng: Rng, edit times: Times) {
  var worker = Heap.new(1, capacity), coordinator = Heap.new(2, capacity)
  var results = List<(Variable, Int)>(), notes = List<Variable>()
  for _ in 0..@results {
    cells = 20_000 + rng.below(200_000)
    result = route.deliver(edit worker, edit coordinator, cells, edit times)
    results.push((coordinator.keep(result), cells))
    if @note_cells > 0 {
      notes.push(coordinator.keep(build_list(edit coordinator, @note_cells)))
    }

    if results.size <= @held { continue }

    (variable, count) = results.remove(if @choice is :oldest { 0 } else { rng.below(results.size) })
    parcel = coordinator.post([coordinator.release(variable)])
    check(
      parcel.bytes_copied == 0 and parcel.bytes_handed_over == 16 * count,
      "each result is passed on whole",
    )
  }

  if @pages is some(pages) {
    check(coordinator.pages_used() == pages, "just the notes are left")
  }

  check(
    notes.all(note => length(coordinator, coordinator.get(note)) == @note_cells),
    "the notes read back",
  )
}

// The total over all of the runs. The same seed gives the same results.
fn Case.time(self, route: Route, seed: u32) -> Times {
  var rng = random.new(seed), times = Times {}
  for _ in 0..@runs { @run(route, edit rng, edit times) }
  times
}

fn is_share_under(percent: Int, what: Str, time: Duration, posts: Duration) -> Bool {
  Console.print("{what} take {time}, and have to be under {percent}% of the posts' {posts}")
  time * 100 < posts * percent
}

// Each try has the same draws, so luck with those can't pass it.
fn Case.receives_in_under(self, percent: Int) -> Bool {
  what = "with notes of {@note_cells} cells and {@held} held, receipts"
  holds_at_some_try(tries, () => {
    times = @time(:posted, 1)
    is_share_under(percent, what, times.receipts, times.worker)
  })
}

fn Case.is_sent_to_in_under(self, percent: Int) -> Bool {
  holds_at_some_try(tries, () => {
    is_share_under(percent, "sends", @time(:sent, 1).worker, @time(:posted, 1).worker)
  })
}

fn main() -> u8 {
  verdicts = [
    Case { results: 3000, runs: 1, note_cells: 1, held: 0, pages: 12 }.receives_in_under(10),
    Case { note_cells: 20, held: 1 }.receives_in_under(10),
    Case { note_cells: 20, held: 0, pages: 24 }.receives_in_under(50),
    Case { note_cells: 200, held: 4, choice: :any_one }.receives_in_under(75),
    Case { held: 1 }.is_sent_to_in_under(150),
  ]
  u8(verdicts.has(false))
}
