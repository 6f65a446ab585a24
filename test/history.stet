// Checks that a heap isn't slowed by what it used to hold, by timing it beside a new one.

import ../handover { Heap, Variable }

const capacity = 1 << 19

// The two heaps should take the same time, so this only has to allow for noise.
const allowed_ratio = 3

fn time_sends(edit heap: Heap) -> Duration {
  var peer = Heap.new(0, capacity)
  start = Clock.monotonic()
  for _ in 0..100 { _ = heap.send(heap.allocate(0, 8), edit peer) }
  Clock.monotonic() - start
}

fn main() -> u8 {
  var fresh = Heap.new(1, capacity), veteran = Heap.new(2, capacity)
  var variables = List<Variable>()
  for _ in 0..200_000 { variables.push(veteran.keep(veteran.allocate(0, 8))) }
  for variable in take variables { veteran.release(variable) }
  veteran.collect()

  // The best of many short turns is much the same however busy the machine is.
  var expected = 1h, actual = 1h
  for _ in 0..50 {
    expected = min(expected, time_sends(edit fresh))
    actual = min(actual, time_sends(edit veteran))
  }

  if actual <= expected * allowed_ratio { return 0 }
  Log.line("after releasing its variables, a heap's sends take {actual} and not {expected}")
  1
}
