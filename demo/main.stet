// Three workers search for primes side by side, each in its own heap. Each posts its list as soon
// as it's done, along with its name, which it goes on using. A coordinator receives the parcels
// later.

import ../handover { Heap, Parcel, Ref, Variable }

const range_size = 100_000

type Worker { heap: Heap, name: Variable, outbox: List<Parcel> = [] }

fn Worker.new(id: u32, name: Str) -> Worker {
  var heap = Heap.new(id, capacity: 100)
  text = heap.allocate(links: 0, bytes: handover.Count(name.size))
  heap.data(text).copy_from(name)
  variable = heap.keep(text)
  Worker { heap, name: variable }
}

fn is_prime(number: Int) -> Bool {
  for divisor in 2..=number.isqrt() {
    if number % divisor == 0 { return false }
  }

  number >= 2
}

// A report links to the worker's name and to a list of primes.
fn Worker.search(edit self, from: Int) {
  var primes: Ref? = none
  for number in from..from + range_size {
    if not is_prime(number) { continue }
    cell = @heap.allocate(links: 1, bytes: 4)
    @heap.data(cell).store_le32(0, u32(number))
    @heap.set_link(cell, 0, primes)
    primes = cell
  }

  report = @heap.allocate(links: 2, bytes: 0)
  @heap.set_link(report, 0, @heap.get(@name))
  @heap.set_link(report, 1, primes)
  @outbox.push(@heap.post([report]))
}

fn describe(heap: Heap, report: Ref) -> Text {
  var count = 0, next = heap.link(report, 1)
  while next is some(cell) {
    count += 1
    next = heap.link(cell, 0)
  }

  name = heap.link(report, 0) else panic("a report has a name")
  "{heap.data(name).utf8_lossy()} found {count} primes"
}

fn main() {
  var workers: List<Worker> = [Worker.new(1, "Ada"), Worker.new(2, "Bo"), Worker.new(3, "Cy")]
  workers.parallel_each((index, worker) => worker.search(index * range_size))

  var coordinator = Heap.new(id: 0, capacity: 120)
  for edit worker in workers {
    for edit parcel in worker.outbox {
      receipt = coordinator.receive(edit parcel)
      Console.print(describe(coordinator, receipt.messages[0]))
      Console.print(
        "  posted: {parcel.bytes_handed_over} bytes handed over, {parcel.bytes_copied} copied"
      )
      Console.print(
        "  received: {receipt.bytes_handed_over} bytes handed over, {receipt.bytes_copied} copied"
      )
    }
  }
}
