// Times the sending of large messages, both when the sender is done with them and when it keeps
// them, which makes the send a full copy. Then times posting and receiving them, and making
// room for them.

import ../handover { Heap }
import ./shapes { Shape }

const count = 10_000_000
const capacity = 1 << 20
const small_sends = 100_000

fn timed<R>(label: Str, work: fn() -> R fails handover.NoRoom) -> R {
  start = Clock.monotonic()
  answer = work()
  milliseconds = (Clock.monotonic() - start).float_seconds() * 1000.0
  Console.print("  {label.pad_end(24)}{milliseconds.to_fixed(1).pad_start(8)} ms")
  answer
}

fn time_shape(shape: Shape) {
  Console.print("a {shape.name} of {count.with_commas()} objects")
  var sender = Heap.new(1, capacity), receiver = Heap.new(2, capacity)
  variable = sender.keep(timed("build", () => shape.build(edit sender, count)))
  _ = timed("collect", () => sender.collect())
  _ = timed("send and keep", () => sender.send(sender.get(variable), edit receiver))

  message = sender.release(variable)
  delivery = timed("send", () => sender.send(message, edit receiver))
  Console.print("  {delivery.bytes_handed_over.with_commas()} bytes were handed over")

  var parcel = timed("post", () => receiver.post([delivery.message]))
  var coordinator = Heap.new(3, capacity)
  _ = timed("receive", () => coordinator.receive(edit parcel))
}

// The coordinator has room for two messages, and the second that it holds is garbage.
fn time_making_room(shape: Shape) {
  var worker = Heap.new(1, capacity)
  var parcels = List.filled_by(3, _ => worker.post([shape.build(edit worker, count)]))
  var coordinator = Heap.new(2, handover.Capacity(2 * parcels[0].pages_used()))
  _ = coordinator.keep(coordinator.receive(edit parcels[0]).messages[0])
  _ = timed("with room already", () => coordinator.receive_making_room(edit parcels[1]))
  _ = timed("make room", () => coordinator.receive_making_room(edit parcels[2]))
}

// A heap that was once large shouldn't be slow for ever after.
fn time_small_sends() {
  Console.print("{small_sends.with_commas()} lists of 10 objects, after a large one")
  var sender = Heap.new(1, capacity), receiver = Heap.new(2, capacity)
  large = Shape.list.build(edit sender, count)
  _ = sender.keep(sender.allocate(0, 0))
  _ = sender.send(large, edit receiver)
  timed("build and send", () => {
    for _ in 0..small_sends {
      _ = sender.send(Shape.list.build(edit sender, 10), edit receiver)
    }
  })
}

fn main() {
  for shape in Shape.all {
    time_shape(shape)
    time_making_room(shape)
  }

  time_small_sends()
}
