// Random runs of heaps that post, receive and make room, beside the plain version or a twin.

import random { Rng }
import ../handover { Capacity, Count, Heap, NoRoom, Parcel, Receipt, Ref, are_twins, page_size }
import ./worker { Mail, Worker }

// Parcels wait while every heap goes on changing, and are then offered to any of them in any order.
test "workers that post, receive and send agree with the plain version" (seed: u32) {
  var rng = random.new(seed), waiting = List<Mail>()
  var workers = List.filled_by(3, id => Worker { heap: Heap.new(u32(id), 2 + rng.below(40)) })
  for _ in 0..24 {
    at = rng.below(3)
    for _ in 0..rng.below(4) { workers[at].work(edit rng) }
    match rng.below(8) {
      0 => if workers[at].pick(edit rng) is some(id) {
        workers.edit_two(at, (at + 1) % 3, (sender, receiver) => {
          _ = sender.send(id, edit receiver)
        })
      }
      1..=4 if not waiting.is_empty() => {
        index = rng.below(waiting.size)
        if workers[at].receive(edit waiting[index], makes_room: rng.below(2) == 0) {
          _ = waiting.remove(index)
        }
      }
      else => {
        messages = workers[at].add_messages(edit rng) catch _ {
          workers[at].collect()
          continue
        }

        waiting.push(workers[at].post(messages))
      }
    }
  }

  // However often it was refused, none has been lost.
  for edit mail in waiting {
    var last = Worker { heap: Heap.new(3, Capacity(mail.parcel.pages_used())) }
    expect last.receive(edit mail)
  }
}

// The receiver keeps every eighth page of those that it once had, so most of these parcels can't be
// lined up.
test "a heap with scattered pages receives what the plain version does" (seed: u32) {
  var rng = random.new(seed)
  var poster = Worker { heap: Heap.new(1, 200) }, receiver = Worker { heap: Heap.new(2, 400) }
  for page in 0..400 {
    id = receiver.allocate(edit rng, 0, page_size / 2)
    if page % 8 == 0 { receiver.keep(id) }
  }

  _ = receiver.post([])
  messages = List.filled_by(2, _ => poster.add_mixed_result(edit rng, 2 + rng.below(20)))
  var mail = poster.post(messages)
  expect receiver.receive(edit mail)
}

// Works until the heap is nearly full, so that a parcel often doesn't fit.
fn Worker.fill(edit self, edit rng: Rng) {
  for _ in 0..40 {
    if @heap.pages_free() <= rng.below(3) { return }
    @work(edit rng)
    if rng.below(4) == 0 {
      _ = @add_result(edit rng) catch _ { return }
    }
  }
}

fn random_mail(edit rng: Rng) -> Mail {
  var poster = Worker { heap: Heap.new(1, 300) }
  poster.post(poster.add_messages(edit rng))
}

// Some of these parcels fit, some do after a collection, and some never would. The marks that a
// refusal or a post leaves are often there for the next.
test "a coordinator that makes room agrees with the plain version" (seed: u32) {
  var rng = random.new(seed), coordinator = Worker { heap: Heap.new(2, 1 + rng.below(20)) }
  for _ in 0..8 {
    if rng.below(5) == 0 { _ = coordinator.post([]) }
    coordinator.fill(edit rng)
    var mail = random_mail(edit rng)
    _ = coordinator.receive(edit mail, makes_room: true)
  }
}

// The same seed gives the same heap and parcel.
fn full_heap_and_parcel(seed: u32) -> (Heap, Parcel) {
  var rng = random.new(seed), receiver = Worker { heap: Heap.new(2, 1 + rng.below(20)) }
  receiver.fill(edit rng)
  mail = random_mail(edit rng)
  (take receiver.heap, take mail.parcel)
}

test "making room is just like collecting by hand, and a refusal changes nothing" (seed: u32) {
  var (heap, parcel) = full_heap_and_parcel(seed)
  var (twin, twin_parcel) = full_heap_and_parcel(seed)
  receipt = heap.receive_making_room(edit parcel) catch refusal {
    expect twin.receive(edit twin_parcel) fails NoRoom(same) and same == refusal
    expect are_twins(heap, twin)
    twin.collect()
    expect twin.receive(edit twin_parcel) fails NoRoom { .. }
    return
  }

  if receipt.has_collected {
    expect twin.receive(edit twin_parcel) fails NoRoom { .. }
    twin.collect()
  }

  expect twin.receive(edit twin_parcel) == Receipt { ..receipt, has_collected: false }
  expect are_twins(heap, twin)
}

// The heap keeps nearly all that it makes and is sent, so a collection seldom frees a page.
fn crowded_heap(seed: u32) -> Heap {
  var rng = random.new(seed), sender = Heap.new(2, 100)
  var heap = Heap.new(1, 2 + rng.below(5))
  spare_pages = rng.below(2)
  while heap.pages_free() > spare_pages {
    object = if rng.below(2) == 0 {
      heap.allocate(0, rng.below(3000))
    } else {
      size = rng.below(3000)
      message = sender.allocate(1, size)
      sender.set_link(message, 0, sender.allocate(0, 4060 - size - rng.below(500)))
      sender.send(message, edit heap).message
    }

    if rng.below(10) > 0 { _ = heap.keep(object) }
  }

  heap
}

type Arrival = made | sent | posted

// Whether the heap has room for objects of these sizes.
fn Arrival.fits(self, edit heap: Heap, sizes: [Count]) -> Bool {
  var sender = Heap.new(2, 100), list: Ref? = none
  for size in sizes {
    if self is :made {
      _ = heap.allocate(1, size) catch _ { return false }
    }

    object = sender.allocate(1, size)
    sender.set_link(object, 0, list)
    list = object
  }

  message = list else return true
  match self {
    :made => {}
    :sent => _ = sender.send(message, edit heap) catch _ { return false }
    :posted => {
      var parcel = sender.post([message])
      _ = heap.receive(edit parcel) catch _ { return false }
    }
  }

  true
}

test "whatever a heap has room for still fits after it collects" (seed: u32) {
  var rng = random.new(seed), sizes = List<Count>()
  arrival = each(Arrival.all)
  loop {
    sizes.push(Count(rng.below(if rng.below(8) == 0 { 5000 } else { 1000 })))
    var heap = crowded_heap(seed), collected_heap = crowded_heap(seed)
    if not arrival.fits(edit heap, sizes) { return }
    collected_heap.collect()
    expect arrival.fits(edit collected_heap, sizes)
  }
}
