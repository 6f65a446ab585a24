// Each misuse that has to panic, beside the proper use that mustn't.

import sim
import tasks
import ../handover { Heap, NoRoom, Ref, page_size }
import ../support/lists { build_list }

// Runs `misuse` on two new heaps, and says whether it panicked.
fn panics(misuse: concurrent fn(edit Heap, edit Heap) fails NoRoom) -> Bool {
  sim.allow_panics(1)
  tasks.isolated(() => {
    var mine = Heap.new(1, 4), yours = Heap.new(2, 4)
    misuse(edit mine, edit yours)
  }) catch tasks.StopReport(_) {
    return true
  }

  false
}

test "a link can't be made to another heap's object" {
  expect not panics((mine, _) => mine.set_link(mine.allocate(1, 0), 0, mine.allocate(1, 0)))
  expect panics((mine, yours) => mine.set_link(mine.allocate(1, 0), 0, yours.allocate(1, 0)))
}

test "a link's index can't reach into the object's header or data" {
  index = each(-1, 1)
  expect panics((mine, _) => mine.set_link(mine.allocate(1, 8), index, none))
}

test "a link can't be read from an object's header or data" {
  index = each(-1, 0, 1)
  expect panics((mine, _) => { _ = mine.link(mine.allocate(1, 8), index) }) == (index != 0)
}

// The ways that a caller can come by a Ref, and the calls that take one.
type Origin =
  | current
  | other_heap
  | before_send
  | before_post
  | before_collection
  | before_making_room

type RefUse =
  | link_count
  | link
  | link_from
  | link_to
  | read_data
  | write_data
  | keep
  | set
  | send
  | post

// Each of these has the address of an object that `mine` keeps, so that nothing but the check of
// the Ref can panic.
fn ref_from(origin: Origin, edit mine: Heap, edit yours: Heap) -> Ref {
  object = mine.allocate(1, 8)
  _ = mine.keep(object)
  match origin {
    :current => {}
    :other_heap => return yours.allocate(1, 8)
    :before_send => _ = mine.send(object, edit yours)
    :before_post => _ = mine.post([])
    :before_collection => mine.collect()
    :before_making_room => {
      var parcel = yours.post([yours.allocate(0, page_size - 8)])
      _ = mine.allocate(0, 2 * page_size)
      _ = mine.receive_making_room(edit parcel)
    }
  }

  object
}

test "every call that takes a Ref panics unless it's current and this heap's" {
  (origin, use) = (each(Origin.all), each(RefUse.all))
  has_panicked = panics((mine, yours) => {
    object = ref_from(origin, edit mine, edit yours)
    fresh = mine.allocate(1, 8)
    match use {
      :link_count => _ = mine.link_count(object)
      :link => _ = mine.link(object, 0)
      :link_from => mine.set_link(object, 0, fresh)
      :link_to => mine.set_link(fresh, 0, object)
      :read_data => _ = mine.data(object)[0]
      :write_data => mine.data(object).fill(1)
      :keep => _ = mine.keep(object)
      :set => mine.set(mine.keep(fresh), object)
      :send => _ = mine.send(object, edit yours)
      :post => _ = mine.post([fresh, object])
    }
  })

  expect has_panicked == (origin is not :current)
}

type VariableUse = get | set | release

test "every call that takes a Variable panics unless it's this heap's" {
  (is_mine, use) = (each(true, false), each(VariableUse.all))
  has_panicked = panics((mine, yours) => {
    // These have the same slot, so that nothing but the check of the heap can panic.
    own = mine.keep(mine.allocate(0, 0))
    foreign = yours.keep(yours.allocate(0, 0))
    variable = if is_mine { take own } else { take foreign }
    match use {
      :get => _ = mine.get(variable)
      :set => mine.set(variable, mine.allocate(0, 0))
      :release => mine.release(variable)
    }
  })

  expect has_panicked == (not is_mine)
}

test "the sender can't use a message that it has sent" {
  expect panics((mine, yours) => {
    message = mine.allocate(0, 0)
    _ = mine.keep(mine.allocate(0, 0))
    _ = mine.send(message, edit yours)
    _ = mine.link_count(message)
  })
}

test "a message can't go to a heap with the same id, whose Refs would look like the sender's" {
  expect panics((mine, _) => {
    var twin = Heap.new(1, 4)
    _ = mine.send(mine.allocate(0, 0), edit twin)
  })
}

test "a parcel can't be received twice, even if it's empty or the heap is another" {
  (count, is_same_heap, times) = (each(0, 1, 300), each(true, false), each(1, 2))
  has_panicked = panics((mine, yours) => {
    var parcel = mine.post(List.filled_by(count, _ => mine.allocate(1, 4)))
    _ = yours.receive(edit parcel)
    if times == 2 {
      _ = if is_same_heap { yours.receive(edit parcel) } else { mine.receive(edit parcel) }
    }
  })

  expect has_panicked == (times == 2)
}

test "a parcel that a heap made room for can't be received again, by either call" {
  (makes_room, times) = (each(true, false), each(1, 2))
  has_panicked = panics((mine, _) => {
    var parcel = mine.post([mine.allocate(1, 4)]), full = Heap.new(3, 1)
    _ = full.keep(build_list(edit full, 1))
    _ = build_list(edit full, 255)
    _ = full.receive_making_room(edit parcel)
    if times == 2 {
      _ = if makes_room { full.receive_making_room(edit parcel) } else { full.receive(edit parcel) }
    }
  })

  expect has_panicked == (times == 2)
}

test "a heap can't make room for a parcel that's been received in the ordinary way" {
  (count, times) = (each(0, 1, 300), each(1, 2))
  has_panicked = panics((mine, yours) => {
    var parcel = mine.post(List.filled_by(count, _ => mine.allocate(1, 4)))
    _ = yours.receive(edit parcel)
    _ = build_list(edit mine, 4 * 256)
    if times == 2 { _ = mine.receive_making_room(edit parcel) }
  })

  expect has_panicked == (times == 2)
}
