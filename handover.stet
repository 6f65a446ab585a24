// Sends linked data from one worker's heap to another's, by handing over the pages that the sender
// no longer needs and copying only the rest.

pub module

part src/proofs/heap

import ./src/cargo { Cargo, Placement }
import ./src/collection { compact, forecast_compaction }
import ./src/collector { Collector }
import ./src/layout { Address, Shape }
import ./src/marks { can_trace }
import ./src/plan {
  Packing, Plan, collected, copy_has_same_size, moving_copies_no_more_than_is_kept,
  needs_no_more_than_is_used, packing_takes_no_more_than_is_used, sizes_from,
}
import ./src/reach { is_copy, is_whole, reaches }
import ./src/relocation { Relocation }
import ./src/space { Space }
import ./src/staying
import ./src/variables { Variables }
import ./src/way { Way }

// The bytes in a page, which is the unit of a heap's capacity and of what changes owner.
pub const page_size = layout.page_size

// A number of pages, up to 8,388,606, which is just under 32 GiB.
pub type Capacity = space.Capacity

// A number of links or of data bytes in one object. Its header has 32 bits for each.
pub type Count = Int where 0 <= it < 1 << 32

// The failure of a call that would take a heap past its capacity.
pub type NoRoom = space.NoRoom

// One worker's memory. It holds objects, each with some links to others and some bytes of data.
pub unique type Heap {
  id: u32,
  // This counts the calls that could have freed or moved an object, so that older Refs are caught.
  epoch: Int = 0,
  space: Space,
  variables: Variables = Variables.new(),
  collector: Collector = Collector.new(),
}
  claim every method except [data] { @id == old @id and @space.capacity == old @space.capacity }

// Refers to an object, until its heap next sends, posts or collects. To hold an object for longer,
// `keep` it. Two current Refs are equal if they refer to the same object.
pub type Ref { heap: u32, address: Address, epoch: Int }

Ref is Equal

// Keeps an object, and all that it reaches, in its heap until it's given to `release`.
pub unique type Variable { heap: u32, slot: Size }

// The result of a send. The counts include headers and padding. Copied, less moved, plus handed
// over, is the size of the message's objects.
pub data Delivery {
  // This is a Ref in the receiver's heap.
  message: Ref,
  // All that the send copied, for either side.
  bytes_copied: Size,
  // How much of that was the sender's objects being moved off pages that changed owner.
  bytes_moved: Size,
  // The message's objects on the pages that changed owner.
  bytes_handed_over: Size,
}

// Messages that have been posted. It belongs to no heap, and frees its pages if it's dropped. Its
// three counts are those of its post, and mean the same as a Delivery's.
pub unique type Parcel {
  pub readonly bytes_copied: Size,
  pub readonly bytes_moved: Size,
  pub readonly bytes_handed_over: Size,
  // How many Refs were posted.
  pub readonly ref_count: Size,
  // This is none once the parcel has been received.
  cargo: Cargo?,
}

// The pages that it holds, which are none once it's been received.
pub fn Parcel.pages_used(self) -> Size {
  if @cargo is some(cargo) { cargo.space.used } else { 0 }
}

fn Parcel.unreceived(self) -> edit Cargo {
  edit cargo = @cargo else panic("a parcel can be received only once")
  cargo
}

spec fn Parcel.contents(self) -> Cargo {
  @cargo else Cargo { space: Space.new(0), messages: [], size: 0 }
}

// The result of receiving a parcel. One count is the size of its objects, and the other is 0.
pub data Receipt {
  // The receiver's Ref for each one that was posted, in the same order.
  messages: List<Ref>,
  bytes_copied: Size,
  bytes_handed_over: Size,
  // Whether the heap collected to make room, so that its older Refs have expired.
  has_collected: Bool = false,
}

// The claims below start from two conditions: that the heap is sound, and that it holds the Refs
// that it's given. A new heap is sound, each call keeps it so, and it holds each Ref that it
// returns until that expires. They can't be claims on the types, since a Ref from another heap with
// the same id passes `has`.

// Objects don't overlap, the variables reach nothing but objects, and the kept marks are right.
spec fn Heap.is_sound(self) -> Bool {
  @space.is_laid_out()
    and (every root in @variables.held() { is_whole(@space, root) })
    and @collector.is_sound(@space)
}

// The Ref is current, and it and every link that can be followed from it lead to this heap's
// objects.
spec fn Heap.holds(self, object: Ref) -> Bool { @has(object) and is_whole(@space, object.address) }

// Every Ref that was held still is, and its object is unchanged, apart from the exception.
spec fn Heap.spares(self, before: Heap, except: Address?) -> Bool {
  @id == before.id and @epoch == before.epoch and every object: Address {
    if is_whole(before.space, object) {
      is_whole(@space, object)
        and (object == except or @space.node(object) == before.space.node(object))
    }
  }
}

// Nothing has changed but this variable, which now has this object.
spec fn Heap.has_assigned(self, before: Heap, slot: Size, object: Address?) -> Bool {
  identical(self, Heap { ..before, variables: @variables }) and every other: Size {
    @variables.at(other) == if other == slot { object } else { before.variables.at(other) }
  }
}

// Makes an empty heap, which takes memory only as it fills. Give each heap an id that no other has
// had, even one that it replaces. That's how a Ref or a Variable that's used with the wrong heap is
// caught.
pub fn Heap.new(id: u32, capacity: Capacity) -> Heap {
  claim result.is_sound() and result.id == id
  claim result.pages_used() == 0 and result.pages_free() == capacity

  heap = Heap { id, space: Space.new(capacity) }
  proof staying.starts_sound(heap.space, heap.collector.staying)
  heap
}

pub fn Heap.pages_used(self) -> Size { @space.used }

pub fn Heap.pages_free(self) -> Size {
  claim @pages_used() + result == @space.capacity

  @space.free()
}

// Whether the Ref is this heap's, and hasn't expired. Every other method panics if it's not so.
pub fn Heap.has(self, object: Ref) -> Bool { object.heap == @id and object.epoch == @epoch }

fn Heap.ref(self, address: Address) -> Ref { Ref { heap: @id, address, epoch: @epoch } }

// Makes an object whose links are all none, and whose data is all zero.
pub fn Heap.allocate(edit self, links: Count, bytes: Count) -> Ref fails NoRoom {
  spec needed = space.pages_for(old @space.room, (8 + 4 * links + bytes + 7) / 8 * 8)

  claim never panics
  claim fails == (needed > (old self).pages_free())
  claim if fails {
    identical(self, old self)
  } else {
    @pages_used() == (old self).pages_used() + needed
  }

  claim identical(@variables, old @variables)
  claim if succeeds and (old self).is_sound() {
    node = @space.node(result.address)
    @is_sound()
      and @spares(old self, except: none)
      and @holds(result)
      and not (old @space).has(result.address)
      and node.links.size == links
      and node.data.size == bytes
      and layout.is_blank(node)
  }

  object = @space.add_object(Shape { link_count: u32(links), data_size: u32(bytes) })
  proof if (old self).is_sound() {
    keeps_sound(old self, self)
    reach.closed_set_is_whole(@space, other => other == object)
  }

  @ref(object)
}

pub fn Heap.link_count(self, object: Ref) -> Count {
  require @has(object)
  claim result == @space.node(object.address).links.size

  @space.shape(object.address).link_count
}

pub fn Heap.link(self, object: Ref, index: Int) -> Ref? {
  require @has(object), 0 <= index < @link_count(object)
  claim @space.target(object.address, index)
    == if result is some(target) { target.address } else { none }
  claim if @holds(object) and result is some(target) { @holds(target) }

  proof reach.whole_objects_are_closed(@space)
  @ref(try @space.link(object.address, u32(index)))
}

pub fn Heap.set_link(edit self, object: Ref, index: Int, target: Ref?) {
  require @has(object), 0 <= index < @link_count(object)
  require if target is some(other) { @has(other) }

  spec before = old self
  spec was = before.space.node(object.address)
  spec is_valid = before.is_sound()
    and before.holds(object)
    and (if target is some(other) { before.holds(other) })

  claim identical(@variables, before.variables) and @pages_used() == before.pages_used()
  claim if is_valid { @is_sound() and @spares(before, except: object.address) }
  claim if is_valid {
    now = @space.node(object.address)
    now.data == was.data and now.links.size == was.links.size and every i in 0..was.links.size {
      @space.target(object.address, i)
        == if i == index {
          target.map(other => other.address)
        } else {
          before.space.target(object.address, i)
        }
    }
  }

  proof reach.whole_objects_are_closed(@space)
  @collector.staying.note_write(object.address, proof_only(@space))
  @space.set_link(object.address, u32(index), target.map(other => other.address))
  proof if is_valid {
    reach.closed_set_is_whole(@space, other => is_whole(before.space, other))
    staying.stays_sound(@collector.staying, before.space, @space)
  }
}

// Returns the object's data itself and not a copy, so `heap.data(object).store_le64(0, n)` changes
// it in place.
pub fn Heap.data(self, object: Ref) -> edit [u8] {
  require @has(object)

  layout.data_at(edit @space.page(object.address.page()), object.address.word())
}

pub fn Heap.keep(edit self, object: Ref) -> Variable {
  require @has(object)
  claim result.heap == @id and (old @variables).at(result.slot) is none
  claim @has_assigned(old self, result.slot, object.address)
  claim if (old self).is_sound() and (old self).holds(object) { @is_sound() }

  Variable { heap: @id, slot: @variables.add(object.address) }
}

// Returns a current Ref to the variable's object.
pub fn Heap.get(self, variable: Variable) -> Ref {
  require variable.heap == @id
  claim @variables.at(variable.slot) == result.address
  claim if @is_sound() { @holds(result) }

  @ref(@variables.get(variable.slot))
}

pub fn Heap.set(edit self, variable: Variable, object: Ref) {
  require variable.heap == @id, @has(object)
  claim @has_assigned(old self, variable.slot, object.address)
  claim if (old self).is_sound() and (old self).holds(object) { @is_sound() }

  @variables.get(variable.slot) = object.address
}

// Ends a variable, and returns a current Ref to the object that it held.
pub fn Heap.release(edit self, take variable: Variable) -> ignorable Ref {
  claim (old @variables).at(variable.slot) == result.address
  claim @has_assigned(old self, variable.slot, none)
  claim if (old self).is_sound() { @is_sound() and @holds(result) }

  object = @get(variable)
  @variables.remove(variable.slot)
  object
}

// Frees every object that the variables don't reach, and packs the rest together. All of this
// heap's Refs expire. Whatever it had room for still fits.
pub fn Heap.collect(edit self) {
  spec before = old self
  spec kept = before.variables.held()

  claim @epoch > before.epoch
  claim if before.is_sound() { @is_sound() and @pages_used() <= before.pages_used() }
  claim if before.is_sound() { @packing() == collected(before.space, kept) }
  claim if before.is_sound() { @packing().is_as_roomy_as(before.packing()) }
  claim if before.is_sound() {
    any relocation: Relocation { @has_moved(before, relocation) }
  }

  proof if before.is_sound() {
    reach.whole_roots_reach_objects(@space, kept)
    plan.collecting_keeps_room(@space, kept)
  }

  // Every object is about to move, and the tables would be sized for the heap as it was. So a
  // collection has its own, which are freed when it ends.
  @collector = Collector.new()
  relocation = compact(edit @space, edit @variables)
  @epoch += 1
  proof if before.is_sound() {
    reach.reach_is_closed(before.space, kept)
    reach.copy_is_whole(before.space, kept, @space, object => relocation.forwarded(object))
    staying.starts_sound(@space, @collector.staying)
  }
}

spec fn Heap.packing(self) -> Packing { Packing { used: @space.used, room: @space.room } }

// All that the variables reached has an exact copy, and each variable has its own object's.
spec fn Heap.has_moved(self, before: Heap, relocation: Relocation) -> Bool {
  relocation.has_moved(before.space, before.variables, @space, @variables)
}

// What it would take to send or post these objects.
spec fn Heap.plan_for(self, messages: [Address]) -> Plan {
  Plan { from: @space, kept: @variables.held(), messages }
}

// What a send or a post leaves in the heap that it came from. What the variables reach has the same
// contents, sharing and cycles, and only the first way moves any of it. It's on each page that the
// heap still has, and those are no more than before.
spec fn Heap.is_left_by(self, plan: Plan, way: Way, before: Heap) -> Bool {
  plan.has_tidied(@space, @variables.held())
    and if way is :smaller_side_moves {
      @has_moved(before, @collector.moved)
    } else {
      plan.has_kept(way, @space) and identical(@variables, before.variables)
    }
}

// Gives the receiver its own graph of all that `message` reaches. Pages on which this heap's
// variables reach nothing change owner, or are freed if they hold no part of the message. The
// pages that both reach go the first of these ways that the receiver has room for:
//
// 1. Where the variables reach fewer bytes of a page than the message does, their objects are moved
//    to another of this heap's pages, and the page changes owner. The rest go as in 2. This is only
//    tried if it copies over 8,192 bytes fewer than 2.
// 2. They stay, and the message's objects on them are copied.
// 3. The whole message is copied, and no page at all changes owner.
//
// If it succeeds, all of this heap's Refs expire, and the receiver's don't. If none of the ways
// fits, nothing changes, so you can have the receiver collect and then send the same Ref again.
pub fn Heap.send(edit self, message: Ref, edit receiver: Heap) -> Delivery fails NoRoom {
  require @has(message), receiver.id != @id

  spec before = old self
  spec plan = before.plan_for([message.address])
  spec way = plan.way(old receiver.space)
  spec least_needed = plan.least_pages_needed(old receiver.space)
  spec is_valid = before.is_sound() and (old receiver).is_sound() and before.holds(message)

  // The message arrives with its exact contents, sharing and cycles.
  claim if is_valid and succeeds {
    is_copy(before.space, [message.address], receiver.space, object => @place_of(object))
      and result.message.address == @place_of(message.address)
  }

  // Its objects are new to the receiver, its links lead to none but the receiver's, and what the
  // receiver had is unchanged.
  claim if is_valid and succeeds {
    every object: Address {
      if reaches(before.space, [message.address], object) {
        not (old receiver.space).has(@place_of(object))
      }
    }
  }

  claim if is_valid and succeeds {
    receiver.is_sound()
      and receiver.holds(result.message)
      and receiver.spares(old receiver, except: none)
  }

  // It's refused just if no way fits, and otherwise takes exactly the room of the first that does.
  claim if is_valid { fails == (least_needed > (old receiver).pages_free()) }
  claim if is_valid and fails refusal {
    refusal.pages_needed == least_needed and refusal.pages_free == receiver.pages_free()
  }

  claim if is_valid and succeeds {
    receiver.pages_used()
      == (old receiver).pages_used() + plan.pages_needed(way, old receiver.space)
  }

  // However the room is worked out, a receiver that could hold the sender's whole heap never
  // refuses.
  claim if is_valid and (old receiver).pages_free() >= before.pages_used() { succeeds }

  // For such a receiver, a little that's kept among a large message never has all of it copied.
  claim if is_valid and (old receiver).pages_free() >= before.pages_used() and succeeds {
    result.bytes_copied <= plan.kept_size() + 8192
  }

  // A refused send may bring the collector's marks up to date. No claim here depends on what they
  // are, so long as the heap is sound, and it stays so.
  claim if fails {
    identical(self, Heap { ..before, collector: @collector }) and identical(receiver, old receiver)
  }

  claim if is_valid { @is_sound() }
  claim if is_valid and succeeds { @is_left_by(plan, way, before) }

  // Each of the message's pages either goes whole, or has its objects copied.
  claim if is_valid and succeeds { @collector.relocation.whole_pages == plan.given_pages(way) }
  claim if is_valid and succeeds {
    plan.has_counts(way, result.bytes_copied, result.bytes_moved, result.bytes_handed_over)
  }

  claim if succeeds { @epoch > before.epoch }
  claim identical(receiver, Heap { ..old receiver, space: receiver.space })
    and receiver.space.capacity == old receiver.space.capacity

  proof if is_valid { can_send(self, plan, receiver.space) }
  sent = @collector.send(edit @space, edit @variables, [message.address], edit receiver.space)
  @epoch += 1
  proof if is_valid {
    no_link_leads_out(before, self, plan, way, receiver.space)
    keeps_sound(old receiver, receiver)
  }

  Delivery {
    message: receiver.ref(@collector.relocation.new_address(message.address)),
    bytes_copied: sent.bytes_copied,
    bytes_moved: sent.bytes_moved,
    bytes_handed_over: sent.bytes_handed_over,
  }
}

// Makes a parcel of all that the messages reach, for any heap to receive later. For this heap, it's
// just like sending them to an empty one that has ample room, so all of its Refs expire.
pub fn Heap.post(edit self, messages: [Ref]) -> Parcel {
  spec before = old self
  spec posted = messages.map(message => message.address)
  spec plan = before.plan_for(posted)
  spec ample = Space.new(space.max_capacity)
  spec way = plan.way(ample)
  spec is_valid = before.is_sound() and every message in messages { before.holds(message) }

  claim every message in messages { before.has(message) }
  claim @epoch > before.epoch and result.ref_count == messages.size

  // The parcel has the messages in order, with their exact contents, sharing and cycles, and its
  // links lead to none but its own objects.
  claim if is_valid {
    result.cargo is some(cargo)
      and cargo.is_sound()
      and is_copy(before.space, posted, cargo.space, object => @place_of(object))
      and cargo.messages == posted.map(object => @place_of(object))
      and cargo.size == plan.message_size()
  }

  claim if is_valid { result.contents().is_sized() }

  // Its pages and counts are those of a send.
  claim if is_valid {
    result.pages_used() == plan.pages_needed(way, ample) <= before.pages_used()
  }

  claim if is_valid {
    plan.has_counts(way, result.bytes_copied, result.bytes_moved, result.bytes_handed_over)
  }

  claim if is_valid { result.bytes_copied <= plan.kept_size() + 8192 }

  // So is what it leaves in this heap.
  claim if is_valid { @is_sound() and @is_left_by(plan, way, before) }

  // As a `require`, this would give every caller a warning about its loop.
  if not messages.all(message => @has(message)) { panic("a Ref has expired, or is another heap's") }

  roots = messages.map(message => message.address)
  var packed = Space.new(space.max_capacity)
  proof if is_valid { can_send(self, plan, ample) }
  sent = @collector.send(edit @space, edit @variables, roots, edit packed) catch _ {
    prove not is_valid  // So a post is never refused.
    panic("no heap holds more than a parcel can")
  }

  packed.drop_spare()
  @epoch += 1
  proof if is_valid {
    no_link_leads_out(before, self, plan, way, packed)
    parcel_has_same_size(self, plan, packed)
  }

  Parcel {
    bytes_copied: sent.bytes_copied,
    bytes_moved: sent.bytes_moved,
    bytes_handed_over: sent.bytes_handed_over,
    ref_count: messages.size,
    cargo: Cargo {
      space: packed,
      messages: roots.map(root => @collector.relocation.new_address(root)),
      size: sent.bytes_copied - sent.bytes_moved + sent.bytes_handed_over,
    },
  }
}

// Takes a parcel's objects, and uses it up, so that receiving it again panics. None of this heap's
// Refs expire. It goes the first of these ways that there's room for:
//
// 1. Its pages change owner. This isn't tried if its objects total 2,048 bytes or less.
// 2. Its objects are copied to where this heap's next new ones would go.
//
// If neither fits, nothing changes, and the parcel can be offered again or to another heap.
pub fn Heap.receive(edit self, edit parcel: Parcel) -> Receipt fails NoRoom {
  spec before = old self
  spec sent = (old parcel).contents()
  spec changes_owner = sent.size > 2048 and sent.space.used <= before.pages_free()
  spec needed = if changes_owner { sent.space.used } else { sent.pages_for_copy(before.space.room) }
  spec is_valid = before.is_sound() and sent.is_sound()

  // A parcel arrives at most once, and a refusal loses nothing.
  claim (old parcel).cargo is not none
  claim if succeeds { identical(parcel, Parcel { ..old parcel, cargo: none }) }
  claim if fails { identical(self, before) and identical(parcel, old parcel) }

  // The messages arrive in order, with their exact contents, sharing and cycles, in objects that
  // are new to this heap. Their links lead to none but its own, and what it had is unchanged.
  claim if is_valid and succeeds {
    any placement: Placement {
      sent.has_arrived(before.space, @space, placement)
        and result.messages.map(message => message.address)
          == sent.messages.map(object => placement.forwarded(object))
    }
  }

  claim if is_valid and succeeds {
    @is_sound()
      and @spares(before, except: none)
      and every message in result.messages { @holds(message) }
  }

  claim identical(self, Heap { ..before, space: @space })
  claim if succeeds { not result.has_collected }

  // It's refused just if neither way fits, and otherwise takes exactly the room of the first that
  // does.
  claim if is_valid { fails == (needed > before.pages_free()) }
  claim if is_valid and fails refusal {
    refusal.pages_needed == needed <= parcel.pages_used() and refusal.pages_free == @pages_free()
  }

  claim if is_valid and succeeds { @pages_used() == before.pages_used() + needed }
  claim if succeeds {
    result.bytes_handed_over == (if changes_owner { sent.size } else { 0 })
      and result.bytes_copied + result.bytes_handed_over == sent.size
  }

  // However the room is worked out, a heap with as many free pages as the parcel holds never
  // refuses.
  claim if is_valid and before.pages_free() >= (old parcel).pages_used() { succeeds }

  proof if is_valid {
    packing_takes_no_more_than_is_used(sent.space, sent.messages, @space.room)
  }

  edit cargo = parcel.unreceived()
  goes_whole = cargo.goes_whole(@space)
  placement = if goes_whole { cargo.hand_over(edit @space) } else { cargo.copy_to(edit @space) }
  proof if is_valid {
    reach.reach_is_closed(sent.space, sent.messages)
    reach.copy_is_whole(sent.space, sent.messages, @space, object => placement.forwarded(object))
    reach.whole_objects_are_closed(before.space)
    keeps_sound(before, self)
  }

  receipt = Receipt {
    messages: cargo.messages.map(message => @ref(placement.new_address(message))),
    bytes_copied: if goes_whole { 0 } else { cargo.size },
    bytes_handed_over: if goes_whole { cargo.size } else { 0 },
  }

  parcel.cargo = none
  receipt
}

// The same as `receive`, but if neither way fits, this heap collects first. All of its older Refs
// then expire, and the receipt says so.
//
// If the parcel wouldn't fit even after that, nothing is collected, and it's refused just as
// `receive` would refuse it.
pub fn Heap.receive_making_room(edit self, edit parcel: Parcel) -> Receipt fails NoRoom {
  spec before = old self
  spec sent = (old parcel).contents()
  spec fits_now = before.has_room(before.packing(), sent)
  spec fits_later = before.has_room(collected(before.space, before.variables.held()), sent)
  spec is_valid = before.is_sound() and sent.is_sound() and sent.is_sized()

  // A parcel arrives at most once, and a refusal loses nothing. Like a refused send, it may bring
  // the collector's marks up to date.
  claim (old parcel).cargo is not none
  claim if succeeds { identical(parcel, Parcel { ..old parcel, cargo: none }) }
  claim if is_valid and fails {
    identical(self, Heap { ..before, collector: @collector }) and identical(parcel, old parcel)
  }

  // It collects just if it has to and that's enough. The rest of what it does is claimed by
  // `make_room_beside_twin`, in src/proofs/heap.stet.
  claim if is_valid { succeeds == (fits_now or fits_later) }
  claim if is_valid and succeeds { result.has_collected == (not fits_now) }

  // Older Refs never expire unless the receipt says so, and its own are current.
  claim if is_valid and succeeds {
    if result.has_collected { @epoch > before.epoch } else { @spares(before, except: none) }
  }

  claim if is_valid { @is_sound() }
  claim if is_valid and succeeds {
    every message in result.messages { @holds(message) }
  }

  // However the room is worked out, garbage never keeps out a parcel that a heap with no variables
  // has the capacity for.
  claim if is_valid
      and before.variables.held().size == 0
      and sent.space.used <= before.space.capacity {
    succeeds
  }

  proof if is_valid {
    reach.whole_roots_reach_objects(@space, @variables.held())
    packing_takes_no_more_than_is_used(sent.space, sent.messages, @space.room)
    if @variables.held().size == 0 {
      reach.reach_is_least(@space, @variables.held(), _ => false)
      prove every number in @space.occupied {
        not reach.reaches_page(@space, @variables.held(), number)
      }

      packing_takes_no_more_than_is_used(sent.space, sent.messages, 0)
    }
  }

  // A refusal takes time for the parcel's objects, so this doesn't ask for one that it can foresee.
  if not parcel.unreceived().exceeds(@pages_free(), @space.room) {
    { return @receive(edit parcel) } catch _ {}
  }

  kept = forecast_compaction(edit @collector, @space, @variables)
  has_collected = parcel.unreceived().fits_beside(kept, @space.capacity)
  if has_collected { @collect() }

  // This refuses unless the heap has collected.
  Receipt { ..@receive(edit parcel), has_collected }
}

// Whether either way would fit if this heap were that full. A packed copy never needs more than the
// pages do.
spec fn Heap.has_room(self, packing: Packing, cargo: Cargo) -> Bool {
  packing.used + cargo.pages_for_copy(packing.room) <= @space.capacity
}

// Where the last send or post put one of its messages' objects.
spec fn Heap.place_of(self, object: Address) -> Address { @collector.relocation.forwarded(object) }
