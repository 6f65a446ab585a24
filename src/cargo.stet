// The objects in a parcel, and how they get from there to a heap.
//
// They have a space of their own, and no marks. Those would add to a parcel's memory and to a
// post's time, so they're made only by a receipt that has to visit each object anyway.

part proofs/cargo

import ./carrying { copy_from_pages, hand_over_pages }
import ./demand { Demand }
import ./layout { Address, PageNumber, address_of, page_number_limit, page_size }
import ./marks { Marks, can_trace }
import ./numbering
import ./plan { packing_takes_no_more_than_is_used, sizes_from }
import ./reach { is_copy, reaches }
import ./relocation { Move, Relocation, marks_give_side, starts_to_carry }
import ./space { Capacity, NoRoom, Page, Space, pages_for_all, room_after_all, shifted }

// `size` is the total of the objects that the messages reach.
pub data Cargo { space: Space, messages: List<Address>, size: Size }

// No link that can be followed from a message leads anywhere but to the cargo's own objects.
pub spec fn Cargo.is_sound(self) -> Bool { can_trace(@space, @messages) }

// `size` is right, for the objects as they are here.
pub spec fn Cargo.is_sized(self) -> Bool {
  opaque

  @size == sizes_from(@space, @messages, @space.occupied).sum()
}

// The new pages that a packed copy takes, if the open page has this much room.
pub spec fn Cargo.pages_for_copy(self, room: Int) -> Int {
  pages_for_all(room, sizes_from(@space, @messages, @space.occupied))
}

// `to` has an exact copy in new places, and what it had before is unchanged.
pub spec fn Cargo.has_arrived(self, before: Space, to: Space, placement: Placement) -> Bool {
  is_copy(@space, @messages, to, object => placement.forwarded(object))
    and to.is_laid_out()
    and to.extends(before)
    and every object: Address {
      if reaches(@space, @messages, object) { not before.has(placement.forwarded(object)) }
    }
}

// Where the objects went. If they were shifted, each page's number changed by that much.
pub type Placement = shifted(Int) | relocated(Relocation)

pub spec fn Placement.forwarded(self, object: Address) -> Address {
  opaque

  match self {
    :shifted(shift) => shifted(object, shift)
    :relocated(relocation) => relocation.forwarded(object)
  }
}

pub fn Placement.new_address(self, object: Address) -> Address {
  claim result == @forwarded(object)

  match self {
    :shifted(shift) => address_of(object.page() + shift, object.word())
    :relocated(relocation) => relocation.new_address(object)
  }
}

// A parcel of no more than this many bytes is always copied, so that small notes don't take a page
// each.
const note_size = 2048

pub fn Cargo.goes_whole(self, to: Space) -> Bool { @size > note_size and @space.used <= to.free() }

// Whether the objects total more bytes than these free pages and the open page have. If so, neither
// way fits. If not, the gaps that a copy leaves may still keep it from fitting.
pub fn Cargo.exceeds(self, free: Int, room: Size) -> Bool {
  claim if result and @is_sized() { @pages_for_copy(room) > free }

  proof space.pages_hold_no_more(room, sizes_from(@space, @messages, @space.occupied))
  @size > free * page_size + room
}

// Whether either way would have room in a space that held just `kept`. The objects are traced only
// if neither their pages nor their size settles it.
pub fn Cargo.fits_beside(self, kept: Demand, capacity: Capacity) -> Bool {
  claim if @is_sound() and @is_sized() {
    result == (kept.pages + @pages_for_copy(kept.room) <= capacity)
  }

  proof if @is_sound() {
    packing_takes_no_more_than_is_used(@space, @messages, kept.room)
  }

  free = capacity - kept.pages
  if @space.used <= free { return true }
  not @exceeds(free, kept.room) and @demand(@mark(), kept).pages <= capacity
}

// Gives `to` all of the pages. No object is looked at, so long as they can be lined up there.
pub fn Cargo.hand_over(edit self, edit to: Space) -> Placement {
  spec is_valid = (old self).is_sound() and (old to).is_laid_out()
  spec move = Move { from: old @space, roots: old @messages, to: old to, is_sound: true }

  proved require @space.used <= to.free()
  claim to.used == old to.used + old @space.used and to.capacity == old to.capacity
  claim if is_valid { (old self).has_arrived(old to, to, result) }

  if to.line_up(@space.occupied, numbering.parcel_spread) is some(shift) {
    spec lined_up = to
    to.annex(replace(edit @space, Space.new(0)), shift)
    proof if is_valid { shifting_makes_a_copy(old self, lined_up, to, shift) }
    return :shifted(shift)
  }

  marks = @mark()
  var relocation = Relocation.new()
  relocation.reset(@space)
  pages = @space.evict(_ => :leaves)
  proof all_pages_leave(move.from, pages)
  hand_over_pages(edit relocation, pages, shift: none, edit to, proof_only(move))
  proof if is_valid { space.objects_are_on_pages(move.from) }
  relocation.mend_all(marks, edit to, proof_only(move))
  :relocated(relocation)
}

// Copies the objects to where the next new ones in `to` would go.
pub fn Cargo.copy_to(self, edit to: Space) -> Placement fails NoRoom {
  spec is_valid = @is_sound() and (old to).is_laid_out()
  spec move = Move { from: @space, roots: @messages, to: old to, is_sound: true }
  spec needed = @pages_for_copy(old to.room)

  claim to.capacity == old to.capacity and (if fails { identical(to, old to) })
  claim if is_valid { fails == (needed > (old to).free()) }
  claim if is_valid and fails refusal {
    refusal.pages_needed == needed and refusal.pages_free == to.free()
  }

  claim if is_valid and succeeds {
    @has_arrived(old to, to, result) and to.used == old to.used + needed
  }

  marks = @mark()
  to.check_room(@demand(marks, to.demand()))
  var relocation = Relocation.new()
  relocation.reset(@space)
  proof if is_valid { starts_to_carry(relocation, move, to) }
  _ = copy_from_pages(edit relocation, @space, @space.occupied, marks, edit to, proof_only(move))
  proof if is_valid {
    space.objects_are_on_pages(@space)
    prove every object: Address {
      if move.takes(object) {
        marks.has_any_on(object.page()) and @space.occupied.has(object.page())
      }
    }
  }

  relocation.mend_all(marks, edit to, proof_only(move))
  :relocated(relocation)
}

spec fn Cargo.is_marked(self, marks: Marks) -> Bool {
  every object: Address { marks.contains(object) == reaches(@space, @messages, object) }
}

fn Cargo.mark(self) -> Marks {
  claim if @is_sound() { @is_marked(result) }

  Marks.of(@space, @messages)
}

// Adds the room that a copy needs. This has to visit the objects in the order that they're copied.
simd fn Cargo.demand(self, marks: Marks, start: Demand) -> Demand {
  claim if @is_marked(marks) { result.pages == start.pages + @pages_for_copy(start.room) }

  var demand = start
  for done, number in @space.occupied {
    spec copied = sizes_from(@space, @messages, @space.occupied[..done])

    invariant if @is_marked(marks) {
      demand.pages == start.pages + pages_for_all(start.room, copied)
        and demand.room == room_after_all(start.room, copied)
    }

    objects = marks.reached(number)
    proof if @is_marked(marks) {
      marks_give_side(@space, @messages, number, objects)
      plan.next_page_adds_up(@space, @messages, @space.occupied, done, start.room)
    }

    _ = demand.add_objects(@space.page(number), objects, @space.page_or_empty(number + 1))
  }

  demand
}
