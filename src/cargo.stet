// The objects in a parcel, and how they get from there to a heap.
//
// They have a space of their own, and no marks. Those would add to a parcel's memory and to a
// post's time, so they're made only by a receipt that has to visit each object anyway.

import ./agenda { Agenda }
import ./border { Border }
import ./collector { copy_from_pages, hand_over_pages }
import ./layout { Address, address_of }
import ./marks { Marks }
import ./relocation { Move, Relocation }
import ./space { Demand, NoRoom, Space }

// `size` is the total of the objects that the messages reach.
pub data Cargo { space: Space, messages: List<Address>, size: Size }

// Where the objects went. If they were shifted, each page's number changed by that much.
pub type Placement = shifted(Int) | relocated(Relocation)

pub fn Placement.new_address(self, object: Address) -> Address {
  match self {
    :shifted(shift) => address_of(object.page() + shift, object.word())
    :relocated(relocation) => relocation.new_address(object)
  }
}

// A parcel of no more than this many bytes is always copied, so that small notes don't take a page
// each.
const note_size = 2048

pub fn Cargo.goes_whole(self, to: Space) -> Bool { @size > note_size and @space.used <= to.free() }

// To line up a parcel's pages, a heap may come to have this many numbers for each of its pages.
// That's more than for a send, since the alternative is to trace the objects and rewrite their
// links.
const spread = 4

// Gives `to` all of the pages. No object is looked at, so long as they can be lined up there.
pub fn Cargo.hand_over(edit self, edit to: Space) -> Placement {
  spec move = Move { from: old @space, roots: @messages, to: old to, is_sound: true }

  numbers = @space.occupied
  if (to.line_up_in_vacancy(numbers) else to.line_up(numbers, spread)) is some(shift) {
    to.annex(replace(edit @space, Space.new(0)), shift)
    return :shifted(shift)
  }

  marks = @mark()
  var relocation = Relocation.new()
  relocation.reset(@space)
  hand_over_pages(edit relocation, @space.evict(_ => :leaves), edit to, proof_only(move))
  relocation.mend_all(marks, edit to, proof_only(move))
  :relocated(relocation)
}

// Copies the objects to where the next new ones in `to` would go.
pub fn Cargo.copy_to(self, edit to: Space) -> Placement fails NoRoom {
  spec move = Move { from: @space, roots: @messages, to: old to, is_sound: true }

  marks = @mark()
  to.check_room(@demand(marks, to))
  var relocation = Relocation.new()
  relocation.reset(@space)
  _ = copy_from_pages(edit relocation, @space, @space.occupied, marks, edit to, proof_only(move))
  relocation.mend_all(marks, edit to, proof_only(move))
  :relocated(relocation)
}

fn Cargo.mark(self) -> Marks {
  var marks = Marks.new(), agenda = Agenda.new(), border = Border.new([])
  _ = marks.trace(@space, @messages, edit agenda, edit border)
  marks
}

// The room that a copy needs. This has to visit the objects in the order that they're copied.
simd fn Cargo.demand(self, marks: Marks, to: Space) -> Demand {
  var demand = to.demand()
  for number in @space.occupied {
    ahead = @space.page_or_empty(number + 1)
    _ = demand.add_objects(@space.page(number), marks.reached(number), ahead)
  }

  demand
}
