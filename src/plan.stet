// What a send or a collection has to do with each page, in terms of what's reached. This is all
// proof code, and knows nothing of marks.

part proofs/plan

import ./layout { Address, PageNumber, Word, address_of, page_words }
import ./marks { can_trace }
import ./reach { reaches, reaches_page }
import ./repeats { are_distinct }
import ./space { Space, pages_for_all, room_after_all }
import ./way { Way }

// `kept` is what the sender's variables hold. "The message" is all that `messages` reach.
pub spec data Plan { from: Space, kept: List<Address>, messages: List<Address> }

pub spec fn Plan.keeps(self, number: PageNumber) -> Bool { reaches_page(@from, @kept, number) }

// How much larger the message's side of a mixed page is than the sender's, if it is.
pub spec fn Plan.saving_on(self, number: PageNumber) -> Int {
  opaque

  claim result >= 0 and (result == 0 or @keeps(number))

  if not @keeps(number) { return 0 }
  max(sizes_on(@from, @messages, number).sum() - sizes_on(@from, @kept, number).sum(), 0)
}

// Whether the sender's objects are moved off this page.
pub spec fn Plan.moves_from(self, way: Way, number: PageNumber) -> Bool {
  way is :smaller_side_moves and @saving_on(number) > 0
}

pub spec fn Plan.stays(self, way: Way, number: PageNumber) -> Bool {
  @keeps(number) and not @moves_from(way, number)
}

pub spec fn Plan.gives(self, way: Way, number: PageNumber) -> Bool {
  not @copies_from(way, number) and reaches_page(@from, @messages, number)
}

// Whether the message's objects on this page are copied, if there are any.
pub spec fn Plan.copies_from(self, way: Way, number: PageNumber) -> Bool {
  way is :packed_copy or @stays(way, number)
}

pub spec fn Plan.kept_pages(self, way: Way) -> [PageNumber] {
  @from.occupied.filter(number => @stays(way, number))
}

pub spec fn Plan.given_pages(self, way: Way) -> [PageNumber] {
  @from.occupied.filter(number => @gives(way, number))
}

pub spec fn Plan.copied_pages(self, way: Way) -> [PageNumber] {
  @from.occupied.filter(number => @copies_from(way, number))
}

// The sizes of the objects that the roots reach on one page, in order.
pub spec fn sizes_on(space: Space, roots: [Address], number: PageNumber) -> List<Int> {
  opaque

  range_list(0, page_words)
    .filter(word => reaches(space, roots, address_of(number, Word(word))))
    .map(word => space.node(address_of(number, Word(word))).size())
}

pub spec fn sizes_from(space: Space, roots: [Address], numbers: [PageNumber]) -> [Int] {
  numbers.flat_map(number => sizes_on(space, roots, number))
}

// The sizes of the objects that are copied to the receiver.
pub spec fn Plan.copied_sizes(self, way: Way) -> [Int] {
  sizes_from(@from, @messages, @copied_pages(way))
}

// The sizes of the sender's objects that are moved, which are those on pages that change owner.
pub spec fn Plan.moved_sizes(self, way: Way) -> [Int] {
  sizes_from(@from, @kept, @given_pages(way))
}

pub spec fn Plan.bytes_copied(self, way: Way) -> Int {
  @copied_sizes(way).sum() + @moved_sizes(way).sum()
}

pub spec fn Plan.message_size(self) -> Int { sizes_from(@from, @messages, @from.occupied).sum() }

// These are the counts of a send that goes this way.
pub spec fn Plan.has_counts(self, way: Way, copied: Int, moved: Int, handed_over: Int) -> Bool {
  copied == @bytes_copied(way)
    and moved == @moved_sizes(way).sum()
    and copied - moved + handed_over == @message_size()
}

pub spec fn Plan.kept_size(self) -> Int { sizes_from(@from, @kept, @from.occupied).sum() }

pub spec fn Plan.span(self, number: PageNumber) -> Int { span_of(@from, number) }

spec fn span_of(space: Space, number: PageNumber) -> Int {
  if space.pages.get(number) is some(page) { page.span() } else { 0 }
}

// The receiver has to have room for the given pages, and for the copies, which start on its open
// page.
pub spec fn Plan.pages_needed(self, way: Way, to: Space) -> Int {
  @given_pages(way).sum(number => @span(number)) + pages_for_all(to.room, @copied_sizes(way))
}

pub spec fn Plan.tries_moving(self) -> Bool {
  @bytes_copied(:mixed_pages_stay) - @bytes_copied(:smaller_side_moves) > 8192
}

// The least that any way that's tried needs.
pub spec fn Plan.least_pages_needed(self, to: Space) -> Int {
  least = min(@pages_needed(:mixed_pages_stay, to), @pages_needed(:packed_copy, to))
  if @tries_moving() { min(least, @pages_needed(:smaller_side_moves, to)) } else { least }
}

// The first way that's tried and fits, if any does.
pub spec fn Plan.way(self, to: Space) -> Way {
  if @tries_moving() and @pages_needed(:smaller_side_moves, to) <= to.free() {
    :smaller_side_moves
  } else if @pages_needed(:mixed_pages_stay, to) <= to.free() {
    :mixed_pages_stay
  } else {
    :packed_copy
  }
}

// The sender has no more pages than it had, and its variables reach something on each.
pub spec fn Plan.has_tidied(self, space: Space, roots: [Address]) -> Bool {
  space.is_laid_out()
    and space.used <= @from.used
    and every number in space.occupied { reaches_page(space, roots, number) }
}

// What the variables reach is unchanged, and where it was.
pub spec fn Plan.has_kept(self, way: Way, space: Space) -> Bool {
  space.occupied == @kept_pages(way) and every object: Address {
    if reaches(@from, @kept, object) {
      space.has(object) and space.node(object) == @from.node(object)
    }
  }
}

// The pages that a space has in use, and the room on its open page.
pub spec data Packing { used: Int, room: Int }

// A free page is worth more than any room on the open one. `more_room_fits_more` shows that this
// is the right measure.
pub spec fn Packing.is_as_roomy_as(self, other: Packing) -> Bool {
  @used < other.used or (@used == other.used and @room >= other.room)
}

// The pages in use once objects of these sizes have been made or copied.
pub spec fn Packing.after(self, sizes: [Int]) -> Packing {
  Packing { used: @used + pages_for_all(@room, sizes), room: room_after_all(@room, sizes) }
}

pub proof fn more_room_fits_more(roomy: Packing, other: Packing, sizes: [Int]) {
  require roomy.is_as_roomy_as(other), every size in sizes { size >= 0 }
  require 0 <= roomy.room <= layout.page_size, 0 <= other.room <= layout.page_size

  claim roomy.after(sizes).is_as_roomy_as(other.after(sizes))
  claim 0 <= roomy.after(sizes).room <= layout.page_size
  claim 0 <= other.after(sizes).room <= layout.page_size

  if sizes.size > 0 { more_room_fits_more(roomy, other, sizes[..sizes.size - 1]) }
}

// What a collection leaves.
pub spec fn collected(from: Space, roots: [Address]) -> Packing {
  packing_of(from, roots, packing_order(from, roots))
}

// The pages that the roots reach, in the order that the space got them, but with the open one last.
pub spec fn packing_order(from: Space, roots: [Address]) -> [PageNumber] {
  opaque

  open = from.open_number()
  closed = from.occupied.filter(number => reaches_page(from, roots, number) and number != open)
  if open is some(last) and reaches_page(from, roots, last) { closed + [last] } else { closed }
}

// The same for just these pages. A large one goes whole, and the others have their objects copied.
pub spec fn packing_of(from: Space, roots: [Address], numbers: [PageNumber]) -> Packing {
  opaque

  last = numbers.last() else return Packing { used: 0, room: 0 }
  earlier = packing_of(from, roots, numbers[..numbers.size - 1])
  if span_of(from, last) > 1 {
    return Packing { ..earlier, used: earlier.used + span_of(from, last) }
  }

  sizes = sizes_on(from, roots, last)
  Packing {
    used: earlier.used + pages_for_all(earlier.room, sizes),
    room: room_after_all(earlier.room, sizes),
  }
}

pub proof fn collecting_keeps_room(from: Space, roots: [Address]) {
  require can_trace(from, roots)

  claim collected(from, roots).is_as_roomy_as(Packing { used: from.used, room: from.room })

  open = from.open_number()
  closed = from.occupied.filter(number => reaches_page(from, roots, number) and number != open)
  packing_takes_no_more(from, roots, closed)
  spans_add_up_to_use(from)
  if open is some(last) {
    open_page_keeps_room(from, roots, last, packing_of(from, roots, closed).room)
    prove (closed + [last])[..closed.size] == closed
  }
}

pub proof fn needs_no_more_than_is_used(plan: Plan, way: Way, to: Space) {
  require can_trace(plan.from, plan.messages)

  claim plan.pages_needed(way, to) <= plan.from.used

  copies_take_no_more(plan.from, plan.messages, plan.copied_pages(way), to.room)
  fates_are_apart(plan, way, plan.from.occupied)
  spans_add_up_to_use(plan.from)
}

pub proof fn packing_takes_no_more_than_is_used(from: Space, roots: [Address], room: Int) {
  require can_trace(from, roots), room >= 0

  claim pages_for_all(room, sizes_from(from, roots, from.occupied)) <= from.used

  copies_take_no_more(from, roots, from.occupied, room)
  spans_add_up_to_use(from)
}

// A copy's objects have the same total size, whatever order they're in.
pub proof fn copy_has_same_size(
  from: Space,
  roots: [Address],
  to: Space,
  places: [Address],
  place_of: fn(Address) -> Address,
) {
  require can_trace(from, roots), can_trace(to, places)
  require reach.is_copy(from, roots, to, place_of), reach.are_places(roots, places, place_of)

  claim sizes_from(to, places, to.occupied).sum() == sizes_from(from, roots, from.occupied).sum()

  originals = objects_from(from, roots, from.occupied)
  copies = objects_from(to, places, to.occupied)
  space.objects_are_on_pages(from)
  space.objects_are_on_pages(to)
  objects_give_sizes(from, roots, from.occupied)
  objects_give_sizes(to, places, to.occupied)
  reach.copy_is_reached(from, roots, to, places, place_of)
  paired_objects_add_up(from, originals, to, copies, place_of)
}

pub proof fn savings_add_up(plan: Plan) {
  claim plan.bytes_copied(:mixed_pages_stay) - plan.bytes_copied(:smaller_side_moves)
    == plan.from.occupied.sum(number => plan.saving_on(number))

  costs_add_up(plan, :mixed_pages_stay, plan.from.occupied)
  costs_add_up(plan, :smaller_side_moves, plan.from.occupied)
  prove every number in plan.from.occupied {
    plan.cost_on(:mixed_pages_stay, number) - plan.cost_on(:smaller_side_moves, number)
      == plan.saving_on(number)
  } by {
    sides_are_reached(plan.from, plan.kept, number)
    sides_are_reached(plan.from, plan.messages, number)
  }
}

pub proof fn moving_copies_no_more_than_is_kept(plan: Plan) {
  claim plan.bytes_copied(:smaller_side_moves) <= plan.kept_size()

  costs_add_up(plan, :smaller_side_moves, plan.from.occupied)
  sizes_add_up(plan.from, plan.kept, plan.from.occupied)
  prove every number in plan.from.occupied {
    plan.cost_on(:smaller_side_moves, number) <= sizes_on(plan.from, plan.kept, number).sum()
  } by {
    sides_are_reached(plan.from, plan.kept, number)
  }
}

pub proof fn other_ways_move_nothing(plan: Plan, way: Way) {
  require way is not :smaller_side_moves

  claim plan.moved_sizes(way).sum() == 0

  sizes_add_up(plan.from, plan.kept, plan.given_pages(way))
  prove every number in plan.given_pages(way) {
    sizes_on(plan.from, plan.kept, number).sum() == 0
  } by {
    sides_are_reached(plan.from, plan.kept, number)
  }
}

pub proof fn sides_are_reached(space: Space, roots: [Address], number: PageNumber) {
  claim sizes_on(space, roots, number).sum() >= 0
  claim reaches_page(space, roots, number) or sizes_on(space, roots, number).size == 0
}
