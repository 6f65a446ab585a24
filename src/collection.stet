// Collects a heap: marks what its variables reach, copies that to a new space a page at a time, and
// then mends the links. It can also work out beforehand how much room that would leave.

part proofs/collection

import ./collector { Collector }
import ./demand { Demand }
import ./layout { Address, PageNumber }
import ./marks { Marks, can_trace }
import ./plan { Packing, collected, packing_of }
import ./reach { reaches, reaches_page }
import ./relocation {
  Move, Relocation, marked_words_are_objects, marks_give_side, marks_give_sizes,
  new_addresses_are_known, page_is_intact, starts_to_carry,
}
import ./repeats { are_distinct }
import ./space { Fate, Page, Space, objects_are_on_pages }
import ./variables { Variables }

// Packs what the variables reach into a new space, and drops the rest.
//
// It can't run out of room: one page's objects fit on one page, so each old page starts at most one
// new one. The open page goes last, so either a page is saved, or its objects start a new one that
// has at least as much room left. An old page is freed as soon as it's been copied.
pub fn compact(edit space: Space, edit variables: Variables) -> ignorable ProofOnly<Relocation> {
  spec from = old space
  spec roots = (old variables).held()
  spec is_valid = can_trace(from, roots)

  claim space.capacity == from.capacity
  claim if is_valid { space.is_laid_out() and space.used <= from.used }
  claim if is_valid {
    collected(from, roots) == Packing { used: space.used, room: space.room }
  }

  claim if is_valid {
    reach.is_copy(from, roots, space, object => result.forwarded(object))
  }

  claim if is_valid {
    every slot: Size {
      variables.at(slot)
        == if (old variables).at(slot) is some(object) { result.forwarded(object) } else { none }
    }
  }

  marks = Marks.of(space, variables.roots())

  // The garbage is freed first, so that what follows can use its memory.
  open = space.open_number()
  var pages = space.evict(number => fate_in_collection(marks, open, number))
  spec closed = pages
  spec rest = space
  pages.append(space.evict(_ => :leaves))
  proof if is_valid {
    marks_give_order(marks, from, roots)
    prove pages.map(((number, _)) => number) == closed.map(((number, _)) => number) + rest.occupied
    prove pages.map(((number, _)) => number) == plan.packing_order(from, roots)
  }

  var relocation = Relocation.new(), packed = Space.new(space.capacity)
  relocation.reset(space)
  spec move = Move { from, roots, to: packed, is_sound: true }
  pack(edit relocation, pages, marks, edit packed, proof_only(move))

  proof if is_valid {
    objects_are_on_pages(from)
    prove every object: Address {
      if move.takes(object) {
        marks.has_any_on(object.page()) and from.occupied.has(object.page())
      }
    }

    prove relocation.is_ready(move, packed, marks)
    reach.reach_is_closed(from, roots)
    new_addresses_are_known(relocation, move, packed)
  }

  relocation.mend_all(marks, edit packed, proof_only(move))
  variables.forward(object => relocation.new_address(object))
  space = packed
  proof_only(relocation)
}

// The open page stays for now, so that it can go last.
fn fate_in_collection(marks: Marks, open: PageNumber?, number: PageNumber) -> Fate {
  if not marks.is_reached(number) { :freed } else if number == open { :stays } else { :leaves }
}

// Takes the marked objects on these pages to `to`. Large pages go whole.
fn pack(
  edit relocation: Relocation,
  take pages: List<(PageNumber, Page)>,
  marks: Marks,
  edit to: Space,
  move: ProofOnly<Move>,
) {
  spec all = old pages
  spec numbers = all.map(((number, _)) => number)
  spec span = all.sum(((_, page)) => page.span())

  proved require relocation.is_empty() and are_distinct(numbers)
  proved require to.used == 0 and to.room == 0
  proved require every (_, page) in all { page.span() > 0 }
  proved require if move.is_valid() { identical(to, move.to) and span <= to.free() }
  proved require if move.is_valid() {
    every (number, page) in all {
      move.is_page(number, page) and move.is_marked_on(marks, number)
    }
  }

  claim every number: PageNumber { relocation.has_page(number) == numbers.has(number) }
  claim to.capacity == old to.capacity
  claim if move.is_valid() {
    relocation.has_carried(move, to) and to.used <= old to.used + span
  }

  claim if move.is_valid() {
    packing_of(move.from, move.roots, numbers) == Packing { used: to.used, room: to.room }
  }

  proof if move.is_valid() { starts_to_carry(relocation, move, to) }
  pages.reverse()
  while pages.pop() is some((number, page)) {
    spec done = all.size - pages.size

    invariant every n: PageNumber { relocation.has_page(n) == numbers[..done].has(n) }
    invariant if move.is_valid() {
      to.used <= old to.used + all[..done].sum(((_, each)) => each.span())
    }

    invariant if move.is_valid() {
      packing_of(move.from, move.roots, numbers[..done]) == Packing { used: to.used, room: to.room }
    }

    spec at = all.size - pages.size - 1
    prove identical((number, page), all[at]) and numbers[at] == number
    if page.span() > 1 {
      relocation.hand_over(number, page, none, edit to, move)
    } else {
      ahead = if pages.last() is some((_, next)) { next.bytes[..] } else { page.bytes[..] }
      objects = marks.reached(number)
      proof if move.is_valid() {
        page_is_intact(move, move.from, number)
        marked_words_are_objects(move, number, objects)
        marks_give_sizes(move, number, page.bytes, objects)
        space.objects_take_no_more(page, objects.words(), to.room)
      }

      _ = relocation.copy_out(number, page.bytes, objects, edit to, ahead, move)
    }
  }
}

// The pages that `compact` would leave in use, and the room on the last, without moving anything.
// This has to place the objects just as `pack` does. It uses the kept marks, since new ones would
// take time for every page number that the heap has ever used, at each call.
pub simd fn forecast_compaction(
  edit collector: Collector,
  space: Space,
  variables: Variables,
) -> Demand {
  spec roots = variables.held()
  spec is_valid = (old collector).is_sound(space) and can_trace(space, roots)

  claim if is_valid { collector.is_sound(space) }
  claim if is_valid {
    collected(space, roots) == Packing { used: result.pages, room: result.room }
  }

  collector.mark_kept(space, variables)
  open = space.open_number()
  var numbers =
    space.occupied.filter(number => collector.staying.has_page(number) and number != open)
  if open is some(last) and collector.staying.has_page(last) { numbers.push(last) }
  var demand = Demand.new(room: 0)
  for done, number in numbers {
    invariant if is_valid {
      packing_of(space, roots, numbers[..done]) == Packing { used: demand.pages, room: demand.room }
    }

    if space.pages[number].span() > 1 {
      demand.add_page(space.pages[number])
    } else {
      objects = collector.staying.marks.reached(number)
      proof if is_valid { marks_give_side(space, roots, number, objects) }
      _ = demand.add_objects(space.page(number), objects, space.page_or_empty(number + 1))
    }
  }

  demand
}
