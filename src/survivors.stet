// Moves the objects that a sender keeps off the pages that it's giving away, to others of its own.
//
// This takes two steps, and the message has to be delivered between them. The first needs the pages
// before they go, and the second rewrites links in objects that the message may share.

import ./layout { Address, PageNumber }
import ./plan { sizes_from }
import ./reach { reaches_page }
import ./relocation {
  Move, Relocation, marked_words_are_objects, marks_give_sizes, new_addresses_are_known,
  page_is_intact,
}
import ./repeats { are_distinct }
import ./space { Page, Space, objects_take_no_more }
import ./staying { Staying }
import ./variables { Variables }

// Copies the kept objects from pages that have been evicted from `space`, and returns their size.
// The eviction has made room for them, since one page's objects start at most one new page.
pub fn move_out(
  edit relocation: Relocation,
  pages: [(PageNumber, Page)],
  staying: Staying,
  edit space: Space,
  move: ProofOnly<Move>,
) -> Size {
  spec before = old space
  spec numbers = pages.map(((number, _)) => number)
  spec span = pages.sum(((_, page)) => page.span())

  proved require are_distinct(numbers)
    and every number in space.occupied { not numbers.has(number) }
  proved require if move.is_valid() {
    space.is_laid_out()
      and span <= space.free()
      and (every object: Address { not move.to.has(object) })
      and staying.is_exact(move.from, move.roots)
      and (every number: PageNumber {
        staying.has_page(number) == reaches_page(move.from, move.roots, number)
      })
      and (every number in space.occupied {
        staying.has_page(number) and move.is_page(number, space.pages[number])
      })
      and every (number, page) in pages { move.is_page(number, page) }
  }

  claim space.capacity == before.capacity and relocation.whole_pages == before.occupied
  claim every number: PageNumber {
    relocation.has_page(number)
      == (before.occupied.has(number) or (numbers.has(number) and staying.has_page(number)))
  }

  claim if move.is_valid() { has_moved_out(relocation, move, before, space) }
  claim if move.is_valid() {
    result == sizes_from(move.from, move.roots, numbers).sum() and space.used <= before.used + span
  }

  relocation.reset(space)
  relocation.leave_pages(space, move)
  prove if move.is_valid() {
    every number in space.occupied { relocation.lands_on(move, number) }
  }

  var total: Size = 0
  for done, (number, page) in pages {
    invariant every n: PageNumber {
      relocation.has_page(n)
        == (before.occupied.has(n) or (numbers[..done].has(n) and staying.has_page(n)))
    }

    // Copying onto the open page spares what's there, which the message may still need.
    invariant if move.is_valid() { has_moved_out(relocation, move, before, space) }
    invariant if move.is_valid() {
      total == sizes_from(move.from, move.roots, numbers[..done]).sum()
        and space.used <= before.used + pages[..done].sum(((_, each)) => each.span())
    }

    prove numbers[done] == number
    proof plan.sides_are_reached(move.from, move.roots, number)
    if not staying.has_page(number) { continue }
    objects = staying.marks.reached(number)
    proof if move.is_valid() {
      page_is_intact(move, move.from, number)
      marks_give_sizes(move, number, page.bytes, objects)
      marked_words_are_objects(move, number, objects)
      objects_take_no_more(page, objects.words(), space.room)
    }

    total += relocation.copy_out(number, page.bytes, objects, edit space, [], move)
  }

  total
}

// What was on the pages that `before` had is where it was, and no page has been taken for nothing.
pub spec fn has_moved_out(relocation: Relocation, move: Move, before: Space, space: Space) -> Bool {
  relocation.has_carried(move, space)
    and space.is_laid_out()
    and space.extends(before)
    and (every number in space.occupied { relocation.lands_on(move, number) })
    and every object: Address {
      if move.takes(object) and before.occupied.has(object.page()) {
        relocation.forwarded(object) == object
      }
    }
}

// Has the links, the variables and the marks follow the objects that were on these pages.
// `holders` are the objects on other pages that link to them.
pub fn follow(
  relocation: Relocation,
  numbers: [PageNumber],
  holders: [Address],
  edit staying: Staying,
  edit space: Space,
  edit variables: Variables,
  move: ProofOnly<Move>,
) {
  spec is_valid = can_follow(relocation, move, numbers, old staying, old space)
    and move.is_border(relocation.whole_pages, holders)
    and (old variables).held() == move.roots

  claim space.has_same_pages(old space)
  claim if is_valid { space.is_laid_out() and staying.is_sound(space) }
  claim if is_valid {
    relocation.has_moved(move.from, old variables, space, variables)
  }

  claim if is_valid {
    every number in space.occupied { reaches_page(space, variables.held(), number) }
  }

  proof if is_valid {
    reach.reach_is_closed(move.from, move.roots)
    new_addresses_are_known(relocation, move, space)
  }

  relocation.mend_needed(staying.marks, holders, edit space, move)
  variables.forward(object => relocation.new_address(object))
  proof if is_valid {
    reach.copy_is_reached(
      move.from,
      move.roots,
      space,
      variables.held(),
      object => relocation.forwarded(object),
    )
  }

  staying.forward(numbers, relocation, variables, proof_only(space), move)
}

// Every kept object has its place, which is a new one only if it was on one of these pages. The
// marks are still on the old places.
pub spec fn can_follow(
  relocation: Relocation,
  move: Move,
  numbers: [PageNumber],
  staying: Staying,
  space: Space,
) -> Bool {
  opaque

  relocation.is_ready(move, space, staying.marks)
    and staying.can_move(move.from, numbers)
    and staying.is_exact(move.from, move.roots)
    and (every number in space.occupied { relocation.lands_on(move, number) })
    and every object: Address {
      if move.takes(object) and not numbers.has(object.page()) {
        relocation.forwarded(object) == object
      }
    }
}
