// Carries many pages' objects to another space, for a send or a receipt: either the pages change
// owner, or their objects are copied. The caller has the relocation mend the links afterward.

import ./layout { Address, PageNumber }
import ./marks { Marks }
import ./plan { next_page_adds_up, sizes_from, sizes_on }
import ./relocation { Move, Relocation, marks_give_sizes, page_is_intact, starts_to_carry }
import ./repeats { are_distinct }
import ./space { Page, Space, pages_for_all, room_after_all }

// Gives `to` these pages. If they've been lined up there, `shift` is what to add to their numbers.
pub fn hand_over_pages(
  edit relocation: Relocation,
  take pages: List<(PageNumber, Page)>,
  shift: Int?,
  edit to: Space,
  move: ProofOnly<Move>,
) {
  spec all = old pages
  spec numbers = all.map(((number, _)) => number)
  spec span = all.sum(((_, page)) => page.span())

  proved require relocation.is_empty() and are_distinct(numbers)
  proved require every (_, page) in all { page.span() > 0 }
  proved require if move.is_valid() {
    to.is_laid_out() and to.extends(move.to) and span <= to.free()
  }

  proved require if move.is_valid() {
    every (number, page) in all { move.is_page(number, page) }
  }

  claim relocation.whole_pages == numbers
  claim every number: PageNumber { relocation.has_page(number) == numbers.has(number) }
  claim to.used == old to.used + span and to.room == old to.room and to.capacity == old to.capacity
  claim if move.is_valid() { relocation.has_carried(move, to) }

  proof if move.is_valid() { starts_to_carry(relocation, move, to) }
  for done, (number, page) in take pages {
    invariant relocation.whole_pages == numbers[..done]
    invariant to.used == old to.used + all[..done].sum(((_, each)) => each.span())

    relocation.hand_over(number, page, shift.map(by => number + by), edit to, move)
  }
}

// Copies the leaving objects from these pages of `from`, and returns their size.
pub fn copy_from_pages(
  edit relocation: Relocation,
  from: Space,
  numbers: [PageNumber],
  leaving: Marks,
  edit to: Space,
  move: ProofOnly<Move>,
) -> Size {
  spec sizes = sizes_from(move.from, move.roots, numbers)

  proved require are_distinct(numbers)
  proved require every number in numbers { not relocation.has_page(number) }
  proved require if move.is_valid() {
    relocation.has_carried(move, to) and pages_for_all(to.room, sizes) <= to.free()
  }

  proved require if move.is_valid() {
    from.is_laid_out()
      and (every number in numbers { move.is_marked_on(leaving, number) })
      and every object: Address {
        if move.takes(object) and numbers.has(object.page()) {
          from.has(object) and from.node(object) == move.from.node(object)
        }
      }
  }

  claim relocation.whole_pages == old relocation.whole_pages and to.capacity == old to.capacity
  claim every number: PageNumber {
    relocation.has_page(number)
      == ((old relocation).has_page(number) or (numbers.has(number) and leaving.has_any_on(number)))
  }

  claim if move.is_valid() { relocation.has_carried(move, to) }
  claim if move.is_valid() {
    result == sizes.sum() and to.used == old to.used + pages_for_all(old to.room, sizes)
  }

  var bytes_copied: Size = 0
  for done, number in numbers {
    spec copied = sizes_from(move.from, move.roots, numbers[..done])

    invariant every n: PageNumber {
      relocation.has_page(n)
        == ((old relocation).has_page(n) or (numbers[..done].has(n) and leaving.has_any_on(n)))
    }

    invariant if move.is_valid() {
      bytes_copied == copied.sum()
        and to.used == old to.used + pages_for_all(old to.room, copied)
        and to.room == room_after_all(old to.room, copied)
    }

    proof next_page_adds_up(move.from, move.roots, numbers, done, old to.room)
    if not leaving.is_reached(number) {
      proof if move.is_valid() { unmarked_page_has_no_sizes(move, leaving, number) }
      continue
    }

    objects = leaving.reached(number)
    page = from.page(number)
    proof if move.is_valid() {
      page_is_intact(move, from, number)
      marks_give_sizes(move, number, page, objects)
    }

    bytes_copied += relocation.copy_out(
      number,
      page,
      objects,
      edit to,
      from.page_or_empty(number + 1),
      move,
    )
  }

  bytes_copied
}

proof fn unmarked_page_has_no_sizes(move: Move, marks: Marks, number: PageNumber) {
  require move.is_marked_on(marks, number), not marks.has_any_on(number)

  claim sizes_on(move.from, move.roots, number).size == 0
}
