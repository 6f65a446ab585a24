// Why pages that all go together are an exact copy.

part of cargo

// A link is only a distance, so none has to be rewritten.
proof fn shifting_makes_a_copy(cargo: Cargo, before: Space, to: Space, shift: Int) {
  require cargo.is_sound(), to.has_annexed(before, cargo.space, shift)

  claim cargo.has_arrived(before, to, :shifted(shift))

  reach.reach_is_closed(cargo.space, cargo.messages)
  prove every object: Address {
    if reaches(cargo.space, cargo.messages, object) {
      every index in 0..cargo.space.node(object).links.size {
        to.target(shifted(object, shift), index)
          == if cargo.space.target(object, index) is some(target) {
            shifted(target, shift)
          } else {
            none
          }
      }
    }
  }
}

proof fn all_pages_leave(from: Space, pages: [(PageNumber, Page)]) {
  require pages.map(((number, _)) => number) == from.occupied
  require every (number, page) in pages {
    number < from.pages.size and identical(page, from.pages[number])
  }

  claim pages.sum(((_, page)) => page.span()) == from.used

  plan.spans_add_up_to_use(from)
}
