// How the marks give the answers that a Plan asks for.

part of collector

// Both colors are on just what the plan says is reached.
spec fn Collector.follows(self, plan: Plan) -> Bool {
  opaque

  (every number: PageNumber { @staying.has_page(number) == plan.keeps(number) })
    and every object: Address {
      if plan.from.occupied.has(object.page()) {
        @leaving.contains(object) == reaches(plan.from, [plan.message], object)
      }
    }
}

proof fn marks_give_pages(collector: Collector, plan: Plan) {
  require collector.follows(plan)

  claim every number in plan.from.occupied {
    collector.leaving.has_any_on(number) == reaches_page(plan.from, [plan.message], number)
  }
}

proof fn marks_give_sizes(from: Space, roots: [Address], number: PageNumber, objects: WordSet) {
  require number < from.pages.size
  require every word in 0..page_words {
    objects.contains(word) == reaches(from, roots, address_of(number, word))
  }

  claim sizes_of(from.pages[number].bytes, objects) == sizes_on(from, roots, number)

  word_set.words_are(
    objects,
    word => 0 <= word < page_words and reaches(from, roots, address_of(number, Word(word))),
  )
}

proof fn unmarked_page_has_no_sizes(move: Move, marks: Marks, number: PageNumber) {
  require move.is_marked_on(marks, number), not marks.has_any_on(number)

  claim sizes_on(move.from, move.roots, number).size == 0
}

// The pages that the copies take only grow as more pages are copied.
proof fn next_page_adds_up(
  from: Space,
  roots: [Address],
  numbers: [PageNumber],
  done: Int,
  room: Int,
) {
  require 0 <= done < numbers.size

  spec earlier = sizes_from(from, roots, numbers[..done])
  spec sizes = sizes_on(from, roots, numbers[done])
  spec both = sizes_from(from, roots, numbers[..done + 1])

  claim both == earlier + sizes
  claim pages_for_all(room, both)
    == pages_for_all(room, earlier) + pages_for_all(room_after_all(room, earlier), sizes)
  claim room_after_all(room, both) == room_after_all(room_after_all(room, earlier), sizes)
  claim pages_for_all(room, both) <= pages_for_all(room, sizes_from(from, roots, numbers))

  later = sizes_from(from, roots, numbers[done + 1..])
  space.runs_add_up(room, earlier, sizes)
  space.runs_add_up(room, both, later)
}

proof fn spans_agree(plan: Plan, pages: [(PageNumber, Page)]) {
  require every (number, page) in pages { page.span() == plan.span(number) }

  claim pages.sum(((_, page)) => page.span())
    == pages.map(((number, _)) => number).sum(number => plan.span(number))
}

proof fn kept_pages_keep_objects(plan: Plan, way: Way, from: Space) {
  require can_trace(plan.from, plan.kept), from.occupied == plan.kept_pages(way)
  require every number in from.occupied {
    number < plan.from.pages.size and identical(plan.from.pages[number], from.pages[number])
  }

  claim every object: Address {
    if reaches(plan.from, plan.kept, object) {
      from.has(object) and from.node(object) == plan.from.node(object)
    }
  } by {
    space.objects_are_on_pages(plan.from)
  }
}

proof fn is_ready_to_mend(
  collector: Collector,
  plan: Plan,
  move: Move,
  to: Space,
  border: Border,
  cleared: Marks,
) {
  spec relocation = collector.relocation

  require move.is_valid(),
    identical(move.from, plan.from),
    move.roots == [plan.message],
    collector.follows(plan)
  require relocation.has_carried(move, to),
    relocation.whole_pages == plan.given_pages(:mixed_pages_stay)
  require every number in plan.given_pages(:mixed_pages_stay) { relocation.has_page(number) }
  require every number in plan.kept_pages(:mixed_pages_stay) {
    if collector.leaving.has_any_on(number) { relocation.has_page(number) }
  }

  require every number: PageNumber { border.encloses(number) == plan.keeps(number) }
  require collector.leaving.has_listed(plan.from, cleared, border)
  require every object: Address {
    collector.leaving.has_gained(cleared, object) == move.takes(object)
  }

  claim relocation.is_ready(move, to, collector.leaving)
    and relocation.is_border(move, border.objects)

  objects_are_on_pages(plan.from)
  reach.reach_is_closed(plan.from, move.roots)
  prove every object: Address {
    if move.takes(object) {
      plan.from.occupied.has(object.page())
        and reaches_page(plan.from, [plan.message], object.page())
        and collector.leaving.has_any_on(object.page())
    }
  }

  prove every object: Address {
    if move.takes(object) {
      relocation.whole_pages.has(object.page()) == (not plan.keeps(object.page()))
    }
  }

  prove every object: Address {
    if move.takes(object) and plan.keeps(object.page()) {
      plan.kept_pages(:mixed_pages_stay).has(object.page())
    }
  }
}

proof fn marks_give_size(collector: Collector, plan: Plan, cleared: Marks) {
  require collector.follows(plan)
  require every object: Address {
    if plan.from.occupied.has(object.page()) { not cleared.contains(object) }
  }

  claim collector.leaving.size(plan.from) == plan.message_size() and cleared.size(plan.from) == 0

  prove every number in plan.from.occupied { cleared.size_on(plan.from, number) == 0 }
  prove every number in plan.from.occupied {
    collector.leaving.size_on(plan.from, number)
      == sizes_on(plan.from, [plan.message], number).sum()
  } by {
    marks_give_size_on(collector.leaving, plan.from, [plan.message], number)
  }

  sizes_add_up(plan.from, [plan.message], plan.from.occupied)
}

proof fn marks_give_size_on(marks: Marks, from: Space, roots: [Address], number: PageNumber) {
  require every object: Address {
    if object.page() == number { marks.contains(object) == reaches(from, roots, object) }
  }

  claim marks.size_on(from, number) == sizes_on(from, roots, number).sum()
}

proof fn sizes_add_up(from: Space, roots: [Address], numbers: [PageNumber]) {
  claim sizes_from(from, roots, numbers).sum()
    == numbers.sum(number => sizes_on(from, roots, number).sum())
}
