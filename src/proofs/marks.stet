// What's true partway through a trace, and how a page's offsets relate to addresses.

part of marks

// A trace that began with the marks `start` has made up nothing, and forgotten nothing.
spec fn Marks.is_midway(
  self,
  space: Space,
  roots: [Address],
  start: Marks,
  agenda: Agenda,
  border: Border,
) -> Bool {
  opaque

  can_trace(space, roots)
    and (every object: Address {
      if start.contains(object) { @contains(object) }
    })
    and (every object: Address {
      if @has_gained(start, object) or agenda.contains(object) { reaches(space, roots, object) }
    })
    and (every root in roots { @contains(root) or agenda.contains(root) })
    and (every holder: Address {
      every target: Address {
        if @has_gained(start, holder) and links_to(space, holder, target) {
          @contains(target) or agenda.contains(target)
        }
      }
    })
    and @has_listed(space, start, border)
}

// Each object that was waiting at first is marked, or is still waiting.
spec fn Marks.accounts_for(self, first: Agenda, agenda: Agenda) -> Bool {
  every object: Address {
    if first.contains(object) { @contains(object) or agenda.contains(object) }
  }
}

// Only this page has gained marks, and what they link to on other pages is waiting.
spec fn Marks.has_scanned(
  self,
  before: Marks,
  space: Space,
  number: PageNumber,
  was: Agenda,
  agenda: Agenda,
) -> Bool {
  (every object: Address {
    if object.page() == number {
      if before.contains(object) or was.contains(object) { @contains(object) }
    } else {
      @contains(object) == before.contains(object)
        and (if was.contains(object) { agenda.contains(object) })
    }
  })
    and every holder: Address {
      every target: Address {
        if @has_gained(before, holder) and links_to(space, holder, target) {
          target.page() == number or agenda.contains(target)
        }
      }
    }
}

// Each link that leads from a new mark to another page that's watched has been noted, or will be.
spec fn Marks.has_noted(
  self,
  space: Space,
  roots: [Address],
  start: Marks,
  is_watched: fn(PageNumber) -> Bool,
  agenda: Agenda,
  entrances: Agenda,
) -> Bool {
  (every object: Address {
    if entrances.contains(object) { reaches(space, roots, object) }
  })
    and every holder: Address {
      every target: Address {
        if @has_gained(start, holder)
            and links_to(space, holder, target)
            and target.page() != holder.page()
            and is_watched(target.page()) {
          entrances.contains(target) or agenda.contains(target)
        }
      }
    }
}

proof fn offsets_are_addresses(space: Space, number: PageNumber) {
  require number < space.pages.size

  spec page = space.pages[number].bytes

  claim every word in 0..page_words {
    every offset: u32 {
      has_link(page, word, offset)
        == links_to(space, address_of(number, word), at_offset(number, offset))
    }
  }

  claim every holder: Address {
    every target: Address {
      if holder.page() == number and links_to(space, holder, target) {
        has_link(page, holder.word(), offset_of(number, target))
          and at_offset(number, offset_of(number, target)) == target
      }
    }
  }
}

spec fn offset_of(page: PageNumber, target: Address) -> u32 {
  u32(target) -% u32(address_of(page, 0))
}

proof fn same_marks_same_size_on(before: Marks, after: Marks, space: Space, page: PageNumber) {
  require every object: Address {
    if object.page() == page { after.contains(object) == before.contains(object) }
  }

  claim after.size_on(space, page) == before.size_on(space, page)
}

proof fn same_marks_same_size(before: Marks, after: Marks, space: Space) {
  require every object: Address { after.contains(object) == before.contains(object) }

  claim after.size(space) == before.size(space)

  prove every number in space.occupied {
    after.size_on(space, number) == before.size_on(space, number)
  } by {
    same_marks_same_size_on(before, after, space, number)
  }
}

proof fn size_changes_on_one_page(before: Marks, after: Marks, space: Space, page: PageNumber) {
  require page < space.pages.size, space.pages[page].bytes.size > 0
  require every object: Address {
    object.page() == page or after.contains(object) == before.contains(object)
  }

  claim after.size(space) - before.size(space)
    == after.size_on(space, page) - before.size_on(space, page)

  prove every number in space.occupied {
    number == page or after.size_on(space, number) == before.size_on(space, number)
  } by {
    if number != page { same_marks_same_size_on(before, after, space, number) }
  }

  if space.occupied.find(page) is some(at) {
    sum_differs_at(
      space.occupied,
      at,
      number => before.size_on(space, number),
      number => after.size_on(space, number),
    )
  }
}

proof fn one_mark_adds_its_size(before: Marks, after: Marks, space: Space, object: Address) {
  require object.page() < space.pages.size, space.pages[object.page()].bytes.size > 0
  require every other: Address {
    after.contains(other) == (other == object or before.contains(other))
  }

  claim after.size(space) - before.size(space)
    == if before.contains(object) { 0 } else { space.node(object).size() }

  page = object.page()
  size_changes_on_one_page(before, after, space, page)
  sum_differs_at(
    range_list(0, page_words),
    object.word(),
    word => before.size_at(space, address_of(page, Word(word))),
    word => after.size_at(space, address_of(page, Word(word))),
  )
}

proof fn sizes_agree(marks: Marks, space: Space, page: PageNumber, objects: WordSet) {
  require page < space.pages.size
  require every word in 0..page_words {
    objects.contains(word) == marks.contains(address_of(page, word))
  }

  claim marks.size_on(space, page) == page_scan.size_of(space.pages[page].bytes, objects)

  // Without these steps the search only just succeeds here, and can fail in an importer's project.
  bytes = space.pages[page].bytes
  prove every word in 0..page_words { space.node(address_of(page, word)) == node_at(bytes, word) }
  sum_same(
    range_list(0, page_words),
    word => marks.size_at(space, address_of(page, Word(word))),
    word => if objects.contains(word) { node_at(bytes, word).size() } else { 0 },
  )
}

// The object is one of the first `count` of these words on this page.
spec fn is_among(object: Address, number: PageNumber, words: WordSet, count: Int) -> Bool {
  object.page() == number and words.contains(object.word()) and words.rank(object.word()) < count
}
