// Why a relocation's steps add up to an exact copy.

part of relocation

// The object is now in `to`, in a place that it didn't have before.
spec fn Relocation.has_added(self, move: Move, before: Space, to: Space, object: Address) -> Bool {
  to.has(@forwarded(object))
    and not before.has(@forwarded(object))
    and to.node(@forwarded(object)) == move.from.node(object)
}

pub proof fn starts_to_carry(relocation: Relocation, move: Move, to: Space) {
  require relocation.is_empty(), move.is_valid(), to.is_laid_out(), to.extends(move.to)

  claim relocation.has_carried(move, to)
}

proof fn carries_a_page(
  was: Relocation,
  now: Relocation,
  move: Move,
  before: Space,
  to: Space,
  number: PageNumber,
) {
  require was.has_carried(move, before),
    to.is_laid_out(),
    to.extends(before),
    not was.has_page(number)
  require every other: PageNumber {
    now.has_page(other) == (other == number or was.has_page(other))
  }

  require every object: Address {
    now.has_copied(object)
      == (now.has_taken(move, object) and not now.whole_pages.has(object.page()))
  }

  require every object: Address {
    if was.has_taken(move, object) { now.forwarded(object) == was.forwarded(object) }
  }

  require every object: Address {
    if move.takes(object) and object.page() == number { now.has_added(move, before, to, object) }
  }

  require every one: Address {
    every other: Address {
      if move.takes(one)
          and move.takes(other)
          and one.page() == number == other.page()
          and now.forwarded(one) == now.forwarded(other) {
        one == other
      }
    }
  }

  claim now.has_carried(move, to)

  prove now.has_placed(move, to)
}

pub proof fn marked_words_are_objects(move: Move, number: PageNumber, objects: WordSet) {
  require move.is_valid(), number < move.from.pages.size
  require every word in 0..page_words {
    objects.contains(word) == move.takes(address_of(number, word))
  }

  spec page = move.from.pages[number]

  claim page.is_laid_out()
  claim every word in objects.words() {
    page.objects.has(word) and layout.end_of(page.bytes, word) <= page.bytes.size
  } by {
    prove move.from.has(address_of(number, Word(word)))
  }
}

proof fn stays_placed(
  relocation: Relocation,
  move: Move,
  before: Space,
  to: Space,
  object: Address,
) {
  require relocation.can_mend(move, before), move.takes(object), to.is_laid_out()
  require to.differs_only_in(before, relocation.forwarded(object))

  claim relocation.has_placed(move, to)
  claim every other: Address {
    if move.takes(other) and other != object {
      relocation.arrived(to, other) == relocation.arrived(before, other)
    }
  }
}

// Where a copied object is in `copies`.
spec fn Relocation.position(self, object: Address) -> Int {
  opaque

  destination = @destinations.get(object.page()) else return 0
  :copied(index) = destination else return 0
  page = @copied_pages.get(index) else return 0
  page.objects.first() + page.objects.words.rank(object.word())
}

// The copies before this position are mended, and no other object is.
spec fn Relocation.has_mended_copies(self, move: Move, to: Space, end: Int) -> Bool {
  @can_mend(move, to) and every object: Address {
    if move.takes(object) {
      @arrived(to, object)
        == if @has_copied(object) and @position(object) < end {
          @mended(move, object)
        } else {
          move.from.node(object)
        }
    }
  }
}

proof fn copies_are_numbered(relocation: Relocation) {
  claim every object: Address {
    if relocation.has_copied(object) {
      relocation.copies.get(relocation.position(object)) == relocation.forwarded(object)
    }
  }
}

proof fn formation_needs_no_mending(relocation: Relocation, move: Move, object: Address) {
  require relocation.is_in_formation(), relocation.whole_pages.has(object.page())
  require every target: Address {
    if links_to(move.from, object, target) { relocation.whole_pages.has(target.page()) }
  }

  spec links = move.from.node(object).links

  claim relocation.mended(move, object) == move.from.node(object)

  prove every i in 0..links.size { relocation.mended_link(links[i], object) == links[i] } by {
    if move.from.target(object, i) is some(target) {
      prove links_to(move.from, object, target)

      // Both ends moved by the same number of pages, and a link is only their distance.
      prove relocation.forwarded(target).page() - target.page()
        == relocation.forwarded(object).page() - object.page()
    }
  }
}

proof fn mended_is_finished(relocation: Relocation, move: Move, to: Space) {
  require relocation.can_mend(move, to)
  require every object: Address {
    if move.takes(object) {
      relocation.arrived(to, object) == relocation.mended(move, object)
    }
  }

  claim relocation.has_finished(move, to)

  reach.reach_is_closed(move.from, move.roots)
  prove every object: Address {
    if move.takes(object) {
      every index in 0..move.from.node(object).links.size {
        to.target(relocation.forwarded(object), index)
          == if move.from.target(object, index) is some(target) {
            relocation.forwarded(target)
          } else {
            none
          }
      }
    }
  } by {
    if move.takes(object) {
      prove every index in 0..move.from.node(object).links.size {
        to.target(relocation.forwarded(object), index)
          == if move.from.target(object, index) is some(target) {
            relocation.forwarded(target)
          } else {
            none
          }
      } by {
        if move.from.target(object, index) is some(target) {
          prove links_to(move.from, object, target)
          space.link_reads_back(to, relocation.forwarded(object), relocation.forwarded(target))
        }
      }
    }
  }
}

pub proof fn new_addresses_are_known(relocation: Relocation, move: Move, to: Space) {
  require relocation.can_mend(move, to)

  claim every object: Address {
    if move.takes(object) { relocation.new_address(object) returns _ }
  }
}

// `space` may have gained objects since the move began.
pub proof fn page_is_intact(move: Move, space: Space, number: PageNumber) {
  require space.is_laid_out(), number < space.pages.size
  require every object: Address {
    if object.page() == number and move.takes(object) {
      space.has(object) and space.node(object) == move.from.node(object)
    }
  }

  claim move.is_intact(number, space.pages[number].bytes)
}

pub proof fn marks_give_sizes(move: Move, number: PageNumber, page: [u8], objects: WordSet) {
  require move.is_intact(number, page)
  require every word in 0..page_words {
    objects.contains(word) == move.takes(address_of(number, word))
  }

  claim sizes_of(page, objects) == plan.sizes_on(move.from, move.roots, number)

  word_set.words_are(
    objects,
    word => 0 <= word < page_words
      and reaches(move.from, move.roots, address_of(number, Word(word))),
  )
  prove every word in objects.words() {
    node_at(page, word) == move.from.node(address_of(number, Word(word)))
  }
}

pub proof fn marks_give_side(from: Space, roots: [Address], number: PageNumber, objects: WordSet) {
  require number < from.pages.size
  require every word in 0..page_words {
    objects.contains(word) == reaches(from, roots, address_of(number, word))
  }

  claim sizes_of(from.pages[number].bytes, objects) == plan.sizes_on(from, roots, number)

  word_set.words_are(
    objects,
    word => 0 <= word < page_words and reaches(from, roots, address_of(number, Word(word))),
  )
}
