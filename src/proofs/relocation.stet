// Why a relocation's steps add up to an exact copy.

part of relocation

// The object is now in `to`, in a place that it didn't have before.
spec fn Relocation.has_added(self, move: Move, before: Space, to: Space, object: Address) -> Bool {
  to.has(@forwarded(object))
    and not before.has(@forwarded(object))
    and to.node(@forwarded(object)) == move.from.node(object)
}

pub proof fn starts_to_carry(relocation: Relocation, move: Move, to: Space) {
  require relocation.is_empty(), move.is_valid(), to.is_laid_out(), to.extends(move.to)

  claim relocation.has_carried(move, to)
}

proof fn carries_a_page(
  was: Relocation,
  now: Relocation,
  move: Move,
  before: Space,
  to: Space,
  number: PageNumber,
) {
  require was.has_carried(move, before),
    to.is_laid_out(),
    to.extends(before),
    not was.has_page(number)
  require every other: PageNumber {
    now.has_page(other) == (other == number or was.has_page(other))
  }

  require every object: Address {
    now.has_copied(object)
      == (now.has_taken(move, object) and not now.whole_pages.has(object.page()))
  }

  require every object: Address {
    if was.has_taken(move, object) { now.forwarded(object) == was.forwarded(object) }
  }

  require every object: Address {
    if move.takes(object) and object.page() == number { now.has_added(move, before, to, object) }
  }

  require every one: Address {
    every other: Address {
      if move.takes(one)
          and move.takes(other)
          and one.page() == number == other.page()
          and now.forwarded(one) == now.forwarded(other) {
        one == other
      }
    }
  }

  claim now.has_carried(move, to)

  prove was.has_placed(move, before)
  prove now.has_placed(move, to)
}

pub proof fn marked_words_are_objects(move: Move, number: PageNumber, objects: WordSet) {
  require move.is_valid(), number < move.from.pages.size
  require every word in 0..page_words {
    objects.contains(word) == move.takes(address_of(number, word))
  }

  spec page = move.from.pages[number]

  claim page.is_laid_out()
  claim every word in objects.words() {
    page.objects.has(word) and layout.end_of(page.bytes, word) <= page.bytes.size
  } by {
    prove page.is_laid_out()
    prove move.from.has(address_of(number, Word(word)))
  }
}
