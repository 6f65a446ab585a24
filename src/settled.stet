// Finds the kept objects that link to pages that a send moves objects from, without reading all
// that's kept each time.
//
// Once a page has stayed through a send, and isn't the open one, the sender has no Ref to anything
// on it but what's kept. So it can't become lopsided until less is kept, and it's called fixed. An
// object that links only to fixed pages is settled, and needn't be read again.

import ./layout { Address, PageNumber }
import ./marks { Marks }
import ./reach { links_to }
import ./repeats { are_distinct }
import ./space { Space }
import ./word_set { WordSet }

pub type Settled {
  // This is indexed by page number. It has the settled objects of each page that's fixed.
  pages: List<WordSet?> = [],
}

pub spec fn Settled.contains(self, object: Address) -> Bool {
  opaque

  claim if result { @is_fixed(object.page()) }

  @pages.get(object.page()) is some(some(words)) and words.contains(object.word())
}

pub spec fn Settled.is_empty(self) -> Bool {
  every object: Address { not @contains(object) }
}

// Each settled object links only to fixed pages.
pub spec fn Settled.is_sound(self, space: Space) -> Bool {
  every holder: Address {
    every target: Address {
      if @contains(holder) and links_to(space, holder, target) { @is_fixed(target.page()) }
    }
  }
}

pub spec fn Settled.is_within(self, marks: Marks) -> Bool {
  every object: Address {
    if @contains(object) { marks.contains(object) }
  }
}

pub fn Settled.new() -> Settled {
  claim result.is_empty()

  Settled {}
}

pub inline fn Settled.is_fixed(self, number: PageNumber) -> Bool {
  number < @pages.size and @pages[number] is not none
}

// Call this before any object loses its mark for good.
pub fn Settled.clear(edit self, space: Space) {
  claim every number in space.occupied { not @is_fixed(number) }
  claim every object: Address {
    if @contains(object) { (old self).contains(object) }
  }

  for number in space.occupied {
    if @is_fixed(number) { @pages[number] = none }
  }
}

// Lists the marked objects on the pages that stay that link to a lopsided page, and some that link
// to the open one. It settles the rest, apart from those that share a page with them.
pub fn Settled.holders(
  edit self,
  space: Space,
  marks: Marks,
  staying: [PageNumber],
  lopsided: [PageNumber],
) -> List<Address> {
  spec is_valid = (old self).is_sound(space)
    and (old self).is_within(marks)
    and (every object: Address {
      if marks.contains(object) { space.occupied.has(object.page()) }
    })
    and every number in lopsided { space.occupied.has(number) and not staying.has(number) }

  proved require are_distinct(staying)
  claim are_distinct(result)
  claim every object in result { staying.has(object.page()) and marks.contains(object) }
  claim if is_valid {
    every holder: Address {
      every target: Address {
        if marks.contains(holder)
            and staying.has(holder.page())
            and links_to(space, holder, target)
            and lopsided.has(target.page()) {
          result.has(holder)
        }
      }
    }
  }

  claim if is_valid {
    @is_sound(space) and @is_within(marks) and every number in lopsided { not @is_fixed(number) }
  }

  // No caller can make a fixed page lopsided, but the right answer doesn't depend on that.
  if lopsided.any(number => @is_fixed(number)) { @clear(space) }

  unread =
    staying.filter(number => not @is_fixed(number) or @pages[number] != marks.reached(number))
  spec before = self
  for done, number in unread {
    invariant every n: PageNumber {
      if before.is_fixed(n) { @is_fixed(n) }
    }

    invariant every n: PageNumber {
      if @is_fixed(n) { before.is_fixed(n) or unread.has(n) }
    }

    invariant every object: Address {
      if @contains(object) {
        before.contains(object) or (marks.contains(object) and unread.has(object.page()))
      }
    }

    if number == space.open_number() { continue }
    @pages.grow_to(number + 1, none)
    @pages[number] = marks.reached(number)
  }

  holders = marks.linking(space, unread, number => not @is_fixed(number))
  spec fixed = self
  for done, holder in holders {
    invariant every n: PageNumber { @is_fixed(n) == fixed.is_fixed(n) }
    invariant every object: Address {
      if @contains(object) { fixed.contains(object) and not holders[..done].has(object) }
    }

    if @is_fixed(holder.page()) { @pages[holder.page()] = WordSet.new() }
  }

  holders
}
