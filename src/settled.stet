// Finds the kept objects that link to pages that a send moves objects from, without reading all
// that's kept each time.
//
// Once a page has stayed through a send, and isn't the open one, the sender has no Ref to anything
// on it but what's kept. So it can't become lopsided until less is kept, and it's called fixed. An
// object that links only to fixed pages is settled, and needn't be read again.

import ./layout { Address, PageNumber }
import ./marks { Marks }
import ./space { Space }
import ./word_set { WordSet }

pub type Settled {
  // This is indexed by page number. It has the settled objects of each page that's fixed.
  pages: List<WordSet?> = [],
}

pub fn Settled.new() -> Settled { Settled {} }

inline fn Settled.is_fixed(self, number: PageNumber) -> Bool {
  number < @pages.size and @pages[number] is not none
}

// Call this before any object loses its mark for good.
pub fn Settled.clear(edit self, space: Space) {
  for number in space.occupied {
    if @is_fixed(number) { @pages[number] = none }
  }
}

// Lists the marked objects on the pages that stay that link to a lopsided page, and some that link
// to the open one. It settles the rest, apart from those that share a page with them.
pub fn Settled.holders(
  edit self,
  space: Space,
  marks: Marks,
  staying: [PageNumber],
  lopsided: [PageNumber],
) -> List<Address> {
  // No caller can make a fixed page lopsided, but the right answer doesn't depend on that.
  if lopsided.any(number => @is_fixed(number)) { @clear(space) }

  unread =
    staying.filter(number => not @is_fixed(number) or @pages[number] != marks.reached(number))
  for number in unread {
    if number == space.open_number() { continue }
    @pages.grow_to(number + 1, none)
    @pages[number] = marks.reached(number)
  }

  holders = marks.linking(space, unread, number => not @is_fixed(number))
  for holder in holders {
    if @is_fixed(holder.page()) { @pages[holder.page()] = WordSet.new() }
  }

  holders
}
