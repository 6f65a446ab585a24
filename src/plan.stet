// What a send has to do with each page, in terms of what's reached. This is all proof code, and
// knows nothing of marks.

import ./layout { Address, PageNumber, Word, address_of, page_words }
import ./reach { reaches, reaches_page }
import ./space { Space, pages_for_all }

// `kept` is what the sender's variables hold.
pub spec data Plan { from: Space, kept: List<Address>, message: Address }

pub spec fn Plan.keeps(self, number: PageNumber) -> Bool { reaches_page(@from, @kept, number) }

pub spec fn Plan.gives(self, number: PageNumber) -> Bool {
  not @keeps(number) and reaches_page(@from, [@message], number)
}

pub spec fn Plan.kept_pages(self) -> [PageNumber] {
  @from.occupied.filter(number => @keeps(number))
}

pub spec fn Plan.given_pages(self) -> [PageNumber] {
  @from.occupied.filter(number => @gives(number))
}

// The sizes of the objects that the roots reach on one page, in order.
pub spec fn sizes_on(space: Space, roots: [Address], number: PageNumber) -> List<Int> {
  opaque

  range_list(0, page_words)
    .filter(word => reaches(space, roots, address_of(number, Word(word))))
    .map(word => space.node(address_of(number, Word(word))).size())
}

pub spec fn sizes_from(space: Space, roots: [Address], numbers: [PageNumber]) -> [Int] {
  numbers.flat_map(number => sizes_on(space, roots, number))
}

// The sizes of the objects that are copied: those of the message, on pages that the sender keeps.
pub spec fn Plan.copied_sizes(self) -> [Int] { sizes_from(@from, [@message], @kept_pages()) }

pub spec fn Plan.message_size(self) -> Int { sizes_from(@from, [@message], @from.occupied).sum() }

pub spec fn Plan.span(self, number: PageNumber) -> Int {
  if @from.pages.get(number) is some(page) { page.span() } else { 0 }
}

// The receiver has to have room for the given pages, and for the copies, which start on its open
// page.
pub spec fn Plan.pages_needed(self, to: Space) -> Int {
  @given_pages().sum(number => @span(number)) + pages_for_all(to.room, @copied_sizes())
}
