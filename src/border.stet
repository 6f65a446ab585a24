// Lists the objects that link into some pages from outside them. In a send, those are the objects
// that change owner with their pages, but link to some that have to be copied.

import ./layout { Address, PageNumber, is_flagged }
import ./reach { links_to }
import ./space { Space }

pub type Border { pub readonly is_page_inside: [Bool], pub readonly objects: List<Address> = [] }

// Pages past the end of the list are outside.
pub fn Border.new(is_page_inside: [Bool]) -> Border { Border { is_page_inside } }

// A scan always has a border to tell of its links, but only a send's message has one that matters.
// Other traces get this one, which no link crosses, so that they can share the same scan.
pub fn Border.around_nothing() -> Border { Border.new([]) }

pub inline fn Border.encloses(self, number: PageNumber) -> Bool {
  is_flagged(@is_page_inside, number)
}

pub inline fn Border.is_crossed(self, holder: Address, target: Address) -> Bool {
  @encloses(target.page()) and not @encloses(holder.page())
}

// Give this each object's links one after another, so that no object is listed twice.
pub inline fn Border.note_link(edit self, holder: Address, target: Address) {
  if @is_crossed(holder, target) and @objects.last() != holder { @objects.push(holder) }
}

pub spec fn Border.is_crossed_by(self, space: Space, holder: Address) -> Bool {
  any target: Address {
    links_to(space, holder, target) and @is_crossed(holder, target)
  }
}
