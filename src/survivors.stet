// Moves the objects that a sender keeps off the pages that it's giving away, to others of its own.
//
// This takes two steps, and the message has to be delivered between them. The first needs the pages
// before they go, and the second rewrites links in objects that the message may share.

import ./layout { Address, PageNumber }
import ./relocation { Move, Relocation }
import ./space { Page, Space }
import ./staying { Staying }
import ./variables { Variables }

// Copies the kept objects from pages that have been evicted from `space`, and returns their size.
// The eviction has made room for them, since one page's objects start at most one new page.
pub fn move_out(
  edit relocation: Relocation,
  pages: [(PageNumber, Page)],
  staying: Staying,
  edit space: Space,
  move: ProofOnly<Move>,
) -> Size {
  relocation.reset(space)
  for number in space.occupied { relocation.leave(number) }

  var total: Size = 0
  for (number, page) in pages {
    if not staying.has_page(number) { continue }
    objects = staying.marks.reached(number)
    total += relocation.copy_out(number, page.bytes, objects, edit space, [], move)
  }

  total
}

// Has the links, the variables and the marks follow the objects that were on these pages.
// `holders` are the objects on other pages that link to them.
pub fn follow(
  relocation: Relocation,
  numbers: [PageNumber],
  holders: [Address],
  edit staying: Staying,
  edit space: Space,
  edit variables: Variables,
  move: ProofOnly<Move>,
) {
  relocation.mend_needed(staying.marks, holders, edit space, move)
  variables.forward(object => relocation.new_address(object))
  staying.forward(numbers, variables, object => relocation.new_address(object))
}
