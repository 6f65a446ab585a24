// Takes the objects that are marked as leaving to another space, and then mends their links.
//
// Each page either goes whole or has its objects copied. New addresses are kept in a side table and
// not in the old objects, since the sender may still be using those.

import ./layout { Address, PageNumber, Word, address_of, word_size }
import ./marks { Marks }
import ./space { Page, Space }

// A page that went whole has a new number. For one that didn't, this says where its objects' new
// addresses start in `copies`.
type Destination = whole(PageNumber) | copied(Size)

pub type Relocation {
  // This is indexed by old page number. Only the entries for the pages below are current.
  destinations: List<Destination> = [],
  handed_over: List<PageNumber> = [],
  copied_out: List<PageNumber> = [],
  copies: List<Address> = [],
}

pub fn Relocation.new() -> Relocation { Relocation {} }

// Prepares to take objects out of `from`.
pub fn Relocation.reset(edit self, from: Space) {
  @destinations.grow_to(from.pages.size, :whole(0))
  @handed_over.clear()
  @copied_out.clear()
  @copies = []
}

// Gives a whole page to `to`. The number is the one that it had before.
pub fn Relocation.hand_over(edit self, number: PageNumber, take page: Page, edit to: Space) {
  @destinations[number] = :whole(to.adopt(page))
  @handed_over.push(number)
}

// Copies a page's leaving objects to `to`, in order, and returns their size. The page isn't needed
// after this.
pub fn Relocation.copy_out(
  edit self,
  marks: Marks,
  number: PageNumber,
  page: [u8],
  edit to: Space,
) -> Size {
  @destinations[number] = :copied(@copies.size)
  @copied_out.push(number)

  var total = 0
  marks.reached(number).each(object => {
    size = layout.shape_at(page, object).size()
    address = to.allocate(size)
    to.page(address.page())[address.word() * word_size..][..size]
      .copy_from(page[object * word_size..][..size])
    @copies.push(address)
    total += size
  })

  total
}

// Where a leaving object is now.
pub fn Relocation.new_address(self, marks: Marks, object: Address) -> Address {
  match @destinations[object.page()] {
    :whole(number) => address_of(number, object.word())
    :copied(first) => @copies[first + marks.reached(object.page()).rank(object.word())]
  }
}

// Whether every page that went whole had its number changed by the same amount. The links among
// those pages are then still right.
pub fn Relocation.kept_formation(self) -> Bool {
  @handed_over.all(old_number => @shift(old_number) == @shift(@handed_over[0]))
}

fn Relocation.shift(self, old_number: PageNumber) -> Int {
  :whole(number) = @destinations[old_number] else panic("this page went whole")
  number - old_number
}

// The functions below rewrite old links, once all the leaving objects are in `to`. No object may be
// mended twice.

pub fn Relocation.mend_copies(self, marks: Marks, edit to: Space) {
  var next = 0
  for source in @copied_out {
    marks.reached(source).each(word => {
      @mend_at(marks, address_of(source, word), @copies[next], edit to)
      next += 1
    })
  }
}

pub fn Relocation.mend_whole_pages(self, marks: Marks, edit to: Space) {
  for source in @handed_over {
    marks.reached(source).each(word => @mend(marks, address_of(source, word), edit to))
  }
}

// Mends the object that was at `before`.
pub fn Relocation.mend(self, marks: Marks, before: Address, edit to: Space) {
  @mend_at(marks, before, @new_address(marks, before), edit to)
}

fn Relocation.mend_at(self, marks: Marks, before: Address, now: Address, edit to: Space) {
  edit page = to.page(now.page())
  for index in 0..layout.shape_at(page, now.word()).link_count {
    target = layout.link_at(page, now.word(), index).target(before) else continue
    layout.write_link(
      edit page,
      now.word(),
      index,
      layout.link_to(@new_address(marks, target), now),
    )
  }
}
