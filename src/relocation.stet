// Takes the objects that are marked as leaving to another space, and then mends their links.
//
// Each page either goes whole or has its objects copied. New addresses are kept in a side table and
// not in the old objects, since the sender may still be using those.

import ./layout { Address, PageNumber, Word, address_of, word_size }
import ./marks { Marks }
import ./space { Page, Space }

// A page that went whole has a new number. For one that didn't, this says where its objects' new
// addresses start in `copies`.
type Destination = whole(PageNumber) | copied(Size)

pub type Relocation {
  // This is indexed by old page number. Only the entries for `sources` are current.
  destinations: List<Destination> = [],
  sources: List<PageNumber> = [],
  copies: List<Address> = [],
}

pub fn Relocation.new() -> Relocation { Relocation {} }

// Prepares to take objects out of `from`.
pub fn Relocation.reset(edit self, from: Space) {
  @destinations.grow_to(from.pages.size, :whole(0))
  @sources.clear()
  @copies = []
}

// Gives a whole page to `to`. The number is the one that it had before.
pub fn Relocation.hand_over(edit self, number: PageNumber, take page: Page, edit to: Space) {
  @destinations[number] = :whole(to.adopt(page))
  @sources.push(number)
}

// Copies a page's leaving objects to `to`, in order, and returns their size. The page isn't needed
// after this.
pub fn Relocation.copy_out(
  edit self,
  marks: Marks,
  number: PageNumber,
  page: [u8],
  edit to: Space,
) -> Size {
  @destinations[number] = :copied(@copies.size)
  @sources.push(number)

  var total = 0
  marks.reached(number).each(object => {
    size = layout.shape_at(page, object).size()
    address = to.allocate(size)
    to.page(address.page())[address.word() * word_size..][..size]
      .copy_from(page[object * word_size..][..size])
    @copies.push(address)
    total += size
  })

  total
}

// Where a leaving object is now.
pub fn Relocation.new_address(self, marks: Marks, object: Address) -> Address {
  match @destinations[object.page()] {
    :whole(number) => address_of(number, object.word())
    :copied(first) => @copies[first + marks.reached(object.page()).rank(object.word())]
  }
}

// Call this once, after all the leaving objects are in `to`. Their links are still the old ones.
pub fn Relocation.mend_links(self, marks: Marks, edit to: Space) {
  for source in @sources {
    match @destinations[source] {
      // Links within the page are still right, so most of its objects needn't be touched.
      :whole(number) => marks.with_far_links(source).each(object => {
        @mend_object(marks, source, address_of(number, object), edit to)
      })
      :copied(first) => {
        var next = first
        marks.reached(source).each(_ => {
          @mend_object(marks, source, @copies[next], edit to)
          next += 1
        })
      }
    }
  }
}

// `object` is the new address of an object that was on the page `source`.
fn Relocation.mend_object(self, marks: Marks, source: PageNumber, object: Address, edit to: Space) {
  edit page = to.page(object.page())
  for index in 0..layout.shape_at(page, object.word()).link_count {
    target = layout.link_at(page, object.word(), index).target(source) else continue
    link = layout.link_to(@new_address(marks, target), object.page())
    layout.write_link(edit page, object.word(), index, link)
  }
}
