// Takes the objects that are marked as leaving to another space, and then mends their links.
//
// Each page either goes whole or has its objects copied. New addresses are kept in a side table and
// not in the old objects, since the sender may still be using those.

import ./layout { Address, PageNumber, address_of, word_size }
import ./marks { Marks }
import ./space { Page, Space }
import ./word_set { NumberedSet, WordSet }

// A page that went whole has a new number. One that didn't has a position in `copied_pages`.
type Destination = whole(u32) | copied(u32)

// Each object's number is its position in `copies`.
type CopiedPage { source: PageNumber, objects: NumberedSet }

pub type Relocation {
  // This is indexed by old page number. Only the entries for the pages below are current.
  destinations: List<Destination> = [],
  whole_pages: List<PageNumber> = [],
  copied_pages: List<CopiedPage> = [],
  copies: List<Address> = [],
}

pub fn Relocation.new() -> Relocation { Relocation {} }

// Prepares to take objects out of `from`.
pub fn Relocation.reset(edit self, from: Space) {
  @destinations.grow_to(from.pages.size, :whole(0))
  @whole_pages.clear()
  @copied_pages = []
  @copies = []
}

// Gives a whole page to `to`. The number is the one that it had before.
pub fn Relocation.hand_over(edit self, number: PageNumber, take page: Page, edit to: Space) {
  proved require page.span() > 0

  @destinations[number] = :whole(u32(to.adopt(page)))
  @whole_pages.push(number)
}

// Copies some of a page's objects to `to`, in order, and returns their size. The page isn't needed
// after this. Meanwhile it prefetches `ahead`, the page that's likely to be next.
pub simd fn Relocation.copy_out(
  edit self,
  number: PageNumber,
  page: [u8],
  objects: WordSet,
  edit to: Space,
  ahead: [u8],
) -> Size {
  @destinations[number] = :copied(u32(@copied_pages.size))
  @copied_pages.push(CopiedPage { source: number, objects: objects.numbered_from(@copies.size) })

  var total = 0
  for object in objects.rising() {
    ahead.prefetch(object * word_size)
    size = layout.shape_at(page, object).size()
    @copies.push(to.add_copy(page[object * word_size..], size))
    total += size
  }

  total
}

// Where a leaving object is now.
pub inline fn Relocation.new_address(self, object: Address) -> Address {
  match @destinations[object.page()] {
    :whole(number) => address_of(number, object.word())
    :copied(index) => @copies[@copied_pages[index].objects.number(object.word())]
  }
}

// Whether every page that went whole had its number changed by the same amount. The links among
// those pages are then still right.
pub fn Relocation.kept_formation(self) -> Bool {
  @whole_pages.all(source => @shift(source) == @shift(@whole_pages[0]))
}

fn Relocation.shift(self, source: PageNumber) -> Int {
  @new_address(address_of(source, 0)).page() - source
}

// The functions below rewrite old links, once all the leaving objects are in `to`. No object may be
// mended twice.

pub simd fn Relocation.mend_copies(self, edit to: Space) {
  var next = 0
  for page in @copied_pages {
    for word in page.objects.words.rising() {
      @mend_at(address_of(page.source, word), @copies[next], edit to)
      next += 1
    }
  }
}

pub simd fn Relocation.mend_whole_pages(self, marks: Marks, edit to: Space) {
  for source in @whole_pages {
    for word in marks.reached(source).rising() { @mend(address_of(source, word), edit to) }
  }
}

// Mends the object that was at `before`.
pub inline fn Relocation.mend(self, before: Address, edit to: Space) {
  @mend_at(before, @new_address(before), edit to)
}

inline fn Relocation.mend_at(self, before: Address, now: Address, edit to: Space) {
  layout.change_links(edit to.page(now.page()), now.word(), link => {
    target = link.target(before) else panic("empty links are skipped")
    layout.link_to(@new_address(target), now)
  })
}
