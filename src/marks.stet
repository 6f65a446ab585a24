// Finds the objects that can be reached from some roots, and marks them. Each Marks is one color.
//
// The marks are kept beside the pages, so tracing never writes to a heap. It works a page at a
// time: a link to another page only adds to that page's waiting objects, which are scanned together
// later. That keeps reads close together, and bounds the work list by the number of pages.

import ./layout { Address, PageNumber, Word, page_words }
import ./space { Space }
import ./word_set { WordSet }

type PageMarks {
  reached: WordSet = WordSet.new(),
  // These are marked but not yet scanned. A page is in the queue exactly when it has some.
  waiting: WordSet = WordSet.new(),
}

pub type Marks { pages: List<PageMarks> = [], queue: Deque<PageNumber> = Deque() }

pub fn Marks.new() -> Marks { Marks {} }

// Unmarks the pages that `space` has. Marks for other page numbers are never read, so the time that
// this takes doesn't depend on how large the heap once was.
pub fn Marks.clear(edit self, space: Space) {
  @pages.grow_to(space.pages.size, PageMarks {})
  for number in space.occupied { @pages[number] = PageMarks {} }
}

pub fn Marks.has(self, object: Address) -> Bool { @reached(object.page()).has(object.word()) }

// The marked objects on a page.
pub fn Marks.reached(self, page: PageNumber) -> read WordSet { @pages[page].reached }

pub fn Marks.is_reached(self, page: PageNumber) -> Bool { not @reached(page).is_empty() }

// Marks everything that the roots reach, and returns the total size of the objects that weren't
// marked yet.
//
// `on_link` is given the holder and the target of each of those objects' links.
pub fn Marks.trace(
  edit self,
  space: Space,
  roots: [Address],
  on_link: fn(Address, Address),
) -> Size {
  @pages.grow_to(space.pages.size, PageMarks {})
  for root in roots { @enqueue(root) }

  // An object is pushed only as it's marked, so one page's objects always fit.
  var stack: [Word; page_words] = [0; page_words], total = 0
  while @queue.pop_front() is some(number) {
    total += @scan_page(space.page(number), number, edit stack, on_link)
  }

  total
}

inline fn Marks.enqueue(edit self, object: Address) {
  edit page = @pages[object.page()]
  if page.reached.has(object.word()) { return }
  page.reached.add(object.word())
  if page.waiting.is_empty() { @queue.push_back(object.page()) }
  page.waiting.add(object.word())
}

// Scans a page's waiting objects and all that they reach within the page, and returns their size.
fn Marks.scan_page(
  edit self,
  page: [u8],
  number: PageNumber,
  edit stack: [Word; page_words],
  on_link: fn(Address, Address),
) -> Size {
  var depth = 0, total = 0
  replace(edit @pages[number].waiting, WordSet.new()).each(object => {
    stack[depth] = object
    depth += 1
  })

  while depth > 0 {
    depth -= 1
    object = stack[depth]
    shape = layout.shape_at(page, object)
    total += shape.size()
    for index in 0..shape.link_count {
      holder = layout.address_of(number, object)
      target = layout.link_at(page, object, index).target(holder) else continue
      on_link(holder, target)
      if target.page() != number {
        @enqueue(target)
      } else if not @pages[number].reached.has(target.word()) {
        @pages[number].reached.add(target.word())
        stack[depth] = target.word()
        depth += 1
      }
    }
  }

  total
}
