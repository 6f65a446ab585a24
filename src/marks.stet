// Finds the objects that can be reached from some roots, and marks them. Each Marks is one color.
//
// The marks are kept beside the pages, so tracing never writes to a heap. It works a page at a
// time: a link to another page only adds to that page's waiting objects, which are scanned together
// later. From each page it goes on to a neighbor if it can. Data that was built in one go is then
// read in one sweep, up or down, which is several times faster than following its links.

import ./agenda { Agenda }
import ./layout { Address, PageNumber, address_of, page_size }
import ./page_scan { Direction, PageScan }
import ./space { Space }
import ./word_set { WordSet }

pub type Marks { reached: List<WordSet> = [] }

pub fn Marks.new() -> Marks { Marks {} }

fn Marks.cover(edit self, space: Space) { @reached.grow_to(space.pages.size, WordSet.new()) }

// Unmarks the pages that `space` has. Marks for other page numbers are never read, so the time that
// this takes doesn't depend on how large the heap once was.
pub fn Marks.clear(edit self, space: Space) {
  @cover(space)
  for number in space.occupied { @reached[number] = WordSet.new() }
}

pub fn Marks.has(self, object: Address) -> Bool { @reached[object.page()].has(object.word()) }

// The marked objects on a page.
pub fn Marks.reached(self, page: PageNumber) -> read WordSet { @reached[page] }

pub fn Marks.is_reached(self, page: PageNumber) -> Bool { not @reached[page].is_empty() }

// Marks everything that the roots reach, and returns the total size of the objects that weren't
// marked yet.
//
// `agenda` is scratch memory, and is left empty. `on_far_link` is given the holder and the target
// of each link from a newly marked object to another page.
pub fn Marks.trace(
  edit self,
  space: Space,
  roots: [Address],
  edit agenda: Agenda,
  on_far_link: fn(Address, Address),
) -> Size {
  @cover(space)
  agenda.cover(space.pages.size)
  for root in roots { agenda.add(root) }

  var scan = PageScan.new(), total = 0
  while agenda.next_page() is some(first) {
    var number = first, direction = Direction.up
    while agenda.has_page(number) {
      total += @scan_page(space, number, direction, edit agenda, edit scan, on_far_link)
      if not agenda.has_page(number + direction.step) { direction = direction.opposite() }
      if agenda.has_page(number + direction.step) { number += direction.step }
    }
  }

  total
}

// Scans a page's waiting objects and all that they reach within the page, and returns their size.
simd fn Marks.scan_page(
  edit self,
  space: Space,
  number: PageNumber,
  direction: Direction,
  edit agenda: Agenda,
  edit scan: PageScan,
  on_far_link: fn(Address, Address),
) -> Size {
  waiting = agenda.take_page(number)
  page = space.page(number)
  if page.size > page_size {
    return @scan_large_object(space, address_of(number, 0), edit agenda, on_far_link)
  }

  ahead = space.page_or_empty(number + direction.step)
  total = scan.run(page, waiting, edit @reached[number], direction, ahead, proof_only([]))
  scan.each_far_link(number, (holder, target) => {
    on_far_link(holder, target)
    agenda.add(target)
  })

  total
}

fn Marks.scan_large_object(
  edit self,
  space: Space,
  object: Address,
  edit agenda: Agenda,
  on_far_link: fn(Address, Address),
) -> Size {
  if @has(object) { return 0 }
  @reached[object.page()].add(object.word())

  shape = space.shape(object)
  for index in 0..shape.link_count {
    target = space.link(object, index) else continue
    if target == object { continue }
    on_far_link(object, target)
    agenda.add(target)
  }

  shape.size()
}
