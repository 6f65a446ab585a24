// Marks objects within one page, and lists their links to other pages. This is tracing's inner
// loop.

import ./layout { Address, PageNumber, Word, address_of, page_size, page_words, word_size }
import ./word_set { WordSet }

// The way that a sweep is going through the addresses.
pub table Direction | step: Int {
  up                | 1
  down              | -1
}

pub fn Direction.opposite(self) -> Direction {
  if self is :up { :down } else { :up }
}

// `offset` is the target's distance in words from the start of the holder's page, modulo 2^32.
type FarLink { holder: u32 = 0, offset: u32 = 0 }

// An object is scanned only once, so these can't overflow.
pub type PageScan {
  stack: [u16; page_words] = [0; page_words],
  far_links: [FarLink; layout.page_links] = [FarLink {}; layout.page_links],
  far_count: Size = 0,
}

pub fn PageScan.new() -> PageScan { PageScan {} }

// Adds the waiting objects to `reached`, with all that they reach within the page, and returns the
// size of those that are new. The page mustn't be a large one.
//
// Meanwhile it prefetches `ahead`, the page that's likely to be next. Doing that a little for each
// object is faster than all at once, and wastes little on a page that has few objects to scan.
pub simd fn PageScan.run(
  edit self,
  page: [u8],
  waiting: WordSet,
  edit reached: WordSet,
  direction: Direction,
  ahead: [u8],
) -> Size {
  require page.size == page_size

  var total = 0, far_count = 0
  while waiting.next_not_in(reached, direction is :up) is some(start) {
    reached.add(start)

    // The first new object that's found skips the stack, so a list never touches it.
    var next: Word = start, depth = 0
    loop {
      object = next
      ahead.prefetch(object * word_size)
      shape = layout.shape_at(page, object)
      total += shape.size()
      layout.each_link(page, object, shape, link => {
        offset = link.offset(object)
        if offset >= page_words {
          @far_links[far_count] = FarLink { holder: u32(object), offset }
          far_count += 1
        } else if not reached.has(offset) {
          reached.add(offset)
          if next == object {
            next = offset
          } else {
            @stack[depth] = u16(offset)
            depth += 1
          }
        }
      })

      if next != object { continue }
      if depth == 0 { break }
      depth -= 1
      next = @stack[depth]
    }
  }

  @far_count = far_count
  total
}

// Visits the holder and the target of each link to another page that the last run found.
pub inline fn PageScan.each_far_link(self, page: PageNumber, visit: fn(Address, Address)) {
  for link in @far_links[..@far_count] {
    visit(address_of(page, link.holder), Address(u32(address_of(page, 0)) +% link.offset))
  }
}
