// Marks objects within one page, and lists their links to other pages. This is tracing's inner
// loop.

part proofs/page_scan

import ./layout {
  Address, PageNumber, Word, address_of, no_link, node_at, page_size, page_words, word_size,
}
import ./word_set { WordSet }

// The way that a sweep is going through the addresses.
pub table Direction | step: Int {
  up                | 1
  down              | -1
}

pub fn Direction.opposite(self) -> Direction {
  if self is :up { :down } else { :up }
}

// `offset` is the target's distance in words from the start of the holder's page, modulo 2^32.
pub data FarLink { holder: u32 = 0, offset: u32 = 0 }

// The address of the object that holds the link.
pub inline fn FarLink.source(self, page: PageNumber) -> Address { address_of(page, @holder) }

// Whether one of the object's links leads this many words from the start of its page.
pub spec fn has_link(page: [u8], object: Int, offset: u32) -> Bool {
  opaque

  0 <= object < page_words and any link in node_at(page, object).links {
    link != no_link and link.offset(Word(object)) == offset
  }
}

// Whether no link within the page leads out of a set of its objects.
pub spec fn is_closed_in_page(page: [u8], members: [Bool]) -> Bool {
  members.size == page_words and every word in 0..page_words {
    every offset: u32 {
      if members[word] and offset < page_words and has_link(page, word, offset) { members[offset] }
    }
  }
}

// Whether each object's links are next to each other.
pub spec fn is_grouped(links: [FarLink]) -> Bool {
  opaque

  every k in 0..links.size {
    every j in 0..k {
      every i in 0..j {
        if links[i].holder == links[k].holder { links[j].holder == links[k].holder }
      }
    }
  }
}

// The link's target is marked if it's on this page, and listed if it isn't.
pub spec fn is_followed(reached: WordSet, far_links: [FarLink], object: Word, offset: u32) -> Bool {
  if offset < page_words {
    reached.contains(offset)
  } else {
    far_links.has(FarLink { holder: u32(object), offset })
  }
}

// The total size of some of a page's objects.
pub spec fn size_of(page: [u8], objects: WordSet) -> Int {
  opaque

  range_list(0, page_words)
    .sum(word => if objects.contains(word) { node_at(page, word).size() } else { 0 })
}

// An object is scanned only once, so these can't overflow.
pub type PageScan {
  stack: [u16; page_words] = [0; page_words],
  pub readonly far_links: [FarLink; layout.page_links] = [FarLink {}; layout.page_links],
  pub readonly far_count: Size = 0,
}

pub fn PageScan.new() -> PageScan { PageScan {} }

// The links to other pages that the last run found.
pub fn PageScan.found(self) -> [FarLink] { @far_links[..@far_count] }

// Adds the waiting objects to `reached`, with all that they reach within the page, and returns the
// size of those that are new. The page mustn't be a large one.
//
// Meanwhile it prefetches `ahead`, the page that's likely to be next. Doing that a little for each
// object is faster than all at once, and wastes little on a page that has few objects to scan.
//
// Only proofs see `bound`, which is a set of words that the scan is claimed to stay within.
pub simd fn PageScan.run(
  edit self,
  page: [u8],
  waiting: WordSet,
  edit reached: WordSet,
  direction: Direction,
  ahead: [u8],
  bound: ProofOnly<[Bool]>,
) -> Size {
  require page.size == page_size

  spec before = old reached
  spec is_bounded = is_closed_in_page(page, bound) and every word in 0..page_words {
    if waiting.contains(word) { bound[word] }
  }

  claim @far_count <= layout.page_links
  claim every word in 0..page_words {
    if before.contains(word) or waiting.contains(word) { reached.contains(word) }
  }

  // Nothing is missed.
  claim every word in 0..page_words {
    every offset: u32 {
      if reached.contains(word) and not before.contains(word) and has_link(page, word, offset) {
        is_followed(reached, @far_links[..@far_count], word, offset)
      }
    }
  }

  // Nothing is made up.
  claim if is_bounded {
    every word in 0..page_words {
      if reached.contains(word) { before.contains(word) or bound[word] }
    }
  }

  claim every link in @far_links[..@far_count] {
    reached.contains(link.holder)
      and not before.contains(link.holder)
      and link.offset >= page_words
      and has_link(page, link.holder, link.offset)
  }

  claim is_grouped(@far_links[..@far_count])
  claim result == size_of(page, reached) - size_of(page, before)

  spec task = Task { page, before, bound, is_bounded }
  spec var scanned = SpecSet<Int>()
  var total = 0, far_count = 0
  while waiting.next_not_in(reached, direction is :up) is some(start) {
    invariant 0 <= far_count <= layout.page_links and total == task.size(scanned)
    invariant task.is_right(scanned, reached, @far_links[..far_count], none)
    invariant task.accounts_for(scanned, reached, [], none, none)

    reached.add(start)

    // The first new object that's found skips the stack, so a list never touches it.
    var next: Word = start, depth = 0
    loop {
      invariant 0 <= far_count <= layout.page_links
        and 0 <= depth <= page_words
        and total == task.size(scanned)
      invariant task.is_right(scanned, reached, @far_links[..far_count], none)
      invariant task.accounts_for(scanned, reached, @stack[..depth], next, none)

      object = next
      ahead.prefetch(object * word_size)
      shape = layout.shape_at(page, object)
      total += shape.size()
      layout.each_link(page, object, shape, (_index, link) => {
        spec found = if next == object { none } else { some(next) }

        invariant 0 <= far_count <= layout.page_links and 0 <= depth <= page_words
        invariant task.is_right(scanned, reached, @far_links[..far_count], object)
        invariant task.accounts_for(scanned, reached, @stack[..depth], object, found)
        invariant has_followed(page, reached, @far_links[..far_count], object, _index)

        prove link == (node_at(page, object).links.get(_index) else no_link)
        if link == no_link { return }
        offset = link.offset(object)
        prove has_link(page, object, offset)
        if offset >= page_words {
          @far_links[far_count] = FarLink { holder: u32(object), offset }
          far_count += 1
        } else if not reached.has(offset) {
          reached.add(offset)
          if next == object {
            next = offset
          } else {
            @stack[depth] = u16(offset)
            depth += 1
          }
        }
      })

      proof finishes_object(task, scanned, reached, @far_links[..far_count], object)
      spec scanned = scanned.with_key(object)
      if next != object { continue }
      if depth == 0 { break }
      depth -= 1
      next = @stack[depth]
    }
  }

  proof scanned_size_is_new(task, scanned, reached)
  @far_count = far_count
  total
}

// The address that's this many words from the start of a page, modulo 2^32.
pub inline fn at_offset(page: PageNumber, offset: u32) -> Address {
  Address(u32(address_of(page, 0)) +% offset)
}
