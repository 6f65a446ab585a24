// How objects and links are laid out in a page.
//
// An object starts on a word boundary, and has four parts:
//
//     link count (4 bytes) | data size (4 bytes) | links (4 bytes each) | data, padded to a word

part proofs/layout

pub const word_size = 8
pub const page_words = 512
pub const page_size = page_words * word_size

const header_size = 8
const link_size = 4
const few_links = 3

// The most links that fit on a page that isn't large.
pub const page_links = (page_size - header_size) / link_size

// The numbers below this are reserved. The largest capacity that callers are promised allows for
// it.
pub const first_page = 2

// An address has 32 bits, and 9 of them choose the word.
pub const page_number_limit = 1 << 23

// A page's number in the heap that owns it. It means nothing in another heap.
pub type PageNumber = Int where 0 <= it < page_number_limit

// Reads a list that has a flag for each page number, and ends anywhere after the last that's set.
pub inline fn is_flagged(flags: [Bool], number: PageNumber) -> Bool {
  number < flags.size and flags[number]
}

// The position of a word in its page.
pub type Word = Int where 0 <= it < page_words

// Where an object starts in its heap.
pub type Address = distinct u32

pub fn address_of(page: PageNumber, word: Word) -> Address {
  claim result.page() == page and result.word() == word

  Address(page * page_words + word)
}

pub fn Address.page(self) -> PageNumber { Int(self) / page_words }

pub fn Address.word(self) -> Word { Int(self) % page_words }

// An address, or none, in the form that's stored in an object. It's the distance in words from the
// second word of the object that holds it, modulo 2^32. So a link is still right when its two ends
// move by the same distance, as a message's pages usually do when they get new numbers.
pub type Link = distinct u32

// No object starts at the holder's second word, since its links are there. This is all zero bits,
// so an object on a fresh page starts with empty links.
pub const no_link = Link(0)

// Returns the link to `target` that the object `holder` stores.
pub fn link_to(target: Address, holder: Address) -> Link { Link(u32(target) -% u32(holder) -% 1) }

// Returns where the link leads, if it's stored in the object `holder`.
pub fn Link.target(self, holder: Address) -> Address? {
  if self == no_link { none } else { Address(u32(holder) +% u32(self) +% 1) }
}

// Returns the target's distance in words from the start of the holder's page, modulo 2^32. That's
// less than `page_words` just if they're on the same page. The link mustn't be empty.
pub fn Link.offset(self, holder: Word) -> u32 { u32(self) +% u32(holder + 1) }

pub proof fn link_reads_back(target: Address, holder: Address) {
  require u32(target) != u32(holder) +% 1

  claim link_to(target, holder).target(holder) == target
}

// Tracing reads a link by its offset, and everything else by its target.
pub proof fn offset_agrees_with_target(link: Link, holder: Address) {
  require link != no_link

  spec offset = link.offset(holder.word())
  spec target = Address(u32(address_of(holder.page(), 0)) +% offset)

  claim link.target(holder) == target
  claim (offset < page_words) == (target.page() == holder.page())
}

pub proof fn link_survives_a_shift(target: Address, holder: Address, shift: Int) {
  require 0 <= target.page() + shift < page_number_limit
  require 0 <= holder.page() + shift < page_number_limit

  claim link_to(target, holder) == link_to(
    address_of(target.page() + shift, target.word()),
    address_of(holder.page() + shift, holder.word()),
  )
}

// What an object's header says.
pub data Shape { link_count: u32, data_size: u32 }

// The bytes that the object takes up, with its header and padding.
pub fn Shape.size(self) -> Size {
  claim result % word_size == 0 and result >= word_size
  claim result == (8 + 4 * @link_count + @data_size + 7) / 8 * 8

  (@data_offset() + @data_size).round_up(word_size)
}

fn Shape.data_offset(self) -> Size { header_size + Int(@link_count) * link_size }

// An object as claims see it. Its links are in their stored form.
pub spec data Node { links: List<Link>, data: List<u8> }

pub spec fn Node.size(self) -> Int { (8 + 4 * @links.size + @data.size + 7) / 8 * 8 }

pub spec fn is_blank(node: Node) -> Bool {
  (every link in node.links { link == no_link }) and every byte in node.data { byte == 0 }
}

// The object that starts at this word. If that isn't where one starts, it's nonsense.
pub spec fn node_at(page: [u8], object: Int) -> Node {
  opaque

  start = object * 8
  count = Int(number_at(page, start))
  Node {
    links: range_list(0, count).map(index => Link(number_at(page, start + 8 + 4 * index))),
    data: range_list(0, number_at(page, start + 4))
      .map(at => page.get(start + 8 + 4 * count + at) else 0),
  }
}

spec fn number_at(page: [u8], at: Int) -> u32 {
  if 0 <= at and at + 4 <= page.size {
    u32(
      Int(page[at])
        + 0x100 * Int(page[at + 1])
        + 0x1_0000 * Int(page[at + 2])
        + 0x100_0000 * Int(page[at + 3])
    )
  } else {
    0
  }
}

// The position just past the object's last byte.
pub spec fn end_of(page: [u8], object: Int) -> Int { object * 8 + node_at(page, object).size() }

pub spec fn is_same_outside(before: [u8], after: [u8], from: Int, to: Int) -> Bool {
  after.size == before.size
    and every at in 0..before.size { from <= at < to or after[at] == before[at] }
}

// Nothing has changed but this object's links or data.
pub spec fn is_rewritten(before: [u8], after: [u8], object: Int) -> Bool {
  is_same_outside(before, after, object * 8, end_of(before, object))
    and node_at(after, object).links.size == node_at(before, object).links.size
    and node_at(after, object).data.size == node_at(before, object).data.size
}

// The functions below take a page's bytes, and the word at which one of its objects starts.

pub fn shape_at(page: [u8], object: Word) -> Shape {
  require object * word_size + header_size <= page.size

  spec node = node_at(page, object)

  claim result.link_count == node.links.size and result.data_size == node.data.size

  start = object * word_size
  Shape { link_count: page.load_le32(start), data_size: page.load_le32(start + 4) }
}

pub fn write_shape(edit page: [u8], object: Word, shape: Shape) {
  spec start = object * word_size

  claim is_same_outside(old page, page, start, start + header_size)
  claim node_at(page, object).links.size == shape.link_count
    and node_at(page, object).data.size == shape.data_size
  claim if every at in start..page.size { (old page)[at] == 0 } { is_blank(node_at(page, object)) }

  page.store_le64(object * word_size, u64(shape.link_count) | (u64(shape.data_size) << 32))
}

pub fn link_at(page: [u8], object: Word, index: u32) -> Link {
  require link_offset(object, index) + link_size <= page.size
  claim if node_at(page, object).links.get(index) is some(link) { result == link }

  Link(page.load_le32(link_offset(object, index)))
}

// Visits an object's links in order, with their indexes. A few empty ones may follow the last.
pub inline fn each_link(page: [u8], object: Word, shape: Shape, visit: fn(Int, Link)) {
  require link_offset(object, shape.link_count) <= page.size

  if has_few_links(page, object, shape) {
    for index in 0..few_links { visit(index, link_or_empty(page, object, shape, index)) }
  } else {
    for index in 0..shape.link_count { visit(index, link_at(page, object, index)) }
  }
}

// Replaces each of an object's links that isn't empty.
pub inline fn change_links(edit page: [u8], object: Word, change: fn(Link) -> Link) {
  require object * word_size + header_size <= page.size
  require link_offset(object, shape_at(page, object).link_count) <= page.size

  spec before = node_at(old page, object)

  claim is_rewritten(old page, page, object) and node_at(page, object).data == before.data
  claim every index, link in before.links {
    node_at(page, object).links[index] == if link == no_link { no_link } else { change(link) }
  }

  shape = shape_at(page, object)
  if has_few_links(page, object, shape) {
    for index in 0..few_links {
      invariant every i, was in before.links {
        node_at(page, object).links[i]
          == if i >= index or was == no_link { was } else { change(was) }
      }

      link = link_or_empty(page, object, shape, index)
      if link != no_link { write_link(edit page, object, u32(index), change(link)) }
    }
  } else {
    for index in 0..shape.link_count {
      invariant is_rewritten(old page, page, object) and node_at(page, object).data == before.data
      invariant every i, was in before.links {
        node_at(page, object).links[i]
          == if i >= index or was == no_link { was } else { change(was) }
      }

      link = link_at(page, object, index)
      if link != no_link { write_link(edit page, object, index, change(link)) }
    }
  }
}

// Where objects differ in their number of links, the end of a loop over them can't be predicted. So
// if there are only a few, it's faster to read a fixed number and treat those past the last as
// empty.
inline fn has_few_links(page: [u8], object: Word, shape: Shape) -> Bool {
  shape.link_count <= few_links and link_offset(object, few_links) <= page.size
}

inline fn link_or_empty(page: [u8], object: Word, shape: Shape, index: Int) -> Link {
  claim if 0 <= index < 1 << 32 and shape.link_count == node_at(page, object).links.size {
    result == (node_at(page, object).links.get(index) else no_link)
  }

  // This is all ones if the object has such a link, and otherwise zero. An `if` would be a branch.
  mask = u32.wrap((index - Int(shape.link_count)) >> 32)
  Link(u32(link_at(page, object, u32(index))) & mask)
}

pub fn write_link(edit page: [u8], object: Word, index: u32, link: Link) {
  spec before = node_at(old page, object)

  claim if index < before.links.size {
    is_rewritten(old page, page, object)
      and node_at(page, object).links == before.links.with_item_at(index, link)
      and node_at(page, object).data == before.data
  }

  page.store_le32(link_offset(object, index), u32(link))
}

fn link_offset(object: Word, index: u32) -> Size {
  object * word_size + header_size + Int(index) * link_size
}

pub fn data_at(page: [u8], object: Word) -> edit [u8] {
  shape = shape_at(page, object)
  start = object * word_size + shape.data_offset()
  page[start..start + shape.data_size]
}
