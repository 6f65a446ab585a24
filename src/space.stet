// The pages that one heap owns, and the allocator that fills them.

import ./layout { Address, PageNumber, Shape, address_of, first_page, page_number_limit, page_size }

// A number of pages. The limit, just under 32 GiB, is what a 32-bit address can reach.
pub type Capacity = Int where 0 <= it <= page_number_limit - first_page

// A page is its own block of memory, so that it can change owner without being copied. An object
// that's larger than `page_size` has a large page to itself, which counts as several.
//
// It's unique so that no edit can copy a page by accident, or leave it with two owners.
pub unique type Page { pub bytes: List<u8> = [] }

// How much of a heap's capacity the page takes.
pub fn Page.span(self) -> Size { @bytes.size / page_size }

// Most objects are no larger than this many bytes.
const short_copy = 64

// The bytes that are left on the page that new objects go on.
type Room = Int where 0 <= it <= page_size

pub type Space {
  pub readonly capacity: Capacity,
  pub readonly used: Size = 0,
  // This is indexed by page number, and has an empty page for a number that isn't in use.
  pub readonly pages: List<Page>,
  pub readonly occupied: List<PageNumber> = [],
  // The last of these is the next to be used.
  vacant: List<PageNumber> = [],
  open_page: PageNumber = 0,
  room: Room = 0,
  // This is empty, but has the memory for the next open page, so that it can be in the cache by the
  // time that it's cleared.
  spare: List<u8> = [],
}
  claim @used <= @capacity

pub data NoRoom { pages_needed: Size, pages_free: Size }

NoRoom is Shown {
  fn text(self) -> Text {
    "the heap needs room for {@pages_needed.with_noun("page", "pages")}, and has {@pages_free} free"
  }
}

pub fn Space.new(capacity: Capacity) -> Space {
  Space { capacity, pages: List.filled_by(first_page, _ => Page {}) }
}

pub fn Space.free(self) -> Size { @capacity - @used }

// The bytes of a page that's in use.
pub fn Space.page(self, number: PageNumber) -> edit [u8] { @pages[number].bytes[..] }

// The same for any number, which is all that a prefetch needs.
pub fn Space.page_or_empty(self, number: Int) -> [u8] {
  if @pages.get(number) is some(page) { page.bytes } else { [] }
}

pub fn Space.shape(self, object: Address) -> Shape {
  layout.shape_at(@page(object.page()), object.word())
}

pub fn Space.link(self, object: Address, index: u32) -> Address? {
  layout.link_at(@page(object.page()), object.word(), index).target(object)
}

pub fn Space.set_link(edit self, object: Address, index: u32, target: Address?) {
  link = if target is some(other) { layout.link_to(other, object) } else { layout.no_link }
  layout.write_link(edit @page(object.page()), object.word(), index, link)
}

// Adds up the pages that a run of `allocate` and `adopt` calls would take, without making them.
pub type Demand { pub readonly pages: Size, room: Room }

pub fn Space.demand(self) -> Demand { Demand { pages: 0, room: @room } }

pub fn Demand.add_object(edit self, size: Size) {
  if size <= @room {
    @room -= size
  } else {
    @pages += size.ceil_div(page_size)
    if size <= page_size { @room = page_size - size }
  }
}

pub fn Demand.add_page(edit self, page: Page) { @pages += page.span() }

pub fn Space.check_room(self, demand: Demand) fails NoRoom {
  claim fails == (@used + demand.pages > @capacity)

  if demand.pages > @free() {
    fail NoRoom { pages_needed: demand.pages, pages_free: @free() }
  }
}

// Makes an object with empty links and zeroed data.
pub inline fn Space.add_object(edit self, shape: Shape) -> Address fails NoRoom {
  claim if fails { identical(self, old self) }

  size = shape.size()
  if size > @room { @check_room_for(size) }
  object = @allocate(size)
  layout.write_shape(edit @page(object.page()), object.word(), shape)
  object
}

fn Space.check_room_for(self, size: Size) fails NoRoom {
  var demand = @demand()
  demand.add_object(size)
  @check_room(demand)
}

// Returns the address of `size` bytes that are all zero. The caller has to check for room first.
pub inline fn Space.allocate(edit self, size: Size) -> Address {
  require size > 0 and size % layout.word_size == 0

  if size > @room { return @allocate_on_new_page(size) }
  offset = page_size - @room
  @room -= size
  @spare.prefetch(offset)
  address_of(@open_page, offset / layout.word_size)
}

fn Space.allocate_on_new_page(edit self, size: Size) -> Address {
  if size > page_size {
    return address_of(@adopt(Page { bytes: List.filled(size.round_up(page_size), u8(0)) }), 0)
  }

  var bytes = @spare.take()
  bytes.grow_to(page_size, 0)
  @spare.reserve_exact(page_size)
  @open_page = @adopt(Page { bytes })
  @room = page_size - size
  address_of(@open_page, 0)
}

// Makes an object from the first `size` bytes of `source`. The caller has to check for room first.
pub inline fn Space.add_copy(edit self, source: [u8], size: Size) -> Address {
  object = @allocate(size)
  edit target = @page(object.page())[object.word() * layout.word_size..]

  // Copying a fixed amount takes no call or branch. What it spills into the room is cleared again.
  if size <= short_copy and source.size >= short_copy and target.size >= 2 * short_copy {
    target[..short_copy].copy_from(source[..short_copy])
    target[size..][..short_copy].fill(0)
  } else {
    target[..size].copy_from(source[..size])
  }

  object
}

// Takes ownership of a page, and returns its number here. The caller has to check for room first.
pub fn Space.adopt(edit self, take page: Page) -> PageNumber {
  require page.span() <= @free()

  @used += page.span()
  number = @vacant.pop() else {
    @pages.push(Page {})
    PageNumber(@pages.size - 1)
  }

  @pages[number] = page
  @occupied.push(number)
  number
}

// Arranges for the next pages that are adopted to get numbers as far apart as these, in this order.
// That takes new numbers, so it's skipped if more than half of all numbers would then be vacant.
pub fn Space.line_up(edit self, numbers: [PageNumber]) {
  lowest = numbers.min() else return
  highest = numbers.max() else return
  start = @pages.size
  end = start + (highest - lowest + 1)
  if end > min(2 * (@occupied.size + numbers.size), page_number_limit) { return }

  var is_gap = List.filled(end - start, true)
  for number in numbers { is_gap[number - lowest] = false }
  for offset in reverse 0..is_gap.size {
    @pages.push(Page {})
    if is_gap[offset] { @vacant.push(start + offset) }
  }

  for number in reverse numbers { @vacant.push(start + (number - lowest)) }
}

// What `evict` does with a page.
pub type Fate = stays | leaves | freed

// Gives up each page that doesn't stay, and returns those that leave, with the numbers that they
// had.
pub fn Space.evict(edit self, fate_of: fn(PageNumber) -> Fate) -> List<(PageNumber, Page)> {
  var leaving = List<(PageNumber, Page)>(), kept = 0
  first_vacated = @vacant.size
  for index in 0..@occupied.size {
    number = @occupied[index]
    fate = fate_of(number)
    if fate is :stays {
      @occupied[kept] = number
      kept += 1
      continue
    }

    page = replace(edit @pages[number], Page {})
    @used -= page.span()
    @vacant.push(number)
    if number == @open_page { @room = 0 }
    if fate is :leaves { leaving.push((number, page)) }
  }

  @occupied.truncate(kept)

  // The numbers will be used again in the same order, which keeps a run of them together.
  @vacant[first_vacated..].reverse()
  leaving
}
