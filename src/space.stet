// The pages that one heap owns, and the allocator that fills them. src/numbering.stet decides which
// number each page gets.

part proofs/space

import ./layout {
  Address, Node, PageNumber, Shape, address_of, end_of, first_page, is_same_outside, node_at,
  page_number_limit, page_size, page_words,
}
import ./numbering { Numbering, is_vacant }
import ./repeats { are_distinct }
import ./word_set { WordSet }
import ./demand { Demand }

// This many pages, or just under 32 GiB, is what a 32-bit address can reach.
pub const max_capacity = page_number_limit - first_page

// A number of pages.
pub type Capacity = Int where 0 <= it <= max_capacity

// A page is its own block of memory, so that it can change owner without being copied. An object
// that's larger than `page_size` has a large page to itself, which counts as several.
//
// It's unique so that no edit can copy a page by accident, or leave it with two owners.
pub unique type Page {
  pub bytes: List<u8> = [],
  // The words at which objects were made, even if they're garbage now.
  pub readonly objects: ProofOnly<SpecSet<Int>> = proof_only(SpecSet()),
}

// The page's objects lie inside it and don't overlap. A large page has only one.
pub spec fn Page.is_laid_out(self) -> Bool {
  opaque

  @bytes.size % page_size == 0
    and (every word: Int {
      if @objects.has(word) {
        0 <= word < page_words
          and end_of(@bytes, word) <= @bytes.size
          and (@bytes.size == page_size or word == 0)
      }
    })
    and every word: Int {
      every later: Int {
        if @objects.has(word) and @objects.has(later) and word < later {
          end_of(@bytes, word) <= later * 8
        }
      }
    }
}

spec fn Page.is_unused(self) -> Bool { @bytes.size == 0 and @objects.is_empty() }

// From this byte on, the page has no objects and is all zero.
spec fn Page.is_blank_from(self, start: Int) -> Bool {
  (every word: Int {
    if @objects.has(word) { end_of(@bytes, word) <= start }
  }) and every at in max(start, 0)..@bytes.size { @bytes[at] == 0 }
}

// How much of a heap's capacity the page takes.
pub fn Page.span(self) -> Size { @bytes.size / page_size }

// Most objects are no larger than this many bytes.
const short_copy = 64

// The bytes that are left on the page that new objects go on.
pub type Room = Int where 0 <= it <= page_size

pub type Space {
  pub readonly capacity: Capacity,
  pub readonly used: Size = 0,
  // This is indexed by page number, and has an empty page for a number that isn't in use.
  pub readonly pages: List<Page>,
  pub readonly occupied: List<PageNumber> = [],
  numbering: Numbering = Numbering.new(),
  open_page: PageNumber = 0,
  pub readonly room: Room = 0,
  // This is empty, but has the memory for the next open page, so that it can be in the cache by the
  // time that it's cleared.
  spare: List<u8> = [],
}
  // The count is of the memory that the pages really have, and never passes the capacity.
  claim @used == @pages.sum(page => page.span()) and @used <= @capacity
  // Every page number fits in an address, and is either reserved, occupied or vacant.
  claim first_page <= @numbering.top <= @pages.size <= page_number_limit
  claim @occupied.size == @pages.count(page => page.span() > 0)
  claim are_distinct(@occupied)
  claim every number in @occupied {
    first_page <= number < @numbering.top and @pages[number].span() > 0
  }
  claim every number, page in @pages { page.bytes.size == 0 or @occupied.has(number) }
  claim @room % layout.word_size == 0
  claim @room == 0 or (@open_page < @pages.size and @pages[@open_page].bytes.size == page_size)
  claim @spare.size == 0

// Whether an object starts at this address.
pub spec fn Space.has(self, object: Address) -> Bool {
  opaque

  @pages.get(object.page()) is some(page) and page.objects.has(object.word())
}

pub spec fn Space.node(self, object: Address) -> Node {
  opaque

  node_at(if @pages.get(object.page()) is some(page) { page.bytes } else { [] }, object.word())
}

// Where one of an object's links leads.
pub spec fn Space.target(self, object: Address, index: Int) -> Address? {
  if @node(object).links.get(index) is some(link) { link.target(object) } else { none }
}

// This can't be a claim on the type, since a write to an address where no object starts breaks it.
pub spec fn Space.is_laid_out(self) -> Bool {
  opaque

  (every page in @pages { page.is_laid_out() })
    and (@room == 0 or @pages[@open_page].is_blank_from(page_size - @room))
}

// Every object of `before` is still here, unchanged.
pub spec fn Space.extends(self, before: Space) -> Bool {
  every object: Address {
    if before.has(object) { @has(object) and @node(object) == before.node(object) }
  }
}

// The same, but for the links and data of one object.
pub spec fn Space.differs_only_in(self, before: Space, changed: Address) -> Bool {
  every object: Address {
    if before.has(object) {
      @has(object) and (object == changed or @node(object) == before.node(object))
    }
  }
}

// If a page is in use that wasn't before, it's this one.
pub spec fn Space.has_gained_only(self, before: Space, number: PageNumber) -> Bool {
  @occupied == before.occupied or @occupied == before.occupied + [number]
}

// No count or page number has changed.
pub spec fn Space.has_same_pages(self, before: Space) -> Bool {
  @capacity == before.capacity
    and @used == before.used
    and @room == before.room
    and @occupied == before.occupied
    and @pages.size == before.pages.size
}

pub data NoRoom { pages_needed: Size, pages_free: Size }

NoRoom is Shown {
  fn text(self) -> Text {
    "the heap needs room for {@pages_needed.with_noun("page", "pages")}, and has {@pages_free} free"
  }
}

pub fn Space.new(capacity: Capacity) -> Space {
  claim result.is_laid_out()
    and result.capacity == capacity
    and result.used == 0
    and result.room == 0
  claim every object: Address { not result.has(object) }

  Space { capacity, pages: List.filled_by(first_page, _ => Page {}) }
}

pub fn Space.free(self) -> Size { @capacity - @used }

// The page that new objects go on, if it has any room left.
pub fn Space.open_number(self) -> PageNumber? {
  if @room > 0 { @open_page } else { none }
}

// The bytes of a page that's in use.
pub fn Space.page(self, number: PageNumber) -> edit [u8] { @pages[number].bytes[..] }

// The same for any number, which is all that a prefetch needs.
pub fn Space.page_or_empty(self, number: Int) -> [u8] {
  if @pages.get(number) is some(page) { page.bytes } else { [] }
}

pub fn Space.shape(self, object: Address) -> Shape {
  claim result.link_count == @node(object).links.size
    and result.data_size == @node(object).data.size

  layout.shape_at(@page(object.page()), object.word())
}

pub fn Space.link(self, object: Address, index: u32) -> Address? {
  claim if index < @node(object).links.size { result == @target(object, index) }

  layout.link_at(@page(object.page()), object.word(), index).target(object)
}

pub fn Space.set_link(edit self, object: Address, index: u32, target: Address?) {
  spec before = old self
  spec was = before.node(object)
  spec is_valid = before.is_laid_out()
    and before.has(object)
    and index < was.links.size
    and (if target is some(other) { before.has(other) })

  claim @has_same_pages(before)
  claim if is_valid { @is_laid_out() and @differs_only_in(before, object) }
  claim if is_valid {
    @node(object).data == was.data and @node(object).links.size == was.links.size
  }

  claim if is_valid {
    every i in 0..was.links.size {
      @target(object, i) == if i == index { target } else { before.target(object, i) }
    }
  }

  link = if target is some(other) { layout.link_to(other, object) } else { layout.no_link }
  layout.write_link(edit @page(object.page()), object.word(), index, link)
  proof if is_valid {
    rewriting_is_local(before, self, object)
    if target is some(other) { link_reads_back(before, object, other) }
  }
}

// The pages that a new object takes, if the open page has this much room.
pub spec fn pages_for(room: Int, size: Int) -> Int {
  if size <= room { 0 } else { (size + page_size - 1) / page_size }
}

// The room that it leaves. A large object doesn't close the open page.
pub spec fn room_after(room: Int, size: Int) -> Int {
  if size <= room { room - size } else if size <= page_size { page_size - size } else { room }
}

// The same two for a run of objects.
pub spec fn pages_for_all(room: Int, sizes: [Int]) -> Int {
  opaque

  claim result >= 0

  last = sizes.last() else return 0
  earlier = sizes[..sizes.size - 1]
  pages_for_all(room, earlier) + max(pages_for(room_after_all(room, earlier), last), 0)
}

pub spec fn room_after_all(room: Int, sizes: [Int]) -> Int {
  opaque

  last = sizes.last() else return room
  room_after(room_after_all(room, sizes[..sizes.size - 1]), last)
}

// The sizes of some of a page's objects, in order.
pub spec fn sizes_of(page: [u8], objects: WordSet) -> [Int] {
  objects.words().map(word => node_at(page, word).size())
}

pub fn Space.demand(self) -> Demand { Demand.new(@room) }

pub fn Space.check_room(self, demand: Demand) fails NoRoom {
  claim fails == (@used + demand.pages > @capacity)
  claim if fails refusal {
    refusal.pages_needed == demand.pages and refusal.pages_free == @free()
  }

  if demand.pages > @free() {
    fail NoRoom { pages_needed: demand.pages, pages_free: @free() }
  }
}

// Makes an object with empty links and zeroed data.
pub inline fn Space.add_object(edit self, shape: Shape) -> Address fails NoRoom {
  spec needed = pages_for(old @room, shape.size())

  claim fails == (needed > (old self).free())
  claim never panics
  claim if fails { identical(self, old self) } else { @used == old @used + needed }
  claim @capacity == old @capacity
  claim if succeeds and (old self).is_laid_out() {
    @has_added(old self, result)
      and layout.is_blank(@node(result))
      and @node(result).links.size == shape.link_count
      and @node(result).data.size == shape.data_size
  }

  size = shape.size()
  if size > @room { @check_room_for(size) }
  object = @allocate(size)
  spec reserved = self
  layout.write_shape(edit @page(object.page()), object.word(), shape)
  @note_object(object)
  proof if (old self).is_laid_out() { filling_is_local(reserved, self, object, size) }
  object
}

pub spec fn Space.has_added(self, before: Space, object: Address) -> Bool {
  @is_laid_out() and @extends(before) and @has(object) and not before.has(object)
}

// Only proofs see what this does.
inline fn Space.note_object(edit self, object: Address) {
  edit page = @pages[object.page()]
  page.objects = proof_only(page.objects.with_key(object.word()))
}

fn Space.check_room_for(self, size: Size) fails NoRoom {
  var demand = @demand()
  demand.add_object(size)
  @check_room(demand)
}

// Returns the address of `size` bytes that are all zero. The caller has to check for room first.
pub inline fn Space.allocate(edit self, size: Size) -> Address {
  require size > 0 and size % layout.word_size == 0
  claim @used == old @used + pages_for(old @room, size) and @room == room_after(old @room, size)
  claim @capacity == old @capacity and @has_gained_only(old self, result.page())
  claim if (old self).is_laid_out() {
    @is_laid_out() and @extends(old self) and @has_reserved(result, size)
  }

  if size > @room { return @allocate_on_new_page(size) }
  offset = page_size - @room
  @room -= size
  @spare.prefetch(offset)
  address_of(@open_page, offset / layout.word_size)
}

fn Space.allocate_on_new_page(edit self, size: Size) -> Address {
  proved require size > 0 and size % layout.word_size == 0
  proved require size > @room
  claim @used == old @used + pages_for(old @room, size) and @room == room_after(old @room, size)
  claim @capacity == old @capacity and @has_gained_only(old self, result.page())
  claim if (old self).is_laid_out() {
    @is_laid_out() and @extends(old self) and @has_reserved(result, size)
  }

  if size > page_size {
    number = @adopt(Page { bytes: List.filled(size.round_up(page_size), u8(0)) })
    @numbering.note_own_page(number)
    return address_of(number, 0)
  }

  var bytes = @spare.take()
  bytes.grow_to(page_size, 0)
  @spare.reserve_exact(page_size)
  @open_page = @adopt(Page { bytes })
  @numbering.note_own_page(@open_page)
  @room = page_size - size
  address_of(@open_page, 0)
}

// Gives back the memory for the next open page, for a space that won't be needing one.
pub fn Space.drop_spare(edit self) {
  claim @has_same_pages(old self)
    and @is_laid_out() == (old self).is_laid_out()
    and @extends(old self)

  @spare = []
}

// Makes an object from the first `size` bytes of `source`. The caller has to check for room first.
pub inline fn Space.add_copy(edit self, source: [u8], size: Size) -> Address {
  spec is_valid = (old self).is_laid_out() and size == node_at(source, 0).size()

  claim @used == old @used + pages_for(old @room, size) and @room == room_after(old @room, size)
  claim @capacity == old @capacity and @has_gained_only(old self, result.page())
  claim if is_valid {
    @has_added(old self, result) and @node(result) == node_at(source, 0)
  }

  object = @allocate(size)
  spec reserved = self
  edit target = @page(object.page())[object.word() * layout.word_size..]

  // Copying a fixed amount takes no call or branch. What it spills into the room is cleared again.
  if size <= short_copy and source.size >= short_copy and target.size >= 2 * short_copy {
    target[..short_copy].copy_from(source[..short_copy])
    target[size..][..short_copy].fill(0)
  } else {
    target[..size].copy_from(source[..size])
  }

  @note_object(object)
  proof if is_valid {
    layout.same_bytes_same_node(source, 0, @pages[object.page()].bytes, object.word())
    filling_is_local(reserved, self, object, size)
  }

  object
}

// Takes ownership of a page, and returns its number here, which is the wanted one if that's vacant.
// The caller has to check for room first.
pub fn Space.adopt(edit self, take page: Page, wanted: Int? = none) -> PageNumber {
  require page.span() <= @free()
  proved require page.span() > 0
  claim never panics
  claim @used == old @used + page.span() and @room == old @room and @capacity == old @capacity
  claim @open_page == old @open_page and result < @pages.size and identical(@pages[result], page)
  claim @occupied == old @occupied + [result]
  claim if (old @pages).get(result) is some(was) { was.bytes.size == 0 }
  claim if (old self).is_laid_out() and page.is_laid_out() {
    @is_laid_out()
      and @extends(old self)
      and every word in 0..page_words { not (old self).has(address_of(result, word)) }
  }

  proof has_a_number_left(self)
  number = @numbering.assign(@pages, @occupied.size, wanted)
  if number == @pages.size { @pages.push(Page {}) }
  @used += page.span()
  @pages[number] = page
  @occupied.push(number)
  number
}

// Finds vacant numbers that are as far apart as these, and returns what to add to each. `spread` is
// one of the limits in src/numbering.stet.
pub fn Space.line_up(edit self, numbers: [PageNumber], spread: u8) -> Int? {
  claim never panics
  claim @used == old @used and @room == old @room and @capacity == old @capacity
  claim if (old self).is_laid_out() { @is_laid_out() and @extends(old self) }
  claim if result is some(shift) {
    every number in numbers { is_vacant(@pages, number + shift) }
  }

  lowest = numbers.min() else return 0
  highest = numbers.max() else return 0
  length = highest - lowest + 1
  start = try @numbering.choose_run(@pages, @occupied.size, length, numbers.size, spread)
  @cover(start + length)
  start - lowest
}

// Adds vacant numbers, up to `end`.
fn Space.cover(edit self, end: Size) {
  proved require end <= page_number_limit

  if end <= @pages.size { return }
  @pages.reserve(end - @pages.size)
  while @pages.size < end { @pages.push(Page {}) }
}

// Takes all of another space's pages, which have been lined up so that their numbers change by
// `shift`. The caller has to check for room first.
pub fn Space.annex(edit self, take other: Space, shift: Int) {
  proved require other.used <= @free()
  claim @used == old @used + old other.used and @capacity == old @capacity
  claim if (old self).is_laid_out() and (old other).is_laid_out() {
    @has_annexed(old self, old other, shift)
  }

  spec was = other
  spec is_valid = @is_laid_out() and other.is_laid_out()
  var pages = take other.pages
  @occupied.reserve(other.occupied.size)
  for done, number in other.occupied {
    invariant pages.size == was.pages.size and @capacity == old @capacity
    invariant every n, page in pages {
      if was.occupied[..done].has(n) { page.is_unused() } else { identical(page, was.pages[n]) }
    }

    invariant @used + pages.sum(page => page.span()) == old @used + was.used
    invariant if is_valid { @is_laid_out() and @extends(old self) }
    invariant if is_valid {
      every object: Address {
        if was.has(object) and was.occupied[..done].has(object.page()) {
          @has_shifted(old self, was, object, shift)
        }
      }
    }

    adopted = @adopt(replace(edit pages[number], Page {}), number + shift)
    if adopted != number + shift { panic("the pages weren't lined up") }
  }

  proof if is_valid { objects_are_on_pages(was) }
}

// An object's address once its page's number has changed by this much.
pub spec fn shifted(object: Address, shift: Int) -> Address {
  number = object.page() + shift
  if 0 <= number < page_number_limit {
    address_of(PageNumber(number), object.word())
  } else {
    object
  }
}

// Each of the other space's objects is here as it was, in a new place, and so is all that was
// before.
pub spec fn Space.has_annexed(self, before: Space, other: Space, shift: Int) -> Bool {
  @is_laid_out() and @extends(before) and every object: Address {
    if other.has(object) { @has_shifted(before, other, object, shift) }
  }
}

pub spec fn Space.has_shifted(
  self,
  before: Space,
  other: Space,
  object: Address,
  shift: Int,
) -> Bool {
  place = shifted(object, shift)
  place.page() == object.page() + shift
    and @has(place)
    and not before.has(place)
    and @node(place) == other.node(object)
}

// What `evict` does with a page.
pub type Fate = stays | leaves | freed

// Gives up each page that doesn't stay, and returns those that leave, with the numbers that they
// had.
pub fn Space.evict(edit self, fate_of: fn(PageNumber) -> Fate) -> List<(PageNumber, Page)> {
  spec all = old @occupied

  claim @occupied == all.filter(number => fate_of(number) is :stays)
  claim result.map(((number, _)) => number) == all.filter(number => fate_of(number) is :leaves)
  claim are_distinct(result.map(((number, _)) => number))
  claim every (number, page) in result { page.span() > 0 and identical(page, (old @pages)[number]) }
  claim @capacity == old @capacity and @pages.size == old @pages.size
  claim every number in @occupied { identical(@pages[number], (old @pages)[number]) }
  claim if (old self).is_laid_out() { @is_laid_out() }
  claim @used + result.sum(((_, page)) => page.span()) <= old @used

  var leaving = List<(PageNumber, Page)>(), kept = 0, top = first_page
  for index in 0..@occupied.size {
    invariant @occupied.size == all.size and 0 <= kept <= index and @pages.size == old @pages.size
    invariant every i in index..all.size { @occupied[i] == all[i] }
    invariant @occupied[..kept] == all[..index].filter(n => fate_of(n) is :stays)
    invariant leaving.map(((n, _)) => n) == all[..index].filter(n => fate_of(n) is :leaves)
    invariant every (n, page) in leaving {
      n < @pages.size
        and identical(page, (old @pages)[n])
        and page.span() > 0
        and @pages[n].bytes.size == 0
    }

    invariant are_distinct(leaving.map(((n, _)) => n))
    invariant every n, page in @pages {
      if all[..index].has(n) and fate_of(n) is not :stays {
        page.is_unused()
      } else {
        identical(page, (old @pages)[n])
      }
    }

    invariant @used == @pages.sum(page => page.span())
    invariant @used + leaving.sum(((_, page)) => page.span()) <= old @used
    invariant kept + all.size - index == @pages.count(page => page.span() > 0)
    invariant first_page <= top <= @pages.size and every n in @occupied { first_page <= n }
    invariant every n in @occupied[..kept] { n < top }
    invariant are_distinct(@occupied[..kept])
    invariant every n in all[..index] { @pages[n].bytes.size == 0 or @occupied[..kept].has(n) }
    invariant @room == 0 or (@room == old @room and @pages[@open_page].bytes.size == page_size)

    number = @occupied[index]
    fate = fate_of(number)
    if fate is :stays {
      if kept < index { @occupied.swap(kept, index) }
      kept += 1
      top = max(top, number + 1)
      continue
    }

    page = replace(edit @pages[number], Page {})
    @used -= page.span()
    if number == @open_page { @room = 0 }
    if fate is :leaves { leaving.push((number, page)) }
  }

  // The swaps have left the vacated numbers at the end.
  @numbering.note_eviction(@occupied[kept..], leaving, top, count: kept)
  @occupied.truncate(kept)
  leaving
}
