// Writing one object, or adding one, leaves the others alone.

part of space

// After the last of a page's objects, `size` zero bytes are set aside for another.
spec fn Space.has_reserved(self, object: Address, size: Int) -> Bool {
  page = @pages.get(object.page()) else return false
  start = object.word() * 8
  start + size <= page.bytes.size
    and page.is_blank_from(start)
    and (page.bytes.size == page_size or start == 0)
    and (@room == 0 or @open_page != object.page() or start + size + @room == page_size)
}

spec fn Space.differs_only_on(self, before: Space, number: PageNumber) -> Bool {
  number < @pages.size == before.pages.size
    and @room == before.room
    and @open_page == before.open_page
    and every other, page in before.pages { other == number or identical(@pages[other], page) }
}

proof fn filling_is_local(before: Space, after: Space, object: Address, size: Int) {
  require before.is_laid_out(),
    before.has_reserved(object, size),
    after.differs_only_on(before, object.page())

  spec was = before.pages[object.page()]
  spec now = after.pages[object.page()]
  spec start = object.word() * 8

  require is_same_outside(was.bytes, now.bytes, start, start + size)
  require node_at(now.bytes, object.word()).size() == size
  require every word: Int {
    now.objects.has(word) == (word == object.word() or was.objects.has(word))
  }

  claim after.is_laid_out() and after.extends(before)
  claim after.has(object) and not before.has(object)

  prove was.is_laid_out()
  prove every word in 0..page_words {
    if was.objects.has(word) { node_at(now.bytes, word) == node_at(was.bytes, word) }
  } by {
    layout.write_spares_node(was.bytes, now.bytes, start, start + size, word)
  }

  prove now.is_laid_out()
}

// Byte for byte, nothing has changed but this object's links and data.
pub spec fn Space.has_rewritten(self, before: Space, object: Address) -> Bool {
  @differs_only_on(before, object.page())
    and identical(@pages[object.page()].objects, before.pages[object.page()].objects)
    and layout.is_rewritten(
      before.pages[object.page()].bytes,
      @pages[object.page()].bytes,
      object.word(),
    )
}

pub proof fn rewriting_is_local(before: Space, after: Space, object: Address) {
  require before.is_laid_out(), before.has(object), after.has_rewritten(before, object)

  claim after.is_laid_out() and after.differs_only_in(before, object)

  was = before.pages[object.page()]
  now = after.pages[object.page()]
  prove was.is_laid_out()
  prove every word in 0..page_words {
    if was.objects.has(word) and word != object.word() {
      node_at(now.bytes, word) == node_at(was.bytes, word)
    }
  } by {
    layout.write_spares_node(
      was.bytes,
      now.bytes,
      object.word() * 8,
      end_of(was.bytes, object.word()),
      word,
    )
  }
}

// The one address that a link can't lead to is inside the link's own object.
pub proof fn link_reads_back(space: Space, holder: Address, target: Address) {
  require space.is_laid_out(),
    space.has(holder),
    space.has(target),
    space.node(holder).links.size > 0

  claim layout.link_to(target, holder).target(holder) == target

  layout.link_reads_back(target, holder)
}

pub proof fn objects_are_on_pages(space: Space) {
  require space.is_laid_out()

  claim every object: Address {
    if space.has(object) { space.occupied.has(object.page()) }
  }
}

pub proof fn runs_add_up(room: Int, first: [Int], second: [Int]) {
  spec between = room_after_all(room, first)

  claim pages_for_all(room, first + second)
    == pages_for_all(room, first) + pages_for_all(between, second)
  claim room_after_all(room, first + second) == room_after_all(between, second)

  if second.size > 0 { runs_add_up(room, first, second[..second.size - 1]) }
}

// However much room there is, a page's objects take no more new pages than it counts for.
pub proof fn objects_take_no_more(page: Page, words: [Int], room: Int) {
  require page.is_laid_out(), room >= 0, every word in words { page.objects.has(word) }
  require every i in 1..words.size { words[i - 1] < words[i] }

  spec sizes = words.map(word => node_at(page.bytes, word).size())

  claim pages_for_all(room, sizes) <= page.span() and room_after_all(room, sizes) >= 0

  if page.bytes.size == page_size {
    sizes_end_by(page, words)
    small_run_takes_one(room, sizes)
  }
}

// The same for the open page, whose objects leave as much room on a new one.
pub proof fn open_objects_leave_room(space: Space, number: PageNumber, words: [Int], room: Int) {
  require space.is_laid_out(), space.open_number() == number, room >= 0

  spec page = space.pages[number]
  spec sizes = words.map(word => node_at(page.bytes, word).size())

  require every word in words { page.objects.has(word) }
  require every i in 1..words.size { words[i - 1] < words[i] }

  claim pages_for_all(room, sizes) == 0
    or (pages_for_all(room, sizes) == 1 and room_after_all(room, sizes) >= space.room)

  sizes_end_by(page, words)
  small_run_takes_one(room, sizes)
}

proof fn sizes_end_by(page: Page, words: [Int]) {
  require page.is_laid_out(), every word in words { page.objects.has(word) }
  require every i in 1..words.size { words[i - 1] < words[i] }

  claim words.map(word => node_at(page.bytes, word).size()).sum()
    <= if words.last() is some(last) { end_of(page.bytes, last) } else { 0 }

  if words.size > 0 { sizes_end_by(page, words[..words.size - 1]) }
}

proof fn small_run_takes_one(room: Int, sizes: [Int]) {
  require room >= 0, sizes.sum() <= page_size, every size in sizes { size > 0 }

  claim pages_for_all(room, sizes) <= 1 and room_after_all(room, sizes) >= 0
  claim if pages_for_all(room, sizes) == 1 {
    room_after_all(room, sizes) >= page_size - sizes.sum()
  }

  if sizes.size > 0 { small_run_takes_one(room, sizes[..sizes.size - 1]) }
}

// However objects are placed, they need at least their own size.
pub proof fn pages_hold_no_more(room: Int, sizes: [Int]) {
  require room >= 0

  claim room_after_all(room, sizes) >= 0
  claim sizes.sum() + room_after_all(room, sizes) <= room + pages_for_all(room, sizes) * page_size

  if sizes.size > 0 { pages_hold_no_more(room, sizes[..sizes.size - 1]) }
}

// Each page counts against the capacity, so a space that has room can't have used every number.
proof fn has_a_number_left(space: Space) {
  require space.used < space.capacity

  spec pages = space.pages

  claim pages.size < page_number_limit
    or any number in first_page..pages.size { is_vacant(pages, number) }

  if every number in first_page..pages.size { not is_vacant(pages, number) } {
    prove pages[first_page..].sum(page => page.span()) >= pages.size - first_page
  }
}
