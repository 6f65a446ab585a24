// No page's part of a message takes more room than the page did, and the pages' costs add up.

part of plan

proof fn copies_take_no_more(from: Space, roots: [Address], numbers: [PageNumber], room: Int) {
  require can_trace(from, roots), room >= 0, every number in numbers { number < from.pages.size }

  spec sizes = sizes_from(from, roots, numbers)

  claim pages_for_all(room, sizes) <= numbers.sum(number => span_of(from, number))
  claim room_after_all(room, sizes) >= 0

  if numbers.last() is some(last) {
    earlier = numbers[..numbers.size - 1]
    copies_take_no_more(from, roots, earlier, room)
    space.runs_add_up(room, sizes_from(from, roots, earlier), sizes_on(from, roots, last))
    one_page_takes_no_more(
      from,
      roots,
      last,
      room_after_all(room, sizes_from(from, roots, earlier)),
    )
  }
}

proof fn one_page_takes_no_more(from: Space, roots: [Address], number: PageNumber, room: Int) {
  require can_trace(from, roots), room >= 0, number < from.pages.size

  spec sizes = sizes_on(from, roots, number)

  claim pages_for_all(room, sizes) <= span_of(from, number) and room_after_all(room, sizes) >= 0

  page = from.pages[number]
  words =
    range_list(0, page_words).filter(word => reaches(from, roots, address_of(number, Word(word))))
  prove page.is_laid_out()
  prove every word in words { page.objects.has(word) } by {
    prove from.has(address_of(number, Word(word)))
  }

  prove every i in 1..words.size { words[i - 1] < words[i] }
  prove sizes == words.map(word => layout.node_at(page.bytes, word).size())
  space.objects_take_no_more(page, words, room)
}

proof fn packing_takes_no_more(from: Space, roots: [Address], numbers: [PageNumber]) {
  require can_trace(from, roots), every number in numbers { number < from.pages.size }

  spec packing = packing_of(from, roots, numbers)

  claim packing.used <= numbers.sum(number => span_of(from, number)) and packing.room >= 0

  if numbers.last() is some(last) {
    earlier = numbers[..numbers.size - 1]
    packing_takes_no_more(from, roots, earlier)
    one_page_takes_no_more(from, roots, last, packing_of(from, roots, earlier).room)
  }
}

// If the open page's objects start a new page, they leave at least as much room as they did.
proof fn open_page_keeps_room(from: Space, roots: [Address], number: PageNumber, room: Int) {
  require can_trace(from, roots), room >= 0, from.open_number() == number

  spec sizes = sizes_on(from, roots, number)

  claim from.occupied.has(number) and span_of(from, number) == 1
  claim pages_for_all(room, sizes) == 0
    or (pages_for_all(room, sizes) == 1 and room_after_all(room, sizes) >= from.room)

  page = from.pages[number]
  words =
    range_list(0, page_words).filter(word => reaches(from, roots, address_of(number, Word(word))))
  prove every word in words { page.objects.has(word) } by {
    prove from.has(address_of(number, Word(word)))
  }

  prove every i in 1..words.size { words[i - 1] < words[i] }
  prove sizes == words.map(word => layout.node_at(page.bytes, word).size())
  space.open_objects_leave_room(from, number, words, room)
}

proof fn other_items_add_nothing(items: [Int], indexes: [PageNumber]) {
  require are_distinct(indexes), every index in indexes { index < items.size }
  require every index, item in items {
    item == 0 or any other in indexes { other == index }
  }

  decreases indexes.size

  claim indexes.sum(index => items.get(index) else 0) == items.sum()

  if indexes.last() is some(last) {
    earlier = indexes[..indexes.size - 1]
    rest = items.with_item_at(last, 0)
    other_items_add_nothing(rest, earlier)
  }
}

pub proof fn spans_add_up_to_use(space: Space) {
  claim space.occupied.sum(number => span_of(space, number)) == space.used

  spans = space.pages.map(page => Int(page.span()))
  other_items_add_nothing(spans, space.occupied)
}

proof fn fates_are_apart(plan: Plan, way: Way, numbers: [PageNumber]) {
  spec given = numbers.filter(number => plan.gives(way, number))
  spec copied = numbers.filter(number => plan.copies_from(way, number))

  claim given.sum(number => plan.span(number)) + copied.sum(number => span_of(plan.from, number))
    <= numbers.sum(number => span_of(plan.from, number))
}

pub proof fn sizes_are_positive(from: Space, roots: [Address], numbers: [PageNumber]) {
  claim every size in sizes_from(from, roots, numbers) { size > 0 }

  if numbers.last() is some(last) {
    sizes_are_positive(from, roots, numbers[..numbers.size - 1])
    prove every size in sizes_on(from, roots, last) { size > 0 }
  }
}

pub proof fn sizes_add_up(from: Space, roots: [Address], numbers: [PageNumber]) {
  claim sizes_from(from, roots, numbers).sum()
    == numbers.sum(number => sizes_on(from, roots, number).sum())
}

// The pages that the copies take only grow as more pages are copied.
pub proof fn next_page_adds_up(
  from: Space,
  roots: [Address],
  numbers: [PageNumber],
  done: Int,
  room: Int,
) {
  require 0 <= done < numbers.size

  spec earlier = sizes_from(from, roots, numbers[..done])
  spec sizes = sizes_on(from, roots, numbers[done])
  spec both = sizes_from(from, roots, numbers[..done + 1])

  claim both == earlier + sizes
  claim pages_for_all(room, both)
    == pages_for_all(room, earlier) + pages_for_all(room_after_all(room, earlier), sizes)
  claim room_after_all(room, both) == room_after_all(room_after_all(room, earlier), sizes)
  claim pages_for_all(room, both) <= pages_for_all(room, sizes_from(from, roots, numbers))

  later = sizes_from(from, roots, numbers[done + 1..])
  space.runs_add_up(room, earlier, sizes)
  space.runs_add_up(room, both, later)
}

// The bytes that are copied from one page, for either side.
spec fn Plan.cost_on(self, way: Way, number: PageNumber) -> Int {
  if @copies_from(way, number) {
    sizes_on(@from, @messages, number).sum()
  } else if @gives(way, number) {
    sizes_on(@from, @kept, number).sum()
  } else {
    0
  }
}

proof fn costs_add_up(plan: Plan, way: Way, numbers: [PageNumber]) {
  spec copied = numbers.filter(number => plan.copies_from(way, number))
  spec given = numbers.filter(number => plan.gives(way, number))

  claim sizes_from(plan.from, plan.messages, copied).sum()
      + sizes_from(plan.from, plan.kept, given).sum()
    == numbers.sum(number => plan.cost_on(way, number))

  // Each side's total is a sum over its pages.
  sizes_add_up(plan.from, plan.messages, copied)
  sizes_add_up(plan.from, plan.kept, given)
}

// The objects whose sizes `sizes_on` and `sizes_from` give.
spec fn objects_on(from: Space, roots: [Address], number: PageNumber) -> List<Address> {
  range_list(0, page_words)
    .filter(word => reaches(from, roots, address_of(number, Word(word))))
    .map(word => address_of(number, Word(word)))
}

spec fn objects_from(from: Space, roots: [Address], numbers: [PageNumber]) -> [Address] {
  opaque

  last = numbers.last() else return []
  objects_from(from, roots, numbers[..numbers.size - 1]) + objects_on(from, roots, last)
}

proof fn objects_give_sizes_on(from: Space, roots: [Address], number: PageNumber) {
  spec objects = objects_on(from, roots, number)

  claim are_distinct(objects)
  claim every object: Address {
    objects.has(object) == (object.page() == number and reaches(from, roots, object))
  } by {
    prove address_of(object.page(), object.word()) == object
    prove range_list(0, page_words)[object.word()] == object.word()
  }

  claim objects.sum(object => from.node(object).size()) == sizes_on(from, roots, number).sum()
}

proof fn objects_give_sizes(from: Space, roots: [Address], numbers: [PageNumber]) {
  require are_distinct(numbers)

  spec objects = objects_from(from, roots, numbers)

  claim are_distinct(objects)
  claim every object: Address {
    objects.has(object) == (numbers.has(object.page()) and reaches(from, roots, object))
  }

  claim objects.sum(object => from.node(object).size()) == sizes_from(from, roots, numbers).sum()

  if numbers.last() is some(last) {
    objects_give_sizes(from, roots, numbers[..numbers.size - 1])
    objects_give_sizes_on(from, roots, last)
  }
}

// Each original is paired with a copy of the same size, and none of either is left over.
proof fn paired_objects_add_up(
  from: Space,
  originals: [Address],
  to: Space,
  copies: [Address],
  place_of: fn(Address) -> Address,
) {
  require are_distinct(originals.map(object => place_of(object))), are_distinct(copies)
  require reach.are_places(originals, copies, place_of)
  require every object in originals { to.node(place_of(object)).size() == from.node(object).size() }

  decreases originals.size

  claim copies.sum(object => to.node(object).size())
    == originals.sum(object => from.node(object).size())

  if originals.last() is some(last) and copies.find(place_of(last)) is some(at) {
    paired_objects_add_up(from, originals[..originals.size - 1], to, copies.without(at), place_of)
  }
}
