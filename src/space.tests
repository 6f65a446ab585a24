import sim

test "small objects are placed end to end, and a new page starts when one doesn't fit" {
  var space = Space.new(2)
  expect space.allocate(16) == address_of(first_page, 0)
  expect space.allocate(page_size - 24) == address_of(first_page, 2)
  expect space.allocate(8) == address_of(first_page, 511) and space.used == 1
  expect space.allocate(8) == address_of(first_page + 1, 0) and space.used == 2
}

test "a large object has a page to itself, which counts for its whole size" {
  var space = Space.new(4)
  small = space.allocate(8)
  large = space.allocate(2 * page_size + 8)
  expect space.used == 4 and space.page(large.page()).size == 3 * page_size
  expect space.allocate(8).page() == small.page()
}

test "a page keeps its bytes when it changes owner, and its old owner stops allocating on it" {
  var from = Space.new(2), to = Space.new(1)
  kept = from.allocate(page_size)
  sent = from.allocate(8)
  from.page(sent.page())[3] = 42

  for (number, page) in take from.evict(each => if each == kept.page() {
    :stays
  } else {
    :leaves
  }) {
    expect number == sent.page()
    adopted = to.adopt(page)
    expect to.page(adopted)[3] == 42
  }

  expect from.used == 1 and to.used == 1
  expect from.allocate(8) == sent and from.page(sent.page()).all(byte => byte == 0)
}

test "an object that's refused takes nothing, and one that fits has its header" {
  var space = Space.new(1)
  shape = Shape { link_count: 3, data_size: 4000 }
  expect space.shape(space.add_object(shape)) == shape
  expect space.add_object(shape) fails NoRoom { pages_needed: 1, pages_free: 0 }
  expect space.add_object(Shape { link_count: 0, data_size: 0 }) == address_of(first_page, 503)
}

type FewWords = Int where 1 <= it <= 10

test "copies are exact, and leave the rest of their page zero" (
  first: Words,
  sizes: List<FewWords>,
) {
  trailing = each(0, 120)
  source = List.filled_by(200, index => u8(index + 1))
  var space = Space.new(100_000)
  _ = space.allocate(first * 8)
  for words in sizes {
    object = space.add_copy(source[..words * 8 + trailing], words * 8)
    bytes = space.page(object.page())[object.word() * 8..]
    expect bytes[..words * 8] == source[..words * 8] and bytes[words * 8..].all(byte => byte == 0)
  }
}

type Words = Int where 1 <= it <= 1100

test "a refusal says how much room was needed" {
  space = Space.new(1)
  var demand = space.demand()
  demand.add_object(page_size)
  expect space.check_room(demand) succeeds
  demand.add_object(8)
  expect space.check_room(demand) fails NoRoom { pages_needed: 2, pages_free: 1 }
  expect "{NoRoom { pages_needed: 2, pages_free: 1 }}"
    == "the heap needs room for 2 pages, and has 1 free"
}

// Whether memory has been set aside for the next page. A list doesn't tell its capacity, so this
// sees whether setting it aside now takes any.
pub fn has_spare_memory(edit space: Space) -> Bool {
  sim.bytes_allocated(() => space.spare.reserve_exact(page_size)) == 0
}

// These two are for src/numbering.tests.
pub fn blank_page() -> Page { Page { bytes: List.filled(page_size, u8(0)) } }

pub fn numbering_of(space: Space) -> read Numbering { space.numbering }
