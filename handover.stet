// Sends linked data from one worker's heap to another's, by handing over the pages that the sender
// no longer needs and copying only the rest.

pub module

import ./src/layout { Address, Shape }
import ./src/space { Space }

// The bytes in a page, which is the unit of a heap's capacity and of what changes owner.
pub const page_size = layout.page_size

// A number of pages, up to 8,388,606, which is just under 32 GiB.
pub type Capacity = space.Capacity

// A number of links or of data bytes in one object. Its header has 32 bits for each.
pub type Count = Int where 0 <= it < 1 << 32

// The failure of a call that would take a heap past its capacity.
pub type NoRoom = space.NoRoom

// One worker's memory. It holds objects, each with some links to others and some bytes of data.
pub unique type Heap { id: u32, space: Space }

// Refers to an object. Two of a heap's Refs are equal if they refer to the same one.
pub type Ref { heap: u32, address: Address }

Ref is Equal

// Makes an empty heap, which takes memory only as it fills. Give each heap a different id, such as
// its worker's number. That's how a Ref that's used with the wrong heap is caught.
pub fn Heap.new(id: u32, capacity: Capacity) -> Heap { Heap { id, space: Space.new(capacity) } }

pub fn Heap.pages_used(self) -> Size { @space.used }

pub fn Heap.pages_free(self) -> Size { @space.free() }

// Whether the Ref can be used with this heap. Every other method panics if it can't.
pub fn Heap.has(self, object: Ref) -> Bool { object.heap == @id }

fn Heap.ref(self, address: Address) -> Ref { Ref { heap: @id, address } }

// Makes an object whose links are all none, and whose data is all zero.
pub fn Heap.allocate(edit self, links: Count, bytes: Count) -> Ref fails NoRoom {
  claim if fails { identical(self, old self) }

  shape = Shape { link_count: u32(links), data_size: u32(bytes) }
  var demand = @space.demand()
  demand.add_object(shape.size())
  @space.check_room(demand)

  address = @space.allocate(shape.size())
  layout.write_shape(edit @space.page(address.page()), address.word(), shape)
  @ref(address)
}

pub fn Heap.link_count(self, object: Ref) -> Count {
  require @has(object)

  @space.shape(object.address).link_count
}

pub fn Heap.link(self, object: Ref, index: Int) -> Ref? {
  require @has(object), 0 <= index < @link_count(object)

  page = object.address.page()
  link = layout.link_at(@space.page(page), object.address.word(), u32(index))
  @ref(try link.target(page))
}

pub fn Heap.set_link(edit self, object: Ref, index: Int, target: Ref?) {
  require @has(object), 0 <= index < @link_count(object)
  require if target is some(other) { @has(other) }

  page = object.address.page()
  link = if target is some(other) { layout.link_to(other.address, page) } else { layout.no_link }
  layout.write_link(edit @space.page(page), object.address.word(), u32(index), link)
}

// Returns the object's data itself and not a copy, so `heap.data(object).store_le64(0, n)` changes
// it in place.
pub fn Heap.data(self, object: Ref) -> edit [u8] {
  require @has(object)

  layout.data_at(edit @space.page(object.address.page()), object.address.word())
}
