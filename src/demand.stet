// Works out how many pages some objects would take, so that a call can be refused before it has
// changed anything.

import ./layout { page_size }
import ./space { Page, Room, pages_for, pages_for_all, room_after, room_after_all, sizes_of }
import ./word_set { WordSet }

// The pages that a run of `Space.allocate` and `Space.adopt` calls would take, and the room that
// they would leave.
pub type Demand { pub readonly pages: Size, pub readonly room: Room }

// This starts from a space whose open page has this much room.
pub fn Demand.new(room: Room) -> Demand { Demand { pages: 0, room } }

pub fn Demand.add_object(edit self, size: Size) {
  claim @pages == old @pages + pages_for(old @room, size) and @room == room_after(old @room, size)

  if size <= @room {
    @room -= size
  } else {
    @pages += size.ceil_div(page_size)
    if size <= page_size { @room = page_size - size }
  }
}

// Returns their size. Meanwhile it prefetches `ahead`, the page that's likely to be next.
pub inline fn Demand.add_objects(edit self, page: [u8], objects: WordSet, ahead: [u8]) -> Size {
  spec sizes = sizes_of(page, objects)

  claim @pages == old @pages + pages_for_all(old @room, sizes)
    and @room == room_after_all(old @room, sizes)
  claim result == sizes.sum()

  var total: Size = 0
  spec var done = 0
  for object in objects.rising() {
    invariant _rest.set == objects and done == _rest.done() <= sizes.size
    invariant total == sizes[..done].sum()
    invariant @pages == old @pages + pages_for_all(old @room, sizes[..done])
      and @room == room_after_all(old @room, sizes[..done])

    ahead.prefetch(object * layout.word_size)
    size = layout.shape_at(page, object).size()
    @add_object(size)
    total += size
    spec done += 1
  }

  total
}

pub fn Demand.add_page(edit self, page: Page) { @pages += page.span() }
