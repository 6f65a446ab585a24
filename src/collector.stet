// Decides what happens to each page when a heap is collected.

import ./marks { Marks }
import ./relocation { Relocation }
import ./space { Space }
import ./variables { Variables }

// This is only scratch memory. It's kept between calls so that a call needn't set up a table for
// every page number that the heap has ever used.
pub type Collector { marks: Marks, relocation: Relocation }

pub fn Collector.new() -> Collector {
  Collector { marks: Marks.new(), relocation: Relocation.new() }
}

// Packs what the variables reach into a new space, and drops the rest.
//
// It can't run out of room: one page's objects fit on one page, so each old page starts at most one
// new one. An old page is freed as soon as it's been copied.
pub fn Collector.compact(edit self, edit space: Space, edit variables: Variables) {
  @marks.reset(space)
  _ = @marks.trace(space, variables.roots(), :leaving)

  var packed = Space.new(space.capacity)
  @relocation.reset(space)
  for (number, page) in take space.evict(_ => false) {
    if not @marks.is_reached(number, :leaving) { continue }
    if page.span() > 1 {
      @relocation.hand_over(number, page, edit packed)
    } else {
      _ = @relocation.copy_out(@marks, number, page.bytes, edit packed)
    }
  }

  @relocation.mend_links(@marks, edit packed)
  variables.forward(object => @relocation.new_address(@marks, object))
  space = packed
}
