// What a heap's variables reach. These marks last from one send to the next, so a worker whose
// long-lived data keeps its shape has it traced only once.

import ./layout { Address }
import ./marks { Marks }
import ./space { Space }
import ./variables { Variables }

pub type Staying {
  pub readonly marks: Marks = Marks.new(),
  // The variables as they were when the marks were last brought up to date.
  traced_from: Variables = Variables.new(),
  // No marked object is at this address or above, which rules out most new ones at a glance.
  pub readonly end: Int = 0,
  is_stale: Bool = false,
}

pub fn Staying.new() -> Staying { Staying {} }

// Call this whenever one of an object's links is written.
pub inline fn Staying.note_write(edit self, object: Address) {
  if Int(object) < @end and @marks.has(object) { @is_stale = true }
}

// Marks exactly what the variables reach now.
//
// A path from a variable passes only through marked objects. So if none of those has had a link
// written, and no variable has let go of its object, all that was marked is still reached.
pub fn Staying.update(edit self, space: Space, variables: Variables) {
  if @is_stale or not variables.extends(@traced_from) { @marks.clear(space) }
  _ = @marks.trace(space, variables.roots())
  @traced_from = variables
  @is_stale = false

  @end = 0
  for number in space.occupied {
    if @marks.is_reached(number) { @end = max(@end, (number + 1) * layout.page_words) }
  }
}
