// What a heap's variables reach. These marks last from one send to the next, so a worker whose
// long-lived data keeps its shape has it traced only once.

import ./agenda { Agenda }
import ./border { Border }
import ./layout { Address, PageNumber }
import ./marks { Marks }
import ./space { Space }
import ./variables { Variables }

pub type Staying {
  marks: Marks = Marks.new(),
  // The variables as they were when the marks were last brought up to date.
  traced_from: Variables = Variables.new(),
  // Whether each page has a marked object. This ends at the last one that does, which rules out
  // most new objects at a glance.
  is_page_marked: List<Bool> = [],
  is_stale: Bool = false,
}

pub fn Staying.new() -> Staying { Staying {} }

// Whether the variables reached anything on this page at the last update.
pub inline fn Staying.has_page(self, number: PageNumber) -> Bool {
  number < @is_page_marked.size and @is_page_marked[number]
}

// The border around those pages.
pub fn Staying.border(self) -> Border { Border.new(@is_page_marked) }

// Call this whenever one of an object's links is written.
pub inline fn Staying.note_write(edit self, object: Address) {
  if @has_page(object.page()) and @marks.has(object) { @is_stale = true }
}

// Marks exactly what the variables reach now.
//
// A path from a variable passes only through marked objects. So if none of those has had a link
// written, and no variable has let go of its object, all that was marked is still reached.
pub fn Staying.update(edit self, space: Space, variables: Variables, edit agenda: Agenda) {
  if not @is_stale and variables == @traced_from { return }
  if @is_stale or not variables.extends(@traced_from) { @marks.clear(space) }
  var border = Border.new([])
  _ = @marks.trace(space, variables.roots(), edit agenda, edit border)
  @traced_from = variables
  @is_stale = false

  var end = 0
  for number in space.occupied {
    if @marks.is_reached(number) { end = max(end, number + 1) }
  }

  @is_page_marked.truncate(end)
  @is_page_marked.grow_to(end, false)
  for number in space.occupied {
    if number < end { @is_page_marked[number] = @marks.is_reached(number) }
  }
}
