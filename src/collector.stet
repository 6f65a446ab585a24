// Decides what happens to each page when a message is sent or a heap is collected.

import ./agenda { Agenda }
import ./border { Border }
import ./layout { Address, PageNumber }
import ./marks { Marks }
import ./relocation { Relocation }
import ./space { Demand, Fate, NoRoom, Space }
import ./staying { Staying }
import ./variables { Variables }

// The two colors, and scratch memory. An object that's shared between a message and its sender gets
// both colors. All this is kept between calls, so that a call needn't set up a table for every page
// number that the heap has ever used.
pub type Collector { pub staying: Staying, leaving: Marks, agenda: Agenda, relocation: Relocation }

pub spec fn Collector.is_sound(self, space: Space) -> Bool {
  @staying.is_sound(space) and @agenda.is_empty()
}

pub spec fn Collector.is_blank(self) -> Bool { @staying.is_blank() and @agenda.is_empty() }

pub fn Collector.new() -> Collector {
  claim result.is_blank()

  Collector {
    staying: Staying.new(),
    leaving: Marks.new(),
    agenda: Agenda.new(),
    relocation: Relocation.new(),
  }
}

pub data Sent { message: Address, bytes_copied: Size, bytes_handed_over: Size }

// If a page stays, any leaving objects on it are copied.
fn Collector.fate(self, number: PageNumber) -> Fate {
  if @staying.has_page(number) { return :stays }
  if @leaving.is_reached(number) { :leaves } else { :freed }
}

// Puts what `message` reaches in `to`, and leaves what the variables reach where it is in `from`.
pub fn Collector.send(
  edit self,
  edit from: Space,
  variables: Variables,
  message: Address,
  edit to: Space,
) -> Sent fails NoRoom {
  claim if fails { identical(from, old from) and identical(to, old to) }

  @staying.update(from, variables, edit @agenda)
  @leaving.clear(from)

  var border = @staying.border()
  message_size = @leaving.trace(from, [message], edit @agenda, edit border)
  to.check_room(@demand(from, to))

  leaving_pages = from.evict(number => @fate(number))
  to.line_up(leaving_pages.map(((number, _)) => number))
  @relocation.reset(from)
  for (number, page) in take leaving_pages { @relocation.hand_over(number, page, edit to) }

  var bytes_copied: Size = 0
  for number in from.occupied {
    if not @leaving.is_reached(number) { continue }
    bytes_copied += @relocation.copy_out(
      number,
      from.page(number),
      @leaving.reached(number),
      edit to,
      from.page_or_empty(number + 1),
    )
  }

  @relocation.mend_copies(edit to)
  if @relocation.kept_formation() {
    for object in border.objects { @relocation.mend(object, edit to) }
  } else {
    @relocation.mend_whole_pages(@leaving, edit to)
  }

  Sent {
    message: @relocation.new_address(message),
    bytes_copied,
    bytes_handed_over: message_size - bytes_copied,
  }
}

// The room that the leaving objects need in `to`. How tightly copies pack depends on their order,
// so this has to visit them in the same order as `send` does.
fn Collector.demand(self, from: Space, to: Space) -> Demand {
  var demand = to.demand()
  for number in from.occupied {
    match @fate(number) {
      :stays => for object in @leaving.reached(number).rising() {
        demand.add_object(layout.shape_at(from.page(number), object).size())
      }
      :leaves => demand.add_page(from.pages[number])
      :freed => {}
    }
  }

  demand
}

// Packs what the variables reach into a new space, and drops the rest.
//
// It can't run out of room: one page's objects fit on one page, so each old page starts at most one
// new one. An old page is freed as soon as it's been copied.
pub fn Collector.compact(edit self, edit space: Space, edit variables: Variables) {
  // Every object is about to move, and the tables would be sized for the heap as it was. So a
  // collection has its own, which are freed when it ends.
  self = Collector.new()
  var marks = Marks.new(), agenda = Agenda.new(), border = Border.new([])
  _ = marks.trace(space, variables.roots(), edit agenda, edit border)

  // The garbage is freed first, so that what follows can use its memory.
  var pages = space.evict(number => if marks.is_reached(number) { :leaves } else { :freed })
  var relocation = Relocation.new(), packed = Space.new(space.capacity)
  relocation.reset(space)
  pages.reverse()
  while pages.pop() is some((number, page)) {
    if page.span() > 1 {
      relocation.hand_over(number, page, edit packed)
    } else {
      ahead = if pages.last() is some((_, next)) { next.bytes[..] } else { page.bytes[..] }
      _ = relocation.copy_out(number, page.bytes, marks.reached(number), edit packed, ahead)
    }
  }

  relocation.mend_copies(edit packed)
  relocation.mend_whole_pages(marks, edit packed)
  variables.forward(object => relocation.new_address(object))
  space = packed
}
