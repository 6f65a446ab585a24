// Guesses what a heap's next new page is for, which decides the number that suits it.
//
// A heap that only relays what it's given makes pages to keep, such as notes. Those belong
// together, even in small holes, or they would break up the runs of vacant numbers that it needs
// for receiving. A heap that sends what it builds needs such a run for its own pages too.

import ./layout { PageNumber, first_page }

// A heap that has sent what it built is expected to again, until it has relayed this many times.
const patience = 16

pub type Habit {
  // This is indexed by page number, and ends at the last page that the heap has ever made.
  is_own: List<Bool> = [],
  own_pages: Size = 0,
  relays_awaited: Size = 1,
}
  claim @own_pages == @is_own.count(own => own)

pub fn Habit.new() -> Habit { Habit {} }

pub fn Habit.is_relaying(self) -> Bool { @relays_awaited == 0 }

// Call this for each page that the heap makes, as opposed to being given.
pub fn Habit.add_own_page(edit self, number: PageNumber) {
  claim never panics

  @is_own.grow_to(number + 1, false)
  if not replace(edit @is_own[number], true) { @own_pages += 1 }
}

// Call this for each page that the heap gives up. Returns whether it had made it.
pub inline fn Habit.remove_page(edit self, number: PageNumber) -> Bool {
  was_own = number < @is_own.size and replace(edit @is_own[number], false)
  if was_own { @own_pages -= 1 }
  was_own
}

// The heap has sent several pages together, and had made some of them.
pub fn Habit.note_building(edit self) { @relays_awaited = patience }

// The heap has passed on or dropped pages that it was given.
pub fn Habit.note_relaying(edit self) {
  if @relays_awaited > 0 { @relays_awaited -= 1 }
}

// A heap that holds just the pages that it made first is like a new one. It has none from `top` on.
pub fn Habit.forget_if_like_new(edit self, top: Size) {
  if top == first_page + @own_pages { @relays_awaited = 1 }
}
