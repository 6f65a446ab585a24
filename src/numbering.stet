// How a page gets its number.
//
// No answer depends on the numbers, but speed does. A link is stored as a distance, so pages that
// change owner need no links rewritten if they can be *lined up*: given numbers that are as far
// apart as their old ones were. That takes a run of vacant numbers. New numbers could always supply
// one, but every table that's indexed by page number would grow with them. So:
//
// - Pages that arrive together get a run of vacant numbers if a short search finds one, or else new
//   numbers, unless those would be too many (`choose_run`).
// - Any other page gets the next vacant number, in rising order (`assign`). That's a page that the
//   heap makes, or one that couldn't be lined up.
// - When pages are given up, both searches go back to where those were (`note_eviction`). A heap
//   that only relays what it's given goes on filling its lower holes instead (`Habit`).
//
// `pages` is always the space's table, and `count` is how many of its numbers are in use.

import ./layout { PageNumber, first_page, is_flagged, page_number_limit }
import ./space { Page }

// To line up the pages of a send, a heap may come to have this many numbers for each of its pages.
// If that's too few, their links are rewritten, for which a send has already traced the objects.
pub const send_spread = 2

// A parcel is allowed more, since its objects would have to be traced first.
pub const parcel_spread = 4

// A search for a run looks at up to this many numbers for each page that's to be lined up, so that
// its time doesn't depend on how large the heap is or once was.
const search_effort = 32

// Holes are passed over until there's more than one for this many pages. With fewer, a search would
// read many numbers for each that it found, and they add no more than an eighth to the tables.
const pages_per_hole = 8

pub type Numbering {
  // Every number from this one on is vacant.
  pub readonly top: Size = first_page,
  // Where the searches for one number, and for a run of them, go on from. If they shared a place,
  // each parcel would send the first back over numbers that it had filled.
  next_number: Size = first_page,
  next_run: Size = first_page,
  habit: Habit = Habit {},
}
  claim first_page <= @top and first_page <= @next_number and first_page <= @next_run

pub fn Numbering.new() -> Numbering { Numbering {} }

pub fn is_vacant(pages: [Page], number: Int) -> Bool {
  first_page <= number < pages.size and pages[number].bytes.size == 0
}

// Whether enough numbers below the top are vacant to be worth a search.
fn Numbering.is_sparse(self, count: Size) -> Bool {
  @top - first_page - count > count / pages_per_hole
}

// Returns the number for a page that the space is taking, which is the wanted one if that's vacant.
pub inline fn Numbering.assign(edit self, pages: [Page], count: Size, wanted: Int?) -> PageNumber {
  proved require @has_vacant_top(pages)
  proved require pages.size < page_number_limit
    or any number in first_page..pages.size { is_vacant(pages, number) }
  claim never panics
  claim is_vacant(pages, result) or result == pages.size
  claim @top == max(old @top, result + 1)

  if wanted is some(given) and is_vacant(pages, given) {
    @top = max(@top, given + 1)
    return given
  }

  number = @choose_number(pages, count)
  @top = max(@top, number + 1)
  if number != wanted { @next_number = number + 1 }
  number
}

pub spec fn Numbering.has_vacant_top(self, pages: [Page]) -> Bool {
  @top <= pages.size <= page_number_limit
    and every number in @top..pages.size { is_vacant(pages, number) }
}

// A vacant number, or the next new one. They're taken in rising order, whatever order they were
// given up in, so that what's built in one go stays together and can be lined up in the next heap.
fn Numbering.choose_number(self, pages: [Page], count: Size) -> Size {
  if is_vacant(pages, @next_number) { return @next_number }
  if not @is_sparse(count) and @top < page_number_limit { return @top }
  first_vacant(pages, @next_number) else first_vacant(pages, first_page) else @top
}

fn first_vacant(pages: [Page], from: Size) -> Size? {
  claim never panics
  claim if result is some(number) {
    is_vacant(pages, number)
  } else {
    every number in from..pages.size { not is_vacant(pages, number) }
  }

  for number in from..pages.size {
    if is_vacant(pages, number) { return number }
  }

  none
}

// Returns the start of `length` numbers that are vacant or new, for this many arriving pages. It
// gives up if that would take new numbers, and there would then be over `spread` for each page.
pub fn Numbering.choose_run(
  edit self,
  pages: [Page],
  count: Size,
  length: Size,
  arriving: Size,
  spread: u8,
) -> Size? {
  proved require @has_vacant_top(pages) and count <= pages.size
  proved require length <= page_number_limit and arriving <= 1 << 48
  claim never panics
  claim @top == old @top
  claim if result is some(start) {
    first_page <= start
      and start + length <= page_number_limit
      and every number in start..min(start + length, pages.size) { is_vacant(pages, number) }
  }

  allowed = min(Int(spread) * (count + arriving), page_number_limit)
  if length > allowed { return none }

  effort = if @is_sparse(count) { search_effort * arriving } else { 0 }
  start = find_run(pages, @next_run, length, effort)
    else find_run(pages, first_page, length, effort)
    else @top
  if start + length > max(allowed, pages.size) { return none }
  @next_run = start + length
  start
}

// Where the first run of this many vacant numbers starts, from this one on.
fn find_run(pages: [Page], from: Size, length: Size, effort: Size) -> Size? {
  proved require from >= first_page
  claim never panics
  claim if result is some(start) {
    start >= first_page and every number in start..start + length { is_vacant(pages, number) }
  }

  var start = from, left = effort
  while left >= length and start + length <= pages.size {
    // No run can start at or before the last page that's in the way.
    last =
      pages[start..start + length].find_last_where(page => page.bytes.size > 0) else return start
    start += last + 1
    left -= length - last
  }

  none
}

// Call this for each page that the heap makes, as opposed to being given.
pub fn Numbering.note_own_page(edit self, number: PageNumber) {
  claim never panics
  claim @top == old @top

  @habit.add_own_page(number)
}

// Call this once the space has given up the `vacated` numbers, and has none from `top` on. `sent`
// has the pages among them that changed owner.
pub fn Numbering.note_eviction(
  edit self,
  vacated: [PageNumber],
  sent: [(PageNumber, Page)],
  top: Size,
  count: Size,
) {
  proved require first_page <= top and every number in vacated { first_page <= number }
  claim @top == top

  @top = top
  lowest = vacated.min() else return
  @habit.learn(vacated, sent, top)
  if @is_sparse(count) {
    // The next result is likely to fit where the last one was. But notes that went there would be
    // left all over the heap, so one that only relays doesn't skip ahead to it.
    @next_run = min(lowest, top)
    @next_number = if @habit.is_relaying() { min(@next_number, @next_run) } else { @next_run }
  } else {
    // To start in one of a few holes would only split the next result.
    @next_run = top
    @next_number = top
  }
}

// Guesses what a heap's next new page is for, since its number has to be chosen before that's
// known.
//
// A heap that only relays what it's given makes pages to keep, such as notes. Those belong
// together, even in small holes, or they would break up the runs of vacant numbers that it needs
// for receiving. A heap that sends what it builds needs such a run for its own pages too.
type Habit {
  // Whether the heap made each page. This is indexed by number, and ends at the last one that it
  // has ever made.
  is_own: List<Bool> = [],
  own_pages: Size = 0,
  // The heap is taken to be a builder until it has relayed this many more times.
  relays_awaited: Size = relays_when_new,
}
  claim @own_pages == @is_own.count(own => own)

// A heap that has never relayed may be a worker that's yet to send its first result, so it starts
// as a builder. But nothing has shown that it is one, so its first relay settles the matter.
const relays_when_new = 1

// A heap that has sent what it built is expected to again, so it takes longer to change the guess.
const relays_after_building = 16

fn Habit.is_relaying(self) -> Bool { @relays_awaited == 0 }

fn Habit.has_made(self, number: PageNumber) -> Bool { is_flagged(@is_own, number) }

fn Habit.add_own_page(edit self, number: PageNumber) {
  @is_own.grow_to(number + 1, false)
  if not replace(edit @is_own[number], true) { @own_pages += 1 }
}

fn Habit.learn(edit self, vacated: [PageNumber], sent: [(PageNumber, Page)], top: Size) {
  // A single page can be lined up whatever its number, so a heap that sends only such messages,
  // such as replies, has no need of a run.
  has_built = sent.size > 1 and sent.any(((number, _)) => @has_made(number))

  // To pass on or drop a page that it was given is to relay.
  var has_relayed = false
  for number in vacated {
    if @has_made(number) {
      @is_own[number] = false
      @own_pages -= 1
    } else {
      has_relayed = true
    }
  }

  // A heap that holds just the pages that it made first is like a new one, whatever it has done.
  if top == first_page + @own_pages {
    @relays_awaited = relays_when_new
  } else if has_built {
    @relays_awaited = relays_after_building
  } else if has_relayed and @relays_awaited > 0 {
    @relays_awaited -= 1
  }
}
