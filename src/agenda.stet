// The objects that a trace has yet to look at, by page. Some may be marked already, since it's
// cheaper to find that out for a whole page at once.

import ./layout { Address, PageNumber }
import ./word_set { WordSet }

// A page that's `swept` had its objects taken before its turn came, and is still in the queue. No
// page is in the queue twice, so the number of pages bounds its size.
type Status = idle | queued | swept

pub type Agenda {
  waiting: List<WordSet> = [],
  statuses: List<Status> = [],
  queue: Deque<PageNumber> = Deque(),
}

pub fn Agenda.new() -> Agenda { Agenda {} }

// Makes room for the page numbers below `end`.
pub fn Agenda.cover(edit self, end: Size) {
  @waiting.grow_to(end, WordSet.new())
  @statuses.grow_to(end, :idle)
}

pub inline fn Agenda.add(edit self, object: Address) {
  @waiting[object.page()].add(object.word())
  if @statuses[object.page()] is not :queued { @enqueue(object.page()) }
}

fn Agenda.enqueue(edit self, number: PageNumber) {
  if @statuses[number] is :idle { @queue.push_back(number) }
  @statuses[number] = :queued
}

// Whether any objects are waiting on this page. The number may be out of range.
pub fn Agenda.has_page(self, number: Int) -> Bool { @statuses.get(number) == :queued }

// Removes a page's waiting objects, whether or not it's next in the queue.
pub fn Agenda.take_page(edit self, number: PageNumber) -> WordSet {
  require @has_page(number)

  @statuses[number] = :swept
  replace(edit @waiting[number], WordSet.new())
}

// The first page in the queue that has waiting objects.
pub fn Agenda.next_page(edit self) -> PageNumber? {
  while @queue.first() is some(number) {
    if @has_page(number) { return number }
    @statuses[number] = :idle
    _ = @queue.pop_front()
  }

  none
}
