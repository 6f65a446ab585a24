// The objects that a trace has yet to look at, by page. Some may be marked already, since it's
// cheaper to find that out for a whole page at once.

import ./layout { Address, PageNumber, address_of, page_words }
import ./word_set { WordSet }

// A page that's `swept` had its objects taken before its turn came, and is still in the queue. No
// page is in the queue twice, so the number of pages bounds its size.
type Status = idle | queued | swept

pub type Agenda {
  waiting: List<WordSet> = [],
  statuses: List<Status> = [],
  queue: Deque<PageNumber> = Deque(),
}
  // No waiting object can be overlooked: its page is in the queue.
  claim @waiting.size == @statuses.size
  claim every number, status in @statuses {
    status is :idle or any queued in @queue.items() { queued == number }
  }
  claim every number, words in @waiting {
    (@statuses[number] is :queued) == any word in 0..page_words { words.contains(word) }
  }

pub spec fn Agenda.contains(self, object: Address) -> Bool {
  opaque

  @waiting.get(object.page()) is some(words) and words.contains(object.word())
}

pub spec fn Agenda.is_empty(self) -> Bool {
  every object: Address { not @contains(object) }
}

pub fn Agenda.new() -> Agenda {
  claim result.is_empty()

  Agenda {}
}

// Makes room for the page numbers below `end`.
pub fn Agenda.cover(edit self, end: Size) {
  claim every object: Address { @contains(object) == (old self).contains(object) }

  @waiting.grow_to(end, WordSet.new())
  @statuses.grow_to(end, :idle)
}

pub inline fn Agenda.add(edit self, object: Address) {
  claim every other: Address {
    @contains(other) == (other == object or (old self).contains(other))
  }

  @waiting[object.page()].add(object.word())
  edit status = @statuses[object.page()]
  if status is not :queued { enqueue(object.page(), edit status, edit @queue) }
}

pub inline fn Agenda.add_all(edit self, objects: [Address]) {
  claim every object: Address {
    @contains(object) == (objects.has(object) or (old self).contains(object))
  }

  for added in objects { @add(added) }
}

// Adds the objects that are waiting on one page of another agenda.
pub fn Agenda.add_page(edit self, other: Agenda, number: PageNumber) {
  require other.has_page(number)
  claim every object: Address {
    @contains(object)
      == ((object.page() == number and other.contains(object)) or (old self).contains(object))
  }

  @waiting[number].add_all(other.waiting[number])
  enqueue(number, edit @statuses[number], edit @queue)
}

fn enqueue(number: PageNumber, edit status: Status, edit queue: Deque<PageNumber>) {
  if status is :idle { queue.push_back(number) }
  status = :queued
}

// Whether any objects are waiting on this page. The number may be out of range.
pub fn Agenda.has_page(self, number: Int) -> Bool { @statuses.get(number) == :queued }

// Removes a page's waiting objects, whether or not it's next in the queue.
pub fn Agenda.take_page(edit self, number: PageNumber) -> WordSet {
  require @has_page(number)
  claim any word in 0..page_words { result.contains(word) }
  claim every word in 0..page_words {
    result.contains(word) == (old self).contains(address_of(number, word))
  }

  claim every object: Address {
    @contains(object) == (object.page() != number and (old self).contains(object))
  }

  @statuses[number] = :swept
  replace(edit @waiting[number], WordSet.new())
}

// The first page in the queue that has waiting objects.
pub fn Agenda.next_page(edit self) -> PageNumber? {
  claim every object: Address { @contains(object) == (old self).contains(object) }
  claim if result is none { @is_empty() }

  while @queue.first() is some(number) {
    if @has_page(number) { return number }
    @statuses[number] = :idle
    _ = @queue.pop_front()
  }

  none
}
