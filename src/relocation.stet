// Takes the objects that are marked as leaving to another space, or to other pages of their own,
// and then mends their links.
//
// Each page either goes whole or has its objects copied. New addresses are kept in a side table and
// not in the old objects, since the sender may still be using those.

part proofs/relocation

import ./layout {
  Address, Link, Node, PageNumber, Word, address_of, node_at, page_number_limit, page_words,
  word_size,
}
import ./marks { Marks }
import ./plan
import ./reach { links_to, reaches }
import ./repeats { are_distinct }
import ./space { Page, Space, pages_for_all, room_after_all, sizes_of }
import ./variables { Variables }
import ./word_set { NumberedSet, WordSet }

// A page that went whole has a new number. One that didn't has a position in `copied_pages`.
type Destination = whole(u32) | copied(u32)

// Each object's number is its position in `copies`.
type CopiedPage { source: PageNumber, objects: NumberedSet }

spec fn CopiedPage.end(self) -> Int { @objects.first() + @objects.words.words().size }

pub type Relocation {
  // This is indexed by old page number. Only the entries for the pages below are current.
  destinations: List<Destination> = [],
  pub readonly whole_pages: List<PageNumber> = [],
  copied_pages: List<CopiedPage> = [],
  copies: List<Address> = [],
}
  claim are_distinct(@whole_pages)
  claim every source in @whole_pages {
    @destinations.get(source) is some(:whole(number)) and number < page_number_limit
  }
  // Each copied page has its own run of `copies`.
  claim every i, page in @copied_pages {
    @destinations.get(page.source) is some(:copied(index))
      and index == i
      and page.objects.first() == (if i == 0 { 0 } else { @copied_pages[i - 1].end() })
      and page.end() <= @copies.size
  }
  claim @copies.size == if @copied_pages.last() is some(page) { page.end() } else { 0 }

// What a relocation is for, which only proofs see: to take all that the roots reach from one space
// to another. Both are as they were when it began. Nothing is claimed of it unless `is_sound`,
// which says that the heaps were sound then.
pub spec data Move { from: Space, roots: List<Address>, to: Space, is_sound: Bool }

pub spec fn Move.takes(self, object: Address) -> Bool { reaches(@from, @roots, object) }

pub spec fn Move.is_valid(self) -> Bool {
  @is_sound and marks.can_trace(@from, @roots) and @to.is_laid_out()
}

pub spec fn Move.is_page(self, number: PageNumber, page: Page) -> Bool {
  number < @from.pages.size and identical(@from.pages[number], page)
}

// These bytes have the objects to be taken from this page, as they were.
pub spec fn Move.is_intact(self, number: PageNumber, page: [u8]) -> Bool {
  opaque

  every word in 0..page_words {
    if @takes(address_of(number, word)) {
      node_at(page, word) == @from.node(address_of(number, word))
        and layout.end_of(page, word) <= page.size
    }
  }
}

// `objects` has each object that links out of the pages that go whole. It may have others from
// those pages, but none twice.
pub spec fn Move.is_border(self, whole_pages: [PageNumber], objects: [Address]) -> Bool {
  opaque

  are_distinct(objects)
    and (every object in objects { @takes(object) and whole_pages.has(object.page()) })
    and every holder: Address {
      every target: Address {
        if @takes(holder) and whole_pages.has(holder.page()) and links_to(@from, holder, target) {
          whole_pages.has(target.page()) or objects.has(holder)
        }
      }
    }
}

// On this page, the marks are on just the objects to be taken.
pub spec fn Move.is_marked_on(self, marks: Marks, number: PageNumber) -> Bool {
  every object: Address {
    if object.page() == number { marks.contains(object) == @takes(object) }
  }
}

// Whether the page has gone whole, or had its objects copied.
pub spec fn Relocation.has_page(self, number: PageNumber) -> Bool {
  opaque

  @whole_pages.has(number) or any page in @copied_pages { page.source == number }
}

pub spec fn Relocation.has_copied(self, object: Address) -> Bool {
  opaque

  any page in @copied_pages {
    page.source == object.page() and page.objects.words.contains(object.word())
  }
}

// What `new_address` returns.
pub spec fn Relocation.forwarded(self, object: Address) -> Address {
  opaque

  destination = @destinations.get(object.page()) else return object
  match destination {
    :whole(number) => if number < page_number_limit {
      address_of(number, object.word())
    } else {
      object
    }
    :copied(index) => {
      page = @copied_pages.get(index) else return object
      @copies.get(page.objects.first() + page.objects.words.rank(object.word())) else object
    }
  }
}

// Each object that's been taken so far has a new place of its own in `to`, and what was there
// before is unchanged.
pub spec fn Relocation.has_placed(self, move: Move, to: Space) -> Bool {
  opaque

  move.is_valid()
    and to.is_laid_out()
    and to.extends(move.to)
    and (every object: Address {
      @has_copied(object) == (@has_taken(move, object) and not @whole_pages.has(object.page()))
    })
    and (every object: Address {
      if @has_taken(move, object) {
        to.has(@forwarded(object)) and not move.to.has(@forwarded(object))
      }
    })
    and every one: Address {
      every other: Address {
        if @has_taken(move, one)
            and @has_taken(move, other)
            and @forwarded(one) == @forwarded(other) {
          one == other
        }
      }
    }
}

pub spec fn Relocation.has_taken(self, move: Move, object: Address) -> Bool {
  move.takes(object) and @has_page(object.page())
}

// Whether one of those objects is now on this page.
pub spec fn Relocation.lands_on(self, move: Move, number: PageNumber) -> Bool {
  opaque

  any object: Address {
    @has_taken(move, object) and @forwarded(object).page() == number
  }
}

// They're placed, and as they were, with their links not yet mended.
pub spec fn Relocation.has_carried(self, move: Move, to: Space) -> Bool {
  opaque

  @has_placed(move, to) and every object: Address {
    if @has_taken(move, object) { to.node(@forwarded(object)) == move.from.node(object) }
  }
}

// Every object has its place, so links can be mended.
pub spec fn Relocation.can_mend(self, move: Move, to: Space) -> Bool {
  @has_placed(move, to) and every object: Address {
    if move.takes(object) { @has_page(object.page()) }
  }
}

// An object as it is in `to`.
pub spec fn Relocation.arrived(self, to: Space, object: Address) -> Node {
  to.node(@forwarded(object))
}

// An object as it should be once it's mended.
pub spec fn Relocation.mended(self, move: Move, object: Address) -> Node {
  opaque

  was = move.from.node(object)
  Node { links: was.links.map(link => @mended_link(link, object)), data: was.data }
}

spec fn Relocation.mended_link(self, link: Link, holder: Address) -> Link {
  target = link.target(holder) else return layout.no_link
  layout.link_to(@forwarded(target), @forwarded(holder))
}

// `to` has an exact copy in new places, and what was there before is unchanged.
pub spec fn Relocation.has_finished(self, move: Move, to: Space) -> Bool {
  reach.is_copy(move.from, move.roots, to, object => @forwarded(object))
    and to.is_laid_out()
    and to.extends(move.to)
    and every object: Address {
      if move.takes(object) { not move.to.has(@forwarded(object)) }
    }
}

// All that the variables reached has an exact copy, and each variable has its own object's.
pub spec fn Relocation.has_moved(
  self,
  from: Space,
  before: Variables,
  to: Space,
  after: Variables,
) -> Bool {
  reach.is_copy(from, before.held(), to, object => @forwarded(object)) and every slot: Size {
    after.at(slot) == if before.at(slot) is some(object) { @forwarded(object) } else { none }
  }
}

pub spec fn Relocation.is_empty(self) -> Bool { @whole_pages.size == 0 and @copied_pages.size == 0 }

pub fn Relocation.new() -> Relocation { Relocation {} }

// Prepares to take objects out of `from`.
pub fn Relocation.reset(edit self, from: Space) {
  claim @is_empty()
  claim every number: PageNumber { not @has_page(number) }

  @destinations.grow_to(from.pages.size, :whole(0))
  @whole_pages.clear()
  @copied_pages = []
  @copies = []
}

// Gives a whole page to `to`. `number` is the one that it had before, and `wanted` is the one that
// was lined up for it.
pub fn Relocation.hand_over(
  edit self,
  number: PageNumber,
  take page: Page,
  wanted: Int?,
  edit to: Space,
  move: ProofOnly<Move>,
) {
  proved require page.span() > 0 and not @has_page(number)
  proved require if move.is_valid() { page.span() <= to.free() }

  spec is_valid = (old self).has_carried(move, old to) and move.is_page(number, old page)

  claim @whole_pages == old @whole_pages + [number]
  claim every other: PageNumber {
    @has_page(other) == (other == number or (old self).has_page(other))
  }

  claim to.used == old to.used + page.span()
    and to.room == old to.room
    and to.capacity == old to.capacity
  claim if is_valid { @has_carried(move, to) }

  @destinations[number] = :whole(u32(to.adopt(page, wanted)))
  @whole_pages.push(number)
  proof if is_valid {
    prove (old page).is_laid_out()
    prove every object: Address {
      if (old self).has_page(object.page()) { @forwarded(object) == (old self).forwarded(object) }
    }

    prove every object: Address {
      if move.takes(object) and object.page() == number {
        (old page).objects.has(object.word())
          and @forwarded(object).word() == object.word()
          and @has_added(move, old to, to, object)
      }
    }

    carries_a_page(old self, self, move, old to, to, number)
  }
}

// Begins a relocation within one space, in which the pages that it still has stay where they are.
// They count as going whole.
pub fn Relocation.leave_pages(edit self, space: Space, move: ProofOnly<Move>) {
  proved require @is_empty()

  spec is_valid = move.is_valid()
    and space.is_laid_out()
    and (every object: Address { not move.to.has(object) })
    and every number in space.occupied { move.is_page(number, space.pages[number]) }

  claim @whole_pages == space.occupied
  claim every number: PageNumber { @has_page(number) == space.occupied.has(number) }
  claim every object: Address {
    if space.occupied.has(object.page()) { @forwarded(object) == object }
  }

  claim if is_valid { @has_carried(move, space) }

  for done, number in space.occupied {
    invariant @whole_pages == space.occupied[..done]
      and @copied_pages.size == 0
      and @copies.size == 0
    invariant every n in @whole_pages { @destinations.get(n) is some(:whole(same)) and same == n }

    @destinations[number] = :whole(u32(number))
    @whole_pages.push(number)
  }

  prove every object: Address {
    if space.occupied.has(object.page()) { @forwarded(object) == object }
  }

  proof if is_valid {
    prove every object: Address {
      if @has_taken(move, object) {
        space.has(object) and space.node(object) == move.from.node(object)
      }
    }

    prove @has_placed(move, space)
  }
}

// Copies some of a page's objects to `to`, in order, and returns their size. The page isn't needed
// after this. Meanwhile it prefetches `ahead`, the page that's likely to be next.
pub simd fn Relocation.copy_out(
  edit self,
  number: PageNumber,
  page: [u8],
  objects: WordSet,
  edit to: Space,
  ahead: [u8],
  move: ProofOnly<Move>,
) -> Size {
  spec sizes = sizes_of(page, objects)

  proved require not @has_page(number)
  proved require if move.is_valid() { pages_for_all(to.room, sizes) <= to.free() }

  spec is_valid = (old self).has_carried(move, old to)
    and move.is_intact(number, page)
    and every word in 0..page_words {
      objects.contains(word) == move.takes(address_of(number, word))
    }

  claim result == sizes.sum()
  claim @whole_pages == old @whole_pages
  claim every other: PageNumber {
    @has_page(other) == (other == number or (old self).has_page(other))
  }

  claim to.used == old to.used + pages_for_all(old to.room, sizes)
  claim to.room == room_after_all(old to.room, sizes) and to.capacity == old to.capacity
  claim if is_valid { @has_carried(move, to) and to.extends(old to) }
  claim if is_valid {
    every object: Address {
      if (old self).has_taken(move, object) { @forwarded(object) == (old self).forwarded(object) }
    }
  }

  claim if is_valid {
    every other in to.occupied { (old to).occupied.has(other) or @lands_on(move, other) }
  }

  @destinations[number] = :copied(u32(@copied_pages.size))
  @copied_pages.push(CopiedPage { source: number, objects: objects.numbered_from(@copies.size) })

  spec first = old @copies.size
  spec words = objects.words()

  var total = 0
  for object in objects.rising() {
    spec done = _rest.done()

    invariant total == sizes[..done].sum()
    invariant to.used == old to.used + pages_for_all(old to.room, sizes[..done])
    invariant to.room == room_after_all(old to.room, sizes[..done])
      and to.capacity == old to.capacity
    invariant @copies.size == first + done and @copies[..first] == old @copies
    invariant if is_valid { to.is_laid_out() and to.extends(old to) }
    invariant every other in to.occupied {
      (old to).occupied.has(other) or any i in first..@copies.size { @copies[i].page() == other }
    }

    invariant if is_valid {
      every i in first..@copies.size {
        to.has(@copies[i])
          and not (old to).has(@copies[i])
          and to.node(@copies[i]) == node_at(page, words[i - first])
      }
    }

    invariant if is_valid {
      every j in first..@copies.size {
        every i in first..j { @copies[i] != @copies[j] }
      }
    }

    ahead.prefetch(object * word_size)
    size = layout.shape_at(page, object).size()
    spec at = @copies.size - first
    prove words[at] == object and sizes[at] == size and sizes[..at + 1][..at] == sizes[..at]
    proof if is_valid {
      layout.same_bytes_same_node(page, object, page[object * word_size..], 0)
    }

    @copies.push(to.add_copy(page[object * word_size..], size))
    total += size
  }

  prove sizes[..words.size] == sizes
  proof if is_valid {
    prove every object: Address {
      @has_copied(object)
        == ((old self).has_copied(object)
          or (object.page() == number and objects.contains(object.word())))
    }

    prove every object: Address {
      if (old self).has_taken(move, object) { @forwarded(object) == (old self).forwarded(object) }
    } by {
      prove if (old self).has_taken(move, object) {
        (old self).has_copied(object) or @whole_pages.has(object.page())
      }
    }

    prove every object: Address {
      if move.takes(object) and object.page() == number {
        objects.contains(object.word())
          and words[objects.rank(object.word())] == object.word()
          and @forwarded(object) == @copies[first + objects.rank(object.word())]
      }
    }

    prove every object: Address {
      if move.takes(object) and object.page() == number { @has_added(move, old to, to, object) }
    }

    carries_a_page(old self, self, move, old to, to, number)
    prove every i in first..@copies.size { @lands_on(move, @copies[i].page()) } by {
      object = address_of(number, Word(words[i - first]))
      prove @has_taken(move, object) and @forwarded(object) == @copies[i]
    }
  }

  total
}

// Where a leaving object is now.
pub inline fn Relocation.new_address(self, object: Address) -> Address {
  claim result == @forwarded(object)

  match @destinations[object.page()] {
    :whole(number) => address_of(number, object.word())
    :copied(index) => @copies[@copied_pages[index].objects.number(object.word())]
  }
}

// Whether every page that went whole had its number changed by the same amount. The links among
// those pages are then still right.
pub fn Relocation.kept_formation(self) -> Bool {
  claim result == @is_in_formation()

  @whole_pages.all(source => @shift(source) == @shift(@whole_pages[0]))
}

spec fn Relocation.is_in_formation(self) -> Bool {
  every source in @whole_pages {
    @forwarded(address_of(source, 0)).page() - source
      == @forwarded(address_of(@whole_pages[0], 0)).page() - @whole_pages[0]
  }
}

fn Relocation.shift(self, source: PageNumber) -> Int {
  @new_address(address_of(source, 0)).page() - source
}

// The functions below rewrite old links, once all the leaving objects are in `to`. No object may be
// mended twice.

// Mends as few objects as it can. `bordering` has those that went with their pages, but link to
// some that were copied.
pub fn Relocation.mend_needed(
  self,
  marks: Marks,
  bordering: [Address],
  edit to: Space,
  move: ProofOnly<Move>,
) {
  spec is_valid = @is_ready(move, old to, marks) and move.is_border(@whole_pages, bordering)

  claim to.has_same_pages(old to)
  claim if is_valid { @has_finished(move, to) }
  claim if @is_in_formation() { Relocation.mend_whole_pages never called }

  if not @kept_formation() { return @mend_all(marks, edit to, move) }
  @mend_copies(edit to, move)
  for done, object in bordering {
    invariant if is_valid { @can_mend(move, to) }
    invariant if is_valid {
      every other: Address {
        if move.takes(other) {
          @arrived(to, other)
            == if @has_copied(other) or bordering[..done].has(other) {
              @mended(move, other)
            } else {
              move.from.node(other)
            }
        }
      }
    }

    @mend(object, edit to, move)
  }

  proof if is_valid {
    prove every object: Address {
      if move.takes(object) and not @has_copied(object) and not bordering.has(object) {
        @mended(move, object) == move.from.node(object)
      }
    } by {
      if move.takes(object) and not @has_copied(object) and not bordering.has(object) {
        formation_needs_no_mending(self, move, object)
      }
    }

    mended_is_finished(self, move, to)
  }
}

// Every object has been carried, and the marks say which are on the pages that went whole.
pub spec fn Relocation.is_ready(self, move: Move, to: Space, marks: Marks) -> Bool {
  @has_carried(move, to)
    and (every object: Address {
      if move.takes(object) { @has_page(object.page()) }
    })
    and every number in @whole_pages { move.is_marked_on(marks, number) }
}

pub fn Relocation.mend_all(self, marks: Marks, edit to: Space, move: ProofOnly<Move>) {
  spec is_valid = @is_ready(move, old to, marks)

  claim to.has_same_pages(old to)
  claim if is_valid { @has_finished(move, to) }

  @mend_copies(edit to, move)
  @mend_whole_pages(marks, edit to, move)
  proof if is_valid { mended_is_finished(self, move, to) }
}

simd fn Relocation.mend_copies(self, edit to: Space, move: ProofOnly<Move>) {
  spec is_valid = @has_carried(move, old to) and @can_mend(move, old to)

  claim to.has_same_pages(old to)
  claim if is_valid { @can_mend(move, to) }
  claim if is_valid {
    every object: Address {
      if move.takes(object) {
        @arrived(to, object)
          == if @has_copied(object) { @mended(move, object) } else { move.from.node(object) }
      }
    }
  }

  proof if is_valid { copies_are_numbered(self) }
  var next = 0
  for done, page in @copied_pages {
    invariant next == if done == 0 { 0 } else { @copied_pages[done - 1].end() }
    invariant if is_valid { @has_mended_copies(move, to, next) }

    for word in page.objects.words.rising() {
      invariant _rest.set == page.objects.words and next == page.objects.first() + _rest.done()
      invariant if is_valid { @has_mended_copies(move, to, next) }

      spec object = address_of(page.source, word)
      prove @has_copied(object) and @position(object) == next
      @mend_at(address_of(page.source, word), @copies[next], edit to, move)
      next += 1
    }
  }
}

simd fn Relocation.mend_whole_pages(self, marks: Marks, edit to: Space, move: ProofOnly<Move>) {
  spec is_valid = @can_mend(move, old to)
    and (every number in @whole_pages { move.is_marked_on(marks, number) })
    and every object: Address {
      if move.takes(object) {
        @arrived(old to, object)
          == if @has_copied(object) { @mended(move, object) } else { move.from.node(object) }
      }
    }

  claim to.has_same_pages(old to)
  claim if is_valid {
    @can_mend(move, to) and every object: Address {
      if move.takes(object) { @arrived(to, object) == @mended(move, object) }
    }
  }

  for done, source in @whole_pages {
    invariant if is_valid {
      every object: Address {
        if move.takes(object) {
          @arrived(to, object)
            == if @has_copied(object) or @whole_pages[..done].has(object.page()) {
              @mended(move, object)
            } else {
              move.from.node(object)
            }
        }
      }
    }

    objects = marks.reached(source)
    spec before = to
    for word in objects.rising() {
      invariant if is_valid { @can_mend(move, to) }
      invariant if is_valid {
        every object: Address {
          if move.takes(object) {
            @arrived(to, object)
              == if object.page() == source and objects.rank(object.word()) < _rest.done() {
                @mended(move, object)
              } else {
                @arrived(before, object)
              }
          }
        }
      }

      @mend(address_of(source, word), edit to, move)
    }

    prove if is_valid {
      every object: Address {
        if move.takes(object) and object.page() == source {
          objects.contains(object.word()) and objects.rank(object.word()) < objects.words().size
        }
      }
    }
  }
}

// Mends the object that was at `before`.
inline fn Relocation.mend(self, before: Address, edit to: Space, move: ProofOnly<Move>) {
  @mend_at(before, @new_address(before), edit to, move)
}

inline fn Relocation.mend_at(
  self,
  before: Address,
  now: Address,
  edit to: Space,
  move: ProofOnly<Move>,
) {
  spec is_valid = @can_mend(move, old to)
    and move.takes(before)
    and now == @forwarded(before)
    and @arrived(old to, before) == move.from.node(before)

  claim to.has_same_pages(old to)
  claim if is_valid {
    @can_mend(move, to) and @arrived(to, before) == @mended(move, before)
  }

  claim if is_valid {
    every other: Address {
      if move.takes(other) and other != before { @arrived(to, other) == @arrived(old to, other) }
    }
  }

  layout.change_links(edit to.page(now.page()), now.word(), link => {
    target = link.target(before) else panic("empty links are skipped")
    layout.link_to(@new_address(target), now)
  })

  proof if is_valid {
    space.rewriting_is_local(old to, to, now)
    reach.reach_is_closed(move.from, move.roots)
    new_addresses_are_known(self, move, old to)
    prove every i, link in move.from.node(before).links {
      if link.target(before) is some(target) {
        move.from.target(before, i) == target
          and links_to(move.from, before, target)
          and move.takes(target)
      }
    }

    prove to.node(now).links == @mended(move, before).links
    stays_placed(self, move, old to, to, before)
  }
}
