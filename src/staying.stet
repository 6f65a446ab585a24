// What a heap's variables reach. These marks last from one send to the next, so a worker whose
// long-lived data keeps its shape, or only grows at the front, has each object traced once.

import ./agenda { Agenda }
import ./border { Border }
import ./layout { Address, PageNumber, is_flagged }
import ./marks { Marks }
import ./reach { links_to, reaches }
import ./relocation { Move, Relocation }
import ./repeats { are_distinct }
import ./settled { Settled }
import ./space { Space, objects_are_on_pages }
import ./variables { Variables }

pub type Staying {
  pub readonly marks: Marks = Marks.new(),
  // What the variables held when the marks were last brought up to date.
  traced_from: List<Address> = [],
  // Whether each page has a marked object. This ends at the last one that ever has, which rules out
  // most new objects at a glance. If it shrank, a later send could have to fill it all in again.
  is_page_marked: List<Bool> = [],
  is_stale: Bool = false,
  settled: Settled = Settled.new(),
  // Scratch memory for `update`.
  spare_agenda: Agenda = Agenda.new(),
}

// The marks are right for the variables that they were made from, unless they're known to be stale.
pub spec fn Staying.is_sound(self, space: Space) -> Bool {
  opaque

  claim if result {
    every object: Address {
      if @contains(object) { space.has(object) }
    }
  }

  @is_indexed()
    and (every object: Address {
      if @contains(object) { space.has(object) }
    })
    and @settled.is_within(@marks)
    and @spare_agenda.is_empty()
    and (@is_stale or (@is_exact(space, @traced_from) and @settled.is_sound(space)))
}

pub spec fn Staying.is_current(self) -> Bool { not @is_stale }

// The objects on these pages can move without changing a settled object.
pub spec fn Staying.can_move(self, space: Space, numbers: [PageNumber]) -> Bool {
  @is_sound(space) and @is_current() and every number in numbers { not @settled.is_fixed(number) }
}

pub spec fn Staying.contains(self, object: Address) -> Bool { @marks.contains(object) }

pub spec fn Staying.is_exact(self, space: Space, roots: [Address]) -> Bool {
  every object: Address { @contains(object) == reaches(space, roots, object) }
}

pub spec fn Staying.is_indexed(self) -> Bool {
  every number: PageNumber { @has_page(number) == @marks.has_any_on(number) }
}

// Whether the marks would be wrong if this object's links changed.
pub spec fn Staying.relies_on(self, object: Address) -> Bool { not @is_stale and @contains(object) }

// The marks outlast any change that frees no marked object, and spares the links that they rely on.
pub proof fn stays_sound(staying: Staying, before: Space, after: Space) {
  require staying.is_sound(before)
  require every object: Address {
    if staying.contains(object) { after.has(object) }
  }

  require every object: Address {
    if staying.relies_on(object) { after.node(object).links == before.node(object).links }
  }

  claim staying.is_sound(after)

  if not staying.is_stale { reach.reach_is_local(before, after, staying.traced_from) }
}

pub proof fn starts_sound(space: Space, staying: Staying) {
  require staying.is_blank()

  claim staying.is_sound(space)
}

pub spec fn Staying.is_blank(self) -> Bool {
  @is_page_marked.size == 0
    and @traced_from.size == 0
    and @settled.is_empty()
    and @spare_agenda.is_empty()
    and every object: Address { not @contains(object) }
}

pub fn Staying.new() -> Staying {
  claim result.is_blank()

  Staying {}
}

// Whether the variables reached anything on this page at the last update.
pub inline fn Staying.has_page(self, number: PageNumber) -> Bool {
  is_flagged(@is_page_marked, number)
}

// The border around those pages.
pub fn Staying.border(self) -> Border { Border.new(@is_page_marked) }

// Call this whenever one of an object's links is written.
pub inline fn Staying.note_write(edit self, object: Address, space: ProofOnly<Space>) {
  claim if (old self).is_sound(space) { @is_sound(space) and not @relies_on(object) }

  if @has_page(object.page()) and @marks.has(object) { @is_stale = true }
}

// Marks exactly what the variables reach now.
//
// A path from a variable passes only through marked objects. So if none of those has had a link
// written, and each object that a variable has let go of is still reached, all that was marked is.
pub fn Staying.update(edit self, space: Space, variables: Variables, edit agenda: Agenda) {
  spec roots = variables.held()
  spec is_valid =
    (old self).is_sound(space) and marks.can_trace(space, roots) and (old agenda).is_empty()

  claim if is_valid {
    @is_sound(space) and @is_current() and @is_exact(space, roots) and agenda.is_empty()
  }

  claim if is_valid {
    every number: PageNumber {
      @has_page(number) == reach.reaches_page(space, roots, number)
    }
  }

  proof if is_valid { objects_are_on_pages(space) }
  held = variables.roots()
  if not @is_stale and held == @traced_from { return }
  (dropped, added) = changes(@traced_from, held)
  proof if is_valid {
    reach.reach_is_closed(space, roots)
    reach.reach_is_closed(space, added)
    reach.reach_is_closed(space, @traced_from)
    reach.reach_is_least(space, added, object => reaches(space, roots, object))
  }

  has_only_grown = not @is_stale and @finds_again(space, dropped, added, edit agenda)
  proof if is_valid and has_only_grown {
    reach.reach_is_least(space, @traced_from, object => reaches(space, roots, object))
    reach.reach_is_least(
      space,
      roots,
      object => reaches(space, @traced_from, object) or reaches(space, added, object),
    )
  }

  if not has_only_grown { @unmark_old_pages(space) }

  @marks.trace(space, if has_only_grown { added[..] } else { held }, edit agenda)
  prove if is_valid { @is_exact(space, roots) }
  @traced_from = held
  @is_stale = false
  for done, number in space.occupied {
    invariant every n in space.occupied[..done] {
      if @marks.has_any_on(n) { @has_page(n) }
    }

    invariant if is_valid {
      every n: PageNumber {
        if @has_page(n) { @marks.has_any_on(n) }
      }
    }

    if not @has_page(number) and @marks.is_reached(number) { @mark_page(number) }
  }
}

// The objects that were and that are at each position where two lists of roots differ.
fn changes(before: [Address], after: [Address]) -> (List<Address>, List<Address>) {
  claim every root in result.0 { before.has(root) }
  claim every root in result.1 { after.has(root) }
  claim every root in before { after.has(root) or result.0.has(root) }
  claim every root in after { before.has(root) or result.1.has(root) }

  common = min(before.size, after.size)
  var dropped = copy before[common..], added = copy after[common..]
  if before[..common] == after[..common] { return (dropped, added) }
  for position in 0..common {
    if before[position] == after[position] { continue }
    dropped.push(before[position])
    added.push(after[position])
  }

  (dropped, added)
}

// Whether the added roots lead to all of the dropped ones, by way of objects that weren't marked.
//
// It marks those objects as it goes, and the work isn't wasted if the answer is no. The marks on
// pages that had none are right either way, and `agenda` is left with all that they link to on the
// others, so a trace can go on from there.
fn Staying.finds_again(
  edit self,
  space: Space,
  dropped: [Address],
  added: [Address],
  edit agenda: Agenda,
) -> Bool {
  spec was = old self
  spec is_valid = was.is_indexed()
    and reach.is_closed(space, object => was.contains(object))
    and (every object in dropped { was.contains(object) })
    and marks.can_trace(space, added)
    and was.spare_agenda.is_empty()
    and (old agenda).is_empty()

  claim identical(self, Staying { ..was, marks: @marks, spare_agenda: @spare_agenda })
  claim if is_valid {
    @spare_agenda.is_empty() and every object: Address {
      if @marks.has_gained(was.marks, object) or agenda.contains(object) {
        reaches(space, added, object)
      }
    }
  }

  claim if is_valid and result {
    (every object in dropped { reaches(space, added, object) })
      and reach.is_closed(space, object => @contains(object))
      and every object: Address {
        if was.contains(object) { @contains(object) }
      }
  }

  claim if is_valid {
    every holder: Address {
      every target: Address {
        if @contains(holder) and not @has_page(holder.page()) and links_to(space, holder, target) {
          if @has_page(target.page()) { agenda.contains(target) } else { @contains(target) }
        }
      }
    }
  }

  if dropped.is_empty() { return true }
  for done, object in dropped {
    invariant every other: Address {
      @contains(other) == (was.contains(other) and not dropped[..done].has(other))
    }

    @marks.remove(object)
  }

  @marks.explore(
    space,
    added,
    number => is_flagged(@is_page_marked, number),
    edit @spare_agenda,
    edit agenda,
  )
  dropped.all(object => @marks.has(object))
}

// Unmarks each page that had marks at the last update.
fn Staying.unmark_old_pages(edit self, space: Space) {
  spec was = old self

  claim every number: PageNumber {
    @has_page(number) == (was.has_page(number) and not space.occupied.has(number))
  }

  claim every object: Address {
    @contains(object)
      == (was.contains(object) and @has_page(object.page()) == was.has_page(object.page()))
  }

  claim every object: Address {
    if @settled.contains(object) {
      was.settled.contains(object) and not space.occupied.has(object.page())
    }
  }

  @settled.clear(space)
  for number in space.occupied {
    if @has_page(number) { @unmark_page(number) }
  }
}

// Lists the marked objects on the pages that stay that link to a lopsided one, and maybe others.
pub fn Staying.holders(
  edit self,
  space: Space,
  staying: [PageNumber],
  lopsided: [PageNumber],
) -> List<Address> {
  spec is_valid = space.is_laid_out()
    and (old self).is_sound(space)
    and (old self).is_current()
    and every number in lopsided { space.occupied.has(number) and not staying.has(number) }

  proved require are_distinct(staying)
  claim identical(self, Staying { ..old self, settled: @settled })
  claim if is_valid { @can_move(space, lopsided) }

  @settled.holders(space, @marks, staying, lopsided)
}

// Has the marks follow the objects on these pages, which have moved, so that the next send needn't
// trace them. Call this once the links and the variables lead to the new addresses.
pub fn Staying.forward(
  edit self,
  numbers: [PageNumber],
  relocation: Relocation,
  variables: Variables,
  space: ProofOnly<Space>,
  move: ProofOnly<Move>,
) {
  spec is_valid = (old self).can_move(move.from, numbers)
    and (old self).is_exact(move.from, move.roots)
    and relocation.has_finished(move, space)
    and reach.are_places(move.roots, variables.held(), object => relocation.forwarded(object))
    and every object: Address {
      if move.takes(object) and not numbers.has(object.page()) {
        relocation.forwarded(object) == object
      }
    }

  claim if is_valid { @is_sound(space) }

  // Every old mark goes first, since the objects' new pages may have the same numbers.
  objects = @marks.objects_on(numbers)
  for done, number in numbers {
    invariant every object: Address {
      @contains(object) == ((old self).contains(object) and not numbers[..done].has(object.page()))
    }

    @unmark_page(number)
  }

  spec unmoved = self
  for done, object in objects {
    invariant if is_valid { @is_indexed() }
    invariant every place: Address {
      @contains(place)
        == (unmoved.contains(place)
          or any i in 0..done { relocation.forwarded(objects[i]) == place })
    }

    @mark(relocation.new_address(object))
  }

  @traced_from = variables.roots()
  proof if is_valid {
    reach.copy_is_reached(
      move.from,
      move.roots,
      space,
      @traced_from,
      object => relocation.forwarded(object),
    )
    prove every object: Address {
      if move.takes(object) { @contains(relocation.forwarded(object)) }
    }

    prove every place: Address {
      if @contains(place) { space.has(place) and reaches(space, @traced_from, place) }
    }

    survives_a_move(@settled, relocation, move, space)
  }
}

// Nothing on a fixed page has moved, so the settled objects' links lead where they did.
proof fn survives_a_move(settled: Settled, relocation: Relocation, move: Move, space: Space) {
  require settled.is_sound(move.from), relocation.has_finished(move, space)
  require every object: Address {
    (if settled.contains(object) { move.takes(object) })
      and (if move.takes(object) and settled.is_fixed(object.page()) {
        relocation.forwarded(object) == object
      })
  }

  claim settled.is_sound(space)

  reach.reach_is_closed(move.from, move.roots)
  prove every holder: Address {
    if settled.contains(holder) {
      every index in 0..space.node(holder).links.size {
        if space.target(holder, index) is some(target) { settled.is_fixed(target.page()) }
      }
    }
  } by {
    if settled.contains(holder) {
      prove every index in 0..move.from.node(holder).links.size {
        if move.from.target(holder, index) is some(target) { links_to(move.from, holder, target) }
      }
    }
  }
}

fn Staying.unmark_page(edit self, number: PageNumber) {
  claim if (old self).is_indexed() { @is_indexed() }
  claim every other: PageNumber {
    @has_page(other) == (other != number and (old self).has_page(other))
  }

  claim every object: Address {
    @contains(object) == ((old self).contains(object) and object.page() != number)
  }

  @marks.clear_page(number)
  @is_page_marked[number] = false
}

fn Staying.mark(edit self, object: Address) {
  claim if (old self).is_indexed() { @is_indexed() }
  claim every other: Address {
    @contains(other) == (other == object or (old self).contains(other))
  }

  @marks.add(object)
  @mark_page(object.page())
}

fn Staying.mark_page(edit self, number: PageNumber) {
  @is_page_marked.grow_to(number + 1, false)
  @is_page_marked[number] = true
}
