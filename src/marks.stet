// Finds the objects that can be reached from some roots, and marks them. Each Marks is one color.
//
// The marks are kept beside the pages, so tracing never writes to a heap. It works a page at a
// time: a link to another page only adds to that page's waiting objects, which are scanned together
// later, in the order of src/sweep.stet.

part proofs/marks

import ./agenda { Agenda }
import ./border { Border }
import ./layout { Address, PageNumber, Word, address_of, no_link, node_at, page_size, page_words }
import ./page_scan { FarLink, PageScan, at_offset, has_link }
import ./reach { links_to, reaches }
import ./repeats { are_distinct }
import ./space { Space }
import ./sweep { Sweep }
import ./word_set { WordSet }

pub type Marks { reached: List<WordSet> = [] }

pub spec fn Marks.contains(self, object: Address) -> Bool {
  opaque

  @reached.get(object.page()) is some(words) and words.contains(object.word())
}

pub spec fn Marks.has_gained(self, start: Marks, object: Address) -> Bool {
  @contains(object) and not start.contains(object)
}

pub fn Marks.new() -> Marks {
  claim every object: Address { not result.contains(object) }

  Marks {}
}

// Each of the space's page numbers can be asked about without a panic.
pub spec fn Marks.covers(self, space: Space) -> Bool { @reached.size >= space.pages.size }

fn Marks.cover(edit self, space: Space) {
  claim @covers(space)
  claim every object: Address { @contains(object) == (old self).contains(object) }

  @reached.grow_to(space.pages.size, WordSet.new())
}

// Unmarks the pages that `space` has. Marks for other page numbers are never read, so the time that
// this takes doesn't depend on how large the heap once was.
pub fn Marks.clear(edit self, space: Space) {
  claim every object: Address {
    @contains(object) == ((old self).contains(object) and not space.occupied.has(object.page()))
  }

  @cover(space)
  for done, number in space.occupied {
    invariant every object: Address {
      @contains(object)
        == ((old self).contains(object) and not space.occupied[..done].has(object.page()))
    }

    @reached[number] = WordSet.new()
  }
}

pub fn Marks.clear_page(edit self, number: PageNumber) {
  claim every object: Address {
    @contains(object) == ((old self).contains(object) and object.page() != number)
  }

  @reached[number] = WordSet.new()
}

pub fn Marks.add(edit self, object: Address) {
  claim every other: Address {
    @contains(other) == (other == object or (old self).contains(other))
  }

  @reached.grow_to(object.page() + 1, WordSet.new())
  @reached[object.page()].add(object.word())
}

pub fn Marks.remove(edit self, object: Address) {
  claim every other: Address {
    @contains(other) == (other != object and (old self).contains(other))
  }

  @reached[object.page()].remove(object.word())
}

pub fn Marks.has(self, object: Address) -> Bool {
  claim result == @contains(object)

  @reached[object.page()].has(object.word())
}

// The marked objects on a page.
pub fn Marks.reached(self, page: PageNumber) -> read WordSet {
  claim every word in 0..page_words { result.contains(word) == @contains(address_of(page, word)) }

  @reached[page]
}

// Lists the marked objects on these pages.
pub fn Marks.objects_on(self, numbers: [PageNumber]) -> List<Address> {
  claim every object: Address {
    result.has(object) == (numbers.has(object.page()) and @contains(object))
  }

  var objects = List<Address>()
  for number in numbers {
    words = @reached(number)
    spec before = objects
    for word in words.rising() {
      invariant every object: Address {
        objects.has(object) == (before.has(object) or is_among(object, number, words, _rest.done()))
      }

      objects.push(address_of(number, word))
    }
  }

  objects
}

// Lists the marked objects on these pages that link to another page for which `is_wanted` holds.
pub simd fn Marks.linking(
  self,
  space: Space,
  numbers: [PageNumber],
  is_wanted: fn(PageNumber) -> Bool,
) -> List<Address> {
  proved require are_distinct(numbers)
  claim are_distinct(result)
  claim every object in result { numbers.has(object.page()) and @contains(object) }
  claim every object: Address {
    if numbers.has(object.page())
        and @contains(object)
        and links_to_wanted(space, object, is_wanted) {
      result.has(object)
    }
  }

  var holders = List<Address>()
  for done, number in numbers {
    invariant are_distinct(holders)
    invariant every object in holders { numbers[..done].has(object.page()) and @contains(object) }
    invariant every object: Address {
      if numbers[..done].has(object.page())
          and @contains(object)
          and links_to_wanted(space, object, is_wanted) {
        holders.has(object)
      }
    }

    page = space.page(number)
    ahead = space.page_or_empty(number + 1)
    words = @reached(number)
    for word in words.rising() {
      invariant every object in holders {
        (numbers[..done].has(object.page()) and @contains(object))
          or is_among(object, number, words, _rest.done())
      }

      invariant every object: Address {
        if ((numbers[..done].has(object.page()) and @contains(object))
              or is_among(object, number, words, _rest.done()))
            and links_to_wanted(space, object, is_wanted) {
          holders.has(object)
        }
      }

      ahead.prefetch(word * layout.word_size)
      holder = address_of(number, word)
      if links_out(page, holder, is_wanted, proof_only(space)) { holders.push(holder) }
    }
  }

  holders
}

pub spec fn links_to_wanted(
  space: Space,
  holder: Address,
  is_wanted: fn(PageNumber) -> Bool,
) -> Bool {
  any target: Address {
    links_to(space, holder, target) and target.page() != holder.page() and is_wanted(target.page())
  }
}

inline fn links_out(
  page: [u8],
  object: Address,
  is_wanted: fn(PageNumber) -> Bool,
  space: ProofOnly<Space>,
) -> Bool {
  proved require space.node(object) == node_at(page, object.word())
  claim if links_to_wanted(space, object, is_wanted) { result }

  for index in 0..layout.shape_at(page, object.word()).link_count {
    target = layout.link_at(page, object.word(), index).target(object) else continue
    if target.page() != object.page() and is_wanted(target.page()) { return true }
  }

  false
}

pub fn Marks.is_reached(self, page: PageNumber) -> Bool {
  claim result == @has_any_on(page)

  words = @reached[page]
  prove every word in 0..page_words { words.contains(word) == @contains(address_of(page, word)) }

  not words.is_empty()
}

pub spec fn Marks.has_any_on(self, page: Int) -> Bool {
  opaque

  any object: Address { object.page() == page and @contains(object) }
}

// The total size of the marked objects on one page, and on all of them.
pub spec fn Marks.size_on(self, space: Space, page: PageNumber) -> Int {
  opaque

  range_list(0, page_words).sum(word => @size_at(space, address_of(page, Word(word))))
}

pub spec fn Marks.size_at(self, space: Space, object: Address) -> Int {
  if @contains(object) { space.node(object).size() } else { 0 }
}

pub spec fn Marks.size(self, space: Space) -> Int {
  opaque

  space.occupied.sum(number => @size_on(space, number))
}

pub spec fn can_trace(space: Space, roots: [Address]) -> Bool {
  space.is_laid_out() and every object: Address {
    if reaches(space, roots, object) { space.has(object) }
  }
}

// The border lists each newly marked object that links across it, once.
pub spec fn Marks.has_listed(self, space: Space, start: Marks, border: Border) -> Bool {
  are_distinct(border.objects) and every object: Address {
    border.objects.has(object)
      == (@has_gained(start, object) and border.is_crossed_by(space, object))
  }
}

// New marks, on just what the roots reach.
pub inline fn Marks.of(space: Space, roots: [Address]) -> Marks {
  claim result.covers(space)
  claim if can_trace(space, roots) {
    every object: Address { result.contains(object) == reaches(space, roots, object) }
  }

  var marks = Marks.new(), agenda = Agenda.new()
  marks.trace(space, roots, edit agenda)
  marks
}

// Marks everything that the roots reach. `agenda` may start with some of those objects, and is left
// empty.
pub inline fn Marks.trace(edit self, space: Space, roots: [Address], edit agenda: Agenda) {
  var border = Border.around_nothing()
  _ = @trace_with_border(space, roots, edit agenda, edit border)
}

// The same, but `border` is told of each link from a newly marked object to another page. Returns
// the total size of the objects that weren't marked yet.
pub fn Marks.trace_with_border(
  edit self,
  space: Space,
  roots: [Address],
  edit agenda: Agenda,
  edit border: Border,
) -> Size {
  spec start = old self
  spec is_valid = can_trace(space, roots)
    and (old border).objects.size == 0
    and every object: Address {
      if (old agenda).contains(object) { reaches(space, roots, object) }
    }

  // Marks that are there already have to be those of a trace that's finished, but for the agenda.
  spec is_finished = every holder: Address {
    every target: Address {
      if start.contains(holder)
          and reaches(space, roots, holder)
          and links_to(space, holder, target) {
        start.contains(target) or (old agenda).contains(target)
      }
    }
  }

  claim agenda.is_empty() and border.is_page_inside == old border.is_page_inside
  claim if is_valid and is_finished {
    every object: Address {
      @contains(object) == (start.contains(object) or reaches(space, roots, object))
    }
  }

  claim @covers(space)
  claim if is_valid { @has_listed(space, start, border) }
  claim if is_valid { result == @size(space) - start.size(space) }

  proof reach.reach_is_closed(space, roots)
  @cover(space)
  proof same_marks_same_size(start, self, space)
  agenda.cover(space.pages.size)
  agenda.add_all(roots)
  var sweep = Sweep.new(), scan = PageScan.new(), total = 0
  while sweep.advance(edit agenda) {
    invariant if is_valid {
      @is_midway(space, roots, start, agenda, border) and total == @size(space) - start.size(space)
    }

    invariant if is_valid { @accounts_for(old agenda, agenda) }

    total += @scan_page(
      space,
      sweep,
      edit agenda,
      edit scan,
      edit border,
      proof_only(roots),
      proof_only(start),
    )
  }

  proof if is_valid and is_finished {
    reach.reach_is_least(
      space,
      roots,
      object => @contains(object) and reaches(space, roots, object),
    )
  }

  total
}

// Marks what the roots reach by way of objects that aren't marked yet. Each object by which it
// comes to a page for which `is_watched` holds is added to `entrances`.
pub fn Marks.explore(
  edit self,
  space: Space,
  roots: [Address],
  is_watched: fn(PageNumber) -> Bool,
  edit agenda: Agenda,
  edit entrances: Agenda,
) {
  spec start = old self
  spec is_valid = can_trace(space, roots) and (old agenda).is_empty() and (old entrances).is_empty()

  claim agenda.is_empty()
  claim if is_valid {
    every object: Address {
      (if start.contains(object) { @contains(object) })
        and (if @has_gained(start, object) or entrances.contains(object) {
          reaches(space, roots, object)
        })
    }
  }

  claim if is_valid {
    every holder: Address {
      every target: Address {
        if @has_gained(start, holder) and links_to(space, holder, target) {
          @contains(target)
            and (if is_watched(target.page()) and target.page() != holder.page() {
              entrances.contains(target)
            })
        }
      }
    }
  }

  proof reach.reach_is_closed(space, roots)
  @cover(space)
  agenda.cover(space.pages.size)
  entrances.cover(space.pages.size)
  agenda.add_all(roots)
  var sweep = Sweep.new(), scan = PageScan.new(), border = Border.around_nothing()
  while sweep.advance(edit agenda) {
    invariant if is_valid { @is_midway(space, roots, start, agenda, border) }
    invariant if is_valid {
      @has_noted(space, roots, start, is_watched, agenda, entrances)
    }

    if is_watched(sweep.page) { entrances.add_page(agenda, sweep.page) }
    _ = @scan_page(
      space,
      sweep,
      edit agenda,
      edit scan,
      edit border,
      proof_only(roots),
      proof_only(start),
    )
  }
}

// Scans the objects that are waiting on the sweep's page, and all that they reach within it.
// Returns their size.
simd fn Marks.scan_page(
  edit self,
  space: Space,
  sweep: Sweep,
  edit agenda: Agenda,
  edit scan: PageScan,
  edit border: Border,
  roots: ProofOnly<List<Address>>,
  start: ProofOnly<Marks>,
) -> Size {
  spec is_valid = (old self).is_midway(space, roots, start, old agenda, old border)

  claim border.is_page_inside == old border.is_page_inside
  claim if is_valid { @is_midway(space, roots, start, agenda, border) }
  claim if is_valid { result == @size(space) - (old self).size(space) }
  claim if is_valid {
    @has_scanned(old self, space, sweep.page, old agenda, agenda)
  }

  proof reach.reach_is_closed(space, roots)
  (number, direction) = (sweep.page, sweep.direction)
  waiting = agenda.take_page(number)
  page = space.page(number)
  if page.size > page_size {
    // Only one object starts on a large page.
    prove if is_valid {
      every object: Address {
        if object.page() == number and (old agenda).contains(object) {
          object == address_of(number, 0)
        }
      }
    }

    size = @scan_large_object(space, address_of(number, 0), edit agenda, edit border)
    proof if is_valid {
      one_mark_adds_its_size(old self, self, space, address_of(number, 0))
    }

    return size
  }

  ahead = space.page_or_empty(number + direction.step)
  spec bound =
    range_list(0, page_words).map(word => reaches(space, roots, address_of(number, word)))
  proof offsets_are_addresses(space, number)
  total = scan.run(page, waiting, edit @reached[number], direction, ahead, proof_only(bound))
  spec found = scan.far_links[..scan.far_count]
  prove every object: Address {
    if object.page() != number { @contains(object) == (old self).contains(object) }
  }

  prove every object: Address {
    if object.page() == number {
      @contains(object) == @reached[number].contains(object.word())
        and (old self).contains(object) == (old @reached)[number].contains(object.word())
    }
  }

  prove every link in found {
    @has_gained(old self, link.source(number))
      and links_to(space, link.source(number), at_offset(number, link.offset))
  }

  prove every holder: Address {
    every target: Address {
      if @has_gained(old self, holder) and links_to(space, holder, target) {
        if target.page() == number {
          @contains(target)
        } else {
          found.has(FarLink { holder: u32(holder.word()), offset: offset_of(number, target) })
        }
      }
    }
  }

  follow_far_links(scan.found(), number, edit agenda, edit border)
  proof if is_valid {
    prove every object: Address {
      if @has_gained(old self, object) {
        object.page() == number and bound[object.word()] and reaches(space, roots, object)
      }
    }

    prove every object: Address {
      if agenda.contains(object) { reaches(space, roots, object) }
    }

    prove every holder: Address {
      every target: Address {
        if @has_gained(old self, holder) and links_to(space, holder, target) {
          @contains(target) or agenda.contains(target)
        }
      }
    }

    prove every object: Address {
      border.objects.has(object)
        == ((old border).objects.has(object)
          or (@has_gained(old self, object) and border.is_crossed_by(space, object)))
    }

    prove @has_listed(space, start, border)
    sizes_agree(old self, space, number, (old @reached)[number])
    sizes_agree(self, space, number, @reached[number])
    size_changes_on_one_page(old self, self, space, number)
  }

  total
}

inline fn follow_far_links(
  links: [FarLink],
  page: PageNumber,
  edit agenda: Agenda,
  edit border: Border,
) {
  proved require every link in links { link.holder < page_words }

  spec was = old border
  spec is_new = page_scan.is_grouped(links)
    and are_distinct(was.objects)
    and every link in links { not was.objects.has(link.source(page)) }

  claim border.is_page_inside == was.is_page_inside
  claim every object: Address {
    agenda.contains(object)
      == ((old agenda).contains(object)
        or any link in links { at_offset(page, link.offset) == object })
  }

  claim every object: Address {
    border.objects.has(object)
      == (was.objects.has(object) or any link in links {
        link.source(page) == object and was.is_crossed(object, at_offset(page, link.offset))
      })
  }

  claim if is_new { are_distinct(border.objects) }

  for done, link in links {
    invariant every object: Address {
      border.objects.has(object)
        == (was.objects.has(object) or any i in 0..done {
          links[i].source(page) == object
            and was.is_crossed(object, at_offset(page, links[i].offset))
        })
    }

    invariant if is_new {
      every i in done..links.size {
        if border.objects.has(links[i].source(page)) {
          border.objects.last() == links[i].source(page)
        }
      }
    }

    target = at_offset(page, link.offset)
    border.note_link(link.source(page), target)
    agenda.add(target)
  }
}

fn Marks.scan_large_object(
  edit self,
  space: Space,
  object: Address,
  edit agenda: Agenda,
  edit border: Border,
) -> Size {
  spec was = old border
  spec is_new = not (old self).contains(object)

  claim result == if is_new { space.node(object).size() } else { 0 }
  claim border.is_page_inside == was.is_page_inside
  claim every other: Address {
    @contains(other) == (other == object or (old self).contains(other))
  }

  claim every other: Address {
    agenda.contains(other)
      == ((old agenda).contains(other)
        or (is_new and other != object and links_to(space, object, other)))
  }

  claim if is_new and was.is_crossed_by(space, object) and not was.objects.has(object) {
    border.objects == was.objects + [object]
  }

  claim if not (is_new and was.is_crossed_by(space, object)) { border.objects == was.objects }

  if @has(object) { return 0 }
  @reached[object.page()].add(object.word())

  shape = space.shape(object)
  for index in 0..shape.link_count {
    spec has_crossed = any i in 0..index {
      space.target(object, i) is some(other) and was.is_crossed(object, other)
    }

    invariant border.objects
      == if has_crossed and was.objects.last() != object {
        was.objects + [object]
      } else {
        was.objects
      }

    target = space.link(object, index) else continue
    if target == object { continue }
    border.note_link(object, target)
    agenda.add(target)
  }

  shape.size()
}
