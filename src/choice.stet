// Chooses the way that a send goes, and so each page's fate, once both colors have been marked.
// Nothing here changes a heap.

part of collector

// A way to send, and the pages that it moves the sender's objects from.
type Choice { way: Way, lopsided: Set<PageNumber> = Set() }

// Moving the sender's objects can take a pass over all that it keeps, so it has to save more than
// this many bytes of copying. A result that was built in one go never does.
const negligible_saving = 2 * page_size

fn Collector.stays(self, choice: Choice, number: PageNumber) -> Bool {
  @staying.has_page(number) and not choice.lopsided.has(number)
}

// Unless a page leaves, any leaving objects on it are copied.
fn Collector.fate(self, choice: Choice, number: PageNumber) -> Fate {
  claim (result is :stays) == @stays(choice, number)
  claim (result is :leaves)
    == (result is not :stays and choice.way is not :packed_copy and @leaving.has_any_on(number))

  if @stays(choice, number) { return :stays }
  if choice.way is not :packed_copy and @leaving.is_reached(number) { :leaves } else { :freed }
}

// The first way that's tried and that `to` has room for.
fn Collector.choose(self, from: Space, to: Space, plan: ProofOnly<Plan>) -> Choice fails NoRoom {
  spec is_valid = identical(plan.from, from) and @follows(plan)

  claim if is_valid { fails == (plan.least_pages_needed(to) > to.free()) }
  claim if is_valid and succeeds { result.way == plan.way(to) and result.follows(plan) }
  claim if is_valid and fails refusal {
    refusal.pages_needed == plan.least_pages_needed(to) and refusal.pages_free == to.free()
  }

  proof savings_add_up(plan)
  usual = Choice { way: :mixed_pages_stay }
  forecast = @forecast(usual, from, to, plan)
  var least = forecast.pages
  if forecast.saving > negligible_saving {
    moving = Choice { way: :smaller_side_moves, lopsided: Set.of(forecast.lopsided) }
    needed = @forecast(moving, from, to, plan).pages
    if needed <= to.free() { return moving }
    least = min(least, needed)
  }

  if forecast.pages <= to.free() { return usual }
  packing = Choice { way: :packed_copy }
  needed = @forecast(packing, from, to, plan).pages
  if needed <= to.free() { return packing }
  fail NoRoom { pages_needed: min(least, needed), pages_free: to.free() }
}

// The pages that a way needs in the receiver. For `:mixed_pages_stay`, it also has the lopsided
// pages, and the bytes of copying that moving the sender's objects off them would save.
type Forecast { pages: Size, lopsided: List<PageNumber>, saving: Size }

// How tightly copies pack depends on their order, so this has to visit them in the same order as
// `deliver` does. It weighs each mixed page as it goes, while that's in the cache.
simd fn Collector.forecast(
  self,
  choice: Choice,
  from: Space,
  to: Space,
  plan: ProofOnly<Plan>,
) -> Forecast {
  spec way = choice.way
  spec is_valid = identical(plan.from, from) and @follows(plan) and choice.follows(plan)
  spec is_weighing = is_valid and way is :mixed_pages_stay

  claim if is_valid { result.pages == plan.pages_needed(way, to) }
  claim if is_weighing {
    result.lopsided == from.occupied.filter(number => plan.saving_on(number) > 0)
      and result.saving == from.occupied.sum(number => plan.saving_on(number))
  }

  proof if is_valid { marks_give_fates(self, choice, plan) }
  var demand = to.demand(), lopsided = List<PageNumber>(), saving: Size = 0
  for done, number in from.occupied {
    spec kept = from.occupied[..done].filter(n => plan.copies_from(way, n))
    spec given = from.occupied[..done].filter(n => plan.gives(way, n))
    spec copied = sizes_from(from, plan.messages, kept)

    invariant if is_valid {
      demand.pages == given.sum(n => plan.span(n)) + pages_for_all(to.room, copied)
    }

    invariant if is_valid { demand.room == room_after_all(to.room, copied) }
    invariant if is_weighing {
      lopsided == from.occupied[..done].filter(n => plan.saving_on(n) > 0)
        and saving == from.occupied[..done].sum(n => plan.saving_on(n))
    }

    proof sides_are_reached(from, plan.messages, number)
    proof sides_are_reached(from, plan.kept, number)
    if not @leaving.is_reached(number) { continue }
    if @fate(choice, number) is :leaves {
      demand.add_page(from.pages[number])
    } else {
      objects = @leaving.reached(number)
      proof if is_valid {
        marks_give_side(from, plan.messages, number, objects)
        next_page_adds_up(from, plan.messages, kept + [number], kept.size, to.room)
        prove (kept + [number])[..kept.size] == kept
        prove (kept + [number])[..kept.size + 1]
          == from.occupied[..done + 1].filter(n => plan.copies_from(way, n))
      }

      size = demand.add_objects(from.page(number), objects, from.page_or_empty(number + 1))
      if choice.way is :mixed_pages_stay {
        others = @staying.marks.reached(number)
        proof if is_valid { marks_give_side(from, plan.kept, number, others) }
        bytes = excess(from.page(number), objects, size, others)
        prove if is_valid { bytes == plan.saving_on(number) }
        if bytes > 0 { lopsided.push(number) }
        saving += bytes
      }
    }
  }

  Forecast { pages: demand.pages, lopsided, saving }
}

// How much larger some of a page's objects are than the others, if they are. `size` is theirs. This
// reads as few headers as it can, since most sends go on to move nothing.
inline fn excess(page: [u8], objects: WordSet, size: Size, others: WordSet) -> Size {
  spec sizes = sizes_of(page, others)

  proved require size == sizes_of(page, objects).sum()
  claim result == max(size - sizes.sum(), 0)

  if objects.next_not_in(others, lowest: true) is none {
    proof subset_is_no_larger(page, objects, others)
    return 0
  }

  var left: Int = size
  for other in others.rising() {
    invariant _rest.set == others and _rest.done() <= sizes.size
    invariant left == size - sizes[.._rest.done()].sum() >= 0

    left -= layout.shape_at(page, other).size()
    if left <= 0 { return 0 }
  }

  left
}
