// Decides what happens to each page when a message is sent, and carries that out.

part proofs/collector

import ./agenda { Agenda }
import ./border { Border }
import ./carrying { copy_from_pages, hand_over_pages }
import ./demand { Demand }
import ./layout { Address, PageNumber, Word, address_of, page_size, page_words }
import ./marks { Marks, can_trace }
import ./numbering
import ./page_scan
import ./plan {
  Plan, next_page_adds_up, other_ways_move_nothing, savings_add_up, sides_are_reached, sizes_add_up,
  sizes_from, sizes_on,
}
import ./reach { reaches, reaches_page }
import ./relocation { Move, Relocation, marks_give_side }
import ./space {
  Fate, NoRoom, Page, Space, objects_are_on_pages, pages_for_all, room_after_all, sizes_of,
}
import ./staying { Staying }
import ./survivors
import ./variables { Variables }
import ./way { Way }
import ./word_set { WordSet }

// The two colors, and scratch memory. An object that's shared between a message and its sender gets
// both colors. All this is kept between calls, so that a call needn't set up a table for every page
// number that the heap has ever used.
pub type Collector {
  pub staying: Staying,
  leaving: Marks,
  agenda: Agenda,
  pub readonly relocation: Relocation,
  // Where the sender's own objects went, in the last send that moved any.
  pub readonly moved: Relocation,
}

pub spec fn Collector.is_sound(self, space: Space) -> Bool {
  @staying.is_sound(space) and @agenda.is_empty()
}

pub spec fn Collector.is_blank(self) -> Bool { @staying.is_blank() and @agenda.is_empty() }

pub fn Collector.new() -> Collector {
  claim result.is_blank()

  Collector {
    staying: Staying.new(),
    leaving: Marks.new(),
    agenda: Agenda.new(),
    relocation: Relocation.new(),
    moved: Relocation.new(),
  }
}

// Brings the marks on what the variables reach up to date.
pub inline fn Collector.mark_kept(edit self, space: Space, variables: Variables) {
  @staying.update(space, variables, edit @agenda)
}

pub data Sent { bytes_copied: Size, bytes_moved: Size, bytes_handed_over: Size }

// A way to send, and the pages that it moves the sender's objects from.
type Choice { way: Way, lopsided: Set<PageNumber> = Set() }

// Moving the sender's objects can take a pass over all that it keeps, so it has to save more than
// this many bytes of copying. A result that was built in one go never does.
const negligible_saving = 2 * page_size

fn Collector.stays(self, choice: Choice, number: PageNumber) -> Bool {
  @staying.has_page(number) and not choice.lopsided.has(number)
}

// Unless a page leaves, any leaving objects on it are copied.
fn Collector.fate(self, choice: Choice, number: PageNumber) -> Fate {
  claim (result is :stays) == @stays(choice, number)
  claim (result is :leaves)
    == (result is not :stays and choice.way is not :packed_copy and @leaving.has_any_on(number))

  if @stays(choice, number) { return :stays }
  if choice.way is not :packed_copy and @leaving.is_reached(number) { :leaves } else { :freed }
}

// Puts what the messages reach in `to`, and leaves what the variables reach in `from`. `relocation`
// then says where each message is.
pub fn Collector.send(
  edit self,
  edit from: Space,
  edit variables: Variables,
  messages: [Address],
  edit to: Space,
) -> Sent fails NoRoom {
  spec plan = Plan { from: old from, kept: (old variables).held(), messages }
  spec is_sound = (old self).is_sound(old from) and can_trace(old from, plan.kept)
  spec move = Move { from: old from, roots: messages, to: old to, is_sound }
  spec is_valid = move.is_valid()
  spec planned = plan.way(old to)

  claim if fails {
    identical(from, old from) and identical(variables, old variables) and identical(to, old to)
  }

  claim from.capacity == old from.capacity and to.capacity == old to.capacity
  claim if is_valid { fails == (plan.least_pages_needed(old to) > (old to).free()) }
  claim if is_valid and fails refusal {
    refusal.pages_needed == plan.least_pages_needed(old to) and refusal.pages_free == to.free()
  }

  claim if is_valid { @is_sound(from) }
  claim if is_valid and succeeds {
    to.used == old to.used + plan.pages_needed(planned, old to)
      and result.bytes_copied == plan.bytes_copied(planned)
      and result.bytes_moved == plan.moved_sizes(planned).sum()
  }

  claim if is_valid and succeeds {
    result.bytes_copied - result.bytes_moved + result.bytes_handed_over == plan.message_size()
      and @relocation.whole_pages == plan.given_pages(planned)
  }

  claim if is_valid and succeeds { plan.has_tidied(from, variables.held()) }
  claim if is_valid and succeeds {
    if planned is :smaller_side_moves {
      @moved.has_moved(old from, old variables, from, variables)
    } else {
      plan.has_kept(planned, from) and identical(variables, old variables)
    }
  }

  claim if is_valid and succeeds { @relocation.has_finished(move, to) }

  @mark_kept(from, variables)
  @leaving.clear(from)
  var border = @staying.border()
  spec cleared = @leaving
  proof if is_valid { space.objects_are_on_pages(from) }
  message_size = @leaving.trace(from, messages, edit @agenda, edit border)
  prove if is_valid { @follows(plan) }
  proof if is_valid { marks_give_size(self, plan, cleared) }

  choice = @choose(from, to, proof_only(plan))
  spec task = Task { plan, way: choice.way, move }
  proof if is_valid { is_ready_to_send(self, task, border, cleared) }
  (bytes_delivered, bytes_moved) = if choice.way is :smaller_side_moves {
    @send_and_move(choice, border.objects, edit from, edit variables, edit to, proof_only(task))
  } else {
    (@send_in_place(choice, border.objects, edit from, edit to, proof_only(task)), 0)
  }

  proof if choice.way is not :smaller_side_moves { other_ways_move_nothing(plan, choice.way) }
  Sent {
    bytes_copied: bytes_delivered + bytes_moved,
    bytes_moved,
    bytes_handed_over: message_size - bytes_delivered,
  }
}

// Sends in either of the ways that move nothing of the sender's, and returns the bytes copied.
// `bordering` has the leaving objects that link to a kept page from one that isn't.
fn Collector.send_in_place(
  edit self,
  choice: Choice,
  bordering: [Address],
  edit from: Space,
  edit to: Space,
  task: ProofOnly<Task>,
) -> Size {
  spec plan = task.plan
  spec is_valid = task.move.is_valid()

  proved require choice.way is not :smaller_side_moves
  proved require if is_valid { @can_send(choice, task, bordering, from, to) }
  claim from.capacity == old from.capacity and to.capacity == old to.capacity
  claim if is_valid {
    task.is_delivered(@relocation, to, result) and @is_sound(from)
  }

  claim if is_valid {
    plan.has_kept(task.way, from) and plan.has_tidied(from, plan.kept)
  }

  var size: Size = 0
  if choice.way is :packed_copy {
    proof if is_valid { all_is_copied(task) }
    size = deliver(edit @relocation, [], from, from.occupied, @leaving, [], edit to, task)
    _ = @evict(choice, edit from, proof_only(plan))
  } else {
    pages = @evict(choice, edit from, proof_only(plan))
    proof if is_valid {
      staying_pages_are_intact(task, from)
      message_has_border(task, bordering, [])
    }

    size = deliver(edit @relocation, pages, from, from.occupied, @leaving, bordering, edit to, task)
  }

  proof if is_valid {
    kept_pages_keep_objects(plan, task.way, from)
    staying.stays_sound(@staying, old from, from)
  }

  size
}

// The same for the way that does. Returns the bytes copied to `to`, and those moved within `from`.
fn Collector.send_and_move(
  edit self,
  choice: Choice,
  bordering: [Address],
  edit from: Space,
  edit variables: Variables,
  edit to: Space,
  task: ProofOnly<Task>,
) -> (Size, Size) {
  spec plan = task.plan
  spec is_valid = task.move.is_valid()

  proved require choice.way is :smaller_side_moves
  proved require if is_valid {
    @can_send(choice, task, bordering, from, to) and variables.held() == plan.kept
  }

  claim from.capacity == old from.capacity and to.capacity == old to.capacity
  claim if is_valid {
    task.is_delivered(@relocation, to, result.0) and @is_sound(from)
  }

  claim if is_valid { result.1 == plan.moved_sizes(task.way).sum() }
  claim if is_valid {
    @moved.has_moved(old from, old variables, from, variables)
      and plan.has_tidied(from, variables.held())
  }

  spec own = Move { from: plan.from, roots: plan.kept, to: Space.new(0), is_sound: is_valid }
  lopsided = choice.lopsided.keys()
  kept_pages = from.occupied.filter(number => @stays(choice, number))
  proof if is_valid { marks_give_fates(self, choice, plan) }
  prove every number: PageNumber { lopsided.has(number) == choice.lopsided.has(number) }

  // These are the links that change, other than those of objects that are copied or moved.
  inward = @leaving.linking(from, lopsided, number => @stays(choice, number))
  outward = @staying.holders(from, kept_pages, lopsided)
  proof if is_valid {
    prove @follows(plan)
    message_goes_or_is_copied(task)
    kept_pages_stay_or_go(plan, task.way)
    reach.reach_is_closed(from, plan.kept)
    reach.reach_is_closed(from, task.move.roots)
    message_has_border(task, bordering, inward)
    kept_data_has_border(plan, task.way, own, outward)
  }

  pages = @evict(choice, edit from, proof_only(plan))
  spec evicted = from
  proof if is_valid { staying_pages_are_intact(task, from) }
  moved = survivors.move_out(edit @moved, pages, @staying, edit from, proof_only(own))
  size =
    deliver(edit @relocation, pages, from, kept_pages, @leaving, bordering + inward, edit to, task)
  proof if is_valid { is_ready_to_follow(self, task, own, lopsided, evicted, from) }
  survivors.follow(
    @moved,
    lopsided,
    outward,
    edit @staying,
    edit from,
    edit variables,
    proof_only(own),
  )
  (size, moved)
}

// Takes from the sender each page that doesn't stay, and returns those that leave.
fn Collector.evict(
  self,
  choice: Choice,
  edit from: Space,
  plan: ProofOnly<Plan>,
) -> List<(PageNumber, Page)> {
  spec way = choice.way
  spec numbers = result.map(((number, _)) => number)
  spec is_valid = identical(plan.from, old from) and @follows(plan) and choice.follows(plan)

  claim from.capacity == old from.capacity and (if (old from).is_laid_out() { from.is_laid_out() })
  claim from.used + result.sum(((_, page)) => page.span()) <= old from.used
  claim space.are_distinct(numbers) and every number in from.occupied { not numbers.has(number) }
  claim every (number, page) in result {
    page.span() > 0 and number < old from.pages.size and identical((old from.pages)[number], page)
  }

  claim every number in from.occupied {
    number < old from.pages.size and identical((old from.pages)[number], from.pages[number])
  }

  claim if is_valid {
    from.occupied == plan.kept_pages(way) and numbers == plan.given_pages(way)
  }

  pages = from.evict(number => @fate(choice, number))
  proof if is_valid {
    marks_give_fates(self, choice, plan)
    filter_same(
      old from.occupied,
      number => @fate(choice, number) is :stays,
      number => plan.stays(way, number),
    )
    filter_same(
      old from.occupied,
      number => @fate(choice, number) is :leaves,
      number => plan.gives(way, number),
    )
  }

  pages
}

// Gives `to` these pages, and a copy of the leaving objects on the pages of `from` that have
// these numbers. Returns the size of the copies.
fn deliver(
  edit relocation: Relocation,
  take pages: List<(PageNumber, Page)>,
  from: Space,
  numbers: [PageNumber],
  leaving: Marks,
  bordering: [Address],
  edit to: Space,
  task: ProofOnly<Task>,
) -> Size {
  spec plan = task.plan
  spec move = task.move
  spec given = (old pages).map(((number, _)) => number)

  proved require space.are_distinct(given) and space.are_distinct(numbers)
  proved require every number in numbers { not given.has(number) }
  proved require every (_, page) in pages { page.span() > 0 }
  proved require if move.is_valid() {
    task.can_deliver(leaving, to)
      and given == plan.given_pages(task.way)
      and numbers == plan.copied_pages(task.way)
      and (every (number, page) in pages { move.is_page(number, page) })
      and task.is_intact_in(from)
      and move.is_border(given, bordering)
  }

  claim to.capacity == old to.capacity
  claim if move.is_valid() { task.is_delivered(relocation, to, result) }

  proof if move.is_valid() { spans_agree(plan, pages) }
  relocation.reset(from)
  shift = to.line_up(pages.map(((number, _)) => number), numbering.send_spread)
  hand_over_pages(edit relocation, pages, shift, edit to, proof_only(move))
  bytes_copied = copy_from_pages(edit relocation, from, numbers, leaving, edit to, proof_only(move))
  proof if move.is_valid() { is_ready_to_mend(relocation, leaving, task, to) }
  relocation.mend_needed(leaving, bordering, edit to, proof_only(move))
  bytes_copied
}

// The first way that's tried and that `to` has room for.
fn Collector.choose(self, from: Space, to: Space, plan: ProofOnly<Plan>) -> Choice fails NoRoom {
  spec is_valid = identical(plan.from, from) and @follows(plan)

  claim if is_valid { fails == (plan.least_pages_needed(to) > to.free()) }
  claim if is_valid and succeeds { result.way == plan.way(to) and result.follows(plan) }
  claim if is_valid and fails refusal {
    refusal.pages_needed == plan.least_pages_needed(to) and refusal.pages_free == to.free()
  }

  proof savings_add_up(plan)
  usual = Choice { way: :mixed_pages_stay }
  forecast = @forecast(usual, from, to, plan)
  var least = forecast.pages
  if forecast.saving > negligible_saving {
    moving = Choice { way: :smaller_side_moves, lopsided: Set.of(forecast.lopsided) }
    needed = @forecast(moving, from, to, plan).pages
    if needed <= to.free() { return moving }
    least = min(least, needed)
  }

  if forecast.pages <= to.free() { return usual }
  packing = Choice { way: :packed_copy }
  needed = @forecast(packing, from, to, plan).pages
  if needed <= to.free() { return packing }
  fail NoRoom { pages_needed: min(least, needed), pages_free: to.free() }
}

// The pages that a way needs in the receiver. For `:mixed_pages_stay`, it also has the lopsided
// pages, and the bytes of copying that moving the sender's objects off them would save.
type Forecast { pages: Size, lopsided: List<PageNumber>, saving: Size }

// How tightly copies pack depends on their order, so this has to visit them in the same order as
// `deliver` does. It weighs each mixed page as it goes, while that's in the cache.
simd fn Collector.forecast(
  self,
  choice: Choice,
  from: Space,
  to: Space,
  plan: ProofOnly<Plan>,
) -> Forecast {
  spec way = choice.way
  spec is_valid = identical(plan.from, from) and @follows(plan) and choice.follows(plan)
  spec is_weighing = is_valid and way is :mixed_pages_stay

  claim if is_valid { result.pages == plan.pages_needed(way, to) }
  claim if is_weighing {
    result.lopsided == from.occupied.filter(number => plan.saving_on(number) > 0)
      and result.saving == from.occupied.sum(number => plan.saving_on(number))
  }

  proof if is_valid { marks_give_fates(self, choice, plan) }
  var demand = to.demand(), lopsided = List<PageNumber>(), saving: Size = 0
  for done, number in from.occupied {
    spec kept = from.occupied[..done].filter(n => plan.copies_from(way, n))
    spec given = from.occupied[..done].filter(n => plan.gives(way, n))
    spec copied = sizes_from(from, plan.messages, kept)

    invariant if is_valid {
      demand.pages == given.sum(n => plan.span(n)) + pages_for_all(to.room, copied)
    }

    invariant if is_valid { demand.room == room_after_all(to.room, copied) }
    invariant if is_weighing {
      lopsided == from.occupied[..done].filter(n => plan.saving_on(n) > 0)
        and saving == from.occupied[..done].sum(n => plan.saving_on(n))
    }

    proof sides_are_reached(from, plan.messages, number)
    proof sides_are_reached(from, plan.kept, number)
    if not @leaving.is_reached(number) { continue }
    if @fate(choice, number) is :leaves {
      demand.add_page(from.pages[number])
    } else {
      objects = @leaving.reached(number)
      proof if is_valid {
        marks_give_side(from, plan.messages, number, objects)
        next_page_adds_up(from, plan.messages, kept + [number], kept.size, to.room)
        prove (kept + [number])[..kept.size] == kept
        prove (kept + [number])[..kept.size + 1]
          == from.occupied[..done + 1].filter(n => plan.copies_from(way, n))
      }

      size = demand.add_objects(from.page(number), objects, from.page_or_empty(number + 1))
      if choice.way is :mixed_pages_stay {
        others = @staying.marks.reached(number)
        proof if is_valid { marks_give_side(from, plan.kept, number, others) }
        bytes = excess(from.page(number), objects, size, others)
        prove if is_valid { bytes == plan.saving_on(number) }
        if bytes > 0 { lopsided.push(number) }
        saving += bytes
      }
    }
  }

  Forecast { pages: demand.pages, lopsided, saving }
}

// How much larger some of a page's objects are than the others, if they are. `size` is theirs. This
// reads as few headers as it can, since most sends go on to move nothing.
inline fn excess(page: [u8], objects: WordSet, size: Size, others: WordSet) -> Size {
  spec sizes = sizes_of(page, others)

  proved require size == sizes_of(page, objects).sum()
  claim result == max(size - sizes.sum(), 0)

  if objects.next_not_in(others, lowest: true) is none {
    proof subset_is_no_larger(page, objects, others)
    return 0
  }

  var left: Int = size
  for other in others.rising() {
    invariant _rest.set == others and _rest.done() <= sizes.size
    invariant left == size - sizes[.._rest.done()].sum() >= 0

    left -= layout.shape_at(page, other).size()
    if left <= 0 { return 0 }
  }

  left
}
