// Carries out a send or a post. It marks what the variables and the message reach, has
// src/choice.stet pick a way, and then gives each page its fate.

part choice, proofs/collector

import ./agenda { Agenda }
import ./border { Border }
import ./carrying { copy_from_pages, hand_over_pages }
import ./demand { Demand }
import ./layout { Address, PageNumber, Word, address_of, page_size, page_words }
import ./marks { Marks, can_trace }
import ./numbering
import ./page_scan
import ./plan {
  Plan, next_page_adds_up, other_ways_move_nothing, savings_add_up, sides_are_reached, sizes_add_up,
  sizes_from, sizes_on,
}
import ./reach { reaches, reaches_page }
import ./relocation { Move, Relocation, marks_give_side }
import ./repeats { are_distinct }
import ./space {
  Fate, NoRoom, Page, Space, objects_are_on_pages, pages_for_all, room_after_all, sizes_of,
}
import ./staying { Staying }
import ./survivors
import ./variables { Variables }
import ./way { Way }
import ./word_set { WordSet }

// The two colors, and scratch memory. An object that's shared between a message and its sender gets
// both colors. All this is kept between calls, so that a call needn't set up a table for every page
// number that the heap has ever used.
pub type Collector {
  pub staying: Staying,
  leaving: Marks,
  agenda: Agenda,
  pub readonly relocation: Relocation,
  // Where the sender's own objects went, in the last send that moved any.
  pub readonly moved: Relocation,
}

pub spec fn Collector.is_sound(self, space: Space) -> Bool {
  @staying.is_sound(space) and @agenda.is_empty()
}

pub spec fn Collector.is_blank(self) -> Bool { @staying.is_blank() and @agenda.is_empty() }

pub fn Collector.new() -> Collector {
  claim result.is_blank()

  Collector {
    staying: Staying.new(),
    leaving: Marks.new(),
    agenda: Agenda.new(),
    relocation: Relocation.new(),
    moved: Relocation.new(),
  }
}

// Brings the marks on what the variables reach up to date.
pub inline fn Collector.mark_kept(edit self, space: Space, variables: Variables) {
  @staying.update(space, variables, edit @agenda)
}

pub data Sent { bytes_copied: Size, bytes_moved: Size, bytes_handed_over: Size }

// Puts what the messages reach in `to`, and leaves what the variables reach in `from`. `relocation`
// then says where each message is.
pub fn Collector.send(
  edit self,
  edit from: Space,
  edit variables: Variables,
  messages: [Address],
  edit to: Space,
) -> Sent fails NoRoom {
  spec plan = Plan { from: old from, kept: (old variables).held(), messages }
  spec is_sound = (old self).is_sound(old from) and can_trace(old from, plan.kept)
  spec move = Move { from: old from, roots: messages, to: old to, is_sound }
  spec is_valid = move.is_valid()
  spec planned = plan.way(old to)

  claim if fails {
    identical(from, old from) and identical(variables, old variables) and identical(to, old to)
  }

  claim from.capacity == old from.capacity and to.capacity == old to.capacity
  claim if is_valid { fails == (plan.least_pages_needed(old to) > (old to).free()) }
  claim if is_valid and fails refusal {
    refusal.pages_needed == plan.least_pages_needed(old to) and refusal.pages_free == to.free()
  }

  claim if is_valid { @is_sound(from) }
  claim if is_valid and succeeds {
    to.used == old to.used + plan.pages_needed(planned, old to)
      and @relocation.whole_pages == plan.given_pages(planned)
  }

  claim if is_valid and succeeds {
    plan.has_counts(planned, result.bytes_copied, result.bytes_moved, result.bytes_handed_over)
  }

  claim if is_valid and succeeds { plan.has_tidied(from, variables.held()) }
  claim if is_valid and succeeds {
    if planned is :smaller_side_moves {
      @moved.has_moved(old from, old variables, from, variables)
    } else {
      plan.has_kept(planned, from) and identical(variables, old variables)
    }
  }

  claim if is_valid and succeeds { @relocation.has_finished(move, to) }

  @mark_kept(from, variables)
  @leaving.clear(from)
  var border = @staying.border()
  spec cleared = @leaving
  proof if is_valid { space.objects_are_on_pages(from) }
  message_size = @leaving.trace_with_border(from, messages, edit @agenda, edit border)
  prove if is_valid { @follows(plan) }
  proof if is_valid { marks_give_size(self, plan, cleared) }

  choice = @choose(from, to, proof_only(plan))
  spec task = Task { plan, way: choice.way, move }
  proof if is_valid { is_ready_to_send(self, task, border, cleared) }
  (bytes_delivered, bytes_moved) = if choice.way is :smaller_side_moves {
    @send_and_move(choice, border.objects, edit from, edit variables, edit to, proof_only(task))
  } else {
    (@send_in_place(choice, border.objects, edit from, edit to, proof_only(task)), 0)
  }

  proof if choice.way is not :smaller_side_moves { other_ways_move_nothing(plan, choice.way) }
  Sent {
    bytes_copied: bytes_delivered + bytes_moved,
    bytes_moved,
    bytes_handed_over: message_size - bytes_delivered,
  }
}

// Sends in either of the ways that move nothing of the sender's, and returns the bytes copied.
// `bordering` has the leaving objects that link to a kept page from one that isn't.
fn Collector.send_in_place(
  edit self,
  choice: Choice,
  bordering: [Address],
  edit from: Space,
  edit to: Space,
  task: ProofOnly<Task>,
) -> Size {
  spec plan = task.plan
  spec is_valid = task.move.is_valid()

  proved require choice.way is not :smaller_side_moves
  proved require if is_valid { @can_send(choice, task, bordering, from, to) }
  claim from.capacity == old from.capacity and to.capacity == old to.capacity
  claim if is_valid {
    task.is_delivered(@relocation, to, result) and @is_sound(from)
  }

  claim if is_valid {
    plan.has_kept(task.way, from) and plan.has_tidied(from, plan.kept)
  }

  var size: Size = 0
  if choice.way is :packed_copy {
    proof if is_valid { all_is_copied(task) }
    size = deliver(edit @relocation, [], from, from.occupied, @leaving, [], edit to, task)
    _ = @evict(choice, edit from, proof_only(plan))
  } else {
    pages = @evict(choice, edit from, proof_only(plan))
    proof if is_valid {
      staying_pages_are_intact(task, from)
      message_has_border(task, bordering, [])
    }

    size = deliver(edit @relocation, pages, from, from.occupied, @leaving, bordering, edit to, task)
  }

  proof if is_valid {
    kept_pages_keep_objects(plan, task.way, from)
    staying.stays_sound(@staying, old from, from)
  }

  size
}

// The same for the way that does. Returns the bytes copied to `to`, and those moved within `from`.
fn Collector.send_and_move(
  edit self,
  choice: Choice,
  bordering: [Address],
  edit from: Space,
  edit variables: Variables,
  edit to: Space,
  task: ProofOnly<Task>,
) -> (Size, Size) {
  spec plan = task.plan
  spec is_valid = task.move.is_valid()

  proved require choice.way is :smaller_side_moves
  proved require if is_valid {
    @can_send(choice, task, bordering, from, to) and variables.held() == plan.kept
  }

  claim from.capacity == old from.capacity and to.capacity == old to.capacity
  claim if is_valid {
    task.is_delivered(@relocation, to, result.0) and @is_sound(from)
  }

  claim if is_valid { result.1 == plan.moved_sizes(task.way).sum() }
  claim if is_valid {
    @moved.has_moved(old from, old variables, from, variables)
      and plan.has_tidied(from, variables.held())
  }

  spec own = Move { from: plan.from, roots: plan.kept, to: Space.new(0), is_sound: is_valid }
  lopsided = choice.lopsided.keys()
  kept_pages = from.occupied.filter(number => @stays(choice, number))
  proof if is_valid { marks_give_fates(self, choice, plan) }
  prove every number: PageNumber { lopsided.has(number) == choice.lopsided.has(number) }

  // These are the links that change, other than those of objects that are copied or moved.
  inward = @leaving.linking(from, lopsided, number => @stays(choice, number))
  outward = @staying.holders(from, kept_pages, lopsided)
  proof if is_valid {
    prove @follows(plan)
    message_goes_or_is_copied(task)
    kept_pages_stay_or_go(plan, task.way)
    reach.reach_is_closed(from, plan.kept)
    reach.reach_is_closed(from, task.move.roots)
    message_has_border(task, bordering, inward)
    kept_data_has_border(plan, task.way, own, outward)
  }

  pages = @evict(choice, edit from, proof_only(plan))
  spec evicted = from
  proof if is_valid { staying_pages_are_intact(task, from) }
  moved = survivors.move_out(edit @moved, pages, @staying, edit from, proof_only(own))
  size =
    deliver(edit @relocation, pages, from, kept_pages, @leaving, bordering + inward, edit to, task)
  proof if is_valid { is_ready_to_follow(self, task, own, lopsided, evicted, from) }
  survivors.follow(
    @moved,
    lopsided,
    outward,
    edit @staying,
    edit from,
    edit variables,
    proof_only(own),
  )
  (size, moved)
}

// Takes from the sender each page that doesn't stay, and returns those that leave.
fn Collector.evict(
  self,
  choice: Choice,
  edit from: Space,
  plan: ProofOnly<Plan>,
) -> List<(PageNumber, Page)> {
  spec way = choice.way
  spec numbers = result.map(((number, _)) => number)
  spec is_valid = identical(plan.from, old from) and @follows(plan) and choice.follows(plan)

  claim from.capacity == old from.capacity and (if (old from).is_laid_out() { from.is_laid_out() })
  claim from.used + result.sum(((_, page)) => page.span()) <= old from.used
  claim are_distinct(numbers) and every number in from.occupied { not numbers.has(number) }
  claim every (number, page) in result {
    page.span() > 0 and number < old from.pages.size and identical((old from.pages)[number], page)
  }

  claim every number in from.occupied {
    number < old from.pages.size and identical((old from.pages)[number], from.pages[number])
  }

  claim if is_valid {
    from.occupied == plan.kept_pages(way) and numbers == plan.given_pages(way)
  }

  pages = from.evict(number => @fate(choice, number))
  proof if is_valid {
    marks_give_fates(self, choice, plan)
    filter_same(
      old from.occupied,
      number => @fate(choice, number) is :stays,
      number => plan.stays(way, number),
    )
    filter_same(
      old from.occupied,
      number => @fate(choice, number) is :leaves,
      number => plan.gives(way, number),
    )
  }

  pages
}

// Gives `to` these pages, and a copy of the leaving objects on the pages of `from` that have
// these numbers. Returns the size of the copies.
fn deliver(
  edit relocation: Relocation,
  take pages: List<(PageNumber, Page)>,
  from: Space,
  numbers: [PageNumber],
  leaving: Marks,
  bordering: [Address],
  edit to: Space,
  task: ProofOnly<Task>,
) -> Size {
  spec plan = task.plan
  spec move = task.move
  spec given = (old pages).map(((number, _)) => number)

  proved require are_distinct(given) and are_distinct(numbers)
  proved require every number in numbers { not given.has(number) }
  proved require every (_, page) in pages { page.span() > 0 }
  proved require if move.is_valid() {
    task.can_deliver(leaving, to)
      and given == plan.given_pages(task.way)
      and numbers == plan.copied_pages(task.way)
      and (every (number, page) in pages { move.is_page(number, page) })
      and task.is_intact_in(from)
      and move.is_border(given, bordering)
  }

  claim to.capacity == old to.capacity
  claim if move.is_valid() { task.is_delivered(relocation, to, result) }

  proof if move.is_valid() { spans_agree(plan, pages) }
  relocation.reset(from)
  shift = to.line_up(pages.map(((number, _)) => number), numbering.send_spread)
  hand_over_pages(edit relocation, pages, shift, edit to, proof_only(move))
  bytes_copied = copy_from_pages(edit relocation, from, numbers, leaving, edit to, proof_only(move))
  proof if move.is_valid() { is_ready_to_mend(relocation, leaving, task, to) }
  relocation.mend_needed(leaving, bordering, edit to, proof_only(move))
  bytes_copied
}
