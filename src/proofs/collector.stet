// How the marks give the answers that a Plan asks for.

part of collector

// Both colors are on just what the plan says is reached.
spec fn Collector.follows(self, plan: Plan) -> Bool {
  opaque

  (every number: PageNumber { @staying.has_page(number) == plan.keeps(number) })
    and @staying.is_current()
    and @staying.is_exact(plan.from, plan.kept)
    and every object: Address {
      if plan.from.occupied.has(object.page()) {
        @leaving.contains(object) == reaches(plan.from, plan.messages, object)
      }
    }
}

spec fn Choice.follows(self, plan: Plan) -> Bool {
  every number: PageNumber {
    @lopsided.has(number) == (plan.from.occupied.has(number) and plan.moves_from(@way, number))
  }
}

// A send whose way has been chosen. `move` is the message's.
spec data Task { plan: Plan, way: Way, move: Move }

spec fn Task.is_valid(self) -> Bool {
  @move.is_valid() and identical(@move.from, @plan.from) and @move.roots == @plan.messages
}

spec fn Task.can_deliver(self, leaving: Marks, to: Space) -> Bool {
  @is_valid()
    and identical(to, @move.to)
    and @plan.pages_needed(@way, to) <= to.free()
    and every number in @plan.from.occupied { @move.is_marked_on(leaving, number) }
}

// The sender still has the objects that are to be copied.
spec fn Task.is_intact_in(self, from: Space) -> Bool {
  from.is_laid_out() and every object: Address {
    if @move.takes(object) and @plan.copied_pages(@way).has(object.page()) {
      from.has(object) and from.node(object) == @move.from.node(object)
    }
  }
}

spec fn Task.is_delivered(self, relocation: Relocation, to: Space, bytes_copied: Int) -> Bool {
  relocation.has_finished(@move, to)
    and relocation.whole_pages == @plan.given_pages(@way)
    and to.used == @move.to.used + @plan.pages_needed(@way, @move.to)
    and bytes_copied == @plan.copied_sizes(@way).sum()
}

// The objects are the message's that link to a page that the variables reach, from one that they
// don't.
spec fn Task.is_outer_border(self, objects: [Address]) -> Bool {
  opaque

  are_distinct(objects)
    and (every object in objects { @move.takes(object) and not @plan.keeps(object.page()) })
    and every holder: Address {
      every target: Address {
        if @move.takes(holder)
            and reach.links_to(@plan.from, holder, target)
            and @plan.keeps(target.page()) {
          @plan.keeps(holder.page()) or objects.has(holder)
        }
      }
    }
}

spec fn Collector.can_send(
  self,
  choice: Choice,
  task: Task,
  bordering: [Address],
  from: Space,
  to: Space,
) -> Bool {
  identical(from, task.plan.from)
    and can_trace(from, task.plan.kept)
    and @is_sound(from)
    and @follows(task.plan)
    and choice.way == task.way
    and choice.follows(task.plan)
    and task.can_deliver(@leaving, to)
    and task.is_outer_border(bordering)
}

proof fn is_ready_to_send(collector: Collector, task: Task, border: Border, cleared: Marks) {
  spec plan = task.plan

  require task.is_valid(), collector.follows(plan)
  require every number: PageNumber { border.encloses(number) == plan.keeps(number) }
  require collector.leaving.has_listed(plan.from, cleared, border)
  require every object: Address {
    collector.leaving.has_gained(cleared, object) == task.move.takes(object)
  }

  claim task.is_outer_border(border.objects)
  claim every number in plan.from.occupied { task.move.is_marked_on(collector.leaving, number) }
}

proof fn marks_give_fates(collector: Collector, choice: Choice, plan: Plan) {
  require collector.follows(plan), choice.follows(plan)

  claim every number in plan.from.occupied {
    collector.leaving.has_any_on(number) == reaches_page(plan.from, plan.messages, number)
      and collector.stays(choice, number) == plan.stays(choice.way, number)
  }

  claim plan.from.occupied.filter(number => collector.stays(choice, number))
    == plan.kept_pages(choice.way)
}

// Each of the message's objects either goes with its page or is copied.
proof fn message_goes_or_is_copied(task: Task) {
  require task.is_valid()

  claim every object: Address {
    if task.move.takes(object) {
      task.plan.from.occupied.has(object.page())
        and task.plan.copied_pages(task.way).has(object.page())
          == task.plan.copies_from(task.way, object.page())
        and task.plan.given_pages(task.way).has(object.page())
          == (not task.plan.copies_from(task.way, object.page()))
    }
  }

  objects_are_on_pages(task.plan.from)
}

// Each kept object's page either stays or changes owner, and none is freed.
proof fn kept_pages_stay_or_go(plan: Plan, way: Way) {
  require can_trace(plan.from, plan.kept)

  claim every object: Address {
    if reaches(plan.from, plan.kept, object) {
      plan.from.occupied.has(object.page())
        and plan.keeps(object.page())
        and plan.kept_pages(way).has(object.page()) == (not plan.moves_from(way, object.page()))
        and plan.given_pages(way).has(object.page()) == plan.moves_from(way, object.page())
    }
  } by {
    objects_are_on_pages(plan.from)
    sides_are_reached(plan.from, plan.kept, object.page())
    sides_are_reached(plan.from, plan.messages, object.page())
  }
}

proof fn all_is_copied(task: Task) {
  require task.is_valid(), task.way is :packed_copy

  claim task.plan.given_pages(task.way).size == 0
    and task.plan.copied_pages(task.way) == task.plan.from.occupied
  claim task.is_intact_in(task.plan.from) and task.move.is_border([], [])
}

proof fn staying_pages_are_intact(task: Task, from: Space) {
  spec plan = task.plan

  require task.is_valid(), task.way is not :packed_copy
  require from.is_laid_out(), from.occupied == plan.kept_pages(task.way)
  require every number in from.occupied { task.move.is_page(number, from.pages[number]) }

  claim from.occupied == plan.copied_pages(task.way) and task.is_intact_in(from)
}

// `inward` has the objects that link to a page that stays from one that's lopsided.
proof fn message_has_border(task: Task, outer: [Address], inward: [Address]) {
  spec plan = task.plan

  require task.is_valid(), task.way is not :packed_copy, task.is_outer_border(outer)
  require are_distinct(inward)
  require every object in inward {
    task.move.takes(object) and plan.moves_from(task.way, object.page())
  }

  require every holder: Address {
    every target: Address {
      if task.move.takes(holder)
          and reach.links_to(plan.from, holder, target)
          and plan.moves_from(task.way, holder.page())
          and plan.stays(task.way, target.page()) {
        inward.has(holder)
      }
    }
  }

  claim task.move.is_border(plan.given_pages(task.way), outer + inward)

  message_goes_or_is_copied(task)
  reach.reach_is_closed(plan.from, task.move.roots)
}

// `outward` has the objects that link to a lopsided page from one that stays.
proof fn kept_data_has_border(plan: Plan, way: Way, own: Move, outward: [Address]) {
  require can_trace(plan.from, plan.kept), identical(own.from, plan.from), own.roots == plan.kept
  require are_distinct(outward)
  require every object in outward { own.takes(object) and plan.stays(way, object.page()) }
  require every holder: Address {
    every target: Address {
      if own.takes(holder)
          and reach.links_to(plan.from, holder, target)
          and plan.stays(way, holder.page())
          and not plan.stays(way, target.page()) {
        outward.has(holder)
      }
    }
  }

  claim own.is_border(plan.kept_pages(way), outward)

  kept_pages_stay_or_go(plan, way)
  reach.reach_is_closed(plan.from, plan.kept)
}

proof fn is_ready_to_follow(
  collector: Collector,
  task: Task,
  own: Move,
  lopsided: [PageNumber],
  evicted: Space,
  from: Space,
) {
  spec plan = task.plan
  spec moved = collector.moved

  require can_trace(plan.from, plan.kept), identical(own.from, plan.from), own.roots == plan.kept
  require collector.staying.can_move(plan.from, lopsided),
    collector.follows(plan),
    evicted.occupied == plan.kept_pages(task.way)
  require survivors.has_moved_out(moved, own, evicted, from)
  require every number: PageNumber {
    lopsided.has(number) == (plan.from.occupied.has(number) and plan.moves_from(task.way, number))
  }

  require every number: PageNumber {
    moved.has_page(number)
      == (evicted.occupied.has(number)
        or (plan.given_pages(task.way).has(number) and collector.staying.has_page(number)))
  }

  claim survivors.can_follow(moved, own, lopsided, collector.staying, from)

  kept_pages_stay_or_go(plan, task.way)
}

proof fn subset_is_no_larger(page: [u8], objects: WordSet, others: WordSet) {
  require every word in 0..page_words {
    if objects.contains(word) { others.contains(word) }
  }

  claim sizes_of(page, objects).sum() <= sizes_of(page, others).sum()

  sizes_sum_by_word(page, objects)
  sizes_sum_by_word(page, others)
}

// Without this as a lemma of its own, the search takes many times as long.
proof fn sizes_sum_by_word(page: [u8], objects: WordSet) {
  claim sizes_of(page, objects).sum() == page_scan.size_of(page, objects)

  word_set.words_are(objects, word => objects.contains(word))
}

proof fn spans_agree(plan: Plan, pages: [(PageNumber, Page)]) {
  require every (number, page) in pages { page.span() == plan.span(number) }

  claim pages.sum(((_, page)) => page.span())
    == pages.map(((number, _)) => number).sum(number => plan.span(number))
}

proof fn kept_pages_keep_objects(plan: Plan, way: Way, from: Space) {
  require can_trace(plan.from, plan.kept), way is not :smaller_side_moves
  require from.occupied == plan.kept_pages(way)
  require every number in from.occupied {
    number < plan.from.pages.size and identical(plan.from.pages[number], from.pages[number])
  }

  claim plan.has_kept(way, from)
  claim every number in from.occupied { reaches_page(from, plan.kept, number) }

  kept_pages_stay_or_go(plan, way)
  reach.reach_is_local(plan.from, from, plan.kept)
}

proof fn is_ready_to_mend(relocation: Relocation, leaving: Marks, task: Task, to: Space) {
  spec plan = task.plan

  require task.is_valid(), relocation.has_carried(task.move, to)
  require every number in plan.from.occupied { task.move.is_marked_on(leaving, number) }
  require relocation.whole_pages == plan.given_pages(task.way)
  require every number in plan.given_pages(task.way) { relocation.has_page(number) }
  require every number in plan.copied_pages(task.way) {
    if leaving.has_any_on(number) { relocation.has_page(number) }
  }

  claim relocation.is_ready(task.move, to, leaving)

  message_goes_or_is_copied(task)
}

proof fn marks_give_size(collector: Collector, plan: Plan, cleared: Marks) {
  require collector.follows(plan)
  require every object: Address {
    if plan.from.occupied.has(object.page()) { not cleared.contains(object) }
  }

  claim collector.leaving.size(plan.from) == plan.message_size() and cleared.size(plan.from) == 0

  prove every number in plan.from.occupied { cleared.size_on(plan.from, number) == 0 }
  prove every number in plan.from.occupied {
    collector.leaving.size_on(plan.from, number) == sizes_on(plan.from, plan.messages, number).sum()
  } by {
    marks_give_size_on(collector.leaving, plan.from, plan.messages, number)
  }

  sizes_add_up(plan.from, plan.messages, plan.from.occupied)
}

proof fn marks_give_size_on(marks: Marks, from: Space, roots: [Address], number: PageNumber) {
  require every object: Address {
    if object.page() == number { marks.contains(object) == reaches(from, roots, object) }
  }

  claim marks.size_on(from, number) == sizes_on(from, roots, number).sum()
}
