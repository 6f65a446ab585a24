// Functions that nothing calls, and that are here for their claims, and then the lemmas that a
// heap's methods use.

part of handover

// `Heap.data` lends a place, and so can't have claims. This and the next have them instead.
fn Heap.read_data(self, object: Ref) -> List<u8> {
  require @has(object)
  claim result == @space.node(object.address).data

  copy @data(object)
}

// Whatever a caller writes to an object's data, it ends as some bytes of the same size.
fn Heap.write_data(edit self, object: Ref, bytes: [u8]) {
  require @has(object)

  spec before = old self
  spec is_valid = before.is_sound() and before.holds(object)

  claim identical(@variables, before.variables)
  claim if is_valid { @is_sound() and @spares(before, except: object.address) }
  claim if is_valid {
    @space.node(object.address).data == bytes
      and @space.node(object.address).links == before.space.node(object.address).links
  }

  @data(object).copy_from(bytes)
  proof if is_valid {
    reach.whole_objects_are_closed(before.space)
    layout.data_write_spares_links(
      before.space.pages[object.address.page()].bytes,
      @space.pages[object.address.page()].bytes,
      object.address.word(),
      bytes,
    )
    space.rewriting_is_local(before.space, @space, object.address)
    keeps_sound(before, self)
  }
}

// The claims of one call are enough to meet the conditions of the next. This has each kind of call
// that changes a heap, and its claim has no condition.
fn round_trip(bytes: [u8]) -> Bool fails NoRoom {
  require bytes.size <= 100
  claim succeeds and result

  var sender = Heap.new(1, 2), receiver = Heap.new(2, 2)
  shared_object = sender.allocate(0, bytes.size)
  sender.write_data(shared_object, bytes)
  kept = sender.keep(shared_object)
  message = sender.allocate(1, 0)
  sender.set_link(message, 0, shared_object)

  spec sent = sender.space
  proof reach.reach_is_closed(sent, sender.variables.held())
  proof reach.reach_is_closed(sent, [message.address])
  prove sent.target(message.address, 0) == shared_object.address
    and reach.links_to(sent, message.address, shared_object.address)
  arrived = sender.send(message, edit receiver).message

  duplicate = receiver.link(arrived, 0) else return false
  variable = receiver.keep(duplicate)
  proof reach.reach_is_closed(receiver.space, receiver.variables.held())
  receiver.collect()
  receiver.read_data(receiver.release(variable)) == bytes
    and sender.read_data(sender.get(kept)) == bytes
}

// What a post claims of its parcel is all that a receipt needs, and their two copies make one. No
// other call is given the parcel, so none that comes between them can change it.
fn post_and_receive(edit poster: Heap, messages: [Ref], edit receiver: Heap) -> Receipt
    fails NoRoom {
  spec from = old poster.space
  spec posted = messages.map(message => message.address)
  spec is_valid = (old poster).is_sound()
    and (old receiver).is_sound()
    and every message in messages { (old poster).holds(message) }

  claim if is_valid and (old receiver).pages_free() >= (old poster).pages_used() { succeeds }
  claim if is_valid and succeeds {
    any placement: Placement {
      is_copy(from, posted, receiver.space, object => placement.forwarded(poster.place_of(object)))
        and result.messages.map(message => message.address)
          == posted.map(object => placement.forwarded(poster.place_of(object)))
    }
  }

  var parcel = poster.post(messages)
  spec cargo = parcel.contents()
  receipt = receiver.receive(edit parcel)
  proof if is_valid {
    prove every placement: Placement {
      if is_copy(
        cargo.space,
        cargo.messages,
        receiver.space,
        object => placement.forwarded(object),
      ) {
        is_copy(
          from,
          posted,
          receiver.space,
          object => placement.forwarded(poster.place_of(object)),
        )
      }
    } by {
      reach.copy_is_reached(
        from,
        posted,
        cargo.space,
        cargo.messages,
        object => poster.place_of(object),
      )
    }
  }

  receipt
}

// One heap is asked to make room, and an identical one is given an identical parcel by hand: it
// tries an ordinary receipt, and collects and tries again if that's refused. Both then end up
// identical, with the same receipt, or else both are refused.
fn make_room_beside_twin(
  edit heap: Heap,
  edit parcel: Parcel,
  edit twin: Heap,
  edit twin_parcel: Parcel,
) -> ProofOnly<Bool> {
  spec sent = (old parcel).contents()
  spec is_valid = identical(old heap, old twin)
    and identical(old parcel, old twin_parcel)
    and (old heap).is_sound()
    and sent.is_sound()
    and sent.is_sized()

  claim if is_valid { result }

  proof if is_valid {
    packing_takes_no_more_than_is_used(sent.space, sent.messages, heap.space.room)
  }

  var has_collected = false
  by_hand = twin.receive(edit twin_parcel) catch refusal {
    has_collected = true
    twin.collect()
    twin.receive(edit twin_parcel) catch _ {
      _ = heap.receive_making_room(edit parcel) catch same { return proof_only(same == refusal) }
      return proof_only(false)
    }
  }

  receipt = heap.receive_making_room(edit parcel) catch _ { return proof_only(false) }
  prove if is_valid { receipt.has_collected == has_collected }
  proof_only(
    identical(heap, twin)
      and identical(parcel, twin_parcel)
      and receipt == Receipt { ..by_hand, has_collected }
  )
}

// Any new objects, any message and any parcel that a heap has room for still fit after it collects.
// These are the conditions on which `allocate`, `send` and `receive` claim not to refuse.
fn collect_before_arrivals(
  edit heap: Heap,
  sizes: ProofOnly<List<Size>>,
  send: ProofOnly<Plan>,
  parcel: ProofOnly<Cargo>,
) {
  spec before = old heap
  spec capacity = before.space.capacity
  spec made = sizes.map(size => Int(size))

  claim if before.is_sound() and before.packing().after(made).used <= capacity {
    heap.packing().after(made).used <= capacity
  }

  claim if before.is_sound() and send.least_pages_needed(before.space) <= before.pages_free() {
    send.least_pages_needed(heap.space) <= heap.pages_free()
  }

  claim if before.is_sound() and before.has_room(before.packing(), parcel) {
    heap.has_room(heap.packing(), parcel)
  }

  heap.collect()
  proof if before.is_sound() {
    (now, was) = (heap.packing(), before.packing())
    plan.more_room_fits_more(now, was, made)
    copies_still_fit(now, was, send.from, send.messages, send.copied_pages(:smaller_side_moves))
    copies_still_fit(now, was, send.from, send.messages, send.copied_pages(:mixed_pages_stay))
    copies_still_fit(now, was, send.from, send.messages, send.copied_pages(:packed_copy))
    copies_still_fit(now, was, parcel.space, parcel.messages, parcel.space.occupied)
  }
}

proof fn copies_still_fit(
  now: Packing,
  was: Packing,
  from: Space,
  roots: [Address],
  numbers: [layout.PageNumber],
) {
  require now.is_as_roomy_as(was), 0 <= now.room <= page_size, 0 <= was.room <= page_size

  spec sizes = sizes_from(from, roots, numbers)

  claim now.after(sizes).used <= was.after(sizes).used

  plan.sizes_are_positive(from, roots, numbers)
  plan.more_room_fits_more(now, was, sizes)
}

// A heap stays sound if no object is lost and no link changes.
proof fn keeps_sound(before: Heap, after: Heap) {
  require before.is_sound(), after.space.is_laid_out()
  require identical(after.variables, before.variables), identical(after.collector, before.collector)
  require every object: Address {
    if before.space.has(object) {
      after.space.has(object) and after.space.node(object).links == before.space.node(object).links
    }
  }

  claim after.is_sound()
  claim every object: Address {
    if is_whole(before.space, object) { before.space.has(object) and is_whole(after.space, object) }
  }

  reach.whole_objects_are_closed(before.space)
  reach.closed_set_is_whole(after.space, object => is_whole(before.space, object))
  staying.stays_sound(before.collector.staying, before.space, after.space)
}

// What's known before a send or a post.
proof fn can_send(heap: Heap, plan: Plan, to: Space) {
  require heap.is_sound(), identical(plan, heap.plan_for(plan.messages))
  require every message in plan.messages { is_whole(heap.space, message) }

  claim can_trace(plan.from, plan.kept) and can_trace(plan.from, plan.messages)
  claim plan.pages_needed(:smaller_side_moves, to) <= plan.from.used
  claim plan.pages_needed(:mixed_pages_stay, to) <= plan.from.used
  claim plan.bytes_copied(:smaller_side_moves) <= plan.kept_size()

  reach.whole_roots_reach_objects(plan.from, plan.kept)
  reach.whole_roots_reach_objects(plan.from, plan.messages)
  needs_no_more_than_is_used(plan, :smaller_side_moves, to)
  needs_no_more_than_is_used(plan, :mixed_pages_stay, to)  // The same reason serves for this way.
  moving_copies_no_more_than_is_kept(plan)
}

// After one, the variables reach nothing but the sender's objects, and the messages nothing but
// those of `to`.
proof fn no_link_leads_out(before: Heap, after: Heap, plan: Plan, way: Way, to: Space) {
  require identical(plan, before.plan_for(plan.messages)), after.is_left_by(plan, way, before)
  require is_copy(plan.from, plan.messages, to, object => after.place_of(object))

  claim every root in after.variables.held() { is_whole(after.space, root) }
  claim every message in plan.messages { is_whole(to, after.place_of(message)) }

  reach.reach_is_closed(plan.from, plan.kept)
  if way is :smaller_side_moves {
    moved = after.collector.moved
    reach.copy_is_whole(plan.from, plan.kept, after.space, object => moved.forwarded(object))
  } else {
    reach.closed_set_is_whole(after.space, object => reaches(plan.from, plan.kept, object))
  }

  reach.reach_is_closed(plan.from, plan.messages)
  reach.copy_is_whole(plan.from, plan.messages, to, object => after.place_of(object))
}

proof fn parcel_has_same_size(poster: Heap, plan: Plan, packed: Space) {
  spec places = plan.messages.map(object => poster.place_of(object))

  require can_trace(plan.from, plan.messages), packed.is_laid_out()
  require is_copy(plan.from, plan.messages, packed, object => poster.place_of(object))
  require every message in plan.messages { is_whole(packed, poster.place_of(message)) }

  claim can_trace(packed, places)
  claim sizes_from(packed, places, packed.occupied).sum() == plan.message_size()

  reach.whole_roots_reach_objects(packed, places)
  copy_has_same_size(plan.from, plan.messages, packed, places, object => poster.place_of(object))
}
