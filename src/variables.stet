// The objects that a heap's worker has asked to keep. Tracing starts from these.

import ./layout { Address }

// A variable is known by its slot, which never changes. The objects are packed together, so that a
// released variable takes no time in a send or a collection. An IdMap would do, but in a
// development build each change to one checks all of its ids.
pub type Variables {
  objects: List<Address> = [],
  // The slot of each object, and then the vacant slots.
  slots: List<Size> = [],
  // Where each slot is in `slots`.
  positions: List<Size> = [],
}
  claim @objects.size <= @slots.size == @positions.size
  // No two variables can be given the same slot.
  claim every position, slot in @slots { @positions.get(slot) == position }
  claim every slot, position in @positions { @slots.get(position) == slot }

// The object in a slot, if that's in use.
pub spec fn Variables.at(self, slot: Int) -> Address? { @objects.get(try @positions.get(slot)) }

// The objects that the variables hold.
pub spec fn Variables.held(self) -> [Address] {
  opaque

  claim every object in result {
    any slot: Size { @at(slot) == object }
  }

  claim every slot: Size {
    if @at(slot) is some(object) { result.has(object) }
  }

  @objects
}

pub fn Variables.new() -> Variables {
  claim result.held().size == 0

  Variables {}
}

// Returns the new variable's slot.
pub fn Variables.add(edit self, object: Address) -> Size {
  claim (old self).at(result) is none
  claim every slot: Size {
    @at(slot) == if slot == result { object } else { (old self).at(slot) }
  }

  position = @objects.size
  if position == @slots.size {
    @slots.push(position)
    @positions.push(position)
  }

  @objects.push(object)
  @slots[position]
}

pub fn Variables.get(self, slot: Size) -> edit Address {
  edit object =
    @objects.get(@positions[slot]) else panic("a Variable can't be used once it's released")
  object
}

pub fn Variables.remove(edit self, slot: Size) {
  proved require @at(slot) is not none
  claim every other: Size {
    @at(other) == if other == slot { none } else { (old self).at(other) }
  }

  position = @positions[slot]
  _ = @objects.swap_remove(position)
  @positions.swap(slot, @slots[@objects.size])
  @slots.swap(position, @objects.size)
}

// A new variable's object goes at the end, and releasing a variable moves none of those before it.
pub fn Variables.roots(self) -> [Address] {
  claim result == @held()

  @objects
}

// Updates every variable after its object has moved.
pub fn Variables.forward(edit self, new_address: fn(Address) -> Address) {
  claim every slot: Size {
    @at(slot) == if (old self).at(slot) is some(object) { new_address(object) } else { none }
  }

  for edit object in @objects { object = new_address(object) }
}
