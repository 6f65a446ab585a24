// The objects that a heap's worker has asked to keep. Tracing starts from these.

import ./layout { Address }

pub type Variables { slots: List<Address?> = [], vacant: List<Size> = [] }
  // No two variables can be given the same slot.
  claim every slot in @vacant { slot < @slots.size and @slots[slot] is none }
  claim every j in 0..@vacant.size {
    every i in 0..j { @vacant[i] != @vacant[j] }
  }

// The object in a slot, if that's in use.
pub spec fn Variables.at(self, slot: Int) -> Address? {
  if 0 <= slot < @slots.size { @slots[slot] } else { none }
}

// The objects that the variables hold.
pub spec fn Variables.held(self) -> [Address] {
  opaque

  claim every object in result {
    any slot: Size { @at(slot) == object }
  }

  claim every slot: Size {
    if @at(slot) is some(object) { result.has(object) }
  }

  @slots.filter_map(object => object)
}

pub fn Variables.new() -> Variables {
  claim result.held().size == 0

  Variables {}
}

// Returns the new variable's slot.
pub fn Variables.add(edit self, object: Address) -> Size {
  claim (old self).at(result) is none
  claim every slot: Size {
    @at(slot) == if slot == result { object } else { (old self).at(slot) }
  }

  slot = @vacant.pop() else {
    @slots.push(none)
    Size(@slots.size - 1)
  }

  @slots[slot] = object
  slot
}

pub fn Variables.get(self, slot: Size) -> edit Address {
  edit object = @slots[slot] else panic("a Variable can't be used once it's released")
  object
}

pub fn Variables.remove(edit self, slot: Size) {
  proved require @at(slot) is not none
  claim every other: Size {
    @at(other) == if other == slot { none } else { (old self).at(other) }
  }

  @slots[slot] = none
  @vacant.push(slot)
}

pub fn Variables.roots(self) -> List<Address> {
  claim result == @held()

  @slots.filter_map(object => object)
}

// Whether every variable in `earlier` is still here, and holds the same object.
pub fn Variables.extends(self, earlier: Variables) -> Bool {
  claim if result {
    every object in earlier.held() { @held().has(object) }
  }

  for slot, object in earlier.slots {
    if object is not none and object != @slots[slot] { return false }
  }

  true
}

// Updates every variable after its object has moved.
pub fn Variables.forward(edit self, new_address: fn(Address) -> Address) {
  claim every slot: Size {
    @at(slot) == if (old self).at(slot) is some(object) { new_address(object) } else { none }
  }

  for edit slot in @slots { slot = slot.map(object => new_address(object)) }
}
