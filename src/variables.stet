// The objects that a heap's worker has asked to keep. Tracing starts from these.

import ./layout { Address }

pub type Variables { slots: List<Address?> = [], vacant: List<Size> = [] }

pub fn Variables.new() -> Variables { Variables {} }

// Returns the new variable's slot.
pub fn Variables.add(edit self, object: Address) -> Size {
  slot = @vacant.pop() else {
    @slots.push(none)
    Size(@slots.size - 1)
  }

  @slots[slot] = object
  slot
}

pub fn Variables.get(self, slot: Size) -> edit Address {
  edit object = @slots[slot] else panic("a Variable can't be used once it's released")
  object
}

pub fn Variables.remove(edit self, slot: Size) {
  @slots[slot] = none
  @vacant.push(slot)
}

pub fn Variables.roots(self) -> List<Address> { @slots.filter_map(object => object) }

// Whether every variable in `earlier` is still here, and holds the same object.
pub fn Variables.extends(self, earlier: Variables) -> Bool {
  for slot, object in earlier.slots {
    if object is not none and object != @slots[slot] { return false }
  }

  true
}

// Updates every variable after its object has moved.
pub fn Variables.forward(edit self, new_address: fn(Address) -> Address) {
  for edit slot in @slots { slot = slot.map(object => new_address(object)) }
}
