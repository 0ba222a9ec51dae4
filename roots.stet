// The objects that a task has asked to keep, each in a numbered slot.
import ./addresses { Address, no_address }

// A slot that's vacant holds no address.
internal type Roots { internal slots: List<Address> = [], vacant: List<Int> = [] }

internal fn Roots.new() -> Roots { Roots {} }

// Returns the slot that now holds the address.
internal fn Roots.add(edit self, address: Address) -> Int {
  if @vacant.pop() is some(slot) {
    @slots[slot] = address
    return slot
  }

  @slots.push(address)
  @slots.size - 1
}

internal fn Roots.remove(edit self, slot: Int) {
  @slots[slot] = no_address
  @vacant.push(slot)
}
