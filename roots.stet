// The objects that a task has asked to keep, each in a numbered slot. A child that `fork_join` runs
// has the slots after its parent's.
import ./addresses { Address, no_address }

// How much of each list is the waiting tasks'.
internal type Floor { slots: Size = 0, vacant: Size = 0 }

// A slot that's vacant holds no address.
internal type Roots {
  internal slots: List<Address> = [],
  vacant: List<Int> = [],
  floor: Floor = Floor {},

  // The most that `slots` had before it was cut. A list keeps its memory, and doesn't say so.
  uncut_slots: Size = 0,
}

internal fn Roots.new() -> Roots { Roots {} }

internal inline fn Roots.leaf_slots(self) -> edit [Address] { @slots[@floor.slots..] }

internal spec fn Roots.waiting_slots(self) -> [Address] { @slots.first_items(@floor.slots) }

internal inline fn Roots.slots_in_memory(self) -> Size { max(@uncut_slots, @slots.size) }

// Returns the slot that now holds the address.
internal inline fn Roots.add(edit self, address: Address) -> Int {
  if @vacant.size > @floor.vacant and @vacant.pop() is some(slot) {
    @slots[slot] = address
    return slot
  }

  @slots.push(address)
  @slots.size - 1
}

internal fn Roots.remove(edit self, slot: Int) {
  @slots[slot] = no_address
  @vacant.push(slot)
}

// Sets the leaf's roots aside while its children run. Pass the result to `join`.
internal inline fn Roots.fork(edit self) -> Floor {
  claim @waiting_slots() == old @slots

  replace(edit @floor, Floor { slots: @slots.size, vacant: @vacant.size })
}

internal inline fn Roots.finish_child(edit self) {
  @uncut_slots = @slots_in_memory()
  @slots.truncate(@floor.slots)
  @vacant.truncate(@floor.vacant)
}

internal inline fn Roots.join(edit self, floor: Floor) { @floor = floor }
