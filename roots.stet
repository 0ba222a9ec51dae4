// The objects that a task has asked to keep, each in a numbered slot. A child that `fork_join` runs
// has the slots after its parent's.
import ./addresses { Address, no_address }

// How much of each list is the waiting tasks'.
internal type Floor { slots: Size = 0, vacant: Size = 0 }

// A slot that's vacant holds no address.
internal type Roots {
  internal slots: List<Address> = [],
  vacant: List<Int> = [],
  floor: Floor = Floor {},

  // The most that `slots` had before it was cut. A list keeps its memory, and doesn't say so.
  uncut_slots: Size = 0,

  // A root's id is `first_id` plus its slot. One from before a `pack` has a lower id, and its slot
  // is in `packed`.
  first_id: Int = 0,
  packed: Map<Int, Int> = Map(),
}

internal fn Roots.new() -> Roots { Roots {} }

internal inline fn Roots.leaf_slots(self) -> edit [Address] { @slots[@floor.slots..] }

internal spec fn Roots.waiting_slots(self) -> [Address] { @slots.first_items(@floor.slots) }

internal inline fn Roots.slots_in_memory(self) -> Size { max(@uncut_slots, @slots.size) }

internal inline fn Roots.count(self) -> Size { @slots.size - @vacant.size }

internal inline fn Roots.slot_of(self, id: Int) -> Int? {
  if id < @first_id { return @packed.get(id) }
  if id - @first_id < @slots.size { id - @first_id } else { none }
}

// Returns the new root's id.
internal inline fn Roots.add(edit self, address: Address) -> Int {
  if @vacant.size > @floor.vacant and @vacant.pop() is some(slot) {
    @slots[slot] = address
    return @first_id + slot
  }

  @slots.push(address)
  @first_id + @slots.size - 1
}

internal fn Roots.remove(edit self, id: Int, slot: Int) {
  if id < @first_id { @packed.swap_remove(id) }
  @slots[slot] = no_address
  @vacant.push(slot)
}

// Moves the roots together, and gives back the memory of the other slots.
internal fn Roots.pack(edit self) {
  require @floor.slots == 0
  claim @waiting_slots() == (old self).waiting_slots()

  var ids = List.filled_by(@slots.size, slot => @first_id + slot)
  for id, slot in @packed { ids[slot] = id }

  var roots = Roots { first_id: @first_id + @slots.size }
  for slot, address in @slots {
    if address == no_address { continue }
    roots.packed[ids[slot]] = roots.slots.size
    roots.slots.push(address)
  }

  self = roots
}

// Sets the leaf's roots aside while its children run. Pass the result to `join`.
internal inline fn Roots.fork(edit self) -> Floor {
  claim @waiting_slots() == old @slots

  replace(edit @floor, Floor { slots: @slots.size, vacant: @vacant.size })
}

internal inline fn Roots.finish_child(edit self) {
  @uncut_slots = @slots_in_memory()
  @slots.truncate(@floor.slots)
  @vacant.truncate(@floor.vacant)
}

internal inline fn Roots.join(edit self, floor: Floor) { @floor = floor }
