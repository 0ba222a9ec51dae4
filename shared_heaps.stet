// What tasks share: the supply of addresses, the heap of each task that has forked, and the tasks
// that are waiting for a thread.
// Each method runs under one lock, which the methods that only read can share.
// Its methods are all internal. The module is public only because the port `Heaps` is made from it.

pub module

import ./addresses { Address, Range }
import ./block { Block, Field }
import ./heap { Heap, Lift }
import ./heaps { Task, TaskId }
import ./refusal { Refusal }
import ./regions { Regions }

// Where a task's heap is kept from its fork until its join.
internal type Slot = Int

// A task that has forked.
type Ancestor { heap: Heap, parent: Slot?, depth: Size }

// An address, and the ancestor whose heap has it.
internal data Location { slot: Slot, address: Address }

pub port type SharedHeaps {
  regions: Regions,
  ancestors: List<Ancestor> = [],
  vacant: List<Slot> = [],
  lent: Map<TaskId, Task> = Map(),
}

internal fn SharedHeaps.new() -> SharedHeaps { SharedHeaps { regions: Regions.new() } }

internal fn SharedHeaps.new_range(edit self, words: Size) -> Range { @regions.new_range(words) }

// Keeps the heap of a task that forks. Returns its slot, and a first block for each of its
// children.
internal fn SharedHeaps.fork(
  edit self,
  take heap: Heap,
  parent: Slot?,
  children: Size,
) -> (Slot, List<Block>) {
  blocks = List.filled_by(children, _ => Block.new(@regions.new_range(0)))
  depth = if parent is some(above) { @ancestors[above].depth + 1 } else { 0 }
  ancestor = Ancestor { heap, parent, depth }
  if @vacant.pop() is some(slot) {
    @ancestors[slot] = ancestor
    return (slot, blocks)
  }

  @ancestors.push(ancestor)
  (@ancestors.size - 1, blocks)
}

// Gives a heap back to its task, whose children have all finished.
internal fn SharedHeaps.join(edit self, slot: Slot) -> Heap {
  @vacant.push(slot)
  replace(edit @ancestors[slot].heap, Heap.empty())
}

internal fn SharedHeaps.put_lent(edit self, id: TaskId, take task: Task) { @lent[id] = task }

internal fn SharedHeaps.take_lent(edit self, id: TaskId) -> Task? { @lent.swap_remove(id) }

// Looks for an address in one ancestor's heap, and then in those above it.
internal fn SharedHeaps.find(self, lowest: Slot?, address: Address) -> Slot? {
  var slot = try lowest
  while not @ancestors[slot].heap.has(address) { slot = try @ancestors[slot].parent }
  slot
}

internal fn SharedHeaps.read(self, object: Location, field: Field) -> Int fails Refusal {
  // It has seldom been lifted, so look where it was first.
  @ancestors[object.slot].heap.field(object.address, field) else @field(@resolve(object), field)
}

internal fn SharedHeaps.numbers(self, object: Location) -> List<Int> {
  home = @resolve(object)
  @ancestors[home.slot].heap.numbers(home.address) else panic("the object was resolved")
}

internal fn SharedHeaps.set_number(edit self, object: Location, index: Int, value: Int)
    fails Refusal {
  @field(@resolve(object), :number(index)) = value
}

// Stores a link in an ancestor's object for a leaf, whose heap and parent are given. The lift and
// the store are one step, so no other task sees an object half moved.
internal fn SharedHeaps.set_link(
  edit self,
  edit leaf: Heap,
  parent: Slot,
  object: Location,
  index: Int,
  target: Address,
) fails Refusal {
  holder = @resolve(object)
  _ = @field(holder, :link(index))  // A bad index is refused before anything is lifted.
  lifted = @lift(edit leaf, parent, holder.slot, target)
  @field(holder, :link(index)) = lifted
}

internal fn SharedHeaps.is_same(self, a: Location, b: Location) -> Bool {
  @resolve(a) == @resolve(b)
}

internal fn SharedHeaps.depth_of(self, object: Location) -> Size {
  @ancestors[@resolve(object).slot].depth
}

// Moves whatever an object reaches in the heaps below `destination` into that one, and returns the
// object's address. What's already that high stays where it is.
fn SharedHeaps.lift(
  edit self,
  edit leaf: Heap,
  parent: Slot,
  destination: Slot,
  object: Address,
) -> Address {
  // A lift can't change blocks midway, so it starts with addresses for all that could move. Twice
  // that many leaves room for the lifts that follow.
  var most = leaf.size(), slot = parent
  while slot != destination {
    most += @ancestors[slot].heap.size()
    slot = @above(slot)
  }

  edit heap = @ancestors[destination].heap
  if heap.open.room() < most { heap.open.renew(@regions.new_range(2 * most)) }
  var lift = Lift { object, to: replace(edit heap.open, Block.empty()) }

  leaf.give_up(edit lift)
  slot = parent
  while slot != destination {
    @ancestors[slot].heap.give_up(edit lift)
    slot = @above(slot)
  }

  @ancestors[destination].heap.open = take lift.to
  lift.object
}

fn SharedHeaps.above(self, slot: Slot) -> Slot {
  @ancestors[slot].parent else panic("a lift ends at one of the leaf's ancestors")
}

// Finds where an object lives now, since any task below may have lifted it.
fn SharedHeaps.resolve(self, object: Location) -> Location {
  var slot = object.slot, address = object.address
  loop {
    moved = @ancestors[slot].heap.resolve(address)
    if moved == address { return Location { slot, address } }
    slot = @find(slot, moved) else panic("an object only moves upward")
    address = moved
  }
}

fn SharedHeaps.field(self, object: Location, field: Field) -> edit Int fails Refusal {
  @ancestors[object.slot].heap.field(object.address, field) else panic("the object was resolved")
}
