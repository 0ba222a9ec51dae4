// What tasks share: the supply of addresses, and the heap of each task that has forked.
// Each method runs under one lock, which the methods that only read can share.
// Its methods are all internal. The module is public only because the port `Heaps` is made from it.

pub module

import ./block { Address, Block, Field }
import ./heap { Heap }
import ./refusal { Refusal }
import ./regions { Regions }

// Where a task's heap is kept from its fork until its join.
internal type Slot = Int

// A task that has forked.
type Ancestor { heap: Heap, parent: Slot? }

// An address, and the ancestor whose heap has it.
internal data Location { slot: Slot, address: Address }

pub port type SharedHeaps {
  regions: Regions,
  ancestors: List<Ancestor> = [],
  vacant: List<Slot> = [],
}

internal fn SharedHeaps.new() -> SharedHeaps { SharedHeaps { regions: Regions.new() } }

internal fn SharedHeaps.new_block(edit self, words: Size) -> Block { @regions.new_block(words) }

// Keeps the heap of a task that forks. Returns its slot, and a first block for each of its
// children.
internal fn SharedHeaps.fork(
  edit self,
  take heap: Heap,
  parent: Slot?,
  children: Size,
) -> (Slot, List<Block>) {
  blocks = List.filled_by(children, _ => @regions.new_block(0))
  ancestor = Ancestor { heap, parent }
  if @vacant.pop() is some(slot) {
    @ancestors[slot] = ancestor
    return (slot, blocks)
  }

  @ancestors.push(ancestor)
  (@ancestors.size - 1, blocks)
}

// Gives a heap back to its task, whose children have all finished.
internal fn SharedHeaps.join(edit self, slot: Slot) -> Heap {
  @vacant.push(slot)
  replace(edit @ancestors[slot].heap, Heap.empty())
}

// Looks for an address in one ancestor's heap, and then in those above it.
internal fn SharedHeaps.find(self, lowest: Slot?, address: Address) -> Slot? {
  var slot = try lowest
  while not @ancestors[slot].heap.has(address) { slot = try @ancestors[slot].parent }
  slot
}

internal fn SharedHeaps.read(self, object: Location, field: Field) -> Int fails Refusal {
  @field(object, field)
}

internal fn SharedHeaps.set_number(edit self, object: Location, index: Int, value: Int)
    fails Refusal {
  @field(object, :number(index)) = value
}

fn SharedHeaps.field(self, object: Location, field: Field) -> edit Int fails Refusal {
  @ancestors[object.slot].heap.field(object.address, field)
    else panic("an ancestor keeps its blocks until its join")
}
