// One task's heap, as a set of blocks. Nothing here knows about the tree.
import ./block { Address, Block, Field, link_count, no_address, object_size }
import ./refusal { Refusal }
import ./regions { region_of }

internal type Heap {
  // New objects go here. It grows as it fills, so a task seldom needs a second one.
  internal open: Block,
  closed: List<Block> = [],

  // For each region that a closed block has objects in, that block's position in `closed`.
  positions: Map<Int, Int> = Map(),
  closed_words: Size = 0,
}

internal fn Heap.new(take open: Block) -> Heap { Heap { open } }

// A heap that has no objects, and no room for any.
internal fn Heap.empty() -> Heap { Heap.new(Block.empty()) }

// The number of words in the heap's objects, whether they're live or not.
internal fn Heap.size(self) -> Size { @closed_words + @open.words.size }

fn Heap.block(self, address: Address) -> edit Block? {
  if @open.has(address) { @open } else { @closed[try @positions.get(region_of(address))] }
}

internal fn Heap.has(self, address: Address) -> Bool { @block(address) is not none }

// Follows an object's forwarding addresses, until one is where it lives or is outside this heap.
internal fn Heap.resolve(self, address: Address) -> Address {
  var at = address
  while @block(at) is some(block) and block.word(at) < 0 { at = -block.word(at) }
  at
}

// Finds the word that holds a field, or misses if the object doesn't live in this heap.
internal fn Heap.field(self, address: Address, field: Field) -> edit Int? fails Refusal {
  var at = address
  loop {
    edit block = try @block(at)
    header = block.word(at)
    if header >= 0 {
      return block.word(at + (field.offset(header) else fail :no_such_field))
    }

    at = -header
  }
}

// Copies all of an object's numbers, or returns none if it doesn't live in this heap.
internal fn Heap.numbers(self, address: Address) -> List<Int>? {
  at = @resolve(address)
  copy (try @block(at)).numbers(at)
}

// Closes the open block, and allocates in `next` from now on.
internal fn Heap.reopen(edit self, take next: Block) { @add_closed(replace(edit @open, next)) }

// Takes over another heap's blocks, without reading their objects.
internal fn Heap.absorb(edit self, take other: Heap) {
  // The longer list stays where it is, so that a deep tree doesn't list a block again at each
  // level.
  if other.closed.size > @closed.size {
    swap(edit @closed, edit other.closed)
    swap(edit @positions, edit other.positions)
    swap(edit @closed_words, edit other.closed_words)
  }

  for block in take other.closed { @add_closed(block) }
  @add_closed(take other.open)
}

fn Heap.add_closed(edit self, take block: Block) {
  if block.words.is_empty() { return }
  for region in region_of(block.start)..=region_of(block.next_address() - 1) {
    @positions[region] = @closed.size
  }

  @closed_words += block.words.size
  @closed.push(block)
}

// Moves everything in this heap that the roots reach into one empty block, and frees the others.
// Links to other heaps are left as they are, and aren't followed.
internal fn Heap.collect(edit self, edit roots: [Address], take to: Block) uses nothing {
  require to.words.is_empty(), to.room() >= @size()

  for edit root in roots { root = @evacuate(root, edit to) }
  @evacuate_reachable(edit to, 0, _ => {})
  self = Heap.new(to)
}

// An object that's on its way to an ancestor's block, with all that it reaches.
internal data Lift {
  object: Address,
  to: Block,

  // The positions in `to` of copied links that may point into a heap below the ancestor's.
  unsettled: List<Int> = [],
}

// Moves this heap's part of a lift. Links only point upward, so if each heap does this once, from
// the leaf up, none of them is left with a part.
internal fn Heap.give_up(edit self, edit lift: Lift) uses nothing {
  first_new = lift.to.words.size
  lift.object = @evacuate(lift.object, edit lift.to)
  for at in lift.unsettled {
    lift.to.words[at] = @evacuate(lift.to.words[at], edit lift.to)
  }

  lift.unsettled.retain(at => not lift.to.has(lift.to.words[at]))
  @evacuate_reachable(edit lift.to, first_new, at => lift.unsettled.push(at))
}

// Moves an object out of this heap if it lives here, and returns the address to use from now on.
fn Heap.evacuate(edit self, address: Address, edit to: Block) -> Address {
  var at = address
  loop {
    edit block = @block(at) else return at
    header = block.word(at)
    if header >= 0 { return block.move_object(at, edit to) }
    at = -header
  }
}

// Evacuates all that the objects in `to` reach, from position `first` on, and reports the position
// of each link that still points elsewhere. This is Cheney's algorithm: the objects that it moves
// are their own queue, so it needs no stack, however long a chain of them is.
fn Heap.evacuate_reachable(edit self, edit to: Block, first: Int, points_elsewhere: fn(Int)) {
  var object = first
  while object < to.words.size {
    header = to.words[object]
    for at in object + 1..object + 1 + link_count(header) {
      if to.words[at] == no_address { continue }
      target = @evacuate(to.words[at], edit to)
      to.words[at] = target
      if not to.has(target) { points_elsewhere(at) }
    }

    object += object_size(header)
  }
}
