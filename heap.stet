// One task's heap, as a set of blocks. Nothing here knows about the tree.
import ./block { Address, Block, Field, link_count, no_address, object_size }
import ./refusal { Refusal }
import ./regions { region_of }

internal type Heap {
  // New objects go here. It grows as it fills, so a task seldom needs a second one.
  internal open: Block,
  closed: List<Block> = [],

  // For each region that a closed block has objects in, that block's position in `closed`.
  positions: Map<Int, Int> = Map(),
  closed_words: Size = 0,
}

internal fn Heap.new(take open: Block) -> Heap { Heap { open } }

// A heap that has no objects, and no room for any.
internal fn Heap.empty() -> Heap { Heap.new(Block.empty()) }

// The number of words in the heap's objects, whether they're live or not.
internal fn Heap.size(self) -> Size { @closed_words + @open.words.size }

fn Heap.block(self, address: Address) -> edit Block? {
  if @open.has(address) { @open } else { @closed[try @positions.get(region_of(address))] }
}

internal fn Heap.has(self, address: Address) -> Bool { @block(address) is not none }

// Finds the word that holds a field, or misses if the object isn't in this heap.
internal fn Heap.field(self, address: Address, field: Field) -> edit Int? fails Refusal {
  edit block = try @block(address)
  offset = field.offset(block.word(address)) else fail :no_such_field
  block.word(address + offset)
}

// Closes the open block, and allocates in `next` from now on.
internal fn Heap.reopen(edit self, take next: Block) { @add_closed(replace(edit @open, next)) }

// Takes over another heap's blocks, without reading their objects.
internal fn Heap.absorb(edit self, take other: Heap) {
  // The longer list stays where it is, so that a deep tree doesn't list a block again at each
  // level.
  if other.closed.size > @closed.size {
    swap(edit @closed, edit other.closed)
    swap(edit @positions, edit other.positions)
    swap(edit @closed_words, edit other.closed_words)
  }

  for block in take other.closed { @add_closed(block) }
  @add_closed(take other.open)
}

fn Heap.add_closed(edit self, take block: Block) {
  if block.words.is_empty() { return }
  for region in region_of(block.start)..=region_of(block.next_address() - 1) {
    @positions[region] = @closed.size
  }

  @closed_words += block.words.size
  @closed.push(block)
}

// Moves everything in this heap that the roots reach into one empty block, and frees the others.
// Links to other heaps are left as they are, and aren't followed.
internal fn Heap.collect(edit self, edit roots: [Address], take to: Block) uses nothing {
  require to.words.is_empty(), to.room() >= @size()

  for edit root in roots { root = @evacuate(root, edit to) }
  @evacuate_reachable(edit to)
  self = Heap.new(to)
}

// Moves an object out of this heap, unless that's been done, and returns its address now.
fn Heap.evacuate(edit self, address: Address, edit to: Block) -> Address {
  edit block = @block(address) else return address
  header = block.word(address)
  if header >= 0 { block.move_object(address, edit to) } else { -header }
}

// Evacuates all that the objects in `to` reach. This is Cheney's algorithm: the objects that it
// moves are their own queue, so it needs no stack, however long a chain of them is.
fn Heap.evacuate_reachable(edit self, edit to: Block) {
  var object = 0
  while object < to.words.size {
    header = to.words[object]
    for at in object + 1..object + 1 + link_count(header) {
      if to.words[at] != no_address { to.words[at] = @evacuate(to.words[at], edit to) }
    }

    object += object_size(header)
  }
}
