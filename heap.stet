// One task's heap, as a set of blocks. Nothing here knows about the tree, or can reach another
// heap.
import ./block { Address, Block, Field }
import ./refusal { Refusal }
import ./regions { region_of }

internal type Heap {
  // New objects go here. It grows as it fills, so a task seldom needs a second one.
  internal open: Block = Block.new(0, 0),
  closed: List<Block> = [],

  // For each region that a closed block has objects in, that block's position in `closed`.
  positions: Map<Int, Int> = Map(),
  closed_words: Size = 0,
}

internal fn Heap.new(take open: Block) -> Heap { Heap { open } }

// The number of words in the heap's objects, whether they're live or not.
internal fn Heap.size(self) -> Size { @closed_words + @open.words.size }

fn Heap.block(self, address: Address) -> edit Block? {
  if @open.has(address) { @open } else { @closed[try @positions.get(region_of(address))] }
}

internal fn Heap.has(self, address: Address) -> Bool { @block(address) is not none }

// Finds the word that holds a field, or misses if the object isn't in this heap.
internal fn Heap.field(self, address: Address, field: Field) -> edit Int? fails Refusal {
  edit block = try @block(address)
  offset = field.offset(block.word(address)) else fail :no_such_field
  block.word(address + offset)
}

// Closes the open block, and allocates in `next` from now on.
internal fn Heap.reopen(edit self, take next: Block) { @add_closed(replace(edit @open, next)) }

fn Heap.add_closed(edit self, take block: Block) {
  if block.words.is_empty() { return }
  for region in region_of(block.start)..=region_of(block.next_address() - 1) {
    @positions[region] = @closed.size
  }

  @closed_words += block.words.size
  @closed.push(block)
}
