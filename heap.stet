// One task's heap, as a set of blocks. Nothing here knows about the tree.
import ./addresses { Address, no_address }
import ./block { Block, Field, link_count, object_size }
import ./blocks { Blocks }
import ./collector { Collector }
import ./refusal { Refusal }

// Where a word is. `block` is a position among the closed blocks, or `open_block`.
internal data Spot { block: Int, at: Size }

const open_block = -1

internal type Heap {
  // New objects go here, and so do those that a collection keeps.
  internal open: Block,

  // The blocks that joins have handed over.
  closed: Blocks = Blocks.new(),
  closed_words: Size = 0,
  collector: Collector = Collector.new(),
}

internal fn Heap.new(take open: Block) -> Heap { Heap { open } }

// A heap that has no objects, and no room for any.
internal fn Heap.empty() -> Heap { Heap.new(Block.empty()) }

// The number of words in the heap's objects, whether they're live or not.
internal fn Heap.size(self) -> Size { @closed_words + @open.size }

internal inline fn Heap.block(self, block: Int) -> edit Block {
  if block == open_block { @open } else { @closed.list[block] }
}

internal inline fn Heap.word(self, spot: Spot) -> edit Int { @block(spot.block).words[spot.at] }

internal inline fn Heap.find(self, address: Address) -> Spot? {
  if @open.find(address) is some(at) { return Spot { block: open_block, at } }
  block = try @closed.position(address)
  Spot { block, at: try @closed.list[block].find(address) }
}

internal fn Heap.has(self, address: Address) -> Bool { @find(address) is not none }

// The position of an object that's among the latest, which are the quickest to find.
internal inline fn Heap.latest(self, address: Address) -> Int? {
  at = address -% @open.addresses.base
  if address >= @open.addresses.start and 0 <= at < @open.words.size { at } else { none }
}

// Finds the word that holds a field of one of the latest objects. It misses if the object has
// moved, or has no such field.
internal inline fn Heap.latest_field(self, address: Address, field: Field) -> edit Int? {
  at = try @latest(address)
  header = @open.words[at]
  if header < 0 { return none }
  @open.words[at + (try field.offset(header))]
}

// Follows an object's forwarding addresses, until one is where it lives or is outside this heap.
internal fn Heap.resolve(self, address: Address) -> Address {
  var at = address
  while @find(at) is some(spot) and @word(spot) < 0 { at = -@word(spot) }
  at
}

// Finds the word that holds a field, or misses if the object doesn't live in this heap.
internal fn Heap.field(self, address: Address, field: Field) -> edit Int? fails Refusal {
  spot = try @find(@resolve(address))
  @block(spot.block).words[spot.at + (field.offset(@word(spot)) else fail :no_such_field)]
}

// Copies all of an object's numbers, or returns none if it doesn't live in this heap.
internal fn Heap.numbers(self, address: Address) -> List<Int>? {
  spot = try @find(@resolve(address))
  header = @word(spot)
  copy @block(spot.block).words[spot.at + 1 + link_count(header)..spot.at + object_size(header)]
}

// Takes over another heap's blocks, without reading their objects.
internal fn Heap.absorb(edit self, take other: Heap) {
  @closed_words += other.size()

  // The longer list stays where it is, so that a deep tree doesn't list a block again at each
  // level.
  if other.closed.list.size > @closed.list.size { swap(edit @closed, edit other.closed) }
  for block in take other.closed.list { @closed.add(block) }
  if other.open.size > 0 { @closed.add(take other.open) }
}

// Keeps what the roots reach in this heap, in the open block and under new addresses, and frees the
// rest. Links to other heaps are left as they are, and aren't followed.
internal fn Heap.collect(edit self, edit roots: [Address]) uses nothing {
  require @open.room() >= @size()

  // The closed blocks' words go after the open one's, and each block is freed as it's copied.
  open_size = @open.size
  end = @size()
  var firsts = List<Int>()
  if not @closed.list.is_empty() {
    @open.words.truncate(open_size)
    @open.words.reserve_exact(@closed_words)
    for edit block in @closed.list {
      firsts.push(@open.words.size)
      @open.words.extend(block.words.take()[..block.size])
    }
  }

  var near = 0
  kept = @collector.collect(edit @open.words[..end], edit roots, @open.next_address(), address => {
    if @open.addresses.find_near(address, open_size, edit near) is some(at) { return at }
    block = @closed.position(address) else return none
    closed = @closed.list[block]
    firsts[block] + (closed.addresses.find_near(address, closed.size, edit near) else return none)
  })

  @open.readdress(0, kept)
  @closed = Blocks.new()
  @closed_words = 0
}

// Gives back the spare memory, if it's more than twice what the objects take, and `allowed` words.
internal fn Heap.shrink(edit self, allowed: Int) {
  if @open.words.size - @open.size > 2 * @open.size + allowed {
    @open.shrink()
    @collector = Collector.new()
  }
}

// An object that's on its way to an ancestor's block, with all that it reaches.
internal data Lift {
  object: Address,
  to: Block,

  // The positions in `to` of copied links that may point into a heap below the ancestor's.
  unsettled: List<Int> = [],
}

// Moves this heap's part of a lift. Links only point upward, so if each heap does this once, from
// the leaf up, none of them is left with a part.
internal fn Heap.give_up(edit self, edit lift: Lift) uses nothing {
  first_new = lift.to.size
  lift.object = @evacuate(lift.object, edit lift.to)
  for at in lift.unsettled {
    lift.to.words[at] = @evacuate(lift.to.words[at], edit lift.to)
  }

  lift.unsettled.retain(at => not lift.to.addresses.range.has(lift.to.words[at]))
  @evacuate_reachable(edit lift.to, first_new, at => lift.unsettled.push(at))
}

// Moves an object out of this heap if it lives here, and returns the address to use from now on.
fn Heap.evacuate(edit self, address: Address, edit to: Block) -> Address {
  var at = address
  loop {
    spot = @find(at) else return at
    header = @word(spot)
    if header >= 0 { return @block(spot.block).move_object(spot.at, edit to) }
    at = -header
  }
}

// Evacuates all that the objects in `to` reach, from position `first` on, and reports the position
// of each link that still points elsewhere. This is Cheney's algorithm: the objects that it moves
// are their own queue, so it needs no stack, however long a chain of them is.
fn Heap.evacuate_reachable(edit self, edit to: Block, first: Int, points_elsewhere: fn(Int)) {
  var object = first
  while object < to.size {
    header = to.words[object]
    for at in object + 1..object + 1 + link_count(header) {
      if to.words[at] == no_address { continue }
      target = @evacuate(to.words[at], edit to)
      to.words[at] = target
      if not to.addresses.range.has(target) { points_elsewhere(at) }
    }

    object += object_size(header)
  }
}
