// One task's heap, as a set of blocks. Nothing here knows about the tree.
import ./addresses { Address, Range }
import ./block { Block, Field, link_count, object_size }
import ./blocks { Blocks }
import ./collector { Collector }
import ./refusal { Refusal }

// Where a word is. `block` is a position among the closed blocks, or `open_block`.
internal data Spot { block: Int, at: Size }

const open_block = -1

// Where an object lives, as far as one heap knows.
internal type Location = here(Spot) | above(Address)

// A copy of some of a block's words, from position `first` on. `block` is one of its addresses.
internal data Page { block: Address, first: Size, words: List<Int> }

// Pages by their block and their number in it.
internal type Pages = Map<(Int, Int), Page>

internal fn Page.copy_of(block: Block, first: Size, most: Size) -> Page {
  words = copy block.words[first..block.size].first_items(most)
  Page { block: block.addresses.range.start, first, words }
}

internal type Heap {
  // New objects go here, and so do those that a collection keeps.
  internal open: Block,

  // The blocks that joins have handed over.
  closed: Blocks = Blocks.new(),
  closed_words: Size = 0,
  collector: Collector = Collector.new(),

  // The pages that were written while this heap, or one that it took over, was frozen. A join
  // copies nothing, so they wait here until the heap is next used.
  unapplied: List<Pages> = [],

  // The open block's objects from this address on can be used without a search.
  quick_from: Address,
}

internal fn Heap.new(take open: Block) -> Heap { Heap { quick_from: open.addresses.start, open } }

// A heap that has no objects, and no room for any.
internal fn Heap.empty() -> Heap { Heap.new(Block.empty()) }

// The number of words in the heap's objects, whether they're live or not.
internal fn Heap.size(self) -> Size { @closed_words + @open.size }

internal inline fn Heap.block(self, block: Int) -> edit Block {
  if block == open_block { @open } else { @closed.list[block] }
}

internal inline fn Heap.word(self, spot: Spot) -> edit Int { @block(spot.block).words[spot.at] }

internal inline fn Heap.find(self, address: Address) -> Spot? {
  if @open.find(address) is some(at) { return Spot { block: open_block, at } }
  block = try @closed.position(address)
  Spot { block, at: try @closed.list[block].find(address) }
}

internal fn Heap.has(self, address: Address) -> Bool { @find(address) is not none }

// The position of an object that's among the latest, which are the quickest to find.
internal inline fn Heap.latest(self, address: Address) -> Int? {
  at = address -% @open.addresses.base
  if address >= @quick_from and 0 <= at < @open.words.size { at } else { none }
}

// Finds the word that holds a field of one of the latest objects. It misses if the object has
// moved, or has no such field.
internal inline fn Heap.latest_field(self, address: Address, field: Field) -> edit Int? {
  at = try @latest(address)
  header = @open.words[at]
  if header < 0 { return none }
  @open.words[at + (try field.offset(header))]
}

// Follows an object's forwarding addresses, until one is where it lives or is outside this heap.
internal inline fn Heap.locate(self, object: Address) -> Location {
  var address = object
  loop {
    spot = @find(address) else return :above(address)
    header = @word(spot)
    if header >= 0 { return :here(spot) }
    address = -header
  }
}

internal inline fn Heap.field(self, object: Spot, field: Field) -> edit Int fails Refusal {
  edit words = @block(object.block).words
  words[object.at + (field.offset(words[object.at]) else fail :no_such_field)]
}

internal fn Heap.numbers(self, object: Spot) -> List<Int> {
  header = @word(object)
  copy @block(object.block).words[object.at..][1 + link_count(header)..object_size(header)]
}

// Gives the open block a new range of addresses.
internal fn Heap.renew(edit self, range: Range) {
  @open.renew(range)
  @update_quick_from()
}

fn Heap.update_quick_from(edit self) {
  @quick_from = if @unapplied.is_empty() { @open.addresses.start } else { Int.max_value() }
}

// Takes in what was written and lifted to this heap while it was frozen.
internal fn Heap.take_changes(edit self, take pages: Pages, take lifted: List<Block>) {
  for block in take lifted {
    @closed_words += block.size
    if block.size > 0 { @closed.add(block) }
  }

  @unapplied.push(pages)
  @update_quick_from()
}

// Call this before any object is used, other than through `latest`.
internal inline fn Heap.catch_up(edit self) {
  if not @unapplied.is_empty() { @apply_pages() }
}

fn Heap.apply_pages(edit self) {
  for pages in take @unapplied.take() {
    for _, page in pages {
      edit block = @block(@closed.position(page.block) else open_block)
      block.words[page.first..page.first + page.words.size].copy_from(page.words)
    }
  }

  @update_quick_from()
}

// Takes over another heap's blocks, without reading their objects.
internal fn Heap.absorb(edit self, take other: Heap) {
  @closed_words += other.size()

  // The longer list stays where it is, so that a deep tree doesn't list a block again at each
  // level.
  if other.closed.list.size > @closed.list.size { swap(edit @closed, edit other.closed) }
  for block in take other.closed.list { @closed.add(block) }
  if other.open.size > 0 { @closed.add(take other.open) }

  if other.unapplied.size > @unapplied.size { swap(edit @unapplied, edit other.unapplied) }
  @unapplied.append(take other.unapplied)
  @update_quick_from()
}

// Keeps what the roots reach in this heap, in the open block and under new addresses, and frees the
// rest. Links to other heaps are left as they are, and aren't followed.
internal fn Heap.collect(edit self, edit roots: [Address]) uses nothing {
  require @open.room() >= @size()

  // The closed blocks' words go after the open one's, and each block is freed as it's copied.
  open_size = @open.size
  end = @size()
  var firsts = List<Int>()
  if not @closed.list.is_empty() {
    @open.words.truncate(open_size)
    @open.words.reserve_exact(@closed_words)
    for edit block in @closed.list {
      firsts.push(@open.words.size)
      @open.words.extend(block.words.take()[..block.size])
    }
  }

  var near = 0
  kept = @collector.collect(edit @open.words[..end], edit roots, @open.next_address(), address => {
    if @open.addresses.find_near(address, open_size, edit near) is some(at) { return at }
    block = @closed.position(address) else return none
    closed = @closed.list[block]
    firsts[block] + (closed.addresses.find_near(address, closed.size, edit near) else return none)
  })

  @open.readdress(0, kept)
  @closed = Blocks.new()
  @closed_words = 0
  @update_quick_from()
}

// Gives back the spare memory, if it's more than twice what the objects take, and `allowed` words.
internal fn Heap.shrink(edit self, allowed: Int) {
  if @open.words.size - @open.size > 2 * @open.size + allowed {
    @open.shrink()
    @collector = Collector.new()
  }
}

// Moves an object out of this heap if it lives here, and returns the address to use from now on.
internal inline fn Heap.evacuate(edit self, address: Address, edit to: Block) -> Address {
  match @locate(address) {
    :here(spot) => @block(spot.block).move_object(spot.at, edit to)
    :above(outside) => outside
  }
}
