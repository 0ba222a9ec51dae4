// The heap of a task, and of the children that it's running by `fork_join`, as a set of blocks.
// This file finds objects and makes them.
part heap/collection, heap/joins, heap/lifts, heap/shortcuts

import ./addresses { Address, Range, Run, no_address, no_run }
import ./block { Block, Field, FieldCount, FieldRun, link_count, make_header, object_size }
import ./blocks { Blocks }
import ./collector { Collector }
import ./finder { Finder }
import ./levels { Arrival, Level, Levels, Point }
import ./lift { Source, forwarding, is_high, leads_on, leads_to, leads_to_itself, lift_from }
import ./refusal { Refusal }
import ./roots { Roots }
import ./spare { Outlook }

// Where a word is. `block` is a position among the closed blocks, or `open_block`.
internal data Spot { block: Int, at: Size }

const open_block = -1

// Where an object lives, as far as one heap knows. One that's here has a level.
internal type Location = here(Spot, Size) | above(Address)

internal type Heap {
  // New objects go here, and so do those that a collection keeps.
  internal readonly open: Block,

  // The blocks that joins have handed over, or that hold lifted objects.
  closed: Blocks = Blocks.new(),
  closed_words: Size = 0,
  internal readonly levels: Levels = Levels.new(),

  // This is made when it's first needed, to keep a Task small.
  collector: Box<Collector>? = none,

  // What joins have put off until the heap is next used. Its words are already counted.
  backlog: List<Chore> = [],

  shortcuts: Shortcuts,
}
  // Each spare word has an address, so an object that fits needs no check of the block's room.
  claim @open.addresses.base + @open.words.size <= @open.addresses.range.end
  claim @levels.leaf.start.words <= @open.size
  claim if @collector is some(collector) { collector.is_idle() }

  // The shortcuts lead only to the leaf's own words, and the newest object ends the open block.
  claim @shortcuts.quick_from >= @open.addresses.start
    and @shortcuts.quick_from >= @open.addresses.base + @levels.leaf.start.words
  claim @shortcuts.newest == Newest {} or @shortcuts.newest.ends(@open, @levels.leaf)

internal fn Heap.new(range: Range) -> Heap {
  Heap { open: Block.new(range), shortcuts: Shortcuts { quick_from: range.start } }
}

// A heap that has no objects, and no room for any.
internal fn Heap.empty() -> Heap { Heap.new(Range { start: 0, end: 0 }) }

internal inline fn Heap.is_leafs_level(self, level: Size) -> Bool { level == @levels.leaf_level() }

// Whether the leaf is the task that the heap was made for, and not a child of `fork_join`.
internal inline fn Heap.is_all_leafs(self) -> Bool { @is_leafs_level(0) }

// The depth of a level's task, if the leaf is at `leaf_depth`.
internal inline fn Heap.depth_of_level(self, level: Size, leaf_depth: Size) -> Size {
  leaf_depth - (@levels.leaf_level() - level)
}

// The number of words in the heap's objects, whether they're live or not.
internal fn Heap.size(self) -> Size { @closed_words + @open.size }

// The number of those that are the leaf's.
internal inline fn Heap.leaf_size(self) -> Size {
  @levels.leaf.closed_words + (@open.size - @levels.leaf.start.words)
}

internal inline fn Heap.block(self, block: Int) -> read Block { @edit_block(block) }

internal spec fn Heap.block_if_any(self, block: Int) -> Block? {
  if block == open_block { @open } else { try @closed.list.get(block) }
}

// Only this module may change a block, other than by storing its words.
inline fn Heap.edit_block(self, block: Int) -> edit Block {
  if block == open_block { @open } else { @closed.list[block] }
}

internal inline fn Heap.word(self, spot: Spot) -> edit Int {
  @edit_block(spot.block).words[spot.at]
}

// The block that has an address, and its position there.
internal spec fn Heap.place_of(self, address: Int) -> (Int, Int)? {
  if @open.position(address) is some(at) { return (open_block, at) }
  @closed.place_of(address)
}

// Whether an address is of a task that `fork_join` has run, and that hasn't been joined yet.
internal spec fn Heap.is_finished_childs(self, address: Int) -> Bool {
  any level, waiting in @levels.waiting {
    next = @levels.waiting.get(level + 1) else @levels.leaf
    @has_since(waiting.fork, address) and not @has_since(next.start, address)
  }
}

internal inline fn Heap.find(self, address: Address) -> Spot? {
  claim if result is some(spot) {
    @place_of(address) == (spot.block, spot.at)
  } else {
    @place_of(address) is none
  }

  if @open.find(address) is some(at) { return Spot { block: open_block, at } }
  block = try @closed.position(address)
  Spot { block, at: try @closed.list[block].find(address) }
}

internal fn Heap.has(self, address: Address) -> Bool { @find(address) is not none }

internal inline fn Heap.arrival(self, spot: Spot) -> Arrival {
  if spot.block == open_block { :word(spot.at) } else { :block(@closed.list[spot.block].owner) }
}

// Refuses an object of a finished sibling's, or an uncle's.
internal inline fn Heap.level_of(self, spot: Spot) -> Size fails Refusal {
  @levels.level_of(@arrival(spot)) else fail :out_of_reach
}

// Does the same for an address, and says whether this heap has it.
internal inline fn Heap.check_reach(self, address: Address) -> Bool fails Refusal {
  claim fails == @is_finished_childs(address)
  claim if succeeds { result == (@place_of(address) is not none) }

  _ = @level_of(@find(address) else return false)
  true
}

internal inline fn Heap.prepare_quickly(edit self, words: Size) -> Bool {
  @open.prepare_quickly(words)
}

internal inline fn Heap.prepare(edit self, words: Size) { @open.prepare(words) }

// Adds an object to the open block, whose words have to have been prepared.
internal inline fn Heap.allocate(edit self, links: FieldCount, numbers: FieldCount) -> Address {
  require 1 + links + numbers <= @open.words.size - @open.size
  claim @shortcuts.newest == Newest { address: result, links, numbers }
  claim @open.addresses.of(old @open.size) == result
    and @open.words == (old @open.words).with_item_at(old @open.size, make_header(links, numbers))

  address = @open.allocate(make_header(links, numbers))
  @shortcuts.newest = Newest { address, links, numbers }
  address
}

// The addresses around an object's that are consecutive and at its level. It's empty if the address
// is another block's, which the object has moved from.
internal fn Heap.run_around(self, address: Address, object: Spot, level: Size) -> Run {
  claim @block(object.block).addresses.agrees_with(result, @block(object.block).size)

  block = @block(object.block)
  var near = Int.max_value()
  run = block.addresses.find_run(address, block.size, edit near) else return no_run
  if object.block != open_block { return run }
  end = if level < @levels.waiting.size { @levels.waiting[level].fork.words } else { block.size }
  run.between(@levels.at(level).start.words, end)
}

// Follows an object's forwarding addresses, until one is where it lives or is outside this heap.
internal inline fn Heap.locate(self, object: Address) -> Location fails Refusal {
  // An object that's here hasn't moved, and is at the level that's given, so it's no sibling's.
  claim if succeeds and result is :here(spot, level) {
    @word(spot) >= 0 and @levels.has(level, @arrival(spot))
  }

  claim if succeeds and result is :above(address) { @place_of(address) is none }

  var address = object
  loop {
    spot = @find(address) else return :above(address)
    level = @level_of(spot)
    header = @word(spot)
    if header >= 0 { return :here(spot, level) }
    address = -header
  }
}

internal inline fn Heap.field(self, object: Spot, field: Field) -> edit Int fails Refusal {
  edit words = @edit_block(object.block).words
  words[object.at + (field.offset(words[object.at]) else fail :no_such_field)]
}

internal inline fn Heap.fields(self, object: Spot, run: FieldRun) -> edit [Int] fails Refusal {
  edit words = @edit_block(object.block).words
  first = object.at + (run.offset(words[object.at]) else fail :no_such_field)
  words[first..first + run.count]
}

internal fn Heap.numbers(self, object: Spot) -> [Int] {
  header = @word(object)
  @block(object.block).words[object.at..][1 + link_count(header)..object_size(header)]
}

// Gives the open block a new range of addresses.
internal fn Heap.renew(edit self, range: Range) {
  @rearrange((edit open, edit _levels) => open.renew(range))
}

// These four run children on top of the leaf. Each child has a number that no other one had.
internal inline fn Heap.fork(edit self) {
  @levels.fork(@open.size, @closed.list.size)
  @shortcuts = no_shortcuts  // Nothing uses the heap until a child starts, or the join.
}

internal inline fn Heap.start_child(edit self) -> Int {
  // None of the words that are there already is the child's.
  claim @levels.leaf.start.words == @open.size and identical(@open, old @open)

  closed_blocks = @closed.list.size
  @rearrange((edit open, edit levels) => levels.start_child(open.size, closed_blocks))
  @levels.leaf.start.task
}

internal inline fn Heap.finish_child(edit self) { @levels.finish_child() }

internal inline fn Heap.join(edit self) { @rearrange((edit _open, edit levels) => levels.join()) }

fn Heap.count_closed(edit self, level: Size, words: Size) {
  @closed_words += words
  @levels.closed_words(level) += words
}
