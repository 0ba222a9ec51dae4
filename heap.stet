// The heap of a task, and of the children that it's running by `fork_join`, as a set of blocks.
import ./addresses { Address, Range, Run, no_address, no_run }
import ./block { Block, Field, FieldCount, FieldRun, link_count, make_header, object_size }
import ./blocks { Blocks }
import ./collector { Collector }
import ./finder { Finder }
import ./levels { Arrival, Level, Levels, Point }
import ./lift { Source, forwarding, is_high, leads_on, leads_to, leads_to_itself, lift_from }
import ./refusal { Refusal }
import ./roots { Roots }
import ./spare { Outlook }

// Where a word is. `block` is a position among the closed blocks, or `open_block`.
internal data Spot { block: Int, at: Size }

const open_block = -1

// A collection leaves a closed block of this many words where it is. Merging it would take new
// memory for all of its objects, and save little, since there can't be many such blocks.
const min_apart_words = 1 << 15

// For this few blocks, putting off the work would cost more than doing it.
const max_blocks_listed_at_once = 4

// Adding a block can grow the list, which takes a step for each one that's in it.
const max_list_grown_at_once = 1 << 8

// Freeing a list of more words than this may give memory back to the system, a page at a time.
const max_words_freed_at_once = 1 << 12

// Where an object lives, as far as one heap knows. One that's here has a level.
internal type Location = here(Spot, Size) | above(Address)

// A copy of some of a block's words, from position `first` on. `block` is one of its addresses.
internal data Page { block: Address, first: Size, words: List<Int> }

// Pages by their block and their number in it.
internal type Pages = Map<(Int, Int), Page>

// The targets of links, by their object and their index.
internal type Links = Map<(Address, Int), Address>

// What was written to a heap while it was frozen. The links are later than the pages.
type Writes { pages: Pages, links: Links }

// The closed blocks of a heap that was joined to the task `owner`, and what that heap had put off.
type Joined { blocks: Blocks, owner: Int, backlog: List<Chore> }

// Work that takes longer for more objects, and so can't be part of a join.
type Chore =
  | apply(Writes)
  | add(Joined)
  | add_lifted(List<Block>)
  | free_roots(Roots)
  | free_block(Block)

internal fn Page.copy_of(block: Block, first: Size, most: Size) -> Page {
  words = copy block.words[first..block.size].first_items(most)
  Page { block: block.addresses.range.start, first, words }
}

// The last object in the open block, as long as it's the leaf's and hasn't moved. Most stores fill
// in a new object, and this saves them from finding it and reading its header.
type Newest { address: Address = no_address, links: FieldCount = 0, numbers: FieldCount = 0 }

// Ways to an object that need no search. They start afresh whenever addresses or levels change.
type Shortcuts {
  // The open block's objects from this address on are the leaf's.
  quick_from: Address,
  newest: Newest = Newest {},

  // The last other run of one level's objects that was used, and its block.
  recent: Run = no_run,
  recent_block: Int = open_block,
}

inline fn Shortcuts.new(open: Block, leaf: Level, backlog: [Chore]) -> Shortcuts {
  if not backlog.is_empty() { return Shortcuts { quick_from: Int.max_value() } }
  Shortcuts { quick_from: max(open.addresses.start, open.addresses.base + leaf.start.words) }
}

internal type Heap {
  // New objects go here, and so do those that a collection keeps.
  internal readonly open: Block,

  // The blocks that joins have handed over, or that hold lifted objects.
  closed: Blocks = Blocks.new(),
  closed_words: Size = 0,
  internal readonly levels: Levels = Levels.new(),

  // This is made when it's first needed, to keep a Task small.
  collector: Box<Collector>? = none,

  // What joins have put off until the heap is next used. Its words are already counted.
  backlog: List<Chore> = [],

  shortcuts: Shortcuts,
}
  // Each spare word has an address, so an object that fits needs no check of the block's room.
  claim @open.addresses.base + @open.words.size <= @open.addresses.range.end
  claim @levels.leaf.start.words <= @open.size
  claim if @collector is some(collector) { collector.is_idle() }

  // The shortcuts lead only to the leaf's own words, and the newest object ends the open block.
  claim @shortcuts.quick_from >= @open.addresses.start
    and @shortcuts.quick_from >= @open.addresses.base + @levels.leaf.start.words
  claim @shortcuts.newest == Newest {} or @shortcuts.newest.ends(@open, @levels.leaf)

spec fn Newest.ends(self, open: Block, leaf: Level) -> Bool {
  @address >= open.addresses.start
    and @address >= open.addresses.base + leaf.start.words
    and @address + 1 + @links + @numbers == open.addresses.base + open.size
}

internal fn Heap.new(range: Range) -> Heap {
  Heap { open: Block.new(range), shortcuts: Shortcuts { quick_from: range.start } }
}

// A heap that has no objects, and no room for any.
internal fn Heap.empty() -> Heap { Heap.new(Range { start: 0, end: 0 }) }

// The number of words in the heap's objects, whether they're live or not.
internal fn Heap.size(self) -> Size { @closed_words + @open.size }

// The number of those that are the leaf's.
internal inline fn Heap.leaf_size(self) -> Size {
  @levels.leaf.closed_words + (@open.size - @levels.leaf.start.words)
}

internal inline fn Heap.block(self, block: Int) -> read Block { @edit_block(block) }

internal spec fn Heap.block_if_any(self, block: Int) -> Block? {
  if block == open_block { @open } else { try @closed.list.get(block) }
}

// Only this module may change a block, other than by storing its words.
inline fn Heap.edit_block(self, block: Int) -> edit Block {
  if block == open_block { @open } else { @closed.list[block] }
}

internal inline fn Heap.word(self, spot: Spot) -> edit Int {
  @edit_block(spot.block).words[spot.at]
}

// The block that has an address, and its position there.
internal spec fn Heap.place_of(self, address: Int) -> (Int, Int)? {
  if @open.position(address) is some(at) { return (open_block, at) }
  @closed.place_of(address)
}

// Whether an address is of a task that `fork_join` has run, and that hasn't been joined yet.
internal spec fn Heap.is_finished_childs(self, address: Int) -> Bool {
  any level, waiting in @levels.waiting {
    next = @levels.waiting.get(level + 1) else @levels.leaf
    @has_since(waiting.fork, address) and not @has_since(next.start, address)
  }
}

internal inline fn Heap.find(self, address: Address) -> Spot? {
  claim if result is some(spot) {
    @place_of(address) == (spot.block, spot.at)
  } else {
    @place_of(address) is none
  }

  if @open.find(address) is some(at) { return Spot { block: open_block, at } }
  block = try @closed.position(address)
  Spot { block, at: try @closed.list[block].find(address) }
}

internal fn Heap.has(self, address: Address) -> Bool { @find(address) is not none }

internal inline fn Heap.arrival(self, spot: Spot) -> Arrival {
  if spot.block == open_block { :word(spot.at) } else { :block(@closed.list[spot.block].owner) }
}

// Refuses an object of a finished sibling's, or an uncle's.
internal inline fn Heap.level_of(self, spot: Spot) -> Size fails Refusal {
  @levels.level_of(@arrival(spot)) else fail :out_of_reach
}

// Does the same for an address, and says whether this heap has it.
internal inline fn Heap.check_reach(self, address: Address) -> Bool fails Refusal {
  claim fails == @is_finished_childs(address)
  claim if succeeds { result == (@place_of(address) is not none) }

  _ = @level_of(@find(address) else return false)
  true
}

internal inline fn Heap.prepare_quickly(edit self, words: Size) -> Bool {
  @open.prepare_quickly(words)
}

internal inline fn Heap.prepare(edit self, words: Size) { @open.prepare(words) }

// Adds an object to the open block, whose words have to have been prepared.
internal inline fn Heap.allocate(edit self, links: FieldCount, numbers: FieldCount) -> Address {
  require 1 + links + numbers <= @open.words.size - @open.size
  claim @shortcuts.newest == Newest { address: result, links, numbers }
  claim @open.addresses.of(old @open.size) == result
    and @open.words == (old @open.words).with_item_at(old @open.size, make_header(links, numbers))

  address = @open.allocate(make_header(links, numbers))
  @shortcuts.newest = Newest { address, links, numbers }
  address
}

// Stores a field of the newest object or of one of the latest, or returns false.
internal inline fn Heap.set_quickly(edit self, address: Address, field: Field, value: Int) -> Bool {
  // It writes one word, which is a field of the object at that address, and the object is the
  // leaf's. The newest has the fields that it was made with, and another has those in its header.
  claim if result {
    at = address - @open.addresses.base
    newest = @shortcuts.newest
    offset = if address == newest.address {
      field.offset_among(newest.links, newest.numbers)
    } else {
      field.offset((old @open.words).get(at) else 0)
    }

    at >= @levels.leaf.start.words
      and @open.addresses.of(at) == address
      and offset is some(words)
      and at + words < old @open.words.size
      and @open.words == (old @open.words).with_item_at(at + words, value)
  } else {
    @open.words == old @open.words
  }

  Newest { address: newest, links, numbers } = @shortcuts.newest
  if address == newest {
    offset = field.offset_among(links, numbers) else return false
    @open.words[@open.size - 1 - links - numbers + offset] = value
  } else {
    edit word = @latest_field(address, field) else return false
    word = value
  }

  true
}

// The position of an object that's among the latest, which are the quickest to find.
internal inline fn Heap.latest(self, address: Address) -> Int? {
  claim if result is some(at) {
    at >= @levels.leaf.start.words and @open.addresses.of(at) == address
  }

  at = address -% @open.addresses.base
  if address >= @shortcuts.quick_from and 0 <= at < @open.words.size { at } else { none }
}

// Finds the word that holds a field of one of the latest objects. It misses if the object has
// moved, or has no such field.
internal inline fn Heap.latest_field(self, address: Address, field: Field) -> edit Int? {
  at = try @latest(address)
  header = @open.words[at]
  if header < 0 { return none }
  @open.words[at + (try field.offset(header))]
}

// Does the same for an object in the run that was used last.
internal inline fn Heap.recent_field(self, address: Address, field: Field) -> edit Int? {
  if not @shortcuts.recent.has(address) { return none }
  at = @shortcuts.recent.position(address)
  edit words = @edit_block(@shortcuts.recent_block).words
  if words[at] < 0 { return none }
  words[at + (try field.offset(words[at]))]
}

// Has `recent_field` find an object from now on, and those around it.
internal inline fn Heap.remember(edit self, address: Address, object: Spot, level: Size) {
  @shortcuts.recent = @run_around(address, object, level)
  @shortcuts.recent_block = object.block
}

// The addresses around an object's that are consecutive and at its level. It's empty if the address
// is another block's, which the object has moved from.
internal fn Heap.run_around(self, address: Address, object: Spot, level: Size) -> Run {
  claim @block(object.block).addresses.agrees_with(result, @block(object.block).size)

  block = @block(object.block)
  var near = Int.max_value()
  run = block.addresses.find_run(address, block.size, edit near) else return no_run
  if object.block != open_block { return run }
  end = if level < @levels.waiting.size { @levels.waiting[level].fork.words } else { block.size }
  run.between(@levels.at(level).start.words, end)
}

// Follows an object's forwarding addresses, until one is where it lives or is outside this heap.
internal inline fn Heap.locate(self, object: Address) -> Location fails Refusal {
  // An object that's here hasn't moved, and is at the level that's given, so it's no sibling's.
  claim if succeeds and result is :here(spot, level) {
    @word(spot) >= 0 and @levels.has(level, @arrival(spot))
  }

  claim if succeeds and result is :above(address) { @place_of(address) is none }

  var address = object
  loop {
    spot = @find(address) else return :above(address)
    level = @level_of(spot)
    header = @word(spot)
    if header >= 0 { return :here(spot, level) }
    address = -header
  }
}

internal inline fn Heap.field(self, object: Spot, field: Field) -> edit Int fails Refusal {
  edit words = @edit_block(object.block).words
  words[object.at + (field.offset(words[object.at]) else fail :no_such_field)]
}

internal inline fn Heap.fields(self, object: Spot, run: FieldRun) -> edit [Int] fails Refusal {
  edit words = @edit_block(object.block).words
  first = object.at + (run.offset(words[object.at]) else fail :no_such_field)
  words[first..first + run.count]
}

internal fn Heap.numbers(self, object: Spot) -> [Int] {
  header = @word(object)
  @block(object.block).words[object.at..][1 + link_count(header)..object_size(header)]
}

// Gives the open block a new range of addresses.
internal fn Heap.renew(edit self, range: Range) {
  @open.renew(range)
  @shortcuts = Shortcuts.new(@open, @levels.leaf, @backlog)
}

// These four run children on top of the leaf. Each child has a number that no other one had.
internal inline fn Heap.fork(edit self) {
  @levels.fork(@open.size, @closed.list.size)
  @shortcuts = Shortcuts.new(@open, @levels.leaf, @backlog)
}

internal inline fn Heap.start_child(edit self) -> Int {
  // None of the words that are there already is the child's.
  claim @levels.leaf.start.words == @open.size and identical(@open, old @open)

  @levels.start_child(@open.size, @closed.list.size)
  @shortcuts = Shortcuts.new(@open, @levels.leaf, @backlog)
  @levels.leaf.start.task
}

internal inline fn Heap.finish_child(edit self) { @levels.finish_child() }

internal inline fn Heap.join(edit self) {
  @levels.join()
  @shortcuts = Shortcuts.new(@open, @levels.leaf, @backlog)
}

// Takes in what was written and lifted to this heap while it was frozen.
internal fn Heap.take_changes(
  edit self,
  take pages: Pages,
  take links: Links,
  take lifted: List<Block>,
) {
  for block in lifted {
    level = @levels.level_of(:block(block.owner)) else panic("an ancestor has it")
    @count_closed(level, block.size)
  }

  @backlog.push(:add_lifted(lifted))
  @backlog.push(:apply(Writes { pages, links }))
  @shortcuts = Shortcuts.new(@open, @levels.leaf, @backlog)
}

fn Heap.count_closed(edit self, level: Size, words: Size) {
  @closed_words += words
  @levels.closed_words(level) += words
}

// Gives another heap's blocks to the leaf, in a time that doesn't depend on how many there are.
internal fn Heap.absorb(edit self, take other: Heap) {
  @count_closed(@levels.waiting.size, other.size())
  @levels.number_after(other.levels)
  owner = @levels.leaf.start.task
  if other.open.size > 0 {
    @closed.add(take other.open, owner)
  } else if other.open.words_in_memory() > max_words_freed_at_once {
    @backlog.push(:free_block(take other.open))
  }

  most = if @closed.list.size <= max_list_grown_at_once { max_blocks_listed_at_once } else { 0 }
  if other.backlog.is_empty() and other.closed.list.size <= most {
    for block in take other.closed.list { @closed.add(block, owner) }
  } else {
    @backlog.push(:add(Joined { blocks: take other.closed, owner, backlog: take other.backlog }))
  }

  @shortcuts = Shortcuts.new(@open, @levels.leaf, @backlog)
}

// Frees a joined child's roots, or if that could take a while, puts it off.
internal fn Heap.discard(edit self, take roots: Roots) {
  if roots.slots_in_memory() <= max_words_freed_at_once { return }
  @backlog.push(:free_roots(roots))
  @shortcuts = Shortcuts.new(@open, @levels.leaf, @backlog)
}

// Call this before any object is looked for, other than through `latest`.
internal inline fn Heap.catch_up(edit self) {
  if not @backlog.is_empty() { @work_off_backlog() }
}

// The writes go last, since they may be to any of the blocks.
fn Heap.work_off_backlog(edit self) {
  var writes = List<Writes>(), lists: List<(Int?, List<Chore>)> = [(none, @backlog.take())]
  while lists.pop() is some((heir, chores)) {
    for chore in take chores {
      match take chore {
        :apply(more) => writes.push(more)
        :add(Joined { blocks, owner, backlog }) => {
          @add_blocks(blocks, heir else owner)
          if not backlog.is_empty() { lists.push((heir else owner, backlog)) }
        }
        :add_lifted(blocks) => {
          for block in take blocks {
            owner = heir else block.owner
            if block.size > 0 { @closed.add(block, owner) }
          }
        }
        :free_roots(_) | :free_block(_) => {}
      }
    }
  }

  for each_writes in take writes { @apply(each_writes) }
  @shortcuts = Shortcuts.new(@open, @levels.leaf, @backlog)
}

fn Heap.add_blocks(edit self, take blocks: Blocks, owner: Int) {
  // The longer list stays where it is, so that a deep tree doesn't list a block again at each
  // level. Its blocks keep their owners' numbers, and any earlier task's number means level 0.
  if @levels.waiting.is_empty() and blocks.list.size > @closed.list.size {
    swap(edit @closed, edit blocks)
  }

  for block in take blocks.list { @closed.add(block, owner) }
}

fn Heap.apply(edit self, writes: Writes) {
  for _, page in writes.pages {
    edit block = @edit_block(@closed.position(page.block) else open_block)
    block.words[page.first..page.first + page.words.size].copy_from(page.words)
  }

  for (object, index), target in writes.links {
    spot = @find(object) else panic("only a collection ends an address")
    @word(Spot { ..spot, at: spot.at + 1 + index }) = target
  }
}

// Whether all that isn't the leaf's is as it was in `before`. That's what the waiting tasks have,
// and what their finished children had.
internal spec fn Heap.keeps_all_but_leaf(self, before: Heap) -> Bool {
  start = before.levels.leaf.start
  @levels.leaf.start == start
    and @levels.waiting == before.levels.waiting
    and @open.size >= start.words
    and @open.words.first_items(start.words) == before.open.words.first_items(start.words)
    and (every at in 0..start.words { @open.addresses.of(at) == before.open.addresses.of(at) })
    and identical(others_blocks(@closed.list, start), others_blocks(before.closed.list, start))
    and (@closed.is_indexed() or not before.closed.is_indexed())
}

spec fn others_blocks(blocks: [Block], leaf_start: Point) -> [Block] {
  blocks.filter(block => block.owner < leaf_start.task)
}

internal spec fn Heap.is_caught_up(self) -> Bool { @backlog.is_empty() }

// Keeps what the roots reach in the leaf's part of the heap, under new addresses, and frees the
// rest of that part. Other links are left as they are, and not followed.
internal fn Heap.collect(
  edit self,
  edit roots: [Address],
  outlook: Outlook,
  new_range: fn(Size) -> Range,
) uses nothing {
  require @open.room() >= @leaf_size()
  claim @keeps_all_but_leaf(old self)

  // No Ref from before finds one of the leaf's words in the open block.
  claim every at in @levels.leaf.start.words..@open.size {
    @open.addresses.of(at) >= old @open.addresses.base + old @open.size
  }

  Level { start, first_block, .. } = @levels.leaf
  has_closed = @closed.list.size > first_block
  var collector = @collector.take() else Box.of(Collector.new())
  collector.begin(@open.words.take(), start.words, @open.size, @open.next_address())
  parts = if has_closed { @add_closed_parts(edit collector, new_range) } else { [] }
  finder = Finder { open: @open, first: start.words, closed: @closed, first_block, parts }
  var kept = collector.collect(edit roots, finder)
  if outlook.keeps_collector(collector.word_count, roots.size + parts.size) {
    @collector = collector
  }

  @open.words = take kept.words
  @open.readdress(start.words, kept.end)
  @shortcuts = Shortcuts.new(@open, @levels.leaf, @backlog)
  if has_closed { @replace_closed(take kept.apart) }
}

// Hands the words of the leaf's closed blocks to the collector. For each block from the leaf's
// `first_block` on, returns the number of its part, or none if it's an ancestor's.
fn Heap.add_closed_parts(
  edit self,
  edit collector: Collector,
  new_range: fn(Size) -> Range,
) -> List<Int?> {
  spec leaf = old @levels.leaf

  proved require collector.has_begun(leaf.start.words)
  claim collector.has_begun(leaf.start.words) and not result.has(0)
  claim collector.first_words() == (old collector).first_words()
  claim identical(self, Heap { ..old self, closed: @closed })
  claim if old @closed.is_indexed() { @closed.is_indexed() }
  claim identical(
    others_blocks(@closed.list, leaf.start),
    others_blocks(old @closed.list, leaf.start),
  )

  Level { start, first_block, .. } = @levels.leaf
  var parts = List<Int?>.filled(@closed.list.size - first_block, none)
  for is_apart in [false, true] {
    for at, edit block in @closed.list[first_block..] {
      if not start.is_before(:block(block.owner)) or is_apart != (block.size >= min_apart_words) {
        continue
      }

      parts[at] = if is_apart {
        collector.add_apart(block.words.take(), block.size, new_range(block.size))
      } else {
        collector.add_merging(block.words.take(), block.size)
      }
    }
  }

  parts
}

// Replaces all of the leaf's closed blocks. They go last, so that its next collection needn't pass
// the others again.
fn Heap.replace_closed(edit self, take kept: List<Block>) {
  spec leaf = old @levels.leaf

  claim if old @closed.is_indexed() { @closed.is_indexed() }
  claim identical(@open, old @open) and identical(@collector, old @collector)
  claim @levels.waiting == old @levels.waiting and @levels.leaf.start == leaf.start
  claim identical(
    others_blocks(@closed.list, leaf.start),
    others_blocks(old @closed.list, leaf.start),
  )

  Level { start, first_block, .. } = @levels.leaf
  spec all = @closed.list
  for at, block in take @closed.split_off(first_block) {
    invariant identical(
      others_blocks(@closed.list, start),
      others_blocks(all[..first_block + at], start),
    )

    owner = block.owner
    if not start.is_before(:block(owner)) { @closed.add(block, owner) }
  }

  @levels.pass_blocks(@closed.list.size)
  @closed_words -= replace(edit @levels.closed_words(@levels.waiting.size), 0)
  for block in take kept {
    invariant identical(others_blocks(@closed.list, start), others_blocks(all, start))

    @count_closed(@levels.waiting.size, block.size)
    @closed.add(block, start.task)
  }
}

internal fn Heap.shrink_open_block(edit self) { @open.shrink() }

// Gives back the spare memory of the levels, and of the closed blocks that are worth it. This is
// only for a heap that's all the leaf's.
internal inline fn Heap.shrink_the_rest(edit self, is_worth_it: fn(Block) -> Bool) {
  require @levels.waiting.is_empty()
  claim @keeps_all_but_leaf(old self)

  // Each block is the leaf's, and that test is only there for the claim.
  for edit block in @closed.list {
    if is_worth_it(block) and @levels.leaf.start.is_before(:block(block.owner)) { block.shrink() }
  }

  @levels.shrink()
}

// Stores links in a row in an object of a level that's waiting, once their targets have been lifted
// that far, and replaces the targets' addresses. It's inline so that a single link, which is a run
// of one, gets a copy that's made for that size.
internal inline fn Heap.set_links(
  edit self,
  object: Spot,
  level: Size,
  index: Int,
  edit targets: [Address],
  new_range: fn(Size) -> Range,
) fails Refusal {
  spec waiting = (old @levels.waiting)[level]

  require level < @levels.waiting.size

  // Only a bad index is refused, and that's before anything is lifted.
  claim (old self).block_if_any(object.block)?.words.get(object.at) is some(header)
    and succeeds == (0 <= index and index + targets.size <= link_count(header))
  claim if fails { identical(self, old self) }

  // Targets that are high enough are stored as they are.
  claim if (old self).has_none_below(waiting, old targets) { targets == old targets }

  // The links are to the targets, which have risen as far as they must and no further.
  claim if succeeds {
    @has_lifted(old self, waiting, old targets, targets) and every later, target in targets {
      @block_if_any(object.block)?.words.get(object.at + 1 + index + later) == target
    }
  }

  run = FieldRun { first: :link(index), count: targets.size }
  first = object.at + (run.offset(@word(object)) else fail :no_such_field)
  @lift(level, edit targets, new_range)
  @edit_block(object.block).words[first..first + targets.size].copy_from(targets)
}

spec fn Heap.has_none_below(self, level: Level, objects: [Address]) -> Bool {
  every object in objects { not @has_since(level.fork, object) }
}

// Whether some objects of `before` have been lifted to a level, and have the addresses `lifted`.
// None then points below that level. If the first was below it, and hadn't been lifted already, it
// has risen no further.
spec fn Heap.has_lifted(
  self,
  before: Heap,
  level: Level,
  objects: [Address],
  lifted: [Address],
) -> Bool {
  if @finds_each_word() and not @has_none_below(level, lifted) { return false }
  object = objects.first() else return true
  address = lifted.first() else return false
  not @finds_each_word()
    or not before.has_since(level.fork, object)
    or forwarding(before, level.fork, object) is not none
    or (@place_of(address) is some((block, _))
      and @closed.list.get(block)?.owner == level.start.task)
}

// Whether each address of a closed block is that block's alone, and leads to it.
internal spec fn Heap.finds_each_word(self) -> Bool {
  every position, block in @closed.list {
    every at in 0..block.size { @place_of(block.addresses.of(at)) == (position, at) }
  }
}

// Moves objects, and what they reach, up to a level that's waiting, if they're below it. Replaces
// their addresses.
inline fn Heap.lift(edit self, level: Size, edit objects: [Address], new_range: fn(Size) -> Range) {
  spec waiting = (old @levels.waiting)[level]

  require level < @levels.waiting.size
  claim @has_lifted(old self, waiting, old objects, objects)

  // If they're all high enough, nothing changes.
  claim if (old self).has_none_below(waiting, old objects) {
    objects == old objects and identical(self, old self)
  }

  Level { start, fork, lifts, .. } = @levels.waiting[level]
  if not objects.any(object => @find(object) is some(spot) and fork.is_before(@arrival(spot))) {
    return
  }

  position = @closed.prepare_for_lift(@closed.position(lifts), start.task, @size(), new_range)
  var to = replace(edit @closed.list[position], Block.empty())
  size_before = to.size
  spec (emptied, first) = (self, objects[0])
  spec is_first_new = @has_since(fork, first) and forwarding(self, fork, first) is none
  for at in 0..objects.size {
    invariant every object in objects[..at] { is_high(self, fork, to, object) }
    invariant at > 0 or (identical(self, emptied) and objects[0] == first)
    invariant at == 0
      or not is_first_new
      or to.addresses.start <= objects[0] < to.addresses.base + to.size

    var unsettled = List<Int>()
    objects[at] = lift_from(edit self, fork, objects[at], edit to, edit unsettled, false)
  }

  spec without_block = self
  @count_closed(level, to.size - size_before)
  @levels.lifts(level) = to.addresses.range.start
  @closed.list[position] = to
  prove every object in objects { not @finds_each_word() or not @has_since(fork, object) } by {
    @puts_back(without_block, position, fork, object)
  }

  // These steps keep the proof's search short. The first address is in that block, if it's new.
  proof {
    prove @closed.list[position].owner == start.task and start.task < fork.task
    @puts_back(without_block, position, fork, objects[0])
  }
}

proof fn Heap.puts_back(self, before: Heap, position: Int, since: Point, address: Int) {
  spec block = @closed.list[position]

  require 0 <= position < @closed.list.size, block.owner < since.task
  require identical(@open, before.open) and @closed.differs_only_at(before.closed, position)

  claim if not before.has_since(since, address) { not @has_since(since, address) }
  claim if @finds_each_word()
      and block.addresses.start <= address < block.addresses.base + block.size {
    @place_of(address) is some((found, _)) and found == position
  }

  prove address < block.addresses.start
    or block.addresses.of(address - block.addresses.base) == address
}

// Moves an object, and what it reaches in this heap, to a frozen ancestor's block. Returns its
// address.
internal inline fn Heap.give_up(edit self, object: Address, edit to: Block) -> Address {
  var unsettled = List<Int>()
  lift_from(edit self, Point {}, object, edit to, edit unsettled, false)
}

pub Heap is Source {
  spec fn has_since(self, since: Point, address: Int) -> Bool {
    (block, at) = @place_of(address) else return false
    if @closed.list.get(block) is some(closed) {
      since.task <= closed.owner
    } else {
      since.words <= at
    }
  }

  spec fn word_at(self, address: Int, later: Int) -> Int? {
    (block, at) = try @place_of(address)
    try (try @block_if_any(block)).words.get(at + later)
  }

  inline fn evacuate(
    edit self,
    since: Point,
    object: Address,
    edit to: Block,
    edit from: ProofOnly<Address>,
  ) -> Address {
    var address = object
    loop {
      // Each address on the way is the same object's.
      invariant leads_to(old self, since, object, address)

      from = proof_only(address)
      spot = @find(address) else return address
      if not since.is_before(@arrival(spot)) { return address }
      header = @word(spot)
      if header >= 0 {
        @shortcuts.newest = Newest {}
        return @edit_block(spot.block).move_object(spot.at, edit to)
      }

      proof leads_on(self, since, object, address, -header)
      address = -header
    }
  }
}
