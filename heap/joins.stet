// Takes in what a join hands over. Whatever would take longer for more objects is put off until the
// heap is next used.
part of heap

// For this few blocks, putting off the work would cost more than doing it.
const max_blocks_listed_at_once = 4

// Adding a block can grow the list, which takes a step for each one that's in it.
const max_list_grown_at_once = 1 << 8

// Freeing a list of more words than this may give memory back to the system, a page at a time.
const max_words_freed_at_once = 1 << 12

// A copy of some of a block's words, from position `first` on. `block` is one of its addresses.
internal data Page { block: Address, first: Size, words: List<Int> }

// Pages by their block and their number in it.
internal type Pages = Map<(Int, Int), Page>

// The targets of links, by their object and their index.
internal type Links = Map<(Address, Int), Address>

// What was written to a heap while it was frozen. The links are later than the pages.
type Writes { pages: Pages, links: Links }

// The closed blocks of a heap that was joined to the task `owner`, and what that heap had put off.
type Joined { blocks: Blocks, owner: Int, backlog: List<Chore> }

// Work that takes longer for more objects, and so can't be part of a join.
type Chore =
  | apply(Writes)
  | add(Joined)
  | add_lifted(List<Block>)
  | free_roots(Roots)
  | free_block(Block)

internal fn Page.copy_of(block: Block, first: Size, most: Size) -> Page {
  words = copy block.words[first..block.size].first_items(most)
  Page { block: block.addresses.range.start, first, words }
}

// Takes in what was written and lifted to this heap while it was frozen.
internal fn Heap.take_changes(
  edit self,
  take pages: Pages,
  take links: Links,
  take lifted: List<Block>,
) {
  for block in lifted {
    level = @levels.level_of(:block(block.owner)) else panic("an ancestor has it")
    @count_closed(level, block.size)
  }

  @put_off(:add_lifted(lifted))
  @put_off(:apply(Writes { pages, links }))
}

// Gives another heap's blocks to the leaf, in a time that doesn't depend on how many there are.
internal fn Heap.absorb(edit self, take other: Heap) {
  @count_closed(@levels.waiting.size, other.size())
  @levels.number_after(other.levels)
  owner = @levels.leaf.start.task
  if other.open.size > 0 {
    @closed.add(take other.open, owner)
  } else if other.open.words_in_memory() > max_words_freed_at_once {
    @put_off(:free_block(take other.open))
  }

  most = if @closed.list.size <= max_list_grown_at_once { max_blocks_listed_at_once } else { 0 }
  if other.backlog.is_empty() and other.closed.list.size <= most {
    for block in take other.closed.list { @closed.add(block, owner) }
  } else {
    @put_off(:add(Joined { blocks: take other.closed, owner, backlog: take other.backlog }))
  }
}

// Frees a joined child's roots, or if that could take a while, puts it off.
internal fn Heap.discard(edit self, take roots: Roots) {
  if roots.slots_in_memory() <= max_words_freed_at_once { return }
  @put_off(:free_roots(roots))
}

// The shortcuts would skip `catch_up`, so there are none until the chore has been done.
fn Heap.put_off(edit self, take chore: Chore) {
  @backlog.push(chore)
  @shortcuts = no_shortcuts
}

// Call this before any object is looked for, other than through `latest`.
internal inline fn Heap.catch_up(edit self) {
  if not @backlog.is_empty() { @work_off_backlog() }
}

// The writes go last, since they may be to any of the blocks.
fn Heap.work_off_backlog(edit self) {
  var writes = List<Writes>(), lists: List<(Int?, List<Chore>)> = [(none, @backlog.take())]
  while lists.pop() is some((heir, chores)) {
    for chore in take chores {
      match take chore {
        :apply(more) => writes.push(more)
        :add(Joined { blocks, owner, backlog }) => {
          @add_blocks(blocks, heir else owner)
          if not backlog.is_empty() { lists.push((heir else owner, backlog)) }
        }
        :add_lifted(blocks) => {
          for block in take blocks {
            owner = heir else block.owner
            if block.size > 0 { @closed.add(block, owner) }
          }
        }
        :free_roots(_) | :free_block(_) => {}
      }
    }
  }

  for each_writes in take writes { @apply(each_writes) }
  @shortcuts = Shortcuts.new(@open, @levels.leaf, @backlog)
}

fn Heap.add_blocks(edit self, take blocks: Blocks, owner: Int) {
  // The longer list stays where it is, so that a deep tree doesn't list a block again at each
  // level. Its blocks keep their owners' numbers, and any earlier task's number means level 0.
  if @levels.waiting.is_empty() and blocks.list.size > @closed.list.size {
    swap(edit @closed, edit blocks)
  }

  for block in take blocks.list { @closed.add(block, owner) }
}

fn Heap.apply(edit self, writes: Writes) {
  for _, page in writes.pages {
    edit block = @edit_block(@closed.position(page.block) else open_block)
    block.words[page.first..page.first + page.words.size].copy_from(page.words)
  }

  for (object, index), target in writes.links {
    spot = @find(object) else panic("only a collection ends an address")
    @word(Spot { ..spot, at: spot.at + 1 + index }) = target
  }
}

internal spec fn Heap.is_caught_up(self) -> Bool { @backlog.is_empty() }
