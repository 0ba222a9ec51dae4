// Collects the leaf's part of a heap, and gives back its spare memory.
part of heap

// A collection leaves a closed block of this many words where it is. Merging it would take new
// memory for all of its objects, and save little, since there can't be many such blocks.
const min_apart_words = 1 << 15

// Whether all that isn't the leaf's is as it was in `before`. That's what the waiting tasks have,
// and what their finished children had.
internal spec fn Heap.keeps_all_but_leaf(self, before: Heap) -> Bool {
  start = before.levels.leaf.start
  @levels.leaf.start == start
    and @levels.waiting == before.levels.waiting
    and @open.size >= start.words
    and @open.words.first_items(start.words) == before.open.words.first_items(start.words)
    and (every at in 0..start.words { @open.addresses.of(at) == before.open.addresses.of(at) })
    and identical(others_blocks(@closed.list, start), others_blocks(before.closed.list, start))
    and (@closed.is_indexed() or not before.closed.is_indexed())
}

spec fn others_blocks(blocks: [Block], leaf_start: Point) -> [Block] {
  blocks.filter(block => block.owner < leaf_start.task)
}

// Keeps what the roots reach in the leaf's part of the heap, under new addresses, and frees the
// rest of that part. Other links are left as they are, and not followed.
internal fn Heap.collect(
  edit self,
  edit roots: [Address],
  outlook: Outlook,
  new_range: fn(Size) -> Range,
) uses nothing {
  require @open.room() >= @leaf_size()
  claim @keeps_all_but_leaf(old self)

  // No Ref from before finds one of the leaf's words in the open block.
  claim every at in @levels.leaf.start.words..@open.size {
    @open.addresses.of(at) >= old @open.addresses.base + old @open.size
  }

  Level { start, first_block, .. } = @levels.leaf
  has_closed = @closed.list.size > first_block
  var collector = @collector.take() else Box.of(Collector.new())
  collector.begin(@open.words.take(), start.words, @open.size, @open.next_address())
  parts = if has_closed { @add_closed_parts(edit collector, new_range) } else { [] }
  finder = Finder { open: @open, first: start.words, closed: @closed, first_block, parts }
  var kept = collector.collect(edit roots, finder)
  if outlook.keeps_collector(collector.word_count, roots.size + parts.size) {
    @collector = collector
  }

  @rearrange((edit open, edit _levels) => {
    open.words = kept.words.take()
    open.readdress(start.words, kept.end)
  })

  if has_closed { @replace_closed(take kept.apart) }
}

// Hands the words of the leaf's closed blocks to the collector. For each block from the leaf's
// `first_block` on, returns the number of its part, or none if it's an ancestor's.
fn Heap.add_closed_parts(
  edit self,
  edit collector: Collector,
  new_range: fn(Size) -> Range,
) -> List<Int?> {
  spec leaf = old @levels.leaf

  proved require collector.has_begun(leaf.start.words)
  claim collector.has_begun(leaf.start.words) and not result.has(0)
  claim collector.first_words() == (old collector).first_words()
  claim identical(self, Heap { ..old self, closed: @closed })
  claim if old @closed.is_indexed() { @closed.is_indexed() }
  claim identical(
    others_blocks(@closed.list, leaf.start),
    others_blocks(old @closed.list, leaf.start),
  )

  Level { start, first_block, .. } = @levels.leaf
  var parts = List<Int?>.filled(@closed.list.size - first_block, none)
  for is_apart in [false, true] {
    for at, edit block in @closed.list[first_block..] {
      if not start.is_before(:block(block.owner)) or is_apart != (block.size >= min_apart_words) {
        continue
      }

      parts[at] = if is_apart {
        collector.add_apart(block.words.take(), block.size, new_range(block.size))
      } else {
        collector.add_merging(block.words.take(), block.size)
      }
    }
  }

  parts
}

// Replaces all of the leaf's closed blocks. They go last, so that its next collection needn't pass
// the others again.
fn Heap.replace_closed(edit self, take kept: List<Block>) {
  spec leaf = old @levels.leaf

  claim if old @closed.is_indexed() { @closed.is_indexed() }
  claim identical(@open, old @open) and identical(@collector, old @collector)
  claim @levels.waiting == old @levels.waiting and @levels.leaf.start == leaf.start
  claim identical(
    others_blocks(@closed.list, leaf.start),
    others_blocks(old @closed.list, leaf.start),
  )

  Level { start, first_block, .. } = @levels.leaf
  spec all = @closed.list
  for at, block in take @closed.split_off(first_block) {
    invariant identical(
      others_blocks(@closed.list, start),
      others_blocks(all[..first_block + at], start),
    )

    owner = block.owner
    if not start.is_before(:block(owner)) { @closed.add(block, owner) }
  }

  @levels.pass_blocks(@closed.list.size)
  @closed_words -= replace(edit @levels.closed_words(@levels.waiting.size), 0)
  for block in take kept {
    invariant identical(others_blocks(@closed.list, start), others_blocks(all, start))

    @count_closed(@levels.waiting.size, block.size)
    @closed.add(block, start.task)
  }
}

internal fn Heap.shrink_open_block(edit self) { @open.shrink() }

// Gives back the spare memory of the levels, and of the closed blocks that are worth it. This is
// only for a heap that's all the leaf's.
internal inline fn Heap.shrink_the_rest(edit self, is_worth_it: fn(Block) -> Bool) {
  require @levels.waiting.is_empty()
  claim @keeps_all_but_leaf(old self)

  // Each block is the leaf's, and that test is only there for the claim.
  for edit block in @closed.list {
    if is_worth_it(block) and @levels.leaf.start.is_before(:block(block.owner)) { block.shrink() }
  }

  @levels.shrink()
}
