// A set of blocks, in which an address finds its block at once.
import ./addresses { Address, Range }
import ./block { Block }
import ./regions { region_of }

internal type Blocks {
  internal list: List<Block> = [],

  // For each region that one of the blocks has, that block's position in `list`.
  positions: Map<Int, Int> = Map(),
}

internal fn Blocks.new() -> Blocks { Blocks {} }

// The block that has an address, and its position there.
internal spec fn Blocks.place_of(self, address: Int) -> (Int, Int)? {
  block = try @positions.get(address >> 26)
  (block, try (try @list.get(block)).position(address))
}

internal spec fn Blocks.differs_only_at(self, other: Blocks, position: Int) -> Bool {
  identical(@positions, other.positions)
    and @list.size == other.list.size
    and every at, block in @list { at == position or identical(block, other.list[at]) }
}

// The position of the one block that could have an address.
internal inline fn Blocks.position(self, address: Address) -> Int? {
  if @list.is_empty() { none } else { @positions.get(region_of(address)) }
}

// Whether each block is found from each of its regions.
internal spec fn Blocks.is_indexed(self) -> Bool {
  every position, block in @list { is_found_at(@positions, block.addresses.ranges(), position) }
}

spec fn is_found_at(positions: Map<Int, Int>, ranges: [Range], position: Int) -> Bool {
  every range in ranges {
    every region in region_of(range.start)..region_of(range.end) {
      positions.get(region) == position
    }
  }
}

internal fn Blocks.add(edit self, take block: Block, owner: Int) {
  claim if (old self).is_indexed() { @is_indexed() }

  block.owner = owner
  for index in 0..=block.addresses.earlier_ranges.size {
    invariant every region, position in old @positions { @positions.get(region) == position }
    invariant is_found_at(@positions, block.addresses.ranges()[..index], @list.size)

    add_regions(edit @positions, block.addresses.range_at(index), @list.size)
  }

  @list.push(block)
}

// Removes the blocks from a position on, and returns them.
internal fn Blocks.split_off(edit self, first: Size) -> List<Block> {
  require first <= @list.size
  claim identical(@list, (old @list)[..first]) and identical(result, (old @list)[first..])
  claim if (old self).is_indexed() { @is_indexed() }

  if first == 0 { return replace(edit self, Blocks.new()).list }
  removed = @list.split_off(first)
  for block in removed {
    invariant if (old self).is_indexed() { keeps_before(@positions, old @positions, first) }

    for index in 0..=block.addresses.earlier_ranges.size {
      invariant if (old self).is_indexed() { keeps_before(@positions, old @positions, first) }

      range = block.addresses.range_at(index)
      for region in region_of(range.start)..region_of(range.end) {
        invariant if (old self).is_indexed() { keeps_before(@positions, old @positions, first) }

        @positions.swap_remove(region)
      }
    }
  }

  // This takes a step for each block that's left, so it waits until they're the fewer.
  if removed.size > @list.size {
    @list.shrink_to_fit()
    @positions.shrink_to_fit()
  }

  removed
}

spec fn keeps_before(positions: Map<Int, Int>, before: Map<Int, Int>, end: Int) -> Bool {
  every region, position in before { position >= end or positions.get(region) == position }
}

// Returns the position of a block for `owner` that can take a lift of up to `most` words, since a
// lift can't change ranges midway. That's the block at `usual`, if it has room. Asking for twice
// as many addresses leaves room for the lifts that follow.
internal inline fn Blocks.prepare_for_lift(
  edit self,
  usual: Int?,
  owner: Int,
  most: Size,
  new_range: fn(Size) -> Range,
) -> Int {
  claim 0 <= result < @list.size and @list[result].owner == owner

  if usual is some(position) and @list[position].owner == owner and @list[position].room() >= most {
    return position
  }

  @add(Block.new(new_range(2 * most)), owner)
  @list.size - 1
}

inline fn add_regions(edit positions: Map<Int, Int>, range: Range, position: Size) {
  claim every region, other in old positions { positions.get(region) == other }
  claim is_found_at(positions, [range], position)

  for region in region_of(range.start)..region_of(range.end) {
    invariant every done in region_of(range.start)..region { positions.get(done) == position }

    if positions.put(region, position) is not none { panic("a region goes to one block") }
  }
}
