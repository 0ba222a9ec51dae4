// A set of blocks, in which an address finds its block at once.
import ./addresses { Address, Range }
import ./block { Block }
import ./regions { region_of }

internal type Blocks {
  internal list: List<Block> = [],

  // For each region that one of the blocks has, that block's position in `list`.
  positions: Map<Int, Int> = Map(),
}

internal fn Blocks.new() -> Blocks { Blocks {} }

// The position of the one block that could have an address.
internal inline fn Blocks.position(self, address: Address) -> Int? {
  if @list.is_empty() { none } else { @positions.get(region_of(address)) }
}

internal fn Blocks.add(edit self, take block: Block, owner: Int) {
  block.owner = owner
  each_region(block, region => { @positions[region] = @list.size })
  @list.push(block)
}

// Removes the blocks from a position on, and returns them.
internal fn Blocks.split_off(edit self, first: Size) -> List<Block> {
  if first == 0 { return replace(edit self, Blocks.new()).list }
  removed = @list.split_off(first)
  for block in removed {
    each_region(block, region => { @positions.swap_remove(region) })
  }

  removed
}

// Returns the position of a block for `owner` that can take a lift of up to `most` words, since a
// lift can't change ranges midway. That's the block at `usual`, if it has room. Asking for twice
// as many addresses leaves room for the lifts that follow.
internal inline fn Blocks.prepare_for_lift(
  edit self,
  usual: Int?,
  owner: Int,
  most: Size,
  new_range: fn(Size) -> Range,
) -> Int {
  if usual is some(position) and @list[position].room() >= most { return position }
  @add(Block.new(new_range(2 * most)), owner)
  @list.size - 1
}

fn each_region(block: Block, visit: fn(Int)) {
  for index in 0..=block.addresses.earlier_ranges.size {
    range = block.addresses.earlier_ranges.get(index) else block.addresses.range
    for region in region_of(range.start)..region_of(range.end) { visit(region) }
  }
}
