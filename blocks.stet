// A set of blocks, in which an address finds its block at once.
import ./addresses { Address, Range }
import ./block { Block }
import ./regions { region_of }

internal type Blocks {
  internal list: List<Block> = [],

  // For each region that one of the blocks has, that block's position in `list`.
  positions: Map<Int, Int> = Map(),
}

internal fn Blocks.new() -> Blocks { Blocks {} }

// The position of the one block that could have an address.
internal inline fn Blocks.position(self, address: Address) -> Int? {
  if @list.is_empty() { none } else { @positions.get(region_of(address)) }
}

internal fn Blocks.add(edit self, take block: Block) {
  for range in block.addresses.earlier_ranges { @list_regions(range, @list.size) }
  @list_regions(block.addresses.range, @list.size)
  @list.push(block)
}

// Gives one of the blocks a new range of addresses.
internal fn Blocks.renew(edit self, position: Int, range: Range) {
  @list_regions(range, position)
  @list[position].renew(range)
}

fn Blocks.list_regions(edit self, range: Range, position: Int) {
  for region in region_of(range.start)..region_of(range.end) { @positions[region] = position }
}
