// A set of blocks, in which an address finds its block at once.
import ./addresses { Address }
import ./block { Block }
import ./regions { region_of }

internal type Blocks {
  internal list: List<Block> = [],

  // For each region that one of the blocks has, that block's position in `list`.
  positions: Map<Int, Int> = Map(),
}

internal fn Blocks.new() -> Blocks { Blocks {} }

// The position of the one block that could have an address.
internal inline fn Blocks.position(self, address: Address) -> Int? {
  if @list.is_empty() { none } else { @positions.get(region_of(address)) }
}

internal fn Blocks.add(edit self, take block: Block) {
  each_region(block, region => { @positions[region] = @list.size })
  @list.push(block)
}

fn each_region(block: Block, visit: fn(Int)) {
  ranges = block.addresses.earlier_ranges
  for index in 0..=ranges.size {
    range = ranges.get(index) else block.addresses.range
    for region in region_of(range.start)..region_of(range.end) { visit(region) }
  }
}
