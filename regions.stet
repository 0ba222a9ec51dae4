// Addresses are handed out in regions. A region goes to one block and is never used again, so an
// address names its block, and an address from a block that has been freed finds nothing.
import ./block { Address, Block }

// That's 512 MiB. A region is only a range of numbers, and takes no memory until it's filled.
const region_words = 1 << 26

const region_count = (1 << 37) - 1

internal fn region_of(address: Address) -> Int { address >> 26 }

// Region 0 is left out, since address 0 means none.
internal type Regions { next: Int = 1 } where 1 <= next <= region_count

internal fn Regions.new() -> Regions { Regions {} }

// Returns an empty block that has room for at least `words`.
internal fn Regions.new_block(edit self, words: Size) -> Block {
  // The block's regions are ones that no earlier block had, and that no later one will have.
  claim old @next <= region_of(result.start) <= region_of(result.end - 1) < @next
  claim result.words.size == 0 and result.end - result.start >= words

  first = @next
  count = words / region_words + 1
  if count > region_count - first { panic("the heaps have used up their 2^63 addresses") }
  @next += count
  Block.new(first * region_words, @next * region_words)
}
