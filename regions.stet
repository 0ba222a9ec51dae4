// Addresses are handed out in regions. A region goes to one block and is never used again, so an
// address names its block, and an address from a block that has been freed finds nothing.
import ./addresses { Address, Range }

// That's 512 MiB. A region is only a range of numbers, and takes no memory until it's filled.
internal const region_words = 1 << 26

const region_count = (1 << 37) - 1

internal fn region_of(address: Address) -> Int { address >> 26 }

// Region 0 is left out, since address 0 means none.
internal type Regions { next: Int = 1 } where 1 <= next <= region_count

internal fn Regions.new() -> Regions { Regions {} }

// Returns a range of at least `words` addresses.
internal fn Regions.new_range(edit self, words: Size) -> Range {
  // The range's regions are ones that no earlier range had, and that no later one will have.
  claim old @next <= region_of(result.start) <= region_of(result.end - 1) < @next
  claim result.end - result.start >= words

  first = @next
  count = words / region_words + 1
  if count > region_count - first { panic("the heaps have used up their 2^63 addresses") }
  @next += count
  Range { start: first * region_words, end: @next * region_words }
}
