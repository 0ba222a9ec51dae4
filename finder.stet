// Finds the words that a collection is given, by their old addresses.
import ./addresses { Address, Run }
import ./block { Block }
import ./blocks { Blocks }

// A run of addresses in one of the parts that are being collected.
internal data Window { part: Int, run: Run }

// Part 0 is the open block from position `first` on. `parts` has the number of each closed block's
// part from `first_block` on, or none if it isn't being collected.
internal data Finder {
  open: read Block,
  first: Size,
  closed: read Blocks,
  first_block: Size,
  parts: [Int?],
}

// The latest addresses of part 0, which are worth trying first.
internal inline fn Finder.usual(self) -> Run {
  claim result.first >= @first

  @open.addresses.latest_run(@open.size).between(@first, @open.size)
}

// Returns a window that has an address, unless it isn't being collected. `near` is as in
// `Addresses.find_run`.
internal inline fn Finder.window(self, address: Address, edit near: Int) -> Window? {
  claim if result is some(Window { part, run }) {
    run.start <= address < run.start + run.size
      and ((part == 0 and run.first >= @first) or @parts.has(part))
  }

  if @open.addresses.find_run(address, @open.size, edit near) is some(whole) {
    run = whole.between(@first, @open.size)
    return if run.has(address) { Window { part: 0, run } } else { none }
  }

  if @parts.is_empty() { return none }
  position = try @closed.position(address)
  part = try (try @parts.get(position - @first_block))
  block = @closed.list[position]
  Window { part, run: try block.addresses.find_run(address, block.size, edit near) }
}
