// Finds the words that a collection is given, by their old addresses.
import ./addresses { Address, Run }
import ./block { Block }
import ./blocks { Blocks }

// A run of addresses in one of the parts that are being collected.
internal data Window { part: Int, run: Run }

// Part 0 is the open block from position `first` on. `parts` has the number of each closed block's
// part from `first_block` on, or none if it isn't being collected.
internal data Finder {
  open: read Block,
  first: Size,
  closed: read Blocks,
  first_block: Size,
  parts: [Int?],
}

// The part that has an address, and its position there.
internal spec fn Finder.place(self, address: Int) -> (Int, Int)? {
  opaque

  claim if result is some((part, at)) {
    Int.min_value() <= part <= Int.max_value() and 0 <= at <= 1 << 56
  }

  if @open.position(address) is some(at) {
    return if at >= @first { (0, at) } else { none }
  }

  (block, at) = try @closed.place_of(address)
  (try (try @parts.get(block - @first_block)), at)
}

// Whether each address of a closed block is that block's alone, and leads to it.
internal spec fn Finder.is_sound(self) -> Bool {
  opaque
  every position, block in @closed.list {
    every at in 0..block.size {
      address = block.addresses.of(at)
      @open.position(address) is none and @closed.place_of(address) == (position, at)
    }
  }
}

internal spec fn Finder.agrees_with(self, window: Window) -> Bool {
  Run { start, size, .. } = window.run
  not @is_sound() or every address in start..start + size {
    @place(address) == (window.part, window.run.exact_position(address))
  }
}

// The latest addresses of part 0, which are worth trying first.
internal inline fn Finder.usual(self) -> Run {
  claim result.first >= @first and @agrees_with(Window { part: 0, run: result })

  run = @open.addresses.latest_run(@open.size).between(@first, @open.size)
  proof @places_open_run(run)
  run
}

// Returns a window that has an address, unless it isn't being collected. `near` is as in
// `Addresses.find_run`.
internal inline fn Finder.window(self, address: Address, edit near: Int) -> Window? {
  claim if result is some(Window { part, run }) {
    run.start <= address < run.start + run.size
      and ((part == 0 and run.first >= @first) or @parts.has(part))
  }

  claim if result is some(window) { @agrees_with(window) } else { @place(address) is none }

  if @open.addresses.find_run(address, @open.size, edit near) is some(whole) {
    run = whole.between(@first, @open.size)
    proof @places_run(address, whole)
    return if run.has(address) { Window { part: 0, run } } else { none }
  }

  if @parts.is_empty() { return none }
  position = try @closed.position(address)
  part = try (try @parts.get(position - @first_block))
  block = @closed.list[position]
  run = try block.addresses.find_run(address, block.size, edit near)
  proof @places_closed_run(position, run)
  Window { part, run }
}

proof fn Finder.places_run(self, address: Int, run: Run) {
  require @open.addresses.agrees_with(run, @open.size), run.start <= address < run.start + run.size
  claim @open.position(address) == run.exact_position(address)

  prove @open.addresses.of(run.exact_position(address)) == address
}

proof fn Finder.places_open_run(self, run: Run) {
  require @open.addresses.agrees_with(run, @open.size), run.first >= @first
  claim @agrees_with(Window { part: 0, run })

  prove every address in run.start..run.start + run.size {
    @place(address) == (0, run.exact_position(address))
  } by {
    @places_run(address, run)
  }
}

proof fn Finder.places_closed_run(self, position: Int, run: Run) {
  require @closed.list.get(position) is some(block) and block.addresses.agrees_with(run, block.size)
  claim if @parts.get(position - @first_block) is some(some(part)) {
    @agrees_with(Window { part, run })
  }

  if @is_sound() and @parts.get(position - @first_block) is some(some(part)) {
    prove every address in run.start..run.start + run.size {
      @place(address) == (part, run.exact_position(address))
    } by {
      prove @closed.list[position].addresses.of(run.exact_position(address)) == address
    }
  }
}
