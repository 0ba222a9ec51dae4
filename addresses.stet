// Which address each of a block's words has. No address is ever used twice, so a collection gives
// the words that it keeps new ones, and an address from before it finds nothing.

// Addresses count words, in one space for all heaps. An object's address doesn't depend on which
// heap has its block, which is why a block can change hands without being read.
internal type Address = Int

internal const no_address = 0

// The addresses from `start` up to `end`.
internal data Range { start: Address, end: Address } where start <= end

internal fn Range.has(self, address: Address) -> Bool { @start <= address < @end }

// A run of words whose addresses are consecutive. It goes from the position `first` to the next
// span's.
type Span { start: Address, first: Size }

internal type Addresses {
  // The latest span begins at `start`, and a word's address there is `base` plus its position.
  internal readonly start: Address,
  internal readonly base: Address,

  // In order of position, which is also the order of their addresses.
  earlier: List<Span> = [],

  // These ranges are this block's alone. The latest span is in `range`.
  internal readonly range: Range,
  internal readonly earlier_ranges: List<Range> = [],

  // What `earlier` stands for: the address of each word before the latest span.
  listed: ProofOnly<List<Address>> = proof_only([]),
}
  claim @listed.size == @start - @base

  // Addresses rise with position, so no two words have the same one.
  claim every at in 0..@listed.size {
    @listed[at] < @start and every before in 0..at { @listed[before] < @listed[at] }
  }

  // The spans cover those words, in order.
  claim (@earlier.first()?.first else @listed.size) == 0
  claim every number, span in @earlier {
    span.first < @listed.size
      and (every before in 0..number { @earlier[before].first < span.first })
  }
  claim every number, span in @earlier {
    every at in span.first..(@earlier.get(number + 1)?.first else @listed.size) {
      @listed.get(at) == span.start + (at - span.first)
    }
  }

// The address of the word at a position.
internal spec fn Addresses.of(self, at: Int) -> Int { @listed.get(at) else @base + at }

// The position that has an address, in a block of `size` words.
internal spec fn Addresses.position(self, address: Int, size: Int) -> Int? {
  opaque

  claim if result is some(at) { 0 <= at < size and @of(at) == address }
  claim every at in 0..size {
    if @of(at) == address { result == at }
  }

  range_list(0, size).find_where(at => @of(at) == address)
}

// Whether a run has its words' addresses, in a block of `size` words.
internal spec fn Addresses.agrees_with(self, run: Run, size: Int) -> Bool {
  every at in run.first..run.first + run.size {
    at < size and @of(at) == run.start + (at - run.first)
  }
}

internal fn Addresses.new(range: Range) -> Addresses {
  Addresses { start: range.start, base: range.start, range }
}

internal spec fn Addresses.ranges(self) -> [Range] { @earlier_ranges + [@range] }

internal inline fn Addresses.range_at(self, index: Size) -> Range {
  claim if index < @ranges().size { result == @ranges()[index] }

  @earlier_ranges.get(index) else @range
}

// `size` words from the position `first`, whose addresses are consecutive from `start`.
internal data Run { start: Address, first: Size, size: Size }

internal const no_run = Run { start: no_address, first: 0, size: 0 }

// An address below `start` wraps around to a huge offset, so one comparison tests both ends.
internal inline fn Run.has(self, address: Address) -> Bool {
  u64.wrap(address -% @start) < u64(@size)
}

internal inline fn Run.position(self, address: Address) -> Int { @first + (address - @start) }

internal spec fn Run.exact_position(self, address: Int) -> Int { @first + (address - @start) }

// The part of the run that's between two positions.
internal inline fn Run.between(self, first: Size, end: Size) -> Run {
  skipped = max(first - @first, 0)
  size = max(min(@size, end - @first) - skipped, 0)
  Run { start: @start + skipped, first: @first + skipped, size }
}

internal inline fn Addresses.latest_run(self, size: Size) -> Run {
  Run { start: @start, first: @start - @base, size: size - (@start - @base) }
}

internal inline fn Addresses.find(self, address: Address, size: Size) -> Size? {
  proved require @start - @base <= size
  claim if result is some(at) { at < size and @of(at) == address }
  claim every at in 0..size {
    if @of(at) == address { result == at }
  }

  if address >= @start {
    return if address - @base < size { address - @base } else { none }
  }

  if @earlier.is_empty() { return none }
  var near = @earlier.size
  (try @find_run(address, size, edit near)).position(address)
}

// Returns the whole span that has an address. `near` is any number that isn't negative. It
// remembers where this search ended, which speeds up one for an address nearby.
internal fn Addresses.find_run(self, address: Address, size: Size, edit near: Int) -> Run? {
  proved require @start - @base <= size
  claim if result is some(run) {
    run.start <= address < run.start + run.size and @agrees_with(run, size)
  }

  claim if result is none {
    every at in 0..size { @of(at) != address }
  }

  var run = @latest_run(size)
  if address < @start {
    if address < (try @earlier.first()).start { return none }
    near = span_at_or_before(@earlier, address, min(near, @earlier.size - 1))
    Span { start, first } = @earlier[near]
    run = Run { start, first, size: (@earlier.get(near + 1)?.first else run.first) - first }
  }

  if run.has(address) { run } else { none }
}

// Takes steps that double from `near` until they pass the span, and then halves the last one.
inline fn span_at_or_before(spans: [Span], address: Address, near: Int) -> Int {
  claim 0 <= result < spans.size and spans[result].start <= address
  claim result + 1 == spans.size or address < spans[result + 1].start

  var low = near, high = near + 1, step = 1
  while spans[low].start > address {
    (low, high) = (max(low - step, 0), low)
    step *= 2
  }

  while high < spans.size and spans[high].start <= address {
    (low, high) = (high, min(high + step, spans.size))
    step *= 2
  }

  low + spans[low + 1..high].partition_point(span => span.start <= address)
}

// Ends the addresses of the words from position `first` on, and numbers them from `start`.
internal fn Addresses.restart(edit self, first: Size, start: Address) {
  proved require start >= @start and start >= @base + first
  claim @start == start and @base == start - first and @range == old @range
  claim every at in 0..first { @of(at) == (old self).of(at) }

  listed: ProofOnly<List<Address>> = proof_only(range_list(0, first).map(at => @of(at)))
  if @start - @base < first {
    @earlier.push(Span { start: @start, first: @start - @base })
  } else {
    while @earlier.last() is some(span) and span.first >= first { @earlier.pop() }
    while @earlier_ranges.last() is some(range)
        and range.start > (@earlier.last()?.start else no_address) {
      @earlier_ranges.pop()
    }
  }

  @start = start
  @base = start - first
  @listed = listed
}

// Numbers the words from position `first` on from a new range.
internal fn Addresses.renew(edit self, range: Range, first: Size) {
  require range.start >= @range.end
  proved require @start <= @range.end and @base + first <= @range.end
  claim @start == range.start and @base == range.start - first and @range == range
  claim every at in 0..first { @of(at) == (old self).of(at) }

  @earlier_ranges.push(replace(edit @range, range))
  @restart(first, range.start)
}

// Gives back the memory of the spans that have ended.
internal fn Addresses.shrink(edit self) {
  claim identical(self, old self)

  @earlier.shrink_to_fit()
}
