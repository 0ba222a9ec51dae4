// Collects the objects of some blocks in place. It marks the words of those that are reachable, and
// slides them together. An object's new position is the number of marked words before it.
import ./addresses { Address, Range }
import ./bits { count_items, has_counts, next_set, rank }
import ./block { Block, link_count, object_size, shares_start }
import ./finder { Finder }
import ./marking { Links, Part, mark }
import ./regions { region_of }

// Scratch space for more words than this isn't kept for the next collection.
const max_kept_words = 1 << 20

// This is only scratch space, which is kept so that a small collection allocates nothing.
internal type Collector {
  // First come the parts that merge into one, then those that stay apart, and last the roots.
  parts: List<Part> = [],
  spare_roots: List<Address> = [],
  word_count: Size = 0,

  // The new addresses of the merged parts, and of each one that stays apart.
  merged: Range = Range { start: 0, end: 0 },
  apart: List<Range> = [],

  // One bit for each word, and for each item of those, how many are set in the items before it.
  marks: List<u64> = [],
  marked_before: List<Int> = [],
  waiting: List<Links> = [],
}

internal spec fn Collector.is_idle(self) -> Bool {
  @parts.is_empty() and @apart.is_empty() and @waiting.is_empty()
}

// Whether it has been given part 0, from the position `first`.
internal spec fn Collector.has_begun(self, first: Int) -> Bool {
  @apart.size < @parts.size
    and @parts[0].first == first
    and first <= @parts[0].end
    and first <= @parts[0].words.size
    and @waiting.is_empty()
}

internal spec fn Collector.first_words(self) -> [Int] { @parts.first()?.words else [] }

internal fn Collector.new() -> Collector { Collector {} }

internal fn Collector.is_worth_keeping(self) -> Bool { @word_count <= max_kept_words }

// Begins a collection of part 0. Its new addresses begin at `start`, and there have to be enough
// unused ones from there on for the words of all the parts that merge with it.
internal inline fn Collector.begin(
  edit self,
  take words: List<Int>,
  first: Size,
  end: Size,
  start: Address,
) {
  require first <= end <= words.size

  @word_count = end - first
  @merged = Range { start, end: start + @word_count }
  @parts.push(Part { words, first, end, offset: -first, base: start - first })
}

// Adds a part whose objects will be moved to the end of part 0, and returns its number.
internal fn Collector.add_merging(edit self, take words: List<Int>, size: Size) -> Int {
  require @apart.is_empty()

  base = @merged.end
  @merged.end += size
  @add(words, size, base)
}

// Adds a part that stays a block of its own, with a new range of addresses, and returns its number.
internal fn Collector.add_apart(edit self, take words: List<Int>, size: Size, range: Range) -> Int {
  @apart.push(range)
  @add(words, size, range.start)
}

fn Collector.add(edit self, take words: List<Int>, size: Size, base: Address) -> Int {
  @parts.push(Part { words, first: 0, end: size, offset: @word_count, base })
  @word_count += size
  @parts.size - 1
}

// What a collection has kept: part 0's words and where its objects now end, and the other blocks.
internal data Kept { words: List<Int>, end: Size, apart: List<Block> }

// Keeps the objects that the roots reach. A link to an address that the finder doesn't have is left
// as it is.
internal inline fn Collector.collect(edit self, edit roots: [Address], finder: Finder) -> Kept {
  proved require @has_begun(finder.first) and not finder.parts.has(0)

  // The words before part 0 are another task's, and it leaves them alone.
  claim result.end >= finder.first
    and shares_start(result.words, (old self).first_words(), finder.first)
  claim @is_idle()

  if roots.is_empty() { return @finish(edit roots, 0) }
  @marks.clear()
  @marks.grow_by((@word_count >> 6) + 1, 0)
  var addresses = @spare_roots.take()
  for root in roots { addresses.push(root) }
  @parts.push(Part { words: addresses, first: 0, end: 0, offset: 0, base: 0 })
  kept = mark(edit @parts, edit @marks, edit @waiting, finder)

  @spare_roots = (@parts.pop() else panic("it has the roots")).words
  for at, edit root in roots { root = @spare_roots[at] }
  @spare_roots.clear()
  @finish(edit roots, kept)
}

// Slides each part's marked words together, and merges the parts that don't stay apart.
fn Collector.finish(edit self, edit roots: [Address], kept: Size) -> Kept {
  spec first = old @parts[0].first

  proved require @apart.size < @parts.size and @parts[0].end >= first
  proved require first <= @parts[0].words.size
  claim result.end >= first and shares_start(result.words, old @parts[0].words, first)
  claim @parts.is_empty() and @apart.is_empty() and @waiting == old @waiting

  if kept == 0 {
    for edit part in @parts { part.end = part.first }
  } else if kept < @word_count {
    @slide(edit roots)
  }

  var words = @parts[0].words.take(), end = @parts[0].end, apart = List<Block>()
  first_apart = @parts.size - @apart.size
  if first_apart > 1 {
    words.truncate(end)
    for edit part in @parts[1..first_apart] { words.extend(part.words.take()[..part.end]) }
    end = words.size
  }

  for number, range in @apart {
    edit part = @parts[first_apart + number]
    if part.end > 0 { apart.push(Block.of(part.words.take(), part.end, range)) }
  }

  @parts.clear()
  @apart.clear()
  Kept { words, end, apart }
}

fn Collector.slide(edit self, edit roots: [Address]) {
  claim @parts.size == old @parts.size and @apart == old @apart and @waiting == old @waiting
  claim every number, part in @parts { is_slid_from(part, (old @parts)[number]) }

  count_items(@marks, edit @marked_before)
  var ranks = Ranks { marks: @marks, marked_before: @marked_before, merged: @merged }
  for number, range in @apart {
    offset = @parts[@parts.size - @apart.size + number].offset
    for region in region_of(range.start)..region_of(range.end) {
      ranks.apart[region] = Apart { start: range.start, offset, rank: ranks.rank(offset) }
    }
  }

  for edit root in roots { root = ranks.new_address(root) }
  if @apart.is_empty() {
    for edit part in @parts { ranks.slide(edit part) }
  } else {
    @parts.parallel_each((_, edit part) => ranks.slide(edit part))
  }
}

// The first address of a part that stays apart, and that word's number and rank.
type Apart { start: Address, offset: Int, rank: Int }

// Works out where the marked words are going.
type Ranks {
  marks: [u64],
  marked_before: [Int],
  merged: Range,

  // This goes by the regions of their new addresses.
  apart: Map<Int, Apart> = Map(),
}
  claim has_counts(@marks, @marked_before)

spec fn is_slid_from(part: Part, before: Part) -> Bool {
  part.end >= before.first
    and part.words.size == before.words.size
    and every at in 0..min(before.first, part.words.size) { part.words[at] == before.words[at] }
}

inline fn Ranks.slide(self, edit part: Part) {
  claim is_slid_from(part, old part)

  (first, offset) = (part.first, part.offset)
  new_end = first + (@rank(offset + part.end) - @rank(offset + first))
  edit words = part.words[..]
  var from = first, to = first
  while to < new_end {
    from = next_set(@marks, offset + from) - offset
    header = words[from]
    links_end = 1 + link_count(header)
    words[to] = header
    for field in 1..links_end { words[to + field] = @new_address(words[from + field]) }
    if to < from {
      for field in links_end..object_size(header) { words[to + field] = words[from + field] }
    }

    from += object_size(header)
    to += object_size(header)
  }

  part.end = to
}

// How many marked words come before a word.
inline fn Ranks.rank(self, number: Int) -> Int { rank(@marks, @marked_before, number) }

inline fn Ranks.new_address(self, address: Address) -> Address {
  if @merged.has(address) { return @merged.start + @rank(address - @merged.start) }
  if @apart.is_empty() { return address }
  part = @apart.get(region_of(address)) else return address
  part.start + (@rank(part.offset + (address - part.start)) - part.rank)
}
