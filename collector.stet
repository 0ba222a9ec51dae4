// Collects the objects of some blocks in place. It marks the words of those that are reachable, and
// slides them together. An object's new position is the number of marked words before it.
part collector_rules, proofs/collector

import ./addresses { Address, Range }
import ./bits {
  count_before, count_items, counts_between, counts_run, has_counts, is_set, next_set, rank,
}
import ./block { Block, link_count, object_size, shares_start }
import ./finder { Finder }
import ./marking { Graph, Links, Part, is_word, mark }
import ./regions { region_of, region_words }

// This is only scratch space, which is kept so that a small collection allocates nothing.
internal type Collector {
  // First come the parts that merge into one, then those that stay apart, and last the roots.
  parts: List<Part> = [],
  spare_roots: List<Address> = [],
  internal readonly word_count: Size = 0,

  // The new addresses of the merged parts, and of each one that stays apart.
  merged: Range = Range { start: 0, end: 0 },
  apart: List<Range> = [],

  // One bit for each word, and for each item of those, how many are set in the items before it.
  marks: List<u64> = [],
  marked_before: List<Int> = [],
  waiting: List<Links> = [],
}

internal spec fn Collector.is_idle(self) -> Bool {
  @parts.is_empty() and @apart.is_empty() and @waiting.is_empty() and @spare_roots.is_empty()
}

// Whether it has been given part 0, from the position `first`.
internal spec fn Collector.has_begun(self, first: Int) -> Bool {
  is_laid_out(@parts, @merged, @apart, @word_count)
    and @parts[0].first == first
    and @waiting.is_empty()
    and @spare_roots.is_empty()
}

internal spec fn Collector.has_added(self, before: Collector) -> Bool {
  first = before.parts.first()?.first else 0
  not before.has_begun(first) or (@has_begun(first) and @first_words() == before.first_words())
}

internal spec fn Collector.first_words(self) -> [Int] { @parts.first()?.words else [] }

internal fn Collector.new() -> Collector { Collector {} }

// Begins a collection of part 0. Its new addresses begin at `start`, and there have to be enough
// unused ones from there on for the words of all the parts that merge with it.
internal inline fn Collector.begin(
  edit self,
  take words: List<Int>,
  first: Size,
  end: Size,
  start: Address,
) {
  require first <= end <= words.size
  claim if (old self).is_idle() { @has_begun(first) and @first_words() == words }

  @word_count = end - first
  @merged = Range { start, end: start + @word_count }
  @parts.push(Part { words, first, end, offset: -first, base: start - first })
}

// Adds a part whose objects will be moved to the end of part 0, and returns its number.
internal fn Collector.add_merging(edit self, take words: List<Int>, size: Size) -> Int {
  require @apart.is_empty() and size <= words.size
  claim result == old @parts.size and @has_added(old self)

  base = @merged.end
  @merged.end += size
  @add(words, size, base)
}

// Adds a part that stays a block of its own, with a new range of addresses, and returns its number.
internal fn Collector.add_apart(edit self, take words: List<Int>, size: Size, range: Range) -> Int {
  require size <= words.size
  claim result == old @parts.size and @has_added(old self)

  @apart.push(range)
  @add(words, size, range.start)
}

fn Collector.add(edit self, take words: List<Int>, size: Size, base: Address) -> Int {
  @parts.push(Part { words, first: 0, end: size, offset: @word_count, base })
  @word_count += size
  @parts.size - 1
}

// What a collection has kept: part 0's words and where its objects now end, and the other blocks.
internal data Kept { words: List<Int>, end: Size, apart: List<Block> }

// Keeps the objects that the roots reach. A link to an address that the finder doesn't have is left
// as it is.
internal inline fn Collector.collect(edit self, edit roots: [Address], finder: Finder) -> Kept {
  proved require @has_begun(finder.first) and not finder.parts.has(0)

  // The words before part 0 are another task's, and it leaves them alone.
  claim result.end >= finder.first
    and shares_start(result.words, (old self).first_words(), finder.first)
  claim @is_idle()

  // It keeps the reachable objects and nothing else. They keep their headers and numbers, and each
  // link and root is to the same object as before.
  claim {
    plan = (old self).plan(old roots, finder, @marks)
    if plan.graph.is_sound() and plan.has_new_addresses() {
      plan.graph.is_marked(@marks) and plan.is_carried_out(result, roots)
    }
  }

  @marks.clear()
  var kept: Size = 0
  if roots.is_empty() {
    spec graph = @plan(roots, finder, []).graph
    proof graph.keeps_nothing()
  } else {
    @marks.grow_by((@word_count >> 6) + 1, 0)
    var addresses = @spare_roots.take()
    for root in roots { addresses.push(root) }
    prove addresses == roots
    @parts.push(Part { words: addresses, first: 0, end: 0, offset: 0, base: 0 })
    prove identical(@parts, (old self).plan(roots, finder, []).graph.parts)
    kept = mark(edit @parts, edit @marks, edit @waiting, finder)

    @spare_roots = (@parts.pop() else panic("it has the roots")).words
    for at, edit root in roots { root = @spare_roots[at] }
    @spare_roots.clear()
  }

  spec plan = (old self).plan(old roots, finder, @marks)
  proof if plan.is_ready() { plan.has_root_links() }
  prove if plan.is_ready() {
    plan.is_marked_in(self, roots) and kept == count_before(@marks, @word_count)
  }

  @finish(edit roots, kept, proof_only(plan))
}

// Slides each part's marked words together, and merges the parts that don't stay apart.
fn Collector.finish(edit self, edit roots: [Address], kept: Size, plan: ProofOnly<Plan>) -> Kept {
  spec first = old @parts[0].first
  spec is_planned =
    plan.is_marked_in(old self, old roots) and kept == count_before(plan.marks, old @word_count)

  proved require @apart.size < @parts.size and @parts[0].end >= first
  proved require first <= @parts[0].words.size
  claim result.end >= first and shares_start(result.words, old @parts[0].words, first)
  claim @parts.is_empty() and @apart.is_empty() and @waiting == old @waiting
  claim @marks == old @marks and @spare_roots == old @spare_roots
  claim if is_planned { plan.is_carried_out(result, roots) }

  proof if is_planned { plan.needs_no_slide(self, roots) }
  if kept == 0 {
    for edit part in @parts { part.end = part.first }
  } else if kept < @word_count {
    @slide(edit roots, plan)
  }

  (words, end) = merge(edit @parts[..@parts.size - @apart.size], plan)
  apart = make_blocks(edit @parts[@parts.size - @apart.size..], @apart, plan)
  @parts.clear()
  @apart.clear()
  Kept { words, end, apart }
}

// Moves the other parts' objects to the end of the first's, and returns its words and their end.
inline fn merge(edit parts: [Part], plan: ProofOnly<Plan>) -> (List<Int>, Size) {
  spec is_planned = plan.is_ready()
    and old parts.size == plan.first_apart()
    and every number, part in old parts { plan.is_slid_part(number, part) }

  proved require parts.size > 0
  claim result.1 >= old parts[0].end
  claim every at in 0..min(old parts[0].end, old parts[0].words.size) {
    result.0.get(at) == (old parts)[0].words[at]
  }

  claim if is_planned {
    plan.is_merged_in(result.0, plan.graph.parts[0].first, result.1)
  }

  var words = parts[0].words.take(), end = parts[0].end
  if parts.size == 1 { return (words, end) }
  proof if is_planned { plan.stays_inside(0) }
  for number in 1..parts.size {
    invariant if is_planned { end <= words.size and plan.is_merging(words[..end], number) }

    edit part = parts[number]
    proof if is_planned { plan.merges(words[..end], number, part) }
    words.grow_to(end + part.end, 0)
    words[end..end + part.end].copy_from(part.words.take()[..part.end])
    end += part.end
  }

  (words, end)
}

// Makes a block of each part that has any objects left.
inline fn make_blocks(edit parts: [Part], ranges: [Range], plan: ProofOnly<Plan>) -> List<Block> {
  spec is_planned = plan.is_ready()
    and ranges == plan.apart
    and old parts.size == ranges.size
    and every number, part in old parts { plan.is_slid_part(plan.first_apart() + number, part) }

  claim if is_planned { plan.has_blocks(result, ranges.size) }

  var blocks = List<Block>()
  for number, range in ranges {
    invariant if is_planned { plan.has_blocks(blocks, number) }

    edit part = parts[number]
    if part.end == 0 { continue }
    block = Block.of(part.words.take(), part.end, range)
    proof if is_planned { plan.stays_inside(plan.first_apart() + number) }
    blocks.push(block)
  }

  blocks
}

fn Collector.slide(edit self, edit roots: [Address], plan: ProofOnly<Plan>) {
  spec is_planned = plan.is_marked_in(old self, old roots)

  claim @parts.size == old @parts.size and @apart == old @apart and @waiting == old @waiting
  claim @marks == old @marks and @spare_roots == old @spare_roots
  claim every number, part in @parts { is_slid_from(part, (old @parts)[number]) }
  claim if is_planned { plan.is_slid_in(@parts, roots) }

  count_items(@marks, edit @marked_before)
  var ranks = Ranks { marks: @marks, marked_before: @marked_before, merged: @merged }
  for number, range in @apart {
    invariant if is_planned { plan.lists_regions(ranks.apart, number) }

    offset = @parts[@parts.size - @apart.size + number].offset
    entry = Apart { start: range.start, offset, rank: ranks.rank(offset) }
    spec before = ranks.apart
    put_in_regions(edit ranks.apart, range, entry)
    proof if is_planned { plan.lists_more(before, ranks.apart, number, entry) }
  }

  proof if is_planned {
    plan.renumbers(ranks)
    plan.has_root_links()
  }

  for edit root in roots { root = ranks.new_address(root) }
  prove every at, root in roots { root == ranks.renumbered((old roots)[at]) }
  prove if is_planned { plan.has_roots(roots) }

  if @apart.is_empty() {
    for number, edit part in @parts { ranks.slide(edit part, plan, number) }
  } else {
    @parts.parallel_each((number, edit part) => ranks.slide(edit part, plan, number))
  }
}

inline fn put_in_regions(edit apart: Map<Int, Apart>, range: Range, entry: Apart) {
  claim has_put(apart, old apart, range, entry)

  for region in region_of(range.start)..region_of(range.end) {
    invariant every other: Int {
      apart.get(other)
        == if range.start >> 26 <= other < region { some(entry) } else { (old apart).get(other) }
    }

    apart[region] = entry
  }
}

// The first address of a part that stays apart, and that word's number and rank.
type Apart { start: Address, offset: Int, rank: Int }

// Works out where the marked words are going.
type Ranks {
  marks: [u64],
  marked_before: [Int],
  merged: Range,

  // This goes by the regions of their new addresses.
  apart: Map<Int, Apart> = Map(),
}
  claim has_counts(@marks, @marked_before)

spec fn is_slid_from(part: Part, before: Part) -> Bool {
  part.end >= before.first
    and part.words.size == before.words.size
    and every at in 0..min(before.first, part.words.size) { part.words[at] == before.words[at] }
}

inline fn Ranks.slide(self, edit part: Part, plan: ProofOnly<Plan>, number: Int) {
  spec is_planned = plan.agrees_with(self)
    and 0 <= number < plan.part_count()
    and plan.is_marked_part(number, old part)

  claim is_slid_from(part, old part)
  claim if is_planned { plan.is_slid_part(number, part) }

  (first, offset) = (part.first, part.offset)
  new_end = first + (@rank(offset + part.end) - @rank(offset + first))
  edit words = part.words[..]
  var from = first, to = first
  proof if is_planned { plan.starts_sliding(number, old part) }
  while to < new_end {
    invariant first <= to <= from and words.size == old part.words.size

    // What's kept of the words before `from` is in its place, and the rest are untouched.
    invariant if is_planned { plan.is_sliding(number, words, old part.words, from, to) }

    next = next_set(@marks, offset + from) - offset
    spec before = words
    size = @move_object(edit words, next, to)
    proof if is_planned {
      plan.slides_object(self, number, old part, before, words, from, to, next)
    }

    (from, to) = (next + size, to + size)
  }

  proof if is_planned { plan.ends_sliding(number, old part, words, from, to) }
  part.end = to
}

// Moves an object toward the start, gives its links their new addresses, and returns its size.
inline fn Ranks.move_object(self, edit words: [Int], from: Int, to: Int) -> Int {
  proved require 0 <= to <= from
  claim from < words.size and result == object_size((old words)[from])
  claim @has_moved(words, old words, from, to)

  header = words[from]
  links_end = 1 + link_count(header)
  words[to] = header
  for field in 1..links_end {
    invariant @has_moved_some(words, old words, from, to, field)

    words[to + field] = @new_address(words[from + field])
  }

  if to < from {
    for field in links_end..object_size(header) {
      invariant @has_moved_some(words, old words, from, to, field)

      words[to + field] = words[from + field]
    }
  }

  object_size(header)
}

// How many marked words come before a word.
inline fn Ranks.rank(self, number: Int) -> Int { rank(@marks, @marked_before, number) }

inline fn Ranks.new_address(self, address: Address) -> Address {
  claim result == @renumbered(address)

  if @merged.has(address) { return @merged.start + @rank(address - @merged.start) }
  if @apart.is_empty() { return address }
  part = @apart.get(region_of(address)) else return address
  part.start + (@rank(part.offset + (address - part.start)) - part.rank)
}
