// The terms that the claims on a collection use. None of this is compiled.
part of collector

// The parts before a collection, their new addresses, and which of their words it marked.
internal spec data Plan { graph: Graph, merged: Range, apart: [Range], marks: [u64] }

// The parts' words are numbered one after another, and so are the merged ones' new addresses.
spec fn is_laid_out(parts: [Part], merged: Range, apart: [Range], word_count: Int) -> Bool {
  first_apart = parts.size - apart.size
  first_apart > 0 and every number, part in parts {
    next = if parts.get(number + 1) is some(later) { later.offset } else { word_count }
    part.first <= part.end <= part.words.size
      and (if number == 0 {
        part.offset + part.first == 0
      } else {
        part.first == 0 and part.offset >= 0
      })
      and part.offset + part.end == next
      and next <= word_count
      and (every earlier in 0..number { parts[earlier].offset + parts[earlier].end <= part.offset })
      and part.base
        == (if number < first_apart {
          merged.start + part.offset
        } else {
          apart[number - first_apart].start
        })
      and (number != first_apart - 1 or merged.end == merged.start + next)
  }
}

spec fn Plan.part_count(self) -> Int { @graph.parts.size - 1 }

spec fn Plan.first_apart(self) -> Int { @part_count() - @apart.size }

// The new addresses are in whole regions of their own, and nothing points to one of them yet.
spec fn Plan.has_new_addresses(self) -> Bool {
  opaque
  are_ranges_apart = every number, range in @apart {
    range.start % region_words == 0
      and range.end % region_words == 0
      and (@graph.parts.get(@first_apart() + number)?.end else 0) <= range.end - range.start
      and are_apart(range, @merged)
      and every earlier in 0..number { are_apart(@apart[earlier], range) }
  }

  are_ranges_apart and every part: Int {
    every at: Int {
      address = @graph.latest(@graph.word(part, at))
      not @graph.is_link(part, at) or @graph.place(address) is not none or not @is_new(address)
    }
  }
}

spec fn are_apart(a: Range, b: Range) -> Bool { a.end <= b.start or b.end <= a.start }

spec fn Plan.is_new(self, address: Int) -> Bool {
  @merged.start <= address < @merged.end
    or any range in @apart { range.start <= address < range.end }
}

// How many words are kept before one, in all of the parts.
spec fn Plan.rank(self, part: Int, at: Int) -> Int {
  count_before(@marks, (@graph.parts.get(part)?.offset else 0) + at)
}

// Where a word goes in its own part.
spec fn Plan.slid(self, part: Int, at: Int) -> Int {
  first = @graph.parts.get(part)?.first else 0
  first + (@rank(part, at) - @rank(part, first))
}

// The address that a link has in the end. It's that of the same object, wherever that has gone.
spec fn Plan.new_address(self, link: Int) -> Int {
  (part, at) = @graph.place(@graph.latest(link)) else return @graph.latest(link)
  @address_of(part, at)
}

spec fn Plan.address_of(self, part: Int, at: Int) -> Int {
  if part < @first_apart() { return @merged.start + @rank(part, at) }
  (@graph.parts.get(part)?.base else 0) + @slid(part, at)
}

// No two words that are kept get the same address, so two objects never become one.
internal proof fn Plan.keeps_apart(self, a_part: Int, a: Int, b_part: Int, b: Int) {
  require @is_ready(), @has_kept(a_part, a), @has_kept(b_part, b)
  require a_part < b_part or (a_part == b_part and a < b)
  claim @address_of(a_part, a) != @address_of(b_part, b)

  (a_offset, b_offset) = (@graph.parts[a_part].offset, @graph.parts[b_part].offset)
  counts_between(@marks, a_offset + a, b_offset + b)
  counts_between(@marks, 0, a_offset + a)
  counts_between(@marks, a_offset + @graph.parts[a_part].first, a_offset + a)
  counts_between(@marks, b_offset + @graph.parts[b_part].first, b_offset + b)
  prove is_set(@marks, a_offset + a) and @rank(a_part, a) < @rank(b_part, b)
  if b_part >= @first_apart() and a_part != b_part {
    other = if a_part < @first_apart() { @merged } else { @apart[a_part - @first_apart()] }
    prove other.start <= @address_of(a_part, a) < other.end
  }
}

spec fn Plan.has_kept(self, part: Int, at: Int) -> Bool {
  0 <= part < @part_count()
    and @graph.parts[part].first <= at < @graph.parts[part].end
    and @graph.is_kept(part, at)
}

spec fn Plan.new_word(self, part: Int, at: Int) -> Int {
  word = @graph.word(part, at)
  if @graph.is_link(part, at) { @new_address(word) } else { word }
}

// Whether some words have all that's kept of a part, which begins at a position.
spec fn Plan.is_copied_to(self, part: Int, words: [Int], first: Int) -> Bool {
  was = @graph.parts.get(part) else return false
  every at in was.first..was.end {
    not @graph.is_kept(part, at)
      or words.get(first + (@rank(part, at) - @rank(part, was.first))) == @new_word(part, at)
  }
}

spec fn Plan.kept_size(self, part: Int) -> Int {
  was = @graph.parts.get(part) else return 0
  @rank(part, was.end) - @rank(part, was.first)
}

// Whether a block is what's kept of a part that stays apart, under its new addresses.
spec fn Plan.is_block_of(self, part: Int, block: Block) -> Bool {
  block.size == @kept_size(part)
    and block.addresses.start == @graph.parts.get(part)?.base
    and block.addresses.base == block.addresses.start
    and @is_copied_to(part, block.words, 0)
}

// Whether the merged parts' words that are kept follow one another from `first`, with no others.
spec fn Plan.is_merged_in(self, words: [Int], first: Int, end: Int) -> Bool {
  end == first + count_before(@marks, @merged.end - @merged.start)
    and every part in 0..@first_apart() {
      @is_copied_to(part, words, first + @rank(part, @graph.parts.get(part)?.first else 0))
    }
}

// Whether the blocks are those of the first `count` parts that stay apart and keep anything.
spec fn Plan.has_blocks(self, blocks: [Block], count: Int) -> Bool {
  (every part in @first_apart()..@first_apart() + count {
    @kept_size(part) == 0 or any block in blocks { @is_block_of(part, block) }
  })
    and every block in blocks {
      any part in @first_apart()..@first_apart() + count { @is_block_of(part, block) }
    }
}

spec fn Plan.has_roots(self, roots: [Address]) -> Bool {
  every at, root in roots { root == @new_address(@graph.word(@part_count(), at)) }
}

spec fn Plan.is_carried_out(self, kept: Kept, roots: [Address]) -> Bool {
  @is_merged_in(kept.words, @graph.parts.first()?.first else 0, kept.end)
    and @has_blocks(kept.apart, @apart.size)
    and @has_roots(roots)
}

spec fn Collector.plan(self, roots: List<Address>, finder: Finder, marks: [u64]) -> Plan {
  parts = @parts + [Part { words: roots, first: 0, end: 0, offset: 0, base: 0 }]
  Plan { graph: Graph { parts, finder }, merged: @merged, apart: @apart, marks }
}

// Whether the parts are as marking leaves them.
spec fn Plan.is_marked_in(self, collector: Collector, roots: [Address]) -> Bool {
  @is_ready()
    and collector.marks == @marks
    and collector.merged == @merged
    and collector.apart == @apart
    and collector.word_count == @graph.word_count()
    and collector.parts.size == @part_count()
    and (every number, part in collector.parts { @is_marked_part(number, part) })
    and roots.size == @graph.parts[@part_count()].words.size
    and every at, root in roots { root == @graph.relinked(@graph.word(@part_count(), at)) }
}

spec fn Plan.is_ready(self) -> Bool {
  1 < @graph.parts.size <= 1 << 56
    and @graph.is_sound()
    and @graph.is_marked(@marks)
    and @has_new_addresses()
    and is_laid_out(@graph.parts[..@part_count()], @merged, @apart, @graph.word_count())
}

spec fn Plan.is_marked_part(self, number: Int, part: Part) -> Bool {
  was = @graph.parts.get(number) else return false
  (part.first, part.end, part.offset, part.words.size)
      == (was.first, was.end, was.offset, was.words.size)
    and every at, word in was.words {
      part.words[at] == if @graph.is_link(number, at) { @graph.relinked(word) } else { word }
    }
}

spec fn Plan.is_slid_part(self, number: Int, part: Part) -> Bool {
  first = @graph.parts.get(number)?.first else 0
  part.end == first + @kept_size(number)
    and part.end <= part.words.size
    and @is_copied_to(number, part.words, first)
}

spec fn Plan.is_slid_in(self, parts: [Part], roots: [Address]) -> Bool {
  @has_roots(roots) and every number, part in parts { @is_slid_part(number, part) }
}

// What `Ranks.new_address` works out.
spec fn Ranks.renumbered(self, address: Int) -> Int {
  if @merged.start <= address < @merged.end {
    return @merged.start + count_before(@marks, address - @merged.start)
  }

  part = @apart.get(address >> 26) else return address
  part.start + (count_before(@marks, part.offset + (address - part.start)) - part.rank)
}

// Whether the ranks give each link its new address.
spec fn Plan.agrees_with(self, ranks: Ranks) -> Bool {
  @is_ready() and ranks.marks == @marks and every part: Int {
    every at: Int {
      word = @graph.word(part, at)
      not @graph.is_link(part, at) or ranks.renumbered(@graph.relinked(word)) == @new_address(word)
    }
  }
}

// Whether the ranks have the regions of the first `count` parts that stay apart, and no others.
spec fn Plan.lists_regions(self, apart: Map<Int, Apart>, count: Int) -> Bool {
  (every number in 0..min(count, @apart.size) {
    range = @apart[number]
    part = @first_apart() + number
    every region in range.start >> 26..range.end >> 26 {
      apart.get(region) is some(entry)
        and entry.start == range.start
        and entry.offset == @graph.parts.get(part)?.offset
        and entry.rank == @rank(part, 0)
    }
  })
    and every region, _ in apart {
      any number in 0..min(count, @apart.size) {
        @apart[number].start >> 26 <= region < @apart[number].end >> 26
      }
    }
}

spec fn has_put(
  apart: Map<Int, Apart>,
  before: Map<Int, Apart>,
  range: Range,
  entry: Apart,
) -> Bool {
  every region: Int {
    apart.get(region)
      == if range.start >> 26 <= region < range.end >> 26 {
        some(entry)
      } else {
        before.get(region)
      }
  }
}

// Whether an object has been moved, with new addresses in its links, and nothing else has changed.
spec fn Ranks.has_moved(self, words: [Int], before: [Int], from: Int, to: Int) -> Bool {
  header = before.get(from) else return false
  is_word(header) and @has_moved_some(words, before, from, to, object_size(header))
}

spec fn Ranks.has_moved_some(
  self,
  words: [Int],
  before: [Int],
  from: Int,
  to: Int,
  count: Int,
) -> Bool {
  header = before.get(from) else return false
  is_word(header) and words.size == before.size and every at, word in words {
    was = before.get(from + (at - to)) else 0
    word
      == if not (to <= at < to + count) {
        before[at]
      } else if 0 < at - to <= link_count(header) {
        @renumbered(was)
      } else {
        was
      }
  }
}
