// Lemmas for the claims on a collection.
part of collector

// A link's target is live, and so it's marked.
proof fn Plan.has_target(self, part: Int, at: Int) {
  require @is_ready(), @graph.is_link(part, at), is_word(part), is_word(at)
  claim if @graph.place(@graph.latest(@graph.word(part, at))) is some((to_part, to)) {
    0 <= to_part < @part_count()
      and @graph.parts[to_part].first <= to < @graph.parts[to_part].end
      and is_set(@marks, @graph.parts[to_part].offset + to)
  }

  @graph.link_leads_to_live(part, at)
}

proof fn Plan.renumbers_link(self, ranks: Ranks, part: Int, at: Int) {
  require @is_ready(), @graph.is_link(part, at), is_word(part), is_word(at)
  require ranks.marks == @marks, ranks.merged == @merged, @lists_regions(ranks.apart, @apart.size)
  claim ranks.renumbered(@graph.relinked(@graph.word(part, at)))
    == @new_address(@graph.word(part, at))

  @has_target(part, at)
  unfold @has_new_addresses()
  latest = @graph.latest(@graph.word(part, at))
  if @graph.place(latest) is some((to_part, to)) {
    if to_part < @first_apart() {
      prove @graph.parts[to_part].offset + @graph.parts[to_part].end <= @merged.end - @merged.start
    }
  }
}

proof fn Plan.renumbers(self, ranks: Ranks) {
  require @is_ready(),
    ranks.marks == @marks,
    ranks.merged == @merged,
    @lists_regions(ranks.apart, @apart.size)
  claim @agrees_with(ranks)

  prove every part: Int {
    every at: Int {
      word = @graph.word(part, at)
      if @graph.is_link(part, at) {
        ranks.renumbered(@graph.relinked(word)) == @new_address(word)
      }
    }
  } by {
    @renumbers_link(ranks, part, at)
  }
}

proof fn Plan.has_root_links(self) {
  require @is_ready()
  claim every at in 0..@graph.parts[@part_count()].words.size { @graph.is_link(@part_count(), at) }
}

// If all of the words are marked, nothing has to slide, and if none is, nothing is left.
proof fn Plan.needs_no_slide(self, collector: Collector, roots: [Address]) {
  spec count = count_before(@marks, @graph.word_count())

  require @is_marked_in(collector, roots)

  claim if count >= @graph.word_count() { @is_slid_in(collector.parts, roots) }
  claim if count == 0 {
    @has_roots(roots) and every number in 0..@part_count() {
      @kept_size(number) == 0 and every at in @graph.parts[number].first..@graph.parts[number].end {
        not @graph.is_kept(number, at)
      }
    }
  }

  counts_between(@marks, 0, @graph.word_count())
  @has_root_links()
  if count >= @graph.word_count() or count == 0 {
    if count > 0 { counts_run(@marks, 0, @graph.word_count()) }

    prove every part: Int {
      every at: Int {
        word = @graph.word(part, at)
        if @graph.is_link(part, at) { @graph.relinked(word) == @new_address(word) }
      }
    } by {
      @has_target(part, at)
    }
  }
}

// The words before `from` have slid to those before `to`, and the rest are as marking left them.
spec fn Plan.is_sliding(
  self,
  number: Int,
  words: [Int],
  marked: [Int],
  from: Int,
  to: Int,
) -> Bool {
  was = @graph.parts.get(number) else return false
  was.first <= to <= from <= was.end
    and to == @slid(number, from)
    and words.size == marked.size
    and (every at in from..words.size { words[at] == marked[at] })
    and (every start in 0..from {
      not @graph.is_live(number, start) or @graph.end(number, start) <= from
    })
    and every at in was.first..from {
      not @graph.is_kept(number, at)
        or (@slid(number, at) < to and words.get(@slid(number, at)) == @new_word(number, at))
    }
}

proof fn Plan.starts_sliding(self, number: Int, part: Part) {
  require @is_ready(), @is_marked_part(number, part), 0 <= number < @part_count()
  claim @is_sliding(number, part.words, part.words, part.first, part.first)
}

// The next marked word is a live object's header.
proof fn Plan.finds_object(
  self,
  number: Int,
  part: Part,
  words: [Int],
  from: Int,
  to: Int,
  next: Int,
) {
  require @is_ready(), @is_marked_part(number, part), 0 <= number < @part_count()
  require @is_sliding(number, words, part.words, from, to), to < @slid(number, part.end)
  require next >= from, is_set(@marks, part.offset + next)
  require every bit in part.offset + from..part.offset + next { not is_set(@marks, bit) }
  claim next < part.end and @graph.is_live(number, next) and @slid(number, next) == to
  claim every at in from..next { not @graph.is_kept(number, at) }

  counts_between(@marks, part.offset + from, part.offset + next)
}

proof fn Plan.slides_object(
  self,
  ranks: Ranks,
  number: Int,
  part: Part,
  before: [Int],
  words: [Int],
  from: Int,
  to: Int,
  next: Int,
) {
  spec header = before.get(next) else 0

  require @agrees_with(ranks), @is_marked_part(number, part), 0 <= number < @part_count()
  require @is_sliding(number, before, part.words, from, to), to < @slid(number, part.end)
  require next >= from, is_set(@marks, part.offset + next)
  require every bit in part.offset + from..part.offset + next { not is_set(@marks, bit) }
  require is_word(header) and (to > next or ranks.has_moved(words, before, next, to))

  claim @is_sliding(number, words, part.words, next + object_size(header), to + object_size(header))

  @finds_object(number, part, before, from, to, next)
  @graph.is_whole(number, next)
  end = @graph.end(number, next)
  prove header == @graph.word(number, next) and end == next + object_size(header)

  counts_run(@marks, part.offset + next, part.offset + end)
}

proof fn Plan.ends_sliding(self, number: Int, part: Part, words: [Int], from: Int, to: Int) {
  require @is_ready(), @is_marked_part(number, part), 0 <= number < @part_count()
  require @is_sliding(number, words, part.words, from, to), to >= @slid(number, part.end)
  claim to == part.first + @kept_size(number)
    and to <= words.size
    and @is_copied_to(number, words, part.first)

  counts_between(@marks, part.offset + from, part.offset + part.end)
}

// What's kept of a part lies inside its share of the words.
proof fn Plan.stays_inside(self, number: Int) {
  spec was = @graph.parts[number]

  require @is_ready(), 0 <= number < @part_count()

  claim @rank(number, was.first) >= 0 and @kept_size(number) >= 0
  claim every at in was.first..was.end {
    not @graph.is_kept(number, at)
      or @rank(number, was.first) <= @rank(number, at) < @rank(number, was.end)
  }

  counts_between(@marks, was.offset + was.first, was.offset + was.end)
}

// Whether `words` is what's kept of the first `count` parts, after part 0's own first words.
spec fn Plan.is_merging(self, words: [Int], count: Int) -> Bool {
  first = @graph.parts.first()?.first else 0
  words.size == first + @rank(count - 1, @graph.parts.get(count - 1)?.end else 0)
    and every part in 0..count {
      @is_copied_to(part, words, first + @rank(part, @graph.parts.get(part)?.first else 0))
    }
}

proof fn Plan.merges(self, words: [Int], number: Int, part: Part) {
  require @is_ready(),
    0 < number < @first_apart(),
    @is_merging(words, number),
    @is_slid_part(number, part)
  claim @is_merging(words + part.words[..part.end], number + 1)

  @stays_inside(number)
}

proof fn Plan.lists_more(
  self,
  before: Map<Int, Apart>,
  apart: Map<Int, Apart>,
  number: Int,
  entry: Apart,
) {
  require @is_ready(), 0 <= number < @apart.size, @lists_regions(before, number)
  require has_put(apart, before, @apart[number], entry)
  require entry.start == @apart[number].start,
    entry.offset == @graph.parts[@first_apart() + number].offset
  require entry.rank == @rank(@first_apart() + number, 0)
  claim @lists_regions(apart, number + 1)
}
