// Lemmas for the claims on `mark`.
part of marking

// The state of the loop.
spec data Search {
  graph: Graph,
  parts: [Part],
  marks: [u64],
  waiting: [Links],
  links: Links,
  kept: Int,
}

spec fn Links.has(self, part: Int, at: Int) -> Bool { part == @part and @first <= at < @end }

spec fn Links.is_apart_from(self, other: Links) -> Bool {
  @part != other.part or @end <= other.first or other.end <= @first
}

spec fn Search.is_pending(self, part: Int, at: Int) -> Bool {
  @links.has(part, at) or any later in @waiting { later.has(part, at) }
}

spec fn Search.has_mark(self, part: Int, at: Int) -> Bool {
  0 <= part < @graph.parts.size - 1
    and @graph.parts[part].first <= at < @graph.parts[part].end
    and is_set(@marks, @graph.parts[part].offset + at)
}

// Whether a word is a root, or a link of an object that's marked.
spec fn Search.is_due(self, part: Int, at: Int) -> Bool {
  @graph.is_link(part, at) and (@graph.is_root(part, at) or @has_mark(part, at))
}

internal spec fn Graph.is_known(self, address: Int) -> Bool {
  (part, at) = @place(address) else return true
  @is_reached(part, at)
}

// Whether the object that an address leads to is marked, or isn't being collected.
spec fn Search.has_found(self, address: Int) -> Bool {
  (part, at) = @graph.place(@graph.latest(address)) else return true
  @has_mark(part, at)
}

spec fn Search.has_right_word(self, part: Int, at: Int) -> Bool {
  (word, was) = (word_of(@parts, part, at), @graph.word(part, at))
  if @is_pending(part, at) {
    @is_due(part, at) and @graph.is_known(word) and @graph.latest(word) == @graph.latest(was)
  } else if @is_due(part, at) {
    word == @graph.relinked(was) and @has_found(was)
  } else {
    word == was
  }
}

spec fn Search.has_right_words(self) -> Bool {
  every part: Int {
    every at: Int { @has_right_word(part, at) }
  }
}

// Only live objects are marked, and each is marked whole.
spec fn Search.has_right_marks(self) -> Bool {
  every part: Int {
    every at: Int {
      (not @has_mark(part, at) or @graph.is_kept(part, at))
        and (not @graph.is_live(part, at) or every later in at..@graph.end(part, at) {
          @has_mark(part, later) == @has_mark(part, at)
        })
    }
  }
}

// No link is waiting twice.
spec fn Search.has_right_queue(self) -> Bool {
  @links.first <= @links.end and every number, later in @waiting {
    later.first < later.end
      and (@links.first == @links.end or later.is_apart_from(@links))
      and every earlier in 0..number { @waiting[earlier].is_apart_from(later) }
  }
}

spec fn Search.is_valid(self) -> Bool {
  opaque
  not @graph.is_sound()
    or (@has_right_queue()
      and @has_right_marks()
      and @has_right_words()
      and @kept == count_before(@marks, @graph.word_count()))
}

// The link that's being followed.
spec fn Search.link(self) -> Int { word_of(@parts, @links.part, @links.first) }

spec fn Search.is_at_link(self) -> Bool {
  @is_valid()
    and @links.first != @links.end
    and 0 <= @links.part < @parts.size
    and @links.first < @parts[@links.part].words.size
    and has_same_shape(@parts, @graph.parts)
}

// Whether `parts` differs only in that link.
spec fn Search.stores(self, parts: [Part], address: Int) -> Bool {
  every part: Int {
    every at: Int {
      word_of(parts, part, at)
        == if part == @links.part and at == @links.first {
          address
        } else {
          word_of(@parts, part, at)
        }
    }
  }
}

internal spec fn is_word(number: Int) -> Bool { Int.min_value() <= number <= Int.max_value() }

proof fn Graph.reached_in(self, part: Int, at: Int, steps: Steps) {
  require @reaches(part, at, steps.count)
  claim @is_reached(part, at)
}

// A reached object is where it should be, and nothing else that's reached overlaps it.
internal proof fn Graph.is_whole(self, part: Int, at: Int) {
  require @is_sound(), @is_reached(part, at), is_word(part), is_word(at)
  claim @is_inside(part, at) and @is_numbered() and @finder.is_sound()
  claim every later in at..@end(part, at) {
    @is_link(part, later) == (at < later < @links_end(part, at))
      and @is_kept(part, later) == @is_live(part, at)
  }

  claim every other in 0..@parts[part].end {
    other == at
      or not @is_reached(part, other)
      or @end(part, other) <= at
      or @end(part, at) <= other
  }
}

proof fn Graph.reaches_on(self, from_part: Int, from: Int, address: Int) {
  require @is_reached(from_part, from), @is_inside(from_part, from)
  require if @place(address) is some((part, at)) { @points_to(from_part, from, part, at) }
  claim @is_known(address)

  unfold @is_reached(from_part, from)
  if @place(address) is some((part, at)) {
    prove every steps: Steps {
      if @reaches(from_part, from, steps.count) { @is_reached(part, at) }
    } by {
      prove @reaches(from_part, from, max(steps.count, 0))
      @reached_in(part, at, Steps { count: max(steps.count, 0) + 1 })
    }
  }
}

proof fn Graph.stays(self, address: Int, steps: Int) {
  require steps >= 0, @forwarding(@follow(address, steps)) is none
  decreases steps
  claim @follow(address, steps + 1) == @follow(address, steps)

  if steps > 0 and @forwarding(address) is some(next) { @stays(next, steps - 1) }
}

// An address and its forwarding address lead to the same object.
proof fn Graph.forwards(self, address: Int, part: Int, at: Int) {
  require @is_sound(),
    @is_reached(part, at),
    is_word(part),
    is_word(at),
    @place(address) == (part, at)
  require @word(part, at) < 0
  claim @latest(address) == @latest(-@word(part, at)) and @is_known(-@word(part, at))

  @reaches_on(part, at, -@word(part, at))
  @stays(-@word(part, at), Int.max_value() - 1)
}

proof fn Graph.ends(self, address: Int) {
  require @forwarding(address) is none
  claim @latest(address) == address
}

proof fn Search.starts(self) {
  require identical(@parts, @graph.parts), @parts.size > 1, @waiting.is_empty(), @kept == 0
  require every item in @marks { item == 0 }
  require @links.part == @parts.size - 1,
    @links.first == 0,
    @links.end == @parts[@parts.size - 1].words.size
  claim @is_valid()
}

// Once it's done with some links, it takes up the last that it left, or has finished.
proof fn Search.goes_back(self) {
  require @is_valid(),
    @links.first == @links.end,
    has_same_shape(@parts, @graph.parts),
    @parts.size > 0
  claim if @waiting.last() is some(links) {
    Search { ..self, waiting: @waiting[..@waiting.size - 1], links }.is_valid()
  } else if @graph.is_sound() {
    @graph.is_marked(@marks)
      and @graph.is_relinked(@parts)
      and @kept == count_before(@marks, @graph.word_count())
  }

  if @waiting.last() is some(links) {} else if @graph.is_sound() { @finishes() }
}

spec fn Search.is_done(self) -> Bool {
  @graph.is_sound()
    and @graph.is_numbered()
    and @has_right_marks()
    and @has_right_words()
    and @links.first == @links.end
    and @waiting.is_empty()
}

// Whether the object at a position is marked, or has moved to one that's been found.
spec fn Search.has_found_at(self, part: Int, at: Int) -> Bool {
  if @graph.word(part, at) < 0 { @has_found(-@graph.word(part, at)) } else { @has_mark(part, at) }
}

proof fn Search.finds_place(self, address: Int, part: Int, at: Int) {
  require @graph.is_sound(),
    @graph.place(address) == (part, at),
    @graph.is_reached(part, at),
    @has_found(address)
  claim @has_found_at(part, at)

  if @graph.word(part, at) < 0 { @graph.forwards(address, part, at) } else { @graph.ends(address) }
}

proof fn Search.finds_target(self, from_part: Int, from: Int, part: Int, at: Int) {
  require @is_done(),
    @graph.is_reached(from_part, from),
    @graph.is_reached(part, at),
    is_word(from_part),
    is_word(from)
  require @has_found_at(from_part, from), @graph.points_to(from_part, from, part, at)
  claim @has_found_at(part, at)

  @graph.is_whole(from_part, from)
  if @graph.word(from_part, from) < 0 { @finds_place(-@graph.word(from_part, from), part, at) }
}

// With no links left to follow, it has found all that's reachable.
proof fn Search.has_found_all(self, part: Int, at: Int, steps: Int) {
  require @is_done(), @graph.reaches(part, at, steps), @graph.parts.size > 0
  decreases max(steps, 0)
  claim @has_found_at(part, at)

  roots = @graph.parts.size - 1
  if steps <= 0 {
    prove every number, root in @graph.parts[roots].words {
      if @graph.place(root) == (part, at) { @has_found_at(part, at) }
    } by {
      unfold @graph.is_link(roots, number)
      @finds_place(root, part, at)
    }
  } else {
    prove every from_part, holder in @graph.parts {
      every from in 0..holder.words.size {
        if @graph.reaches(from_part, from, steps - 1)
            and @graph.points_to(from_part, from, part, at) {
          @has_found_at(part, at)
        }
      }
    } by {
      @has_found_all(from_part, from, steps - 1)
      @finds_target(from_part, from, part, at)
    }
  }
}

proof fn Search.has_marked(self, part: Int, at: Int) {
  require @is_done(), @graph.is_live(part, at), @graph.parts.size > 0
  claim @has_mark(part, at)

  prove every steps: Steps {
    if @graph.reaches(part, at, steps.count) { @has_mark(part, at) }
  } by {
    @has_found_all(part, at, steps.count)
  }
}

proof fn Search.finishes(self) {
  require @is_done(), has_same_shape(@parts, @graph.parts), @graph.parts.size > 0
  claim @graph.is_marked(@marks) and @graph.is_relinked(@parts)

  prove every part: Int {
    every at: Int {
      if @graph.is_live(part, at) { @has_mark(part, at) }
    }
  } by {
    @has_marked(part, at)
  }
}

// A link to nothing, or to an object that isn't being collected, stays as it is.
proof fn Search.passes(self, next: Search) {
  require @is_at_link(), @graph.place(@link()) is none, next.kept == @kept
  require identical(next.graph, @graph),
    identical(next.parts, @parts),
    next.marks == @marks,
    next.waiting == @waiting
  require next.links.part == @links.part,
    next.links.first == @links.first + 1,
    next.links.end == @links.end
  claim next.is_valid()

  @graph.ends(@link())
  if @graph.is_sound() { prove next.has_right_words() }
}

// A link to an object that has moved gets its forwarding address, and is looked at again.
proof fn Search.follows(self, next: Search, part: Int, at: Int) {
  require @is_at_link(), is_word(part), is_word(at)
  require not @graph.finder.is_sound() or @graph.place(@link()) == (part, at)
  require word_of(@parts, part, at) < 0, @stores(next.parts, -word_of(@parts, part, at))
  require identical(next, Search { ..self, parts: next.parts })
  claim next.is_valid()

  if @graph.is_sound() {
    @reads_header(part, at)
    @graph.forwards(@link(), part, at)
    prove next.has_right_words()
  }
}

proof fn Search.reads_header(self, part: Int, at: Int) {
  require @is_at_link(), @graph.is_sound(), is_word(part), is_word(at)
  require not @graph.finder.is_sound() or @graph.place(@link()) == (part, at)
  claim @graph.place(@link()) == (part, at) and @graph.is_reached(part, at)
  claim word_of(@parts, part, at) == @graph.word(part, at)

  @graph.is_whole(part, at)
  prove @has_right_word(part, at)
}

// A link to a live object gets its new address. If the object is new, it's marked, and its own
// links are next.
proof fn Search.arrives(self, next: Search, part: Int, at: Int) {
  spec header = @parts.get(part)?.words.get(at) else -1
  spec number = (@parts.get(part)?.offset else 0) + at

  require @is_at_link(), is_word(part), is_word(at), header >= 0, identical(next.graph, @graph)
  require not @graph.finder.is_sound() or @graph.place(@link()) == (part, at)
  require @stores(next.parts, (@parts.get(part)?.base else 0) + at)
  require next.kept == @kept + if is_set(@marks, number) { 0 } else { object_size(header) }
  require every bit: Int {
    is_set(next.marks, bit)
      == (is_set(@marks, bit)
        or (not is_set(@marks, number) and number <= bit < number + object_size(header)))
  }

  require if is_set(@marks, number) or link_count(header) == 0 {
    next.waiting == @waiting and next.links.is_rest_of(@links)
  } else {
    next.links.part == part
      and next.links.first == at + 1
      and next.links.end == at + 1 + link_count(header)
      and if @links.first + 1 < @links.end {
        next.waiting.size == @waiting.size + 1
          and next.waiting[..@waiting.size] == @waiting
          and next.waiting[@waiting.size].is_rest_of(@links)
      } else {
        next.waiting == @waiting
      }
  }

  claim next.is_valid()

  unfold @is_valid()
  if @graph.is_sound() {
    @reads_header(part, at)
    @graph.is_whole(part, at)
    @graph.ends(@link())
    is_new = not @has_mark(part, at)
    end = @graph.end(part, at)
    links_end = @graph.links_end(part, at)
    prove end == at + object_size(header) and links_end == at + 1 + link_count(header)
    prove is_new == not is_set(@marks, number)
    prove every later in at..end { @has_mark(part, later) == not is_new }
    prove every other: Int {
      every word: Int {
        next.has_mark(other, word)
          == (@has_mark(other, word) or (other == part and at <= word < end))
      }
    }

    prove next.has_right_marks()

    counts_more(
      @marks,
      next.marks,
      number,
      if is_new { number + (end - at) } else { number },
      @graph.word_count(),
    )
    prove @has_right_word(@links.part, @links.first)
    prove every link in at..end { not is_new or not @is_pending(part, link) }

    prove every link in at + 1..links_end { @graph.is_known(@graph.word(part, link)) } by {
      @graph.reaches_on(part, at, @graph.word(part, link))
    }

    prove every other: Int {
      every word: Int {
        next.is_pending(other, word)
          == ((@is_pending(other, word) and (other != @links.part or word != @links.first))
            or (is_new and other == part and at < word < links_end))
      }
    }

    prove every later in @waiting {
      not is_new
        or links_end == at + 1
        or later.part != part
        or later.end <= at + 1
        or links_end <= later.first
    } by {
      prove later.part != part
        or later.end <= at + 1
        or links_end <= later.first
        or @is_pending(part, max(later.first, at + 1))
    }

    prove not is_new
      or links_end == at + 1
      or @links.part != part
      or @links.end <= at + 1
      or links_end <= @links.first

    prove every other: Int {
      every word: Int { next.has_right_word(other, word) }
    } by {
      prove @has_right_word(other, word)
    }
  }
}

spec fn Links.is_rest_of(self, links: Links) -> Bool {
  @part == links.part and @first == links.first + 1 and @end == links.end
}

// What a link leads to is live, or isn't being collected.
internal spec fn Graph.leads_to_live(self, address: Int) -> Bool {
  (part, at) = @place(@latest(address)) else return true
  @is_live(part, at)
}

proof fn Graph.follows_known(self, address: Int, steps: Int) {
  require @is_sound(), @is_known(address)
  decreases max(steps, 0)
  claim @is_known(@follow(address, steps))

  if steps > 0 and @place(address) is some((part, at)) and @word(part, at) < 0 {
    @forwards(address, part, at)
    @follows_known(-@word(part, at), steps - 1)
  }
}

proof fn Graph.known_leads_to_live(self, address: Int) {
  require @is_sound(), @is_known(address)
  claim @leads_to_live(address)

  @follows_known(address, Int.max_value())
}

internal proof fn Graph.link_leads_to_live(self, part: Int, at: Int) {
  require @is_sound(), @is_link(part, at), is_word(part), is_word(at)
  claim @leads_to_live(@word(part, at))

  if @is_root(part, at) {} else {
    prove every start in 0..at {
      if @is_live(part, start) and at < @links_end(part, start) { @is_known(@word(part, at)) }
    } by {
      @reaches_on(part, start, @word(part, at))
    }
  }

  @known_leads_to_live(@word(part, at))
}

proof fn Graph.reaches_nothing(self, part: Int, at: Int, steps: Int) {
  require @parts.last()?.words.size == 0
  decreases max(steps, 0)
  claim not @reaches(part, at, steps)

  if steps > 0 {
    prove every from_part, holder in @parts {
      every from in 0..holder.words.size { not @reaches(from_part, from, steps - 1) }
    } by {
      @reaches_nothing(from_part, from, steps - 1)
    }
  }
}

proof fn Graph.has_nothing_at(self, part: Int, at: Int) {
  require @parts.last()?.words.size == 0
  claim not @is_reached(part, at)

  prove every steps: Steps { not @reaches(part, at, steps.count) } by {
    @reaches_nothing(part, at, steps.count)
  }
}

// With no roots, there's nothing to mark.
internal proof fn Graph.keeps_nothing(self) {
  require @parts.last()?.words.size == 0
  claim @is_marked([]) and count_before([], @word_count()) == 0
  claim every part, holder in @parts {
    every at in 0..holder.words.size { not @is_link(part, at) }
  }

  prove every part in 0..@parts.size {
    every at in 0..1 << 57 { not @is_reached(part, at) }
  } by {
    @has_nothing_at(part, at)
  }
}
