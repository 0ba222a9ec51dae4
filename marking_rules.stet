// The terms that the claims on marking use. None of this is compiled.
part of marking

// The parts as they were before a collection. The last one's words are the roots.
internal spec data Graph { parts: [Part], finder: Finder }

internal spec fn word_of(parts: [Part], part: Int, at: Int) -> Int {
  parts.get(part)?.words.get(at) else 0
}

internal spec fn has_same_shape(parts: [Part], before: [Part]) -> Bool {
  parts.size == before.size and every number, part in parts {
    was = before[number]
    part.words.size == was.words.size
      and (part.first, part.end, part.offset, part.base)
        == (was.first, was.end, was.offset, was.base)
  }
}

internal spec fn Graph.word(self, part: Int, at: Int) -> Int { word_of(@parts, part, at) }

// Where the links and the words of the object at a position end. One that has moved is one word.
internal spec fn Graph.links_end(self, part: Int, at: Int) -> Int {
  header = @parts.get(part)?.words.get(at) else 0
  at + 1 + if header < 0 { 0 } else { link_count(header) }
}

internal spec fn Graph.end(self, part: Int, at: Int) -> Int {
  header = @parts.get(part)?.words.get(at) else 0
  at + if header < 0 { 1 } else { object_size(header) }
}

internal spec fn Graph.word_count(self) -> Int {
  part = @parts.get(@parts.size - 2) else return 0
  part.offset + part.end
}

spec fn Graph.is_root(self, part: Int, at: Int) -> Bool {
  part == @parts.size - 1 and 0 <= at < (@parts.last()?.words.size else 0)
}

// The part and the position that an address is of, unless it isn't being collected.
internal spec fn Graph.place(self, address: Int) -> (Int, Int)? {
  if address == no_address { none } else { @finder.place(address) }
}

// Whether a path of at most `steps` links and forwarding addresses leads from a root to a position.
spec fn Graph.reaches(self, part: Int, at: Int, steps: Int) -> Bool {
  decreases max(steps, 0)

  if steps <= 0 {
    return any root in (@parts.last()?.words else []) { @place(root) == (part, at) }
  }

  any from_part, holder in @parts {
    any from in 0..holder.words.size {
      @reaches(from_part, from, steps - 1) and @points_to(from_part, from, part, at)
    }
  }
}

spec fn Graph.points_to(self, from_part: Int, from: Int, part: Int, at: Int) -> Bool {
  if @word(from_part, from) < 0 { return @place(-@word(from_part, from)) == (part, at) }
  any link in from + 1..@links_end(from_part, from) { @place(@word(from_part, link)) == (part, at) }
}

spec data Steps { count: Int }

internal spec fn Graph.is_reached(self, part: Int, at: Int) -> Bool {
  opaque
  any steps: Steps { @reaches(part, at, steps.count) }
}

// Whether a reachable object that hasn't moved begins at a position.
internal spec fn Graph.is_live(self, part: Int, at: Int) -> Bool {
  @is_reached(part, at) and @word(part, at) >= 0
}

// Where an address leads by at most `steps` forwarding addresses.
spec fn Graph.follow(self, address: Int, steps: Int) -> Int {
  decreases max(steps, 0)

  if steps > 0 and @forwarding(address) is some(next) { @follow(next, steps - 1) } else { address }
}

spec fn Graph.forwarding(self, address: Int) -> Int? {
  (part, at) = try @place(address)
  if @word(part, at) < 0 { -@word(part, at) } else { none }
}

// The address where an object lives.
internal spec fn Graph.latest(self, address: Int) -> Int {
  opaque
  @follow(address, Int.max_value())
}

// What marking takes for granted. Each address is one word's, and each word has one number. What's
// reachable lies inside its part and doesn't overlap, and forwarding addresses don't form a ring.
internal spec fn Graph.is_sound(self) -> Bool {
  opaque
  @finder.is_sound()
    and @is_numbered()
    and (every part: Int {
      every at: Int {
        not @is_reached(part, at)
          or (@is_inside(part, at)
            and every later in at + 1..@end(part, at) { not @is_reached(part, later) })
      }
    })
}

internal spec fn Graph.is_inside(self, part: Int, at: Int) -> Bool {
  0 <= part < @parts.size - 1
    and @parts[part].first <= at
    and @end(part, at) <= @parts[part].end <= @parts[part].words.size
    and (@word(part, at) >= 0
      or @forwarding(@follow(-@word(part, at), Int.max_value() - 1)) is none)
}

internal spec fn Graph.is_numbered(self) -> Bool {
  @parts.size <= 1 << 56 and every number in 0..@parts.size - 1 {
    part = @parts[number]
    part.offset + part.first >= 0
      and part.first <= part.end
      and part.offset + part.end <= min(@word_count(), 1 << 56)
      and every earlier in 0..number {
        @parts[earlier].offset + @parts[earlier].end <= part.offset + part.first
      }
  }
}

// Whether a word is one of a live object's.
internal spec fn Graph.is_kept(self, part: Int, at: Int) -> Bool {
  opaque
  any start in 0..at + 1 { @is_live(part, start) and at < @end(part, start) }
}

// Whether a word is a root, or a link of a live object's.
internal spec fn Graph.is_link(self, part: Int, at: Int) -> Bool {
  opaque
  @is_root(part, at)
    or any start in 0..at { @is_live(part, start) and at < @links_end(part, start) }
}

internal spec fn Graph.is_marked(self, marks: [u64]) -> Bool {
  every number in 0..@parts.size - 1 {
    part = @parts[number]
    every at in part.first..part.end { is_set(marks, part.offset + at) == @is_kept(number, at) }
  }
}

// The address that a link has once it's marked.
internal spec fn Graph.relinked(self, address: Int) -> Int {
  (part, at) = @place(@latest(address)) else return @latest(address)
  (@parts.get(part)?.base else 0) + at
}

internal spec fn Graph.is_relinked(self, parts: [Part]) -> Bool {
  every number, part in @parts {
    every at, word in part.words {
      word_of(parts, number, at) == if @is_link(number, at) { @relinked(word) } else { word }
    }
  }
}
