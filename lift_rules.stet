// The terms that the claims on a lift use. None of this is compiled.
part of lift

// Whether `to` is `from`, or is where its forwarding addresses lead. Both are then one object.
internal spec fn leads_to<S: Source>(heap: S, since: Point, from: Int, to: Int) -> Bool {
  opaque
  any steps: Steps { leads_within(heap, since, from, to, steps.count) }
}

internal spec data Steps { count: Int }

spec fn leads_within<S: Source>(heap: S, since: Point, from: Int, to: Int, steps: Int) -> Bool {
  decreases max(steps, 0)

  from == to
    or (steps > 0
      and forwarding(heap, since, from) is some(next)
      and leads_within(heap, since, next, to, steps - 1))
}

internal spec fn forwarding<S: Source>(heap: S, since: Point, from: Int) -> Int? {
  word = try heap.word_at(from, 0)
  if heap.has_since(since, from) and word < 0 { -word } else { none }
}

// Either nothing changes, since the object is high enough already, or it's copied whole, and its
// header is the one word that changes, to say where it went.
internal spec fn is_evacuation<S: Source>(
  heap: S,
  before: S,
  since: Point,
  from: Int,
  moved: Int,
  to: Block,
  old_to: Block,
) -> Bool {
  if not (to.extends(old_to) and has_same_addresses(heap, before, since)) { return false }
  if not before.has_since(since, from) {
    return moved == from and to.size == old_to.size and every address: Int {
      every later: Size {
        heap.word_at(address, later) == before.word_at(address, later)
      }
    }
  }

  header = before.word_at(from, 0) else return false
  is_copy = every later in 0..object_size(header) {
    to.words.get(old_to.size + later) == before.word_at(from, later)
  }

  is_rest_alone = every address: Int {
    address == from or heap.word_at(address, 0) == before.word_at(address, 0)
  }

  header >= 0
    and moved == to.addresses.of(old_to.size)
    and to.size == old_to.size + object_size(header)
    and heap.word_at(from, 0) == -moved
    and is_copy
    and is_rest_alone
    and (moved <= no_address or only_forwards(heap, before))
}

spec fn has_same_addresses<S: Source>(heap: S, before: S, since: Point) -> Bool {
  every address: Int {
    heap.has_since(since, address) == before.has_since(since, address)
  }
}

// Whether each word that has changed has become a forwarding address, and wasn't one. So an object
// is copied at most once.
internal spec fn only_forwards<S: Source>(heap: S, before: S) -> Bool {
  every address: Int {
    every later: Size {
      (word, was) = (heap.word_at(address, later), before.word_at(address, later))
      word == was or ((was else -1) >= 0 and (word else 0) < 0)
    }
  }
}

// An object that was copied from an address to the positions `at..end`, on account of the link at
// the position `link`, or as the lift's target if that's -1.
internal spec data Move { from: Int, at: Int, end: Int, link: Int }

// The objects that a lift has copied, in order, and the positions of the links that it has settled.
internal spec data Record { moves: List<Move> = [], links: SpecSet<Int> = SpecSet() }

// The heap and the block, before a lift and now, and the address that the lift returns.
internal spec data Lift<S: Source> {
  old_heap: S,
  heap: S,
  since: Point,
  old_to: Block,
  to: Block,
  lifted: Int,
}

// Whether an address is one that the heap needn't give up, or is that of a lifted object.
internal spec fn is_high<S: Source>(heap: S, since: Point, to: Block, address: Int) -> Bool {
  not heap.has_since(since, address) or to.addresses.start <= address < to.addresses.base + to.size
}

spec fn is_word(number: Int) -> Bool { Int.min_value() <= number <= Int.max_value() }

// The block has gained just these objects, one after another.
spec fn Lift.adds(self, record: Record) -> Bool {
  (record.moves.first()?.at else @to.size) == @old_to.size and every number, move in record.moves {
    @old_to.size <= move.at < move.end <= @to.size
      and @to.words.get(move.at) is some(header)
      and move.end == move.at + object_size(header)
      and move.end == (record.moves.get(number + 1)?.at else @to.size)
      and not record.links.has(move.at)
      and every earlier in 0..number { record.moves[earlier].end <= move.at }
  }
}

// The object was too low, and its old address now leads to its copy.
spec fn Lift.forwards(self, move: Move) -> Bool {
  is_word(move.from)
    and @old_heap.has_since(@since, move.from)
    and @old_heap.word_at(move.from, 0) is some(header)
    and header >= 0
    and @to.words.get(move.at) == header
    and @heap.word_at(move.from, 0) == -@to.addresses.of(move.at)
}

// The copy has the object's fields. One of the original's only changes if objects overlap.
spec fn Lift.copies(self, record: Record, move: Move) -> Bool {
  every at in move.at..move.end {
    was = @old_heap.word_at(move.from, at - move.at)
    was != @heap.word_at(move.from, at - move.at) or @carries_over(record, at, was)
  }
}

// A word is as it was, or if it's a settled link, it's to the same object, and isn't too low.
spec fn Lift.carries_over(self, record: Record, at: Int, was: Int?) -> Bool {
  if not record.links.has(at) { return @to.words.get(at) == was }
  @to.words.get(at) is some(link)
    and was is some(old_link)
    and leads_to(@heap, @since, old_link, link)
}

// The target, or a link that comes before it, points to the copy. So it had to be lifted.
spec fn Lift.needs(self, record: Record, move: Move) -> Bool {
  address = @to.addresses.of(move.at)
  if move.link < 0 { return @lifted == address }
  move.link < move.at and record.links.has(move.link) and @to.words.get(move.link) == address
}

spec fn Lift.agrees_with(self, record: Record) -> Bool {
  @adds(record)
    and (every move in record.moves { @forwards(move) })
    and (every move in record.moves { @copies(record, move) })
    and (every move in record.moves { @needs(record, move) })
    and (every at in 0..@old_to.size { @carries_over(record, at, @old_to.words.get(at)) })
    and every at: Int {
      not record.links.has(at)
        or (0 <= at < @to.size
          and @to.words.get(at) is some(link)
          and is_high(@old_heap, @since, @to, link))
    }
}

// The words before `end` that were settled are the links that were left unsettled, and the copies'
// own, apart from any that are none.
spec fn Lift.settles(self, record: Record, unsettled: [Int], end: Int) -> Bool {
  (every at in 0..@old_to.size { record.links.has(at) == unsettled.has(at) })
    and every move in record.moves {
      every at in move.at..move.end {
        is_due = at < end and move.at < at <= move.at + link_count(@to.words.get(move.at) else 0)
        if record.links.has(at) { is_due } else { not is_due or @to.words.get(at) == no_address }
      }
    }
}

// Each link that leads out of the block is left for the next heap to settle.
spec fn Lift.passes_on(self, record: Record, unsettled: [Int]) -> Bool {
  every at in 0..@to.size {
    not record.links.has(at)
      or @to.addresses.range.has(@to.words.get(at) else 0)
      or unsettled.has(at)
  }
}

spec fn Lift.is_whole(self, unsettled: [Int], left: List<Int>?) -> Bool {
  any record: Record { @ends_with(record, unsettled, left) }
}

spec fn Lift.ends_with(self, record: Record, unsettled: [Int], left: List<Int>?) -> Bool {
  @agrees_with(record)
    and @settles(record, unsettled, @to.size)
    and if left is some(positions) { @passes_on(record, positions) } else { true }
}

// Whether these are positions before `end`, in order.
internal spec fn are_positions(positions: [Int], end: Int) -> Bool {
  every number, at in positions {
    0 <= at < end and every earlier in 0..number { positions[earlier] < at }
  }
}

// Whether all that was high enough is where it was, and each object was copied at most once.
internal spec fn keeps_the_rest<S: Source>(
  heap: S,
  before: S,
  since: Point,
  to: Block,
  old_to: Block,
) -> Bool {
  has_same_addresses(heap, before, since)
    and only_forwards(heap, before)
    and (every address: Int {
      before.has_since(since, address) or heap.word_at(address, 0) == before.word_at(address, 0)
    })
    and identical(to.addresses, old_to.addresses)
    and to.owner == old_to.owner
    and to.size >= old_to.size
}
