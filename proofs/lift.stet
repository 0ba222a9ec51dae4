// Lemmas for the claims on `lift_from`.
part of lift

internal proof fn leads_to_itself<S: Source>(heap: S, since: Point, from: Int) {
  claim leads_to(heap, since, from, from)
}

internal proof fn leads_on<S: Source>(heap: S, since: Point, from: Int, by_way: Int, to: Int) {
  require leads_to(heap, since, from, by_way), forwarding(heap, since, by_way) == to
  claim leads_to(heap, since, from, to)

  prove every steps: Steps {
    if leads_within(heap, since, from, by_way, steps.count) { leads_to(heap, since, from, to) }
  } by {
    leads_one_further(heap, since, from, by_way, to, steps.count)
  }
}

proof fn leads_nowhere<S: Source>(heap: S, since: Point, from: Int, to: Int) {
  require leads_to(heap, since, from, to)
  claim if forwarding(heap, since, from) is none { to == from }
}

proof fn leads_one_further<S: Source>(
  heap: S,
  since: Point,
  from: Int,
  by_way: Int,
  to: Int,
  steps: Int,
) {
  require leads_within(heap, since, from, by_way, steps), forwarding(heap, since, by_way) == to
  decreases max(steps, 0)
  claim leads_within(heap, since, from, to, max(steps, 0) + 1)

  if from != by_way and from != to and forwarding(heap, since, from) is some(next) {
    leads_one_further(heap, since, next, by_way, to, steps - 1)
  }
}

proof fn still_leads_within<S: Source>(
  before: S,
  heap: S,
  since: Point,
  from: Int,
  to: Int,
  steps: Int,
) {
  require has_same_addresses(heap, before, since), only_forwards(heap, before)
  require leads_within(before, since, from, to, steps)
  decreases max(steps, 0)
  claim leads_within(heap, since, from, to, steps)

  if from != to and forwarding(before, since, from) is some(next) {
    still_leads_within(before, heap, since, next, to, steps - 1)
  }
}

proof fn still_leads<S: Source>(before: S, heap: S, since: Point, from: Int, to: Int) {
  require has_same_addresses(heap, before, since), only_forwards(heap, before)
  require leads_to(before, since, from, to)
  claim leads_to(heap, since, from, to)

  prove every steps: Steps {
    if leads_within(before, since, from, to, steps.count) { leads_to(heap, since, from, to) }
  } by {
    still_leads_within(before, heap, since, from, to, steps.count)
  }
}

// Each word that a lift has added is in one of its objects.
proof fn Lift.has_no_gaps(self, record: Record, count: Int) {
  require @adds(record), 0 <= count <= record.moves.size
  decreases count
  claim every at in @old_to.size..(record.moves.get(count)?.at else @to.size) {
    any move in record.moves { move.at <= at < move.end }
  }

  if count > 0 { @has_no_gaps(record, count - 1) }
}

// How far a lift of `object` has got.
spec data Progress<S: Source> { lift: Lift<S>, record: Record, object: Int }

// The progress once the object itself has been evacuated.
spec fn Progress.new(
  start: Lift<S>,
  object: Int,
  heap: S,
  to: Block,
  from: Int,
  lifted: Int,
) -> Progress<S> {
  require is_word(object), is_word(from), is_word(lifted), start.to.addresses.start > no_address
  require identical(start.heap, start.old_heap) and identical(start.to, start.old_to)
  require leads_to(start.heap, start.since, object, from)
  require is_evacuation(heap, start.heap, start.since, from, lifted, to, start.to)
  claim result.lift.is_under_way(result.record, object)
  claim forwarding(start.heap, start.since, object) is not none or from == object

  proof leads_nowhere(start.heap, start.since, object, from)
  proof Lift { ..start, lifted }.step(Record {}, heap, to, to, object, from, lifted, -1, object)

  record = Record {}.after(start.to.size, to.size, from, -1)
  Progress { lift: Lift { ..start, heap, to, lifted }, record, object }
}

// The progress once a link's target has been evacuated, which left the block as `grown`, and the
// link has been updated.
spec fn Progress.after(
  self,
  heap: S,
  grown: Block,
  to: Block,
  link: Int,
  from: Int,
  moved: Int,
) -> Progress<S> {
  require 0 <= link < @lift.to.size, link < @lift.to.words.size, is_word(from), is_word(moved)
  require @lift.is_under_way(@record, @object), is_word(@object)
  require not @record.links.has(link), every move in @record.moves { move.at != link }
  require leads_to(@lift.heap, @lift.since, @lift.to.words[link], from)
  require is_evacuation(heap, @lift.heap, @lift.since, from, moved, grown, @lift.to)
  require identical(to.addresses, grown.addresses), to.size == grown.size, to.owner == grown.owner
  require link < grown.words.size and to.words == grown.words.with_item_at(link, moved)
  claim result.lift.is_under_way(result.record, @object)

  proof @lift.step(@record, heap, grown, to, @lift.to.words[link], from, moved, link, @object)

  Progress {
    lift: Lift { ..@lift, heap, to },
    record: @record.after(@lift.to.size, to.size, from, link),
    object: @object,
  }
}

spec fn Progress.follows(self, first: Progress<S>, heap: S, to: Block) -> Bool {
  identical(@lift, Lift { ..first.lift, heap, to })
    and @object == first.object
    and to.size >= first.lift.to.size
    and @lift.is_under_way(@record, @object)
}

spec fn Progress.settles(self, unsettled: [Int], end: Int) -> Bool {
  @lift.settles(@record, unsettled, end)
}

// Whether the object with this number begins at a position, or else would.
spec fn Progress.has_object_at(self, number: Int, at: Int) -> Bool {
  0 <= number <= @record.moves.size and at == (@record.moves.get(number)?.at else @lift.to.size)
}

spec fn Lift.is_under_way(self, record: Record, object: Int) -> Bool {
  @agrees_with(record)
    and @to.addresses.start > no_address
    and keeps_the_rest(@heap, @old_heap, @since, @to, @old_to)
    and leads_to(@heap, @since, object, @lifted)
    and is_high(@old_heap, @since, @to, @lifted)
}

// Adds a settled link, and the object that it moved if the block grew from `at` to `end`.
spec fn Record.after(self, at: Int, end: Int, from: Int, link: Int) -> Record {
  Record {
    moves: if end > at { @moves + [Move { from, at, end, link }] } else { @moves },
    links: if link < 0 { @links } else { @links.with_key(link) },
  }
}

proof fn Lift.step(
  self,
  record: Record,
  heap: S,
  grown: Block,
  to: Block,
  was: Int,
  from: Int,
  moved: Int,
  link: Int,
  object: Int,
) {
  require is_word(was), is_word(from), is_word(moved), is_word(object)
  require leads_to(@heap, @since, was, from)
  require is_evacuation(heap, @heap, @since, from, moved, grown, @to)
  require @to.addresses.start > no_address
  require identical(to.addresses, grown.addresses)
    and to.size == grown.size
    and to.owner == grown.owner
  require if link < 0 {
    identical(@heap, @old_heap)
      and identical(@to, @old_to)
      and identical(to, grown)
      and record == Record {}
      and was == object
      and moved == @lifted
  } else {
    @is_under_way(record, object)
      and link < @to.size
      and link < grown.words.size
      and @to.words.get(link) == was
      and not record.links.has(link)
      and (every move in record.moves { move.at != link })
      and to.words == grown.words.with_item_at(link, moved)
  }

  claim Lift { ..self, heap, to }.is_under_way(record.after(@to.size, to.size, from, link), object)

  after = Lift { ..self, heap, to }
  next = record.after(@to.size, to.size, from, link)
  prove only_forwards(heap, @heap)
  prove keeps_the_rest(heap, @old_heap, @since, to, @old_to)
  prove every a: Int {
    every b: Int {
      if leads_to(@heap, @since, a, b) { leads_to(heap, @since, a, b) }
    }
  } by {
    still_leads(@heap, heap, @since, a, b)
  }

  if moved != from { leads_on(heap, @since, was, from, moved) }
  prove leads_to(heap, @since, was, moved)
  prove after.adds(next)

  // This keeps the search short. An object that has moved isn't the one that's moving now.
  prove every move in record.moves {
    @heap.word_at(move.from, 0) is some(word) and word < 0 and heap.word_at(move.from, 0) == word
  }

  prove every move in record.moves { after.forwards(move) }
  prove every move in next.moves { after.forwards(move) }
  prove every move in next.moves {
    every at in move.at..move.end {
      original = @old_heap.word_at(move.from, at - move.at)
      original != heap.word_at(move.from, at - move.at)
        or original == @heap.word_at(move.from, at - move.at)
    }
  } by {
    stays_between(@old_heap, @heap, heap, move.from, at - move.at)
  }

  prove every at in 0..@to.size {
    every original: Int? {
      if @carries_over(record, at, original) { after.carries_over(next, at, original) }
    }
  }

  prove every move in record.moves { after.copies(next, move) }
  prove every at in @to.size..to.size {
    not next.links.has(at) and to.words.get(at) == @heap.word_at(from, at - @to.size)
  }

  prove every move in next.moves { after.copies(next, move) }
  prove every move in next.moves { after.needs(next, move) }
  prove every at in 0..@old_to.size { after.carries_over(next, at, @old_to.words.get(at)) }
  prove is_high(@old_heap, @since, to, moved)
  prove after.agrees_with(next)
  prove leads_to(heap, @since, object, @lifted)
}

proof fn stays_between<S: Source>(first: S, second: S, third: S, address: Int, later: Int) {
  require only_forwards(second, first),
    only_forwards(third, second),
    is_word(address),
    0 <= later < 1 << 40
  claim if first.word_at(address, later) == third.word_at(address, later) {
    first.word_at(address, later) == second.word_at(address, later)
  }
}

proof fn Progress.finish(self, unsettled: [Int], left: List<Int>?) {
  require @lift.ends_with(@record, unsettled, left)
  claim @lift.is_whole(unsettled, left)
}
