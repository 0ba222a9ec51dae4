// Lifts objects out of the leaf's part of a heap, to a level that's waiting or to a frozen
// ancestor.
part of heap

// Stores links in a row in an object of a level that's waiting, once their targets have been lifted
// that far, and replaces the targets' addresses. It's inline so that a single link, which is a run
// of one, gets a copy that's made for that size.
internal inline fn Heap.set_links(
  edit self,
  object: Spot,
  level: Size,
  index: Int,
  edit targets: [Address],
  new_range: fn(Size) -> Range,
) fails Refusal {
  spec waiting = (old @levels.waiting)[level]

  require level < @levels.waiting.size

  // Only a bad index is refused, and that's before anything is lifted.
  claim (old self).block_if_any(object.block)?.words.get(object.at) is some(header)
    and succeeds == (0 <= index and index + targets.size <= link_count(header))
  claim if fails { identical(self, old self) }

  // Targets that are high enough are stored as they are.
  claim if (old self).has_none_below(waiting, old targets) { targets == old targets }

  // The links are to the targets, which have risen as far as they must and no further.
  claim if succeeds {
    @has_lifted(old self, waiting, old targets, targets) and every later, target in targets {
      @block_if_any(object.block)?.words.get(object.at + 1 + index + later) == target
    }
  }

  run = FieldRun { first: :link(index), count: targets.size }
  first = object.at + (run.offset(@word(object)) else fail :no_such_field)
  @lift(level, edit targets, new_range)
  @edit_block(object.block).words[first..first + targets.size].copy_from(targets)
}

spec fn Heap.has_none_below(self, level: Level, objects: [Address]) -> Bool {
  every object in objects { not @has_since(level.fork, object) }
}

// Whether some objects of `before` have been lifted to a level, and have the addresses `lifted`.
// None then points below that level. If the first was below it, and hadn't been lifted already, it
// has risen no further.
spec fn Heap.has_lifted(
  self,
  before: Heap,
  level: Level,
  objects: [Address],
  lifted: [Address],
) -> Bool {
  if @finds_each_word() and not @has_none_below(level, lifted) { return false }
  object = objects.first() else return true
  address = lifted.first() else return false
  not @finds_each_word()
    or not before.has_since(level.fork, object)
    or forwarding(before, level.fork, object) is not none
    or (@place_of(address) is some((block, _))
      and @closed.list.get(block)?.owner == level.start.task)
}

// Whether each address of a closed block is that block's alone, and leads to it.
internal spec fn Heap.finds_each_word(self) -> Bool {
  every position, block in @closed.list {
    every at in 0..block.size { @place_of(block.addresses.of(at)) == (position, at) }
  }
}

// Moves objects, and what they reach, up to a level that's waiting, if they're below it. Replaces
// their addresses.
inline fn Heap.lift(edit self, level: Size, edit objects: [Address], new_range: fn(Size) -> Range) {
  spec waiting = (old @levels.waiting)[level]

  require level < @levels.waiting.size
  claim @has_lifted(old self, waiting, old objects, objects)

  // If they're all high enough, nothing changes.
  claim if (old self).has_none_below(waiting, old objects) {
    objects == old objects and identical(self, old self)
  }

  Level { start, fork, lifts, .. } = @levels.waiting[level]
  if not objects.any(object => @find(object) is some(spot) and fork.is_before(@arrival(spot))) {
    return
  }

  position = @closed.prepare_for_lift(@closed.position(lifts), start.task, @size(), new_range)
  var to = replace(edit @closed.list[position], Block.empty())
  size_before = to.size
  spec (emptied, first) = (self, objects[0])
  spec is_first_new = @has_since(fork, first) and forwarding(self, fork, first) is none
  for at in 0..objects.size {
    invariant every object in objects[..at] { is_high(self, fork, to, object) }
    invariant at > 0 or (identical(self, emptied) and objects[0] == first)
    invariant at == 0
      or not is_first_new
      or to.addresses.start <= objects[0] < to.addresses.base + to.size

    var unsettled = List<Int>()
    objects[at] = lift_from(edit self, fork, objects[at], edit to, edit unsettled, false)
  }

  spec without_block = self
  @count_closed(level, to.size - size_before)
  @levels.lifts(level) = to.addresses.range.start
  @closed.list[position] = to
  prove every object in objects { not @finds_each_word() or not @has_since(fork, object) } by {
    @puts_back(without_block, position, fork, object)
  }

  // These steps keep the proof's search short. The first address is in that block, if it's new.
  proof {
    prove @closed.list[position].owner == start.task and start.task < fork.task
    @puts_back(without_block, position, fork, objects[0])
  }
}

proof fn Heap.puts_back(self, before: Heap, position: Int, since: Point, address: Int) {
  spec block = @closed.list[position]

  require 0 <= position < @closed.list.size, block.owner < since.task
  require identical(@open, before.open) and @closed.differs_only_at(before.closed, position)

  claim if not before.has_since(since, address) { not @has_since(since, address) }
  claim if @finds_each_word()
      and block.addresses.start <= address < block.addresses.base + block.size {
    @place_of(address) is some((found, _)) and found == position
  }

  prove address < block.addresses.start
    or block.addresses.of(address - block.addresses.base) == address
}

// Moves an object, and what it reaches in this heap, to a frozen ancestor's block. Returns its
// address.
internal inline fn Heap.give_up(edit self, object: Address, edit to: Block) -> Address {
  var unsettled = List<Int>()
  lift_from(edit self, Point {}, object, edit to, edit unsettled, false)
}

pub Heap is Source {
  spec fn has_since(self, since: Point, address: Int) -> Bool {
    (block, at) = @place_of(address) else return false
    if @closed.list.get(block) is some(closed) {
      since.task <= closed.owner
    } else {
      since.words <= at
    }
  }

  spec fn word_at(self, address: Int, later: Int) -> Int? {
    (block, at) = try @place_of(address)
    try (try @block_if_any(block)).words.get(at + later)
  }

  inline fn evacuate(
    edit self,
    since: Point,
    object: Address,
    edit to: Block,
    edit from: ProofOnly<Address>,
  ) -> Address {
    var address = object
    loop {
      // Each address on the way is the same object's.
      invariant leads_to(old self, since, object, address)

      from = proof_only(address)
      spot = @find(address) else return address
      if not since.is_before(@arrival(spot)) { return address }
      header = @word(spot)
      if header >= 0 {
        @shortcuts.newest = Newest {}
        return @edit_block(spot.block).move_object(spot.at, edit to)
      }

      proof leads_on(self, since, object, address, -header)
      address = -header
    }
  }
}
