// `fork_join` runs each child in its parent's heap, on top of what's there, as a call runs on top
// of its caller's stack. This says which of a heap's objects belong to which of those tasks.
//
//     | top's | its finished children's | its running child's | that one's finished children's | …
//
// So a join only has to forget a boundary. Level 0 is the task that the heap was made for.
import ./addresses { Address, no_address }

// When an object came to be in the heap. One in the open block goes by its position. One in a
// closed block goes by the number of the task that was given the block.
internal type Arrival = word(Size) | block(Int)

// A point in a heap's history, as the open block's size and the number of the next task.
internal data Point { words: Size = 0, task: Int = 0 }

internal inline fn Point.is_before(self, arrival: Arrival) -> Bool {
  match arrival {
    :word(at) => @words <= at
    :block(task) => @task <= task
  }
}

spec fn Point.is_at_most(self, other: Point) -> Bool {
  @words <= other.words and @task <= other.task
}

// A task has all that arrived from its `start` on, or if it has forked, up to its `fork`.
internal data Level {
  start: Point = Point {},
  fork: Point = Point {},

  // None of the closed blocks before this position is the task's.
  first_block: Size = 0,
  closed_words: Size = 0,

  // An address of the block that its children last lifted objects to.
  lifts: Address = no_address,
}

internal type Levels {
  // The tasks that are waiting for a child, from level 0 down.
  internal readonly waiting: List<Level> = [],
  internal readonly leaf: Level = Level {},

  // Tasks are numbered in the order that they start.
  internal readonly next_task: Int = 1,
}
  // Each level comes wholly after those above it.
  claim every number, level in @waiting {
    level.start.is_at_most(level.fork)
      and level.start.task < level.fork.task
      and level.fork.is_at_most(@leaf.start)
      and every above in 0..number { @waiting[above].fork.is_at_most(level.start) }
  }

  claim @leaf.start.task < @next_task

internal fn Levels.new() -> Levels { Levels {} }

// The leaf's level, which is the number of tasks that are waiting above it in this heap.
internal inline fn Levels.leaf_level(self) -> Size { @waiting.size }

internal inline fn Levels.at(self, level: Size) -> read Level {
  if level == @waiting.size { @leaf } else { @waiting[level] }
}

internal inline fn Levels.closed_words(self, level: Size) -> edit Size {
  if level == @waiting.size { @leaf.closed_words } else { @waiting[level].closed_words }
}

internal inline fn Levels.lifts(self, level: Size) -> edit Address { @waiting[level].lifts }

// Notes that none of the closed blocks so far is the leaf's.
internal inline fn Levels.pass_blocks(edit self, closed_blocks: Size) {
  @leaf.first_block = closed_blocks
}

// Makes sure that each later task's number is higher than any in another heap.
internal fn Levels.number_after(edit self, other: Levels) {
  @next_task = max(@next_task, other.next_task)
}

// Whether an object is a level's. One that's no level's is a finished child's.
internal spec fn Levels.has(self, level: Int, arrival: Arrival) -> Bool {
  if @waiting.get(level) is some(waiting) {
    waiting.start.is_before(arrival) and not waiting.fork.is_before(arrival)
  } else {
    level == @waiting.size and @leaf.start.is_before(arrival)
  }
}

// The level that has an object, or none if it's a finished child's that hasn't been joined yet.
internal inline fn Levels.level_of(self, arrival: Arrival) -> Size? {
  claim if result is some(level) { @has(level, arrival) }
  claim every level in 0..=@waiting.size {
    if @has(level, arrival) { result == level }
  }

  if @leaf.start.is_before(arrival) { @waiting.size } else { @waiting_level_of(arrival) }
}

fn Levels.waiting_level_of(self, arrival: Arrival) -> Size? {
  level = @waiting.partition_point(waiting => waiting.start.is_before(arrival)) - 1
  if @waiting[level].fork.is_before(arrival) { none } else { level }
}

// Has the leaf wait for its children. `words` is the open block's size.
internal inline fn Levels.fork(edit self, words: Size, closed_blocks: Size) {
  proved require words >= @leaf.start.words

  fork = Point { words, task: @next_task }
  @waiting.push(Level { ..@leaf, fork })
  @leaf = Level { start: fork, first_block: closed_blocks }
  @next_task += 1
}

internal inline fn Levels.start_child(edit self, words: Size, closed_blocks: Size) {
  proved require words >= @leaf.start.words

  @leaf = Level { start: Point { words, task: @next_task }, first_block: closed_blocks }
  @next_task += 1
}

internal inline fn Levels.finish_child(edit self) {
  @waiting[@waiting.size - 1].closed_words += @leaf.closed_words
}

internal inline fn Levels.join(edit self) { @leaf = @waiting.pop() else panic("it has forked") }

// Gives back the memory of the levels that have been joined.
internal fn Levels.shrink(edit self) { @waiting.shrink_to_fit() }
