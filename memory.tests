// Counts the bytes that the package really holds, which `heap_words` doesn't show.
import runtime
import tasks
import ./heaps { Heaps, Ref, Root, Task }
import ./test/helpers { Problem, Way, follow, join_blocks, run_children, run_in_turn }

// The runtime counts a unit of work's bytes exactly, if it has a limit.
const counted = tasks.Limits { memory: 1 << 40 }

// This is enough for the collector's scratch space, and less than any `Growth` takes.
const scratch_bytes = 300 << 10

fn bytes_in_use() -> Int {
  counted.memory - (runtime.read(:memory_left) else panic("this runs under `counted`"))
}

test "a collection gives back the memory of its garbage, even after a join" {
  tasks.isolated(limits: counted, () => {
    with Heaps = heaps.new() {
      var task = Task.new()
      before = bytes_in_use()
      join_blocks(edit task, 1)
      _ = task.allocate(numbers: 1_000_000)
      task.collect()
      expect bytes_in_use() - before < 1 << 20
      expect task.heap_words() == 0
    }
  })
}

// These fill a list that grows by doubling.
const many_blocks = 1 << 13
const many_roots = 1 << 16

// The ways for a task to come by a lot of something. Most make objects that it holds.
type Growth =
  | allocating
  | allocating_short_of_addresses
  | joining_a_large_block
  | joining_many_blocks
  | having_a_child_lift
  | having_a_child_join_many_blocks
  | having_many_children_collect
  | having_a_child_hold_many_roots

fn make_objects(edit task: Task) -> List<Ref> {
  List.filled_by(100, _ => task.allocate(numbers: 4000))
}

fn grow(edit task: Task, growth: Growth) -> List<Ref> {
  match growth {
    :allocating => return make_objects(edit task)
    :allocating_short_of_addresses => {
      _ = make_objects(edit task)
      task.collect_if_due(task.heap_words())
      heaps.run_short_of_addresses(edit task, 10)
    }
    :joining_a_large_block => {
      var children = task.fork(1)
      objects = make_objects(edit children[0])
      task.join(edit children)
      return objects
    }
    :joining_many_blocks => join_blocks(edit task, many_blocks)
    :having_a_child_lift => {
      table = task.allocate(links: 100)
      _ = task.fork_join(1, (_, edit child) => {
        for index, object in make_objects(edit child) { child.set_link(table, index, object) }
      })

      return List.filled_by(100, index => follow(edit task, table, index))
    }
    :having_a_child_join_many_blocks => {
      join_blocks(edit task, 1)
      _ = task.fork_join(1, (_, edit child) => {
        join_blocks(edit child, many_blocks)
        child.collect()
      })
    }
    :having_many_children_collect => {
      _ = task.fork_join(30_000, (_, edit child) => {
        _ = child.hold(child.allocate())
        child.collect()
      })
    }
    :having_a_child_hold_many_roots => {
      _ = task.fork_join(1, (_, edit child) => {
        object = child.allocate()
        for _ in 0..many_roots { _ = child.hold(object) }
        child.collect()
      })
    }
  }

  []
}

// A block may have twice its objects' words to spare, and its list may have doubled past that. The
// task also keeps room for the most roots that it has had.
test "after a collection, a task's memory is in proportion to what it kept, however it grew" {
  growths = [each(Growth.all), each(Growth.all)]
  tasks.isolated(limits: counted, () => {
    with Heaps = heaps.new() {
      var task = Task.new(), roots = List<Root>()
      before = bytes_in_use()
      for growth in growths {
        for object in grow(edit task, growth) { roots.push(task.hold(object)) }
      }

      root_words = if growths.has(:having_a_child_hold_many_roots) { 2 * many_roots } else { 0 }
      loop {
        task.collect()
        expect bytes_in_use() - before <= 8 * (6 * task.heap_words() + root_words) + scratch_bytes
        if roots.is_empty() { break }
        for root in take roots.split_off(roots.size * 3 / 5) { task.release(root) }
      }
    }
  })
}

// The ways for a task to come by garbage, or by memory that it's done with.
type Waste =
  | temporaries
  | temporaries_collected_when_due
  | temporaries_of_a_child
  | garbage_beside_a_joined_answer
  | released_roots
  | roots_of_a_child
  | a_deep_fork_join

// Makes an answer of that many numbers, and returns its root.
fn waste(
  edit task: Task,
  kind: Waste,
  amount: heaps.FieldCount,
  numbers: heaps.FieldCount,
) -> Root {
  match kind {
    :temporaries => { _ = task.allocate(numbers: amount) }
    :temporaries_collected_when_due => {
      _ = task.hold(task.allocate())
      _ = task.allocate(numbers: amount)
      task.collect_if_due(amount)
    }
    :temporaries_of_a_child => {
      _ = task.fork_join(2, (_, edit child) => {
        _ = waste(edit child, :temporaries, amount, 0)
        child.collect()
      })
    }
    :garbage_beside_a_joined_answer => {
      var children = task.fork(1)
      root = waste(edit children[0], :temporaries, amount, numbers)
      answer = children[0].held(root)
      task.join(edit children)
      return task.hold(answer)
    }
    :released_roots => {
      for root in take List.filled_by(amount, _ => task.hold(task.allocate())) {
        task.release(root)
      }
    }
    :roots_of_a_child => {
      _ = task.fork_join(1, (_, edit child) => waste(edit child, :released_roots, amount, 0))
    }
    :a_deep_fork_join => nest_fork_joins(edit task, min(amount, 300))
  }

  task.hold(task.allocate(numbers: numbers))
}

fn nest_fork_joins(edit task: Task, levels: Int) fails heaps.Refusal {
  if levels > 0 {
    _ = task.fork_join(1, (_, edit child) => nest_fork_joins(edit child, levels - 1))
  }
}

// A list that has doubled has pages that were never written. They're counted in the bytes, though
// they take no memory. Here that only happens to an answer that's made after a collection.
test "a child that ends with `collect` has little more than its survivors, whatever else it had" {
  (kind, amount, numbers) = (each(Waste.all), each(50, 3000, 30_000), each(1, 2000, 40_000))
  tasks.isolated(limits: counted, () => {
    with Heaps = heaps.new() {
      var top = Task.new()
      var children = top.fork(1)
      edit child = children[0]
      before = bytes_in_use()
      answer = waste(edit child, kind, amount, numbers)
      child.collect()
      bytes_per_word = if kind is :temporaries_collected_when_due { 16 } else { 12 }
      expect bytes_in_use() - before <= bytes_per_word * child.heap_words() + 4000
      expect heaps.own_overhead_of(child) <= child.heap_words() / 4 + 200
      expect child.numbers(child.held(answer)).size == numbers
    }
  })
}

test "nor does it remember where each of the ancestors' blocks that it has read is" {
  tasks.isolated(limits: counted, () => {
    with Heaps = heaps.new() {
      var top = Task.new()
      var makers = top.fork(1000)
      objects = List.filled_by(1000, maker => makers[maker].allocate(numbers: 1))
      top.join(edit makers)
      var children = top.fork(1)
      before = bytes_in_use()
      for _ in 0..2 {
        for object in objects { expect children[0].number(object, 0) == 0 }
        children[0].collect()
        expect bytes_in_use() - before <= 4000
      }
    }
  })
}

test "a collection frees the blocks that were made for lifts which had nothing to move" {
  tasks.isolated(limits: counted, () => {
    with Heaps = heaps.new() {
      var top = Task.new()
      book = top.allocate(links: 1)
      _ = top.fork_join(1, (_, edit desk) => {
        before = bytes_in_use()
        _ = desk.fork_join(2000, (_, edit team) => {
          note = team.allocate(links: 1)
          _ = team.fork_join(1, (_, edit leaf) => {
            trade = leaf.allocate(links: 1)
            leaf.set_link(book, 0, trade)
            leaf.set_link(note, 0, trade)
          })
        })

        desk.collect()
        expect bytes_in_use() - before < 100_000
      })
    }
  })
}

// The last thing that a child does.
type Ending = nothing | collect | collect_if_due | store_in_parent

// Getting or freeing memory takes longer the more there is of it, so a join mustn't do much of it.
test "a join gets and frees little memory, however the parent and the child grew" {
  (is_parents, growth, ending) = (each(false, true), each(Growth.all), each(Ending.all))
  tasks.isolated(limits: counted, () => {
    with Heaps = heaps.new() {
      var top = Task.new()
      if is_parents { _ = grow(edit top, growth) }
      book = top.allocate(links: 1)

      // In a unit of work, Stet copies a heap to freeze it, and doesn't count the copy. This first
      // fork trims its lists, so that the join below gets back just the bytes that went.
      join_blocks(edit top, 0)
      unfrozen = bytes_in_use()
      var children = top.fork(1)
      frozen = unfrozen - bytes_in_use()

      edit child = children[0]
      if is_parents { _ = child.allocate() } else { _ = grow(edit child, growth) }
      match ending {
        :nothing => {}
        :collect => child.collect()
        :collect_if_due => child.collect_if_due(child.heap_words())
        :store_in_parent => child.set_link(book, 0, child.allocate())
      }

      before = bytes_in_use() + frozen
      top.join(edit children)
      expect (bytes_in_use() - before).abs() <= scratch_bytes
      expect top.depth_of(book) == 0
    }
  })
}

test "nights that lift from frozen heaps leave nothing behind" {
  tasks.isolated(limits: counted, () => {
    with Heaps = heaps.new() {
      before = bytes_in_use()
      for _ in 0..2000 {
        var night = Task.new()
        book = night.allocate(links: 1)
        run_children(edit night, :on_threads, 1, (_, edit desk) => {
          curve = desk.allocate()
          run_children(edit desk, :on_threads, 1, (_, edit leaf) => leaf.set_link(book, 0, curve))
        })
      }

      expect bytes_in_use() - before <= 20_000
    }
  })
}

// One half stores a million numbers, and then the other may fail.
fn run_night(is_failing: Bool) {
  var night = Task.new()
  book = night.allocate(links: 1)
  run_children(edit night, :on_threads, 2, (half, edit task) => {
    if half == 0 {
      task.set_link(book, 0, task.allocate(numbers: 1_000_000))
    } else if is_failing {
      expect task.link(book, 0) is not none
      fail Problem.bad_trade
    }
  })
}

test "nights that are dropped leave nothing behind, even if a half fails" {
  is_failing = each(false, true)
  tasks.isolated(limits: counted, () => {
    with Heaps = heaps.new() {
      before = bytes_in_use()
      for _ in 0..100 {
        expect (run_night(is_failing) fails :bad_trade) == is_failing
        expect bytes_in_use() - before <= scratch_bytes
      }
    }
  })
}

// In a unit of work, a loan may copy the task's heap, which would trim it.
type WayWithoutLoan = Way where it is :by_fork_join | :by_fork

// A job of many rounds, in which each task that joins then calls `collect_if_due`.
type Rounds {
  min_words: Int where 0 <= it <= 4000,

  // Each round has one worker. For each task above it, this says how that runs its child.
  path: List<WayWithoutLoan> where it.size <= 3,
  garbage: Int where 0 <= it <= 12_000,
  kept: Int where 0 <= it <= 3000,
  roots: Int where 0 <= it <= 6000,
  ending: Ending where it is not :store_in_parent,

  // Whether the rounds are the levels of a lopsided tree, and not one task's.
  is_nested: Bool,
}

fn Rounds.work(self, edit task: Task, path: [WayWithoutLoan]) fails heaps.Refusal {
  if path.first() is some(way) {
    run_in_turn(edit task, way, 1, (_, edit child) => @work(edit child, path[1..]))
    return task.collect_if_due(@min_words)
  }

  garbage = task.allocate(numbers: @garbage)
  for root in take List.filled_by(@roots, _ => task.hold(garbage)) { task.release(root) }
  if @kept > 0 { _ = task.hold(task.allocate(numbers: @kept - 1)) }
  if @ending is :collect { task.collect() }
  if @ending is :collect_if_due { task.collect_if_due(task.heap_words()) }
}

// Returns the bytes in use after each round.
fn Rounds.run(self, edit task: Task, count: Size) -> List<Int> fails heaps.Refusal {
  if count == 0 { return [] }
  var bytes = if @is_nested { [] } else { @run(edit task, count - 1) }, children = task.fork(2)
  if @is_nested { bytes = @run(edit children[0], count - 1) }
  @work(edit children[1], @path)
  task.join(edit children)
  task.collect_if_due(@min_words)
  bytes + [bytes_in_use()]
}

// The limit is a few rounds' worth, and what the tasks that wait take.
test "if each join is followed by `collect_if_due`, nothing piles up from round to round" (
  rounds: Rounds,
) {
  tasks.isolated(limits: counted, () => {
    with Heaps = heaps.new() {
      var night = Task.new()
      limit = bytes_in_use() + 8 * 6 * (rounds.min_words + rounds.kept) + scratch_bytes
      expect rounds.run(edit night, 60).all(bytes => bytes <= limit)
    }
  })
}
