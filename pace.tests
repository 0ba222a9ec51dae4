// Checks what README says that `collect_if_due` costs, in trees of any shape.
import random
import ./heaps { Heaps, Ref, Task }
import ./test/helpers { WayInTurn, run_in_turn }

with Heaps = heaps.new()

// Each task splits the tasks below it between two children, and calls `collect_if_due` after.
type Tree {
  min_words: Int where 0 <= it <= 3000,
  batch: Int where 0 <= it <= 300,

  // In each hundred tasks, how many split evenly, use `fork_join`, and drop a child's answer.
  even: Int where 0 <= it <= 100,
  by_fork_join: Int where 0 <= it <= 100,
  dropping: Int where 0 <= it <= 3,
  garbage: Int where 0 <= it <= 300,
}

// The words that a job has allocated, and that its collections have gone over.
type Tally { rng: random.Rng, allocated: Int = 0, passed: Int = 0 }

fn Tree.run(self, edit task: Task, below: Int, edit tally: Tally) -> Ref fails heaps.Refusal {
  var halves = List<Ref>()
  if below > 0 {
    first = if tally.rng.below(100) < @even { below / 2 } else { tally.rng.below(2) * (below - 1) }
    sizes = [first, below - 1 - first]
    way: WayInTurn = if tally.rng.below(100) < @by_fork_join { :by_fork_join } else { :by_fork }
    halves = run_in_turn(edit task, way, 2, (half, edit child) => {
      @run(edit child, sizes[half], edit tally)
    })
  }

  joined = task.heap_words()
  if @garbage > 0 { _ = task.allocate(numbers: @garbage) }
  node = task.allocate(links: 2, numbers: @batch)
  for index, half in halves {
    if tally.rng.below(100) >= @dropping { task.set_link(node, index, half) }
  }

  (root, words) = (task.hold(node), task.heap_words())
  task.collect_if_due(@min_words)
  tally.allocated += words - joined

  // A collection gives the node a new address.
  if task.held(root) != node { tally.passed += words }

  // This has the block make room ahead, which isn't memory that a collection has freed.
  _ = task.allocate()
  tally.allocated += 1
  task.held(root)
}

test "collections go over a word a few times, and once more each time that its heap doubles" (
  tree: Tree,
  seed: u32,
) {
  var top = Task.new(), tally = Tally { rng: random.new(seed) }
  _ = tree.run(edit top, 300, edit tally)

  // The smallest heap that can be collected has a node, and `min_words`.
  var doublings = 0
  while max(3 + tree.batch, tree.min_words) << doublings < tally.allocated { doublings += 1 }
  expect tally.passed <= (3 + doublings) * tally.allocated
}
