// The helpers that the .tests files and large.stet share. Like a user's program, these see only
// the package's public calls.
import cores
import heaps { Ref, Refusal, Task }

// A failure of a caller's own.
pub type Problem = bad_trade

// How a task runs its children. `by_fork` calls `fork` and `join` itself. `by_tickets` and
// `on_threads` both use `fork_lend_join`, and the second is README's way.
pub type Way = by_fork_join | by_fork | by_tickets | on_threads

// The ways that run one child after another, on the caller's thread.
pub type WayInTurn = Way where it is not :on_threads

// Calls `work` with each child's number and the child, and joins them, even if it fails.
pub fn run_children<R: Owned + Copy, E: Copy>(
  edit parent: Task,
  way: Way,
  count: Size,
  work: concurrent fn(Int, edit Task) -> R fails Refusal | E,
) -> ignorable List<R> fails Refusal | E {
  if way is not :on_threads { return run_in_turn(edit parent, way, count, work) }
  parent.fork_lend_join(count, tickets => {
    cores.map(tickets, ticket => ticket.run(child => work(ticket.position, edit child)))
  })
}

// Does the same for work that changes what it has captured, and so can't go to other threads.
pub fn run_in_turn<R: Owned, E>(
  edit parent: Task,
  way: WayInTurn,
  count: Size,
  work: fn(Int, edit Task) -> R fails Refusal | E,
) -> ignorable List<R> fails Refusal | E {
  match way {
    :by_fork_join => parent.fork_join(count, work)
    :by_fork => {
      var children = parent.fork(count)
      results = List.filled_by(count, number => work(number, edit children[number])) catch problem {
        parent.join(edit children)
        fail problem
      }

      parent.join(edit children)
      results
    }
    :by_tickets => parent.fork_lend_join(count, tickets => {
      tickets.map(ticket => ticket.run(child => work(ticket.position, edit child)))
    })
    :on_threads => never
  }
}

// A path is a chain of tasks from the top down, so a task's position is its depth. Each has forked
// the next as its only child. This forks until the last one is that deep.
pub fn fork_down_to(edit path: List<Task>, depth: Int) {
  while path.size <= depth { path.append(path[path.size - 1].fork(1)) }
}

// Joins the last task of a path to its parent.
pub fn join_last(edit path: List<Task>) {
  var children = path.split_off(path.size - 1)
  path[path.size - 1].join(edit children)
}

// Joins a path's tasks until only the top is left.
pub fn join_up(edit path: List<Task>) {
  while path.size > 1 { join_last(edit path) }
}

// Does the same, but each collects first, which frees whatever should have been lifted and wasn't.
pub fn collect_and_join_up(edit path: List<Task>) {
  while path.size > 1 {
    path[path.size - 1].collect()
    join_last(edit path)
  }
}

// Forks a new path until it has `count` tasks, and returns a book of one link from each of them.
pub fn fork_down_with_books(edit path: List<Task>, count: Size) -> List<Ref> {
  List.filled_by(count, depth => {
    fork_down_to(edit path, depth)
    path[depth].allocate(links: 1)
  })
}

// Hands the task a block from each of some children.
pub fn join_blocks(edit task: Task, count: Size) {
  var children = task.fork(count)
  for edit child in children { _ = child.allocate() }
  task.join(edit children)
}

// Makes an object that has just these numbers.
pub fn with_numbers(edit task: Task, numbers: [Int]) -> Ref {
  object = task.allocate(numbers: numbers.size)
  for index, number in numbers { task.set_number(object, index, number) }
  object
}

// Reads a link that has to be set.
pub fn follow(edit task: Task, object: Ref, index: Int) -> Ref {
  task.link(object, index) else panic("the link is set")
}
