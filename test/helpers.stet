// Ways to build trees of tasks, which the .tests files and large.stet share. Like a user's program,
// these see only the package's public calls.
import cores
import heaps { Refusal, Task }

// A failure of a caller's own.
pub type Problem = bad_trade

// How a task runs its children. `by_fork` calls `fork` and `join` itself. `by_tickets` and
// `on_threads` both use `fork_lend_join`, and the second is README's way.
pub type Way = by_fork_join | by_fork | by_tickets | on_threads

// The ways that run one child after another, on the caller's thread.
pub type WayInTurn = Way where it is not :on_threads

// Calls `work` with each child's number and the child, and joins them, even if it fails.
pub fn run_children<R: Owned + Copy, E: Copy>(
  edit parent: Task,
  way: Way,
  count: Size,
  work: concurrent fn(Int, edit Task) -> R fails Refusal | E,
) -> ignorable List<R> fails Refusal | E {
  if way is not :on_threads { return run_in_turn(edit parent, way, count, work) }
  parent.fork_lend_join(count, tickets => {
    cores.map(tickets, ticket => ticket.run(child => work(ticket.position, edit child)))
  })
}

// Does the same for work that changes what it has captured, and so can't go to other threads.
pub fn run_in_turn<R: Owned, E>(
  edit parent: Task,
  way: WayInTurn,
  count: Size,
  work: fn(Int, edit Task) -> R fails Refusal | E,
) -> ignorable List<R> fails Refusal | E {
  match way {
    :by_fork_join => parent.fork_join(count, work)
    :by_fork => {
      var children = parent.fork(count)
      results = List.filled_by(count, number => work(number, edit children[number])) catch problem {
        parent.join(edit children)
        fail problem
      }

      parent.join(edit children)
      results
    }
    :by_tickets => parent.fork_lend_join(count, tickets => {
      tickets.map(ticket => ticket.run(child => work(ticket.position, edit child)))
    })
    :on_threads => never
  }
}
