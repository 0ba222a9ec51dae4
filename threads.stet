// Gets tasks to other threads and back. A package may not start threads, so the program does, and
// `cores.map` and its like only hand out values that can be copied, which a Task isn't.
part of heaps

// Stands for a task that has been lent, until that `lend` ends. `position` is where the task was in
// its list.
pub type Ticket { loan: Loan, pub readonly position: Size }

// Forks, calls `body` with a ticket for each child, and joins, even if `body` fails. This task then
// has all that the children made, stored or lifted before they stopped.
//
//     totals = night.fork_lend_join(4, tickets => cores.map(tickets, ticket => ticket.run(price)))
pub fn Task.fork_lend_join<R: Owned, E>(
  edit self,
  count: Size,
  body: fn([Ticket]) -> R fails Refusal | E,
) -> R fails Refusal | E uses Heaps {
  var children = @fork(count)
  result = lend(edit children, body) catch problem {
    // The join is refused if a child has left a fork open or was swapped for another task, and that
    // mustn't hide the failure.
    @join(edit children) catch _ {}
    fail problem
  }

  @join(edit children)
  result
}

// Calls `body` with a ticket for each of the tasks, which may be from different forks. They're back
// in the list when this ends, even if `body` fails, but joining them is left to the caller.
pub fn lend<R: Owned, E>(edit tasks: List<Task>, body: fn([Ticket]) -> R fails E) -> R fails E
    uses Heaps {
  var tickets = List<Ticket>()
  for position, task in take tasks.take() {
    tickets.push(Ticket { loan: Heaps.new_loan(main_lock, task), position })
  }

  result = body(tickets) catch problem {
    tasks = take_back(tickets)
    fail problem
  }

  tasks = take_back(tickets)
  result
}

// Calls `work` with the task, on this thread. It's refused while another call has the task.
pub fn Ticket.run<R: Owned, E>(self, work: fn(edit Task) -> R fails Refusal | E) -> R
    fails Refusal | E uses Heaps {
  var task = Heaps.take_lent(main_lock, @loan) else fail Refusal.not_available
  result = work(edit task) catch problem {
    Heaps.put_lent(main_lock, @loan, task)
    fail problem
  }

  Heaps.put_lent(main_lock, @loan, task)
  result
}

fn take_back(tickets: [Ticket]) -> List<Task> {
  tickets.map(
    ticket => Heaps.take_lent(main_lock, ticket.loan)
      else panic("a ticket's run has to end before `lend` does")
  )
}
