import cores
import random
import ./test/helpers { with_numbers }

with Heaps = new()

test "lent tasks come back in order, with what they made, even after a failure" {
  var top = Task.new()
  var children = top.fork(3)
  ids = children.map(child => child.id)
  made = lend(edit children, tickets => {
    cores.map(tickets, ticket => ticket.run(child => child.labeled(ticket.position)))
  })

  expect lend(edit children, tickets => {
    cores.map(tickets, ticket => ticket.run(child => child.label(made[0])))
  }) fails :out_of_reach

  expect children.map(child => child.id) == ids
  top.join(edit children)
  expect made.map(object => top.label(object)) == [0, 1, 2]
}

test "one loan runs the leaves of two desks, and each stays its own desk's" {
  var top = Task.new(), leaves = List<Task>()
  var desks = top.fork(2)
  books = List.filled_by(2, number => desks[number].allocate(links: 1))
  for edit desk in desks { leaves.append(desk.fork(1)) }
  _ = lend(edit leaves, tickets => cores.map(tickets, ticket => ticket.run(leaf => {
    own = ticket.position
    result = with_numbers(edit leaf, [10 + own])
    leaf.set_link(books[own], 0, result)
    expect leaf.link(books[1 - own], 0) fails :out_of_reach
    expect leaf.set_link(books[1 - own], 0, result) fails :out_of_reach
  })))

  var second = leaves.split_off(1)
  expect desks[0].join(edit second) fails :wrong_children
  desks[0].join(edit leaves)
  desks[1].join(edit second)
  for number, edit desk in desks {
    result = desk.walk(books[number], [0])
    expect desk.number(result, 0) == 10 + number and desk.depth_of(result) == 1
  }
}

test "a ticket is refused while its task runs, and once it has been taken back" {
  var top = Task.new()
  var children = top.fork(1)
  kept = lend(edit children, tickets => {
    expect tickets[0].run(_ => tickets[0].run(_ => {})) fails :not_available
    tickets[0]
  })

  expect kept.run(_ => {}) fails :not_available
}

test "a ticket that has been taken back is refused when its task is lent again" {
  var tasks: List<Task> = [Task.new()]
  kept = lend(edit tasks, tickets => tickets[0])
  lend(edit tasks, _ => {
    expect kept.run(_ => {}) fails :not_available
  })
}

test "a task that was swapped out of its loan can be lent before that loan ends" {
  var tasks: List<Task> = [Task.new()], spare: List<Task> = [Task.new()]
  (first, second) = (tasks[0].id, spare[0].id)
  lend(edit tasks, tickets => {
    tickets[0].run(task => swap(edit task, edit spare[0]))
    lend(edit spare, _ => {})
  })

  expect tasks[0].id == second and spare[0].id == first
}

// A ticket, and the task that it should find. That's none while it runs, and once its loan is over.
data Issued { ticket: Ticket, task: TaskId? }

// Starts and ends loans and runs, one inside another, with any of the tasks that it has in hand.
type Lender { rng: random.Rng, in_hand: List<Task> = [], issued: List<Issued> = [], steps: Int = 0 }

test "a ticket finds the task that its own loan has, and each loan gives that back" (seed: u32) {
  var lender = Lender { rng: random.new(seed) }
  while lender.steps < 40 { lender.take_steps() }
}

fn Lender.take_steps(edit self) fails refusal.Refusal {
  while @steps < 40 {
    @steps += 1
    match @rng.below(3) {
      0 => @lend_one()
      1 if not @issued.is_empty() => @run_one(@rng.below(@issued.size))
      else => return
    }
  }
}

fn Lender.pick_task(edit self) -> Task {
  if @in_hand.is_empty() { Task.new() } else { @in_hand.remove(@rng.below(@in_hand.size)) }
}

fn Lender.lend_one(edit self) fails refusal.Refusal {
  var tasks: List<Task> = [@pick_task()]
  (task, at) = (tasks[0].id, @issued.size)
  lend(edit tasks, tickets => {
    @issued.push(Issued { ticket: tickets[0], task })
    @take_steps()
  })

  expect tasks.size == 1 and tasks[0].id == @issued[at].task.take()
  @in_hand.append(tasks)
}

fn Lender.run_one(edit self, at: Int) fails refusal.Refusal {
  ticket = @issued[at].ticket
  id = @issued[at].task.take() else {
    expect ticket.run(_ => {}) fails :not_available
    return
  }

  ticket.run(task => {
    expect task.id == id
    @in_hand.push(replace(edit task, Task.new()))
    @take_steps()
    task = @pick_task()
    @issued[at].task = task.id
  })
}

test "siblings that race to lift one object, while they write to it and collect, agree on it" {
  simulate(only: [], () => {
    var top = Task.new()
    ledger = top.allocate(links: 3)
    var desks = top.fork(1)
    book = desks[0].allocate(links: 3, numbers: 3)
    var leaves = desks[0].fork(3)

    lend(edit leaves, tickets => {
      _ = cores.map(tickets, ticket => ticket.run(leaf => {
        own = ticket.position
        trade = leaf.hold(leaf.labeled(own, book))
        leaf.set_number(book, own, 1)
        leaf.set_link(book, own, leaf.held(trade))
        leaf.collect()
        leaf.set_link(ledger, own, book)
        leaf.set_number(book, own, leaf.number(book, own) + 1)
        expect leaf.is_same(leaf.walk(ledger, [own, own]), leaf.held(trade))
      }))
    })

    desks[0].join(edit leaves)
    for own in 0..3 {
      trade = desks[0].walk(ledger, [own, own])
      expect desks[0].number(book, own) == 2
      expect desks[0].label(trade) == own and desks[0].depth_of(trade) == 0
      expect desks[0].is_same(desks[0].walk(trade, [0]), book)
    }

    top.join(edit desks)
    _ = top.hold(ledger)
    top.collect()
    expect top.heap_words() == 4 + 7 + 3 * 4
  })
}

test "a caller's `atomic` block makes several calls one step" {
  simulate(only: [], () => {
    var top = Task.new()
    book = top.labeled(0)
    var leaves = top.fork(3)
    lend(edit leaves, tickets => {
      _ = cores.map(tickets, ticket => ticket.run(leaf => atomic Heaps {
        leaf.set_link(book, 0, leaf.labeled(leaf.numbers(book)[0], leaf.link(book, 0)))
        leaf.set_number(book, 0, leaf.label(book) + 1)
        leaf.collect()
      }))
    })

    top.join(edit leaves)
    expect [top.label(book), top.label(top.walk(book, [0])), top.label(top.walk(book, [0, 0, 0]))]
      == [3, 2, 0]
  })
}

test "siblings that race to store in one link of a large table leave one of their objects there" {
  simulate(only: [], () => {
    var top = Task.new()
    table = top.allocate(links: 3000)
    first = top.labeled(9)
    top.set_link(table, 1500, first)
    var desks = top.fork(1)
    book = desks[0].labeled(7)
    var leaves = desks[0].fork(3)
    lend(edit leaves, tickets => {
      _ = cores.map(tickets, ticket => ticket.run(leaf => {
        // Only the first leaf's store lifts the book, and that's one step with the store.
        own = ticket.position
        has_risen = leaf.depth_of(book) == 0
        seen = leaf.label(leaf.walk(table, [1500]))
        expect seen != 9 or not has_risen
        trade = leaf.labeled(own, if own == 0 { book } else { none })
        leaf.set_link(table, 1500, trade)
        leaf.set_link(table, 1501 + own, trade)
        expect leaf.label(leaf.walk(table, [1500])) < 3
      }))
    })

    last = leaves[0].label(leaves[0].walk(table, [1500]))
    desks[0].join(edit leaves)
    top.join(edit desks)
    expect top.is_same(top.walk(table, [1500]), top.walk(table, [1501 + last]))
    expect top.is_same(top.walk(table, [1501, 0]), book)
  })
}
