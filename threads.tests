import cores

with Heaps = new()

test "lent tasks come back in order, with what they made, even after a failure" {
  var top = Task.new()
  var children = top.fork(3)
  ids = children.map(child => child.id)
  made = lend(edit children, tickets => {
    cores.map(tickets, ticket => ticket.run(child => child.labeled(ticket.position)))
  })

  expect lend(edit children, tickets => {
    cores.map(tickets, ticket => ticket.run(child => child.label(made[0])))
  }) fails :out_of_reach

  expect children.map(child => child.id) == ids
  top.join(edit children)
  expect made.map(object => top.label(object)) == [0, 1, 2]
}

test "a ticket is refused while its task runs, and once it has been taken back" {
  var top = Task.new()
  var children = top.fork(1)
  kept = lend(edit children, tickets => {
    expect tickets[0].run(_ => tickets[0].run(_ => {})) fails :not_available
    tickets[0]
  })

  expect kept.run(_ => {}) fails :not_available
}

test "a ticket that has been taken back is refused when its task is lent again" {
  var tasks: List<Task> = [Task.new()]
  kept = lend(edit tasks, tickets => tickets[0])
  lend(edit tasks, _ => {
    expect kept.run(_ => {}) fails :not_available
  })
}

test "a task that was swapped out of its loan can be lent before that loan ends" {
  var tasks: List<Task> = [Task.new()], spare: List<Task> = [Task.new()]
  (first, second) = (tasks[0].id, spare[0].id)
  lend(edit tasks, tickets => {
    tickets[0].run(task => swap(edit task, edit spare[0]))
    lend(edit spare, _ => {})
  })

  expect tasks[0].id == second and spare[0].id == first
}

test "siblings that race to lift one object, while they write to it and collect, agree on it" {
  simulate(only: [], () => {
    var top = Task.new()
    ledger = top.allocate(links: 3)
    var desks = top.fork(1)
    book = desks[0].allocate(links: 3, numbers: 3)
    var leaves = desks[0].fork(3)

    lend(edit leaves, tickets => {
      _ = cores.map(tickets, ticket => ticket.run(leaf => {
        own = ticket.position
        trade = leaf.hold(leaf.labeled(own, book))
        leaf.set_number(book, own, 1)
        leaf.set_link(book, own, leaf.held(trade))
        leaf.collect()
        leaf.set_link(ledger, own, book)
        leaf.set_number(book, own, leaf.number(book, own) + 1)
        expect leaf.is_same(leaf.walk(ledger, [own, own]), leaf.held(trade))
      }))
    })

    desks[0].join(edit leaves)
    for own in 0..3 {
      trade = desks[0].walk(ledger, [own, own])
      expect desks[0].number(book, own) == 2
      expect desks[0].label(trade) == own and desks[0].depth_of(trade) == 0
      expect desks[0].is_same(desks[0].walk(trade, [0]), book)
    }

    top.join(edit desks)
    _ = top.hold(ledger)
    top.collect()
    expect top.heap_words() == 4 + 7 + 3 * 4
  })
}

test "a caller's `atomic` block makes several calls one step" {
  simulate(only: [], () => {
    var top = Task.new()
    book = top.labeled(0)
    var leaves = top.fork(3)
    lend(edit leaves, tickets => {
      _ = cores.map(tickets, ticket => ticket.run(leaf => atomic Heaps {
        leaf.set_link(book, 0, leaf.labeled(leaf.numbers(book)[0], leaf.link(book, 0)))
        leaf.set_number(book, 0, leaf.label(book) + 1)
        leaf.collect()
      }))
    })

    top.join(edit leaves)
    expect [top.label(book), top.label(top.walk(book, [0])), top.label(top.walk(book, [0, 0, 0]))]
      == [3, 2, 0]
  })
}

test "siblings that race to store in one link of a large table leave one of their objects there" {
  simulate(only: [], () => {
    var top = Task.new()
    table = top.allocate(links: 3000)
    first = top.labeled(9)
    top.set_link(table, 1500, first)
    var desks = top.fork(1)
    book = desks[0].labeled(7)
    var leaves = desks[0].fork(3)
    lend(edit leaves, tickets => {
      _ = cores.map(tickets, ticket => ticket.run(leaf => {
        // Only the first leaf's store lifts the book, and that's one step with the store.
        own = ticket.position
        has_risen = leaf.depth_of(book) == 0
        seen = leaf.label(leaf.walk(table, [1500]))
        expect seen != 9 or not has_risen
        trade = leaf.labeled(own, if own == 0 { book } else { none })
        leaf.set_link(table, 1500, trade)
        leaf.set_link(table, 1501 + own, trade)
        expect leaf.label(leaf.walk(table, [1500])) < 3
      }))
    })

    last = leaves[0].label(leaves[0].walk(table, [1500]))
    desks[0].join(edit leaves)
    top.join(edit desks)
    expect top.is_same(top.walk(table, [1500]), top.walk(table, [1501 + last]))
    expect top.is_same(top.walk(table, [1501, 0]), book)
  })
}
