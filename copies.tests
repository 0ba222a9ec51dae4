import cores
import ./shared_heaps { lock_of_top_link }
import ./test/helpers { collect_and_join_up, fork_down_to, with_numbers }

with Heaps = new()

test "a child copies from the top's curve and back to it, and a sibling sees that at once" {
  var top = Task.new()
  curve = with_numbers(edit top, [10, 20, 30, 40, 50])
  var children = top.fork(2)
  expect children[1].number(curve, 3) == 40

  edit child = children[0]
  own = child.allocate(numbers: 6)
  child.copy_numbers(curve, 1, own, 2, 3)
  expect child.numbers(own) == [0, 0, 20, 30, 40, 0]
  child.set_number(own, 2, 99)
  expect child.numbers(curve) == [10, 20, 30, 40, 50]
  child.copy_numbers(own, 2, curve, 3, 2)
  expect children[1].number(curve, 3) == 99 and children[1].numbers(curve) == [10, 20, 30, 99, 30]

  top.join(edit children)
  expect top.numbers(curve) == [10, 20, 30, 99, 30]
}

test "numbers that overlap are copied as if they were all read first" {
  var top = Task.new()
  object = with_numbers(edit top, [1, 2, 3, 4, 5])
  top.run_by(each(here_or_below), task => {
    task.copy_numbers(object, 0, object, 1, 4)
    expect task.numbers(object) == [1, 1, 2, 3, 4]
    task.copy_numbers(object, 2, object, 0, 3)
    expect task.numbers(object) == [2, 3, 4, 3, 4]
  })

  expect top.numbers(object) == [2, 3, 4, 3, 4]
}

test "so are runs of several pieces, on several pages" {
  var top = Task.new(), expected = List.filled_by(4000, index => -index)
  object = with_numbers(edit top, expected)
  (from, to) = each((5, 6), (6, 5), (0, 1024), (1025, 0), (7, 7))
  count = each(1024, 1025, 2975)
  expected.copy_items(from, to, count)
  top.run_by(each(here_or_below), task => {
    task.copy_numbers(object, from, object, to, count)
    expect task.numbers(object) == expected
  })

  expect top.numbers(object) == expected
}

test "a run that isn't inside its object is refused, and changes nothing" {
  var top = Task.new()
  (source, destination) =
    (with_numbers(edit top, [1, 2, 3, 4, 5]), top.allocate(links: 2, numbers: 3))
  top.run_by(each(here_or_below), task => {
    task.copy_numbers(source, 5, destination, 3, 0)
    for (count, from, to) in [
      (4, 0, 0),
      (2, 4, 0),
      (0, 6, 0),
      (0, 0, 4),
      (-1, 0, 0),
      (1, -1, 0),
      (1, 0, -1),
      (9_223_372_036_854_775_807, 1, 1),
      (1, Int.max_value(), Int.min_value()),
    ] {
      expect task.copy_numbers(source, from, destination, to, count) fails :no_such_field
    }

    expect task.copy_links(source, 0, destination, 0, 1) fails :no_such_field
    expect task.copy_links(destination, 0, destination, 1, 2) fails :no_such_field
    task.copy_links(source, 0, destination, 2, 0)
    expect not Heaps.has_any_mark(marks_lock, task.ancestry.parent?.id else task.id.heap)
  })

  expect top.numbers(destination) == [0, 0, 0]
  expect top.link(destination, 0) is none and top.link(destination, 1) is none
}

test "a copy refuses a task that has forked first, then a Ref that has ended, whatever its count" {
  var top = Task.new()
  ended = top.labeled(1)
  top.collect()
  good = top.labeled(2)
  (source, destination) = each((ended, good), (good, ended))
  count = each(1, 0, -1, 3)
  top.run_by(each(here_or_below), task => {
    expect task.copy_numbers(source, 0, destination, 0, count) fails :out_of_reach
    expect task.copy_links(source, 0, destination, 0, count) fails :out_of_reach

    var children = task.fork(1)
    expect task.copy_numbers(source, 0, destination, 0, count) fails :not_a_leaf
    expect task.copy_links(source, 0, destination, 0, count) fails :not_a_leaf
    expect task.copy_numbers(good, 0, good, 0, count) fails :not_a_leaf
    expect task.copy_links(good, 0, good, 0, count) fails :not_a_leaf
    task.join(edit children)
  })
}

fn Task.table_of(edit self, targets: [Ref?]) -> Ref {
  table = @allocate(links: targets.size)
  for index, target in targets { @set_link(table, index, target) }
  table
}

fn Task.expect_links(edit self, table: Ref, targets: [Ref?], first: Int = 0) {
  for later, target in targets {
    link = @link(table, first + later)
    expect (link is none) == (target is none)
    if link is some(found) and target is some(wanted) { expect @is_same(found, wanted) }
  }
}

test "links that overlap are copied as if they were all read first" {
  var top = Task.new()
  objects = List.filled_by(5, label => some(top.labeled(label)))
  table = top.table_of(objects)
  top.run_by(each(here_or_below), task => {
    task.copy_links(table, 0, table, 1, 4)
    task.expect_links(table, [0, 0, 1, 2, 3].map(label => objects[label]))
    task.copy_links(table, 2, table, 0, 3)
    task.expect_links(table, [1, 2, 3, 2, 3].map(label => objects[label]))
  })

  top.expect_links(table, [1, 2, 3, 2, 3].map(label => objects[label]))
}

test "a child that copies the top's links copies no object, and keeps them through a collection" {
  var top = Task.new()
  (a, b) = (top.labeled(1), top.labeled(2))
  table = top.table_of([a, none, b, a])
  top.run_by(each(:by_fork_join, :by_tickets), child => {
    c = child.allocate()
    own = child.table_of([c, c, c, c])
    child.copy_links(table, 1, own, 0, 3)
    child.expect_links(own, [none, b, a, c])
    expect child.heap_words() == 6

    (own_root, c_root) = (child.hold(own), child.hold(c))
    child.collect()
    child.expect_links(child.held(own_root), [none, b, a, child.held(c_root)])
    expect child.heap_words() == 6
  })
}

test "links that are copied to an ancestor lift just what they reach, and only that far" {
  var top = Task.new()
  (ledger, curve) = (top.allocate(links: 3000), top.labeled(0))
  first = each(0, 1500)
  top.run_by(each(:by_fork_join, :by_tickets), desk => {
    (book, hedge) = (desk.allocate(links: 3), desk.labeled(1))
    desk.run_by(each(:by_fork_join, :by_tickets), leaf => {
      (inner, left_out) = (leaf.labeled(2, hedge), leaf.labeled(3))
      trade = leaf.labeled(4, inner)
      own = leaf.table_of([left_out, trade, curve, trade])
      objects = [curve, hedge, inner, trade, left_out, own]
      expect leaf.copy_links(own, 0, book, 0, 4) fails :no_such_field
      expect objects.map(object => leaf.depth_of(object)) == [0, 1, 2, 2, 2, 2]

      leaf.copy_links(own, 1, book, 0, 3)
      expect objects.map(object => leaf.depth_of(object)) == [0, 1, 1, 1, 2, 2]
      leaf.copy_links(book, 0, ledger, first, 3)
      expect objects.map(object => leaf.depth_of(object)) == [0, 0, 0, 0, 2, 2]
      expect leaf.depth_of(book) == 1
      leaf.expect_links(ledger, [trade, curve, trade, none], first)
    })

    desk.collect()
  })

  expect top.label(top.walk(ledger, [first + 2, 0, 0])) == 1
  expect top.heap_words() == 3001 + 4 * 4
}

// The leaf has stored no link of its own, so only the copy can tell it that it points to the desk.
test "a link that's copied from a desk's table is followed by a later lift to the top" {
  var top = Task.new()
  ledger = top.allocate(links: 3000)
  curve = top.labeled(0)
  index = each(0, 1500)
  top.run_by(:by_tickets, desk => {
    hedge = desk.labeled(1)
    book = desk.table_of([none, curve, hedge])
    desk.run_by(:by_tickets, leaf => {
      own = leaf.allocate(links: 3)
      leaf.copy_links(book, 0, own, 0, 2)
      expect leaf.ancestry.deepest_from_heap == 0
      leaf.copy_links(book, 0, own, 0, 3)
      leaf.set_link(ledger, index, own)
      expect leaf.depth_of(hedge) == 0
    })

    desk.collect()
  })

  expect top.label(top.walk(ledger, [index, 2])) == 1
}

test "a leaf that has joined lifts what its child linked to, and nothing else of its parent's" {
  var path: List<Task> = [Task.new()]
  table = path[0].allocate(links: 3000)
  fork_down_to(edit path, 19)
  (curve, other) = (with_numbers(edit path[19], [42]), path[19].allocate())
  path[19].run_by(:by_tickets, leaf => {
    own = leaf.table_of(List.filled_by(3000, index => some(with_numbers(edit leaf, [index]))))
    made = leaf.fork_lend_join(1, tickets => tickets[0].run(child => child.labeled(1, curve)))
    leaf.set_link(own, 2999, made)
    leaf.copy_links(own, 0, table, 0, 3000)
    expect leaf.depth_of(curve) == 0 and leaf.depth_of(other) == 19
  })

  collect_and_join_up(edit path)
  expect path[0].label(path[0].walk(table, [2999, 0])) == 42
  for index in 0..2999 { expect path[0].label(path[0].walk(table, [index])) == index }
}

// Each object has two links, to any of the objects, to its desk's hedge or to nothing.
test "a copy lifts a desk's object just when a target reaches it, whatever the targets share" (
  links: List<(u8, u8)>,
  picks: List<u8>,
  is_in_stripe: Bool,
) {
  var top = Task.new()
  (table, first) = (top.allocate(links: 3000), if is_in_stripe { 1100 } else { 0 })
  count = min(picks.size, 900)
  top.run_by(:by_tickets, desk => {
    hedge = desk.labeled(-1)
    desk.run_by(:by_tickets, leaf => {
      objects = List.filled_by(links.size, label => some(leaf.labeled(label))) + [hedge, none, none]
      for label, (a, b) in links {
        object = objects[label] else panic("it was just made")
        for index, to in [a, b] {
          leaf.set_link(object, index, objects[Int(to) % objects.size])
        }
      }

      own = leaf.table_of(picks.map(pick => objects[Int(pick) % objects.size]))
      leaf.copy_links(own, 0, table, first, count)
      var reached = Set<Int>(), waiting = List.filled_by(count, at => leaf.link(table, first + at))
      while waiting.pop() is some(link) {
        object = link else continue
        expect depth_pointed_to(edit leaf, object) == 0
        if reached.has(leaf.label(object)) { continue }
        reached.add(leaf.label(object))
        waiting.append([leaf.link(object, 0), leaf.link(object, 1)])
      }

      for object in objects.filter_map(object => object) {
        expect (leaf.depth_of(object) == 0) == reached.has(leaf.label(object))
      }
    })
  })
}

test "a link that's copied from a table which a sibling has changed, or lifted, is followed too" {
  var top = Task.new()
  book = top.allocate(links: 1)
  is_shelved = each(false, true)
  top.run_by(:by_tickets, desk => {
    shelf = desk.allocate(links: 1)
    desk.run_by(:by_tickets, team => {
      x = with_numbers(edit team, [42])
      table = team.table_of([x, none])
      var leaves = team.fork(2)
      if is_shelved {
        leaves[0].set_link(shelf, 0, table)
      } else {
        leaves[0].set_link(table, 1, none)
      }

      own = leaves[1].allocate(links: 1)
      leaves[1].copy_links(table, 0, own, 0, 1)
      leaves[1].set_link(book, 0, own)
      expect leaves[1].depth_of(x) == 0 and leaves[1].depth_of(table) == 2 - Int(is_shelved)
      for edit leaf in leaves { leaf.collect() }
      team.join(edit leaves)
      team.collect()
    })

    desk.collect()
  })

  expect top.label(top.walk(book, [0, 0])) == 42
}

test "a task that has just read a desk's object sees it change, once a sibling's copy has lifted it" {
  var top = Task.new()
  ledger = top.allocate(links: 3000)
  index = each(0, 1500)
  var desks = top.fork(1)
  hedge = desks[0].labeled(1)
  book = desks[0].table_of([hedge])
  var leaves = desks[0].fork(2)
  expect leaves[0].label(hedge) == 1

  leaves[1].copy_links(book, 0, ledger, index, 1)
  leaves[1].set_number(leaves[1].walk(ledger, [index]), 0, 2)
  expect leaves[0].label(hedge) == 2
}

test "a copy goes on from a source that its own first piece has lifted" {
  var top = Task.new()
  ledger = top.allocate(links: 3000)
  top.run_by(each(:by_fork_join, :by_tickets), child => {
    own = child.allocate(links: 3000)
    targets =
      List.filled_by(3000, index => some(if index == 5 { own } else { child.labeled(index) }))
    for index, target in targets { child.set_link(own, index, target) }
    child.copy_links(own, 0, ledger, 0, 3000)
    child.expect_links(ledger, targets)
    child.collect()
  })

  expect top.heap_words() == 2 * 3001 + 2999 * 4 and top.label(top.walk(ledger, [2999])) == 2999
}

test "a run that crosses a table's stripes is copied whole, over and from links that are diverted" {
  var top = Task.new()
  _ = top.allocate(numbers: each(0, 1021, 1022))
  table = top.allocate(links: 5000, numbers: 1)
  var expected = List<Ref?>.filled(5000, none), desks = top.fork(1)
  (hedge, other_hedge) = (desks[0].labeled(-1), desks[0].labeled(-2))
  var leaves = desks[0].fork(3)

  // A leaf that points to its desk's heap diverts each link that it stores.
  for index in 3..5000 by 700 {
    expected[index] = leaves[0].labeled(index, hedge)
    leaves[0].set_link(table, index, expected[index])
  }

  edit leaf = leaves[1]
  rest = each(none, some(other_hedge))
  targets =
    List.filled_by(2500, at => if at % 3 == 0 { none } else { some(leaf.labeled(at, rest)) })
  leaf.copy_links(leaf.table_of(targets), 0, table, 1000, 2500)
  expected[1000..3500].copy_from(targets)
  leaves[2].copy_links(table, 2, table, 1500, 3500)
  expected.copy_items(2, 1500, 3500)

  desks[0].join(edit leaves)
  desks[0].expect_links(table, expected)
  for index in 0..5000 {
    target = desks[0].link(table, index) else continue
    expect depth_pointed_to(edit desks[0], target) == 0
  }

  expect desks[0].depth_of(other_hedge) == Int(rest is none)
  top.join(edit desks)
  top.expect_links(table, expected)
  expect top.number(table, 0) == 0
}

test "a run of lifts goes to a new block if the last one is short of addresses" {
  var top = Task.new()
  table = top.allocate(links: 5000)
  table_lock = lock_of_top_link(try top.heap.find(table.address), make_header(5000, 0), 2500)
  first = each(0, 2500)
  var leaves = top.fork(1)
  for lock in [main_lock, table_lock] {
    range = Heaps.new_table_range(main_lock, top.id.heap, lock, 0)
    Heaps.add_table_block(lock, top.id.heap, Range { ..range, start: range.end - 11 })
  }

  // There's room for two of these.
  own = leaves[0].table_of(List.filled_by(3, label => some(leaves[0].labeled(label))))
  leaves[0].copy_links(own, 0, table, first, 3)
  leaves[0].collect()
  top.join(edit leaves)
  for label in reverse 0..3 { expect top.label(top.walk(table, [first + label])) == label }
}

// Long enough for three pieces, and for a page in a table's stripe.
const racing_fields = 2100
const watched = [0, 1023, 1024, 1500, 2099]

test "each number is one that its source had during the copy, though siblings store and lift" {
  simulate(only: [], () => {
    var top = Task.new()
    ledger = top.allocate(links: 2)
    var desks = top.fork(1)
    objects = List.filled_by(2, _ => desks[0].allocate(numbers: racing_fields))
    (source, destination) = (objects[0], objects[1])
    _ = desks[0].fork_lend_join(3, tickets => cores.map(tickets, ticket => ticket.run(leaf => {
      for round in 0..2 {
        match ticket.position {
          0 => {
            for index in watched { leaf.add_to_number(source, index, 1) }
          }
          1 => leaf.set_link(ledger, round, objects[round])
          else => {
            before = leaf.numbers(source)
            leaf.copy_numbers(source, 0, destination, 0, racing_fields)
            (copied, after) = (leaf.numbers(destination), leaf.numbers(source))
            for index, number in copied { expect before[index] <= number <= after[index] }
          }
        }
      }
    })))

    top.join(edit desks)
    expect top.numbers(source).sum() == 2 * watched.size
  })
}

// Each piece has the same target, so a later one follows what an earlier one's lift left behind.
test "all of a copy's targets rise with a destination that a sibling lifts halfway through" {
  simulate(only: [], () => {
    var top = Task.new()
    ledger = top.allocate(links: 1)
    var desks = top.fork(1)
    book = desks[0].allocate(links: racing_fields)
    _ = desks[0].fork_lend_join(2, tickets => cores.map(tickets, ticket => ticket.run(leaf => {
      if ticket.position == 0 { return leaf.set_link(ledger, 0, book) }
      (own, trade) = (leaf.allocate(links: racing_fields), leaf.labeled(7))
      for index in watched { leaf.set_link(own, index, trade) }
      leaf.copy_links(own, 0, book, 0, racing_fields)
      leaf.collect()
    })))

    for index in watched {
      expect depth_pointed_to(edit desks[0], desks[0].walk(book, [index])) == 0
    }

    desks[0].collect()
    top.join(edit desks)
    expect watched.all(index => top.label(top.walk(ledger, [0, index])) == 7)
    expect top.heap_words() == 2 + (1 + racing_fields) + 4
  })
}

test "siblings that race to copy to and from a large table only ever find a link's own values" {
  simulate(only: [], () => {
    var top = Task.new()
    table = top.allocate(links: racing_fields)
    for index in watched { top.set_link(table, index, top.labeled(index)) }
    var desks = top.fork(1)
    hedge = desks[0].labeled(-1)
    _ = desks[0].fork_lend_join(3, tickets => cores.map(tickets, ticket => ticket.run(leaf => {
      // The first leaf's links are diverted, and the second's only where the first got there first.
      own = leaf.allocate(links: racing_fields)
      if ticket.position < 2 {
        rest = if ticket.position == 0 { some(hedge) } else { none }
        for index in watched { leaf.set_link(own, index, leaf.labeled(index, rest)) }
        leaf.copy_links(own, 0, table, 0, racing_fields)
      }

      leaf.copy_links(table, 0, own, 0, racing_fields)
      expect watched.all(index => leaf.label(leaf.walk(own, [index])) == index)
      expect leaf.link(own, 1501) is none
    })))

    last = watched.map(index => desks[0].walk(table, [index]))
    desks[0].collect()
    top.join(edit desks)
    for at, index in watched { expect top.is_same(top.walk(table, [index]), last[at]) }
  })
}

test "a copy is one step if its caller holds all of the heaps" {
  simulate(only: [], () => {
    var top = Task.new()
    book = top.allocate(links: racing_fields, numbers: racing_fields)
    _ = top.fork_lend_join(2, tickets => cores.map(tickets, ticket => ticket.run(desk => {
      own = desk.allocate(links: racing_fields, numbers: racing_fields)
      trade = desk.labeled(ticket.position)
      for index in watched {
        desk.set_link(own, index, trade)
        desk.set_number(own, index, ticket.position)
      }

      atomic Heaps {
        desk.copy_links(own, 0, book, 0, racing_fields)
        desk.copy_numbers(own, 0, book, 0, racing_fields)
      }
    })))

    last = top.number(book, 0)
    for index in watched {
      expect top.number(book, index) == last and top.label(top.walk(book, [index])) == last
    }
  })
}
