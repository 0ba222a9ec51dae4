import ./shared_heaps { Store, Target, lock_of_top_link }
import ./test/helpers { Problem, with_numbers }

with Heaps = new()

test "an add stops at either end of the numbers, and a replace stores only over what it expects" {
  var top = Task.new()
  total = with_numbers(edit top, [9_223_372_036_854_775_806])
  top.run_by(each(here_or_below), task => {
    expect task.add_to_number(total, 0, 1) == 9_223_372_036_854_775_806
    expect task.add_to_number(total, 0, 1) fails :overflow
    expect task.add_to_number(total, 0, Int.min_value()) == 9_223_372_036_854_775_807
    expect task.number(total, 0) == -1
    expect task.add_to_number(total, 0, Int.min_value()) fails :overflow
    expect task.replace_number(total, 0, 0, 5) == Replaced { is_stored: false, found: -1 }
    expect task.replace_number(total, 0, -1, 5) == Replaced { is_stored: true, found: -1 }
    expect task.replace_number(total, 0, 5, 5) == Replaced { is_stored: true, found: 5 }
    expect task.add_to_number(total, 1, Int.max_value()) fails :no_such_field
  })

  expect top.numbers(total) == [5]
}

test "a link is replaced by identity, and a replace that doesn't store lifts nothing" {
  var top = Task.new()
  book = top.allocate(links: 2)
  top.run_by(each(:by_fork_join, :by_tickets), child => {
    (a, b) = (with_numbers(edit child, [7]), with_numbers(edit child, [7]))
    child.set_link(book, 0, a)
    for expected in [some(b), none] {
      lost = child.replace_link(book, 0, expected, b)
      expect not lost.is_stored and lost.found is some(found) and child.is_same(found, a)
      expect child.depth_of(b) == 1
    }

    won = child.replace_link(book, 0, a, b)
    expect won.is_stored and child.depth_of(b) == 0
    expect child.replace_link(book, 0, b, none).is_stored and child.link(book, 0) is none

    c = child.allocate()
    child.collect()
    expect child.replace_link(book, 1, book, c) fails :out_of_reach
    expect child.replace_link(book, 1, c, none) fails :out_of_reach
    expect child.keep_lowest(book, 2, c) fails :out_of_reach

    // The collection has ended the Ref that was expected, but not the one that was given back.
    expect child.numbers(a) fails :out_of_reach
    expect won.found is some(replaced) and child.numbers(replaced) == [7]
  })
}

test "only an offer that's the lowest so far is stored and lifted, and that outlasts a failure" {
  var top = Task.new()
  book = top.allocate(links: 1, numbers: 1)
  expect top.run_by(each(:by_fork_join, :by_tickets), child => {
    ranks: List<List<Int>> = [[5, 2], [5, 3], [5, 2], [5, 1], [5], [-1, 9], [0], []]
    offers = ranks.map(numbers => with_numbers(edit child, numbers))
    expect offers.map(offer => child.keep_lowest(book, 0, offer))
      == [true, false, false, true, true, true, false, true]
    expect offers.map(offer => child.depth_of(offer)) == [0, 1, 1, 0, 0, 0, 1, 0]
    expect not child.keep_lowest(book, 0, offers[7])
    child.add_to_number(book, 0, 5)
    fail Problem.bad_trade
  }) fails :bad_trade

  expect top.number(book, 0) == 5 and top.numbers(top.walk(book, [0])).is_empty()

  var children = top.fork(1)
  expect top.add_to_number(book, 0, 1) fails :not_a_leaf
  expect top.replace_number(book, 0, 5, 6) fails :not_a_leaf
  expect top.replace_link(book, 0, none, none) fails :not_a_leaf
  expect top.keep_lowest(book, 0, book) fails :not_a_leaf
  top.join(edit children)
  expect top.add_to_number(book, 0, 1) == 5
}

test "objects rank by their first difference, however late it comes" {
  same = List.filled(each(0, 7, 8, 9, 63, 64, 65, 1500), 3)
  endings: List<List<Int>> = [[], [Int.min_value(), 9], [0], [0, 0], [Int.max_value()]]
  (kept, offered) = (each(0..endings.size), each(0..endings.size))
  var top = Task.new()
  book = top.allocate(links: 2)
  top.set_link(book, 0, with_numbers(edit top, same + endings[kept]))
  top.run_by(each(here_or_below), task => {
    // For a child of `fork`, one of these is frozen and the other is lifted.
    task.set_link(book, 1, with_numbers(edit task, same + endings[kept]))
    for index in 0..2 {
      expect task.keep_lowest(book, index, with_numbers(edit task, same + endings[offered]))
        == (offered < kept)
    }
  })
}

// It takes three siblings to get here, at steps that a random race seldom lines up.
test "a link that a sibling has diverted, and not yet stored, is still what it was" {
  var top = Task.new()
  table = top.allocate(links: 3000)
  lock = lock_of_top_link(try top.heap.find(table.address), make_header(3000, 0), 1500)
  var leaves = top.fork(2)
  first = leaves[0].labeled(1)
  leaves[0].set_link(table, 1500, first)
  store = Store {
    object: table.address,
    index: 1500,
    only_over: none,
    deepest_from_store: 1,
    marked_below: 0,
  }

  var targets = [Target { address: no_address, deepest_from_target: 1 }]
  frozen = (try top.pending).ancestor
  expect Heaps.set_table_links(lock, edit leaves[0].heap, frozen, store, edit targets) is :diverted

  // This leaf had read none, before the first store.
  edit late = leaves[1]
  second = late.labeled(2)
  expect not late.set_link_over(table, 1500, none, second) and late.depth_of(second) == 1
  expect late.replace_link(table, 1500, late.link(table, 1500), second).is_stored
  top.join(edit leaves)
  expect top.label(top.walk(table, [1500])) == 2
}
