import ./shared_heaps { lock_of_top_link }
import ./test/helpers { fork_down_to, fork_down_with_books, join_up, with_numbers }

with Heaps = new()

test "a store in an ancestor lifts what it reaches, and only as far as that ancestor" {
  var top = Task.new()
  curve = top.labeled(0)
  var desks = top.fork(1)
  book = desks[0].labeled(1)
  var teams = desks[0].fork(1)
  hedge = teams[0].labeled(2, curve)
  bystander = teams[0].labeled(9)
  var leaves = teams[0].fork(1)
  edit leaf = leaves[0]
  trade = leaf.labeled(3, hedge)
  note = leaf.labeled(9, trade)

  leaf.set_link(book, 0, trade)
  expect [trade, hedge, curve, bystander, note].map(object => leaf.depth_of(object))
    == [1, 1, 0, 2, 3]
  expect leaf.label(leaf.walk(book, [0, 0, 0])) == 0

  leaf.set_link(curve, 0, hedge)
  expect [trade, hedge, book].map(object => leaf.depth_of(object)) == [1, 0, 1]
}

test "a lifted object keeps one identity, through more lifts, joins and collections" {
  var top = Task.new()
  ledger = top.labeled(0)
  var desks = top.fork(2)
  book = desks[0].labeled(1)
  var leaves = desks[0].fork(2)
  trade = leaves[0].labeled(2)
  leaves[0].set_link(trade, 0, trade)
  leaves[0].set_link(book, 0, trade)

  // A sibling lifts it again, and then an uncle writes to it.
  from_book = leaves[1].walk(book, [0])
  leaves[1].set_link(ledger, 0, from_book)
  desks[1].set_number(desks[1].walk(ledger, [0, 0]), 0, 20)
  expect leaves[0].label(trade) == 20 and leaves[1].label(from_book) == 20
  expect leaves[0].is_same(trade, from_book) and not leaves[0].is_same(trade, book)

  desks[0].join(edit leaves)
  top.join(edit desks)
  first = top.hold(trade)
  second = top.hold(top.walk(ledger, [0]))
  top.collect()
  expect top.is_same(top.held(first), top.held(second)) and top.heap_words() == 4
}

test "a store in an object that has been lifted lifts to where it is now" {
  var top = Task.new()
  ledger = top.labeled(0)
  var leaves = top.fork(1)
  edit leaf = leaves[0]
  trade = leaf.labeled(1)
  leaf.set_link(ledger, 0, trade)
  fee = leaf.labeled(2)
  leaf.set_link(trade, 0, fee)
  expect leaf.depth_of(fee) == 0

  // The ancestor's link is all that keeps them now.
  leaf.collect()
  expect leaf.heap_words() == 0 and leaf.label(leaf.walk(ledger, [0, 0])) == 2
}

test "a Ref from before a lift isn't stored in a heap above the one that it points to" {
  var top = Task.new()
  ledger = top.labeled(0)
  var desks = top.fork(1)
  book = desks[0].labeled(1)
  desks[0].set_link(ledger, 0, book)
  var leaves = desks[0].fork(1)
  leaves[0].set_link(ledger, 1, book)
  stored = leaves[0].walk(ledger, [1])
  expect depth_pointed_to(edit leaves[0], stored) == 0
}

test "a store that's refused lifts nothing" {
  var top = Task.new()
  ledger = top.labeled(0)
  var leaves = top.fork(2)
  trade = leaves[0].labeled(1)
  expect leaves[0].set_link(ledger, 2, trade) fails :no_such_field
  expect leaves[1].set_link(ledger, 0, trade) fails :out_of_reach
  expect leaves[1].is_same(trade, leaves[1].labeled(2)) fails :out_of_reach
  expect leaves[0].depth_of(trade) == 1 and leaves[0].link(ledger, 0) is none
}

test "a frozen object with no fields refuses stores without a mark, and can still be lifted" {
  var top = Task.new()
  ledger = top.labeled(0)
  var desks = top.fork(1)
  empty = desks[0].allocate()
  var leaves = desks[0].fork(1)
  edit leaf = leaves[0]
  leaf.expect_only_fields(empty, 0, 0)
  leaf.copy_links(ledger, 0, empty, 0, 0)
  expect not Heaps.has_any_mark(marks_lock, desks[0].id.heap) and leaf.depth_of(empty) == 1

  leaf.set_link(ledger, 0, empty)
  expect leaf.depth_of(empty) == 0 and leaf.is_same(empty, leaf.walk(ledger, [0]))
  leaf.expect_only_fields(empty, 0, 0)
  leaf.expect_only_fields(leaf.walk(ledger, [0]), 0, 0)
}

test "a store that's refused in a child of fork_join lifts nothing" {
  var top = Task.new()
  ledger = top.labeled(0)
  _ = top.fork_join(1, (_, edit child) => {
    trade = child.labeled(1)
    expect child.set_link(ledger, each(-1, 2), trade) fails :no_such_field
    expect child.depth_of(trade) == 1
    child.collect()
  })

  expect top.heap_words() == 4
}

test "a lift goes to a new block if the last one is short of addresses" {
  var top = Task.new()
  table = top.allocate(links: 5000)
  spot = try top.heap.find(table.address)
  var desks = top.fork(1)
  hedge = desks[0].labeled(7)
  var leaves = desks[0].fork(1)
  edit leaf = leaves[0]
  if each(false, true) {
    leaf.set_link(hedge, 0, leaf.labeled(8))
    leaf.collect()
  }

  // The first link is the main stripe's, and the others are in a table's.
  (first, rest) = each((0, none), (0, some(hedge)), (2500, none), (2500, some(hedge)))
  table_lock = lock_of_top_link(spot, make_header(5000, 0), 2500)
  room = each(7, 11)
  for lock in [main_lock, table_lock] {
    range = Heaps.new_table_range(main_lock, top.id.heap, lock, 0)
    Heaps.add_table_block(lock, top.id.heap, Range { ..range, start: range.end - room })
  }

  for label in 0..4 {
    leaf.set_link(table, first + label, leaf.labeled(label, rest))
    leaf.collect()
  }

  desks[0].join(edit leaves)
  top.join(edit desks)

  // The last is read first, since the rest of a block is found from an object that was just read.
  for label in reverse 0..4 { expect top.label(top.walk(table, [first + label])) == label }
  if rest is not none { expect top.label(top.walk(table, [first, 0])) == 7 }
}

test "a lift doesn't need the addresses of the ancestor's own block" {
  var top = Task.new()
  end = top.limit_addresses(9)
  ledger = top.labeled(0)
  var leaves = top.fork(1)
  leaves[0].set_link(ledger, 0, leaves[0].labeled(1, leaves[0].labeled(2)))
  top.join(edit leaves)
  expect top.walk(ledger, [0]).address >= end and top.label(top.walk(ledger, [0, 0])) == 2
}

test "what's written to a large object reaches siblings, lifts and the joins, on every page" {
  size = 3000
  var top = Task.new()
  ledger = top.labeled(0)
  var desks = top.fork(1)
  _ = desks[0].allocate(numbers: 1000)
  curve = desks[0].allocate(links: 1, numbers: size)
  var leaves = desks[0].fork(2), expected = List.filled(size, 0)
  for day in [0, 20, 21, 22, size - 1] {
    leaves[0].set_number(curve, day, day + 1)
    expected[day] = day + 1
  }

  if each(false, true) { leaves[0].set_link(ledger, 0, curve) }
  expect leaves[1].numbers(curve) == expected
  expect List.filled_by(size, day => leaves[1].number(curve, day)) == expected

  // The desk doesn't use its heap between the two joins.
  desks[0].join(edit leaves)
  top.join(edit desks)
  expect top.numbers(curve) == expected
}

test "a task that has just read an object sees what a sibling does to it next" {
  var top = Task.new()
  ledger = top.labeled(0)
  var desks = top.fork(1)
  book = desks[0].labeled(1)
  var leaves = desks[0].fork(2)
  expect leaves[0].label(book) == 1 and leaves[0].link(book, 0) is none

  if each(false, true) { leaves[1].set_link(ledger, 0, book) }
  leaves[1].set_number(book, 0, 2)
  leaves[1].set_link(book, 0, ledger)
  expect leaves[0].label(book) == 2 and leaves[0].link(book, 0) == ledger

  expect leaves[0].label(ledger) == 0
  _ = leaves[0].fork(1)
  expect leaves[0].label(ledger) fails :not_a_leaf
}

test "a task sees an object rise out of a higher heap than a sibling's last lift emptied" {
  var top = Task.new()
  ledger = top.labeled(0)
  var desks = top.fork(1)
  book = desks[0].labeled(1)
  var teams = desks[0].fork(1)
  hedge = teams[0].labeled(2)
  var leaves = teams[0].fork(2)
  leaves[0].set_link(book, 0, hedge)
  leaves[0].set_link(ledger, 0, book)
  leaves[0].set_number(leaves[0].walk(ledger, [0]), 0, 10)
  expect leaves[1].label(book) == 10
}

test "a task's old Ref follows an object that a sibling lifts twice, and changes each time" {
  var path: List<Task> = [Task.new()]
  books = fork_down_with_books(edit path, 20)
  fork_down_to(edit path, 20)
  curve = with_numbers(edit path[20], List.filled_by(365, day => day))
  var children = path[20].fork(2)
  for (depth, before, after) in [(10, 0, 7), (0, 7, 8)] {
    children[0].set_link(books[depth], 0, curve)
    expect children[1].number(curve, 0) == before
    children[0].set_number(curve, 0, after)
    expect children[1].number(curve, 0) == after and children[1].depth_of(curve) == depth
  }

  children[1].set_number(curve, 0, 9)
  path[20].join(edit children)
  join_up(edit path)
  expect path[0].number(path[0].walk(books[0], [0]), 0) == 9 and path[0].number(curve, 0) == 9
}

test "a table's links and the words on either side of them are all kept, wherever its pages end" {
  var top = Task.new()
  _ = top.allocate(numbers: each(1017..1022))
  before = top.labeled(0)
  links = each(2043..2050)
  table = top.allocate(links: links, numbers: 1)
  var leaves = top.fork(1)
  indexes = [0, 1, 1000, 1500, links - 2, links - 1]
  for index in indexes { leaves[0].set_link(table, index, leaves[0].labeled(index)) }
  leaves[0].set_number(before, 0, 1)
  leaves[0].set_number(table, 0, 2)
  top.join(edit leaves)
  expect top.label(before) == 1 and top.label(table) == 2
  expect indexes.map(index => top.label(top.walk(table, [index]))) == indexes
}
