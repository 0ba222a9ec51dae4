import ./shared_heaps { lock_of_top_link }
import ./test/helpers {
  WayInTurn, follow, fork_down_to, fork_down_with_books, join_up, run_in_turn, with_numbers,
}

with Heaps = new()

// Leaves a new task only the last few addresses of its range, and returns the range's end.
fn Task.limit_addresses(edit self, count: Size) -> Address {
  end = @heap.open.addresses.range.end
  @heap = Heap.new(Range { start: end - count, end })
  end
}

// Has a leaf's next objects come from a range that has only a few addresses.
pub fn run_short_of_addresses(edit leaf: Task, count: Size) fails refusal.Refusal {
  require count > 0  // `Regions` never gives out an empty range.

  leaf.enter()
  end = Heaps.new_range(main_lock, 0).end
  leaf.heap.renew(Range { start: end - count, end })
}

// Makes an object with two links, whose one number tells it from the others.
fn Task.labeled(edit self, label: Int, first: Ref? = none, second: Ref? = none) -> Ref {
  object = @allocate(links: 2, numbers: 1)
  @set_number(object, 0, label)
  @set_link(object, 0, first)
  @set_link(object, 1, second)
  object
}

fn Task.label(edit self, object: Ref) -> Int { @number(object, 0) }

// Follows one link after another, all of which have to be set.
fn Task.walk(edit self, start: Ref, path: [Int]) -> Ref {
  var object = start
  for index in path { object = follow(edit self, object, index) }
  object
}

// Runs `work` in one child, or in this task itself if there's no way.
fn Task.run_by<E>(edit self, way: WayInTurn?, work: fn(edit Task) fails Refusal | E)
    fails Refusal | E {
  child_way = way else return work(edit self)
  run_in_turn(edit self, child_way, 1, (_, edit child) => work(edit child))
}

// An object is then the task's own, an ancestor's in the same heap, or a frozen ancestor's.
const here_or_below: List<WayInTurn?> = [none, :by_fork_join, :by_tickets]

// Makes one object in each leaf of a binary tree, and returns them.
fn Task.grow_tree(edit self, levels: Size) -> List<Ref> fails refusal.Refusal {
  if levels == 0 { return [@labeled(@depth)] }
  var children = @fork(2)
  objects = children[0].grow_tree(levels - 1) + children[1].grow_tree(levels - 1)
  @join(edit children)
  objects
}

// The depth of the heap that a link points into, if that's a leaf's or one of its ancestors'.
// It judges the address that's stored in a link, and not where forwarding would lead from there.
pub fn depth_pointed_to(edit leaf: Task, link: Ref) -> Size fails refusal.Refusal {
  spot = leaf.heap.find(link.address) else return leaf.ancestry.check_reach(link.address)
  leaf.depth - leaf.heap.levels.waiting.size + leaf.heap.level_of(spot)
}

pub fn unused_words_of(leaf: Task) -> Int { leaf.unused_words() }

pub fn check_blocks(edit leaf: Task) fails refusal.Refusal {
  leaf.enter()
  heap.check_blocks(leaf.heap)
}

pub fn check_collected(leaf: Task) { heap.check_collected(leaf.heap) }

test "a new object is empty, and keeps what's stored in it" {
  var task = Task.new()
  trade = task.allocate(links: 1, numbers: 2)
  expect task.link(trade, 0) is none and task.number(trade, 1) == 0

  task.set_number(trade, 0, Int.min_value())
  task.set_link(trade, 0, task.labeled(7))
  expect task.number(trade, 0) == Int.min_value() and task.number(trade, 1) == 0
  expect task.label(task.walk(trade, [0])) == 7
  expect task.numbers(trade) == [Int.min_value(), 0] and task.heap_words() == 8

  task.set_link(trade, 0, none)
  expect task.link(trade, 0) is none
}

// Tries the indexes just outside an object's fields, and far outside.
fn Task.expect_only_fields(edit self, object: Ref, links: Size, numbers: Size) {
  for index in [Int.min_value(), -1, numbers, Int.max_value()] {
    expect @number(object, index) fails :no_such_field
    expect @set_number(object, index, 5) fails :no_such_field
  }

  for index in [Int.min_value(), -1, links, Int.max_value()] {
    expect @link(object, index) fails :no_such_field
    expect @set_link(object, index, object) fails :no_such_field
  }

  expect @numbers(object) == List.filled(numbers, 0)
  for index in 0..links { expect @link(object, index) is none }
}

test "an index outside an object's fields is refused, wherever the object is" {
  var top = Task.new()
  ledger = top.labeled(0)
  (links, numbers) = (each(0..3), each(0..3))

  // Each of these finds the object by a path of its own.
  object = top.allocate(links, numbers)
  top.expect_only_fields(object, links, numbers)
  _ = top.labeled(1)
  top.expect_only_fields(object, links, numbers)
  _ = top.fork_join(1, (_, edit child) => child.expect_only_fields(object, links, numbers))

  var children = top.fork(1)
  children[0].expect_only_fields(object, links, numbers)
  lifted = children[0].allocate(links, numbers)
  children[0].set_link(ledger, 0, lifted)
  children[0].expect_only_fields(lifted, links, numbers)
  top.join(edit children)
  top.expect_only_fields(lifted, links, numbers)
}

test "another tree's objects are out of reach" {
  var ours = Task.new(), theirs = Task.new()
  mine = ours.labeled(1)
  foreign = theirs.labeled(2)
  expect ours.label(foreign) fails :out_of_reach
  expect ours.set_link(mine, 0, foreign) fails :out_of_reach
  expect ours.set_link(foreign, 0, mine) fails :out_of_reach
}

test "a task goes on allocating when its block runs out of addresses" {
  var task = Task.new()
  end = task.limit_addresses(5)
  first = task.labeled(1)
  second = task.labeled(2, first)
  expect second.address >= end
  expect task.label(task.walk(second, [0])) == 1
}

test "a task reads more of an ancestor's blocks than it keeps the homes of" {
  var top = Task.new()
  var makers = top.fork(5000)
  objects = List.filled_by(5000, label => makers[label].labeled(label))
  top.join(edit makers)
  var desks = top.fork(1)
  book = desks[0].labeled(-1)
  var readers = desks[0].fork(1)
  for label, object in objects {
    expect not readers[0].is_same(book, object)
    expect readers[0].label(object) == label and readers[0].label(book) == -1
  }
}

test "a sibling's objects are out of reach" {
  var parent = Task.new()
  var children = parent.fork(2)
  mine = children[0].labeled(1)
  theirs = children[1].labeled(2)
  expect children[0].label(theirs) fails :out_of_reach
  expect children[0].set_link(mine, 0, theirs) fails :out_of_reach
}

test "a task reads its ancestors' objects, and its siblings see the numbers that it stores there" {
  var top = Task.new()
  curve = top.labeled(1, top.labeled(2))
  var children = top.fork(2)
  var grandchildren = children[0].fork(1)
  edit leaf = grandchildren[0]
  expect leaf.label(leaf.walk(curve, [0])) == 2
  expect leaf.number(curve, 1) fails :no_such_field
  expect leaf.set_number(curve, 1, 0) fails :no_such_field

  leaf.set_number(curve, 0, 10)
  expect children[1].label(curve) == 10
}

test "an ancestor's object has only its own fields, whichever was read before it" {
  var top = Task.new()
  objects = [top.labeled(1), top.allocate(), top.allocate(numbers: 2), top.allocate(links: 1)]
  var children = top.fork(1)
  (before, object) = (objects[each(0..4)], each(0..4))
  _ = children[0].numbers(before)
  expect children[0].number(objects[object], [1, 0, 2, 0][object]) fails :no_such_field
  _ = children[0].numbers(before)
  expect children[0].link(objects[object], [2, 0, 0, 1][object]) fails :no_such_field
  expect children[0].link(objects[object], -1) fails :no_such_field
}

test "an uncle's objects are out of reach, even once he has forked" {
  var top = Task.new()
  var children = top.fork(2)
  uncles = children[1].labeled(1)
  _ = children[1].fork(1)
  var grandchildren = children[0].fork(1)
  edit leaf = grandchildren[0]
  expect leaf.label(uncles) fails :out_of_reach
  expect leaf.set_link(leaf.labeled(2), 0, uncles) fails :out_of_reach
}

test "a store in an ancestor lifts what it reaches, and only as far as that ancestor" {
  var top = Task.new()
  curve = top.labeled(0)
  var desks = top.fork(1)
  book = desks[0].labeled(1)
  var teams = desks[0].fork(1)
  hedge = teams[0].labeled(2, curve)
  bystander = teams[0].labeled(9)
  var leaves = teams[0].fork(1)
  edit leaf = leaves[0]
  trade = leaf.labeled(3, hedge)
  note = leaf.labeled(9, trade)

  leaf.set_link(book, 0, trade)
  expect [trade, hedge, curve, bystander, note].map(object => leaf.depth_of(object))
    == [1, 1, 0, 2, 3]
  expect leaf.label(leaf.walk(book, [0, 0, 0])) == 0

  leaf.set_link(curve, 0, hedge)
  expect [trade, hedge, book].map(object => leaf.depth_of(object)) == [1, 0, 1]
}

test "a lifted object keeps one identity, through more lifts, joins and collections" {
  var top = Task.new()
  ledger = top.labeled(0)
  var desks = top.fork(2)
  book = desks[0].labeled(1)
  var leaves = desks[0].fork(2)
  trade = leaves[0].labeled(2)
  leaves[0].set_link(trade, 0, trade)
  leaves[0].set_link(book, 0, trade)

  // A sibling lifts it again, and then an uncle writes to it.
  from_book = leaves[1].walk(book, [0])
  leaves[1].set_link(ledger, 0, from_book)
  desks[1].set_number(desks[1].walk(ledger, [0, 0]), 0, 20)
  expect leaves[0].label(trade) == 20 and leaves[1].label(from_book) == 20
  expect leaves[0].is_same(trade, from_book) and not leaves[0].is_same(trade, book)

  desks[0].join(edit leaves)
  top.join(edit desks)
  first = top.hold(trade)
  second = top.hold(top.walk(ledger, [0]))
  top.collect()
  expect top.is_same(top.held(first), top.held(second)) and top.heap_words() == 4
}

test "a store in an object that has been lifted lifts to where it is now" {
  var top = Task.new()
  ledger = top.labeled(0)
  var leaves = top.fork(1)
  edit leaf = leaves[0]
  trade = leaf.labeled(1)
  leaf.set_link(ledger, 0, trade)
  fee = leaf.labeled(2)
  leaf.set_link(trade, 0, fee)
  expect leaf.depth_of(fee) == 0

  // The ancestor's link is all that keeps them now.
  leaf.collect()
  expect leaf.heap_words() == 0 and leaf.label(leaf.walk(ledger, [0, 0])) == 2
}

test "a Ref from before a lift isn't stored in a heap above the one that it points to" {
  var top = Task.new()
  ledger = top.labeled(0)
  var desks = top.fork(1)
  book = desks[0].labeled(1)
  desks[0].set_link(ledger, 0, book)
  var leaves = desks[0].fork(1)
  leaves[0].set_link(ledger, 1, book)
  stored = leaves[0].walk(ledger, [1])
  expect depth_pointed_to(edit leaves[0], stored) == 0
}

test "a store that's refused lifts nothing" {
  var top = Task.new()
  ledger = top.labeled(0)
  var leaves = top.fork(2)
  trade = leaves[0].labeled(1)
  expect leaves[0].set_link(ledger, 2, trade) fails :no_such_field
  expect leaves[1].set_link(ledger, 0, trade) fails :out_of_reach
  expect leaves[1].is_same(trade, leaves[1].labeled(2)) fails :out_of_reach
  expect leaves[0].depth_of(trade) == 1 and leaves[0].link(ledger, 0) is none
}

test "a store that's refused in a child of fork_join lifts nothing" {
  var top = Task.new()
  ledger = top.labeled(0)
  _ = top.fork_join(1, (_, edit child) => {
    trade = child.labeled(1)
    expect child.set_link(ledger, each(-1, 2), trade) fails :no_such_field
    expect child.depth_of(trade) == 1
    child.collect()
  })

  expect top.heap_words() == 4
}

test "a lift goes to a new block if the last one is short of addresses" {
  var top = Task.new()
  table = top.allocate(links: 5000)
  spot = try top.heap.find(table.address)
  var desks = top.fork(1)
  hedge = desks[0].labeled(7)
  var leaves = desks[0].fork(1)
  edit leaf = leaves[0]
  if each(false, true) {
    leaf.set_link(hedge, 0, leaf.labeled(8))
    leaf.collect()
  }

  // The first link is the main stripe's, and the others are in a table's.
  (first, rest) = each((0, none), (0, some(hedge)), (2500, none), (2500, some(hedge)))
  table_lock = lock_of_top_link(spot, make_header(5000, 0), 2500)
  room = each(7, 11)
  for lock in [main_lock, table_lock] {
    range = Heaps.new_table_range(main_lock, top.id.heap, lock, 0)
    Heaps.add_table_block(lock, top.id.heap, Range { ..range, start: range.end - room })
  }

  for label in 0..4 {
    leaf.set_link(table, first + label, leaf.labeled(label, rest))
    leaf.collect()
  }

  desks[0].join(edit leaves)
  top.join(edit desks)

  // The last is read first, since the rest of a block is found from an object that was just read.
  for label in reverse 0..4 { expect top.label(top.walk(table, [first + label])) == label }
  if rest is not none { expect top.label(top.walk(table, [first, 0])) == 7 }
}

test "a lift doesn't need the addresses of the ancestor's own block" {
  var top = Task.new()
  end = top.limit_addresses(9)
  ledger = top.labeled(0)
  var leaves = top.fork(1)
  leaves[0].set_link(ledger, 0, leaves[0].labeled(1, leaves[0].labeled(2)))
  top.join(edit leaves)
  expect top.walk(ledger, [0]).address >= end and top.label(top.walk(ledger, [0, 0])) == 2
}

test "what's written to a large object reaches siblings, lifts and the joins, on every page" {
  size = 3000
  var top = Task.new()
  ledger = top.labeled(0)
  var desks = top.fork(1)
  _ = desks[0].allocate(numbers: 1000)
  curve = desks[0].allocate(links: 1, numbers: size)
  var leaves = desks[0].fork(2), expected = List.filled(size, 0)
  for day in [0, 20, 21, 22, size - 1] {
    leaves[0].set_number(curve, day, day + 1)
    expected[day] = day + 1
  }

  if each(false, true) { leaves[0].set_link(ledger, 0, curve) }
  expect leaves[1].numbers(curve) == expected
  expect List.filled_by(size, day => leaves[1].number(curve, day)) == expected

  // The desk doesn't use its heap between the two joins.
  desks[0].join(edit leaves)
  top.join(edit desks)
  expect top.numbers(curve) == expected
}

test "a task that has just read an object sees what a sibling does to it next" {
  var top = Task.new()
  ledger = top.labeled(0)
  var desks = top.fork(1)
  book = desks[0].labeled(1)
  var leaves = desks[0].fork(2)
  expect leaves[0].label(book) == 1 and leaves[0].link(book, 0) is none

  if each(false, true) { leaves[1].set_link(ledger, 0, book) }
  leaves[1].set_number(book, 0, 2)
  leaves[1].set_link(book, 0, ledger)
  expect leaves[0].label(book) == 2 and leaves[0].link(book, 0) == ledger

  expect leaves[0].label(ledger) == 0
  _ = leaves[0].fork(1)
  expect leaves[0].label(ledger) fails :not_a_leaf
}

test "a task sees an object rise out of a higher heap than a sibling's last lift emptied" {
  var top = Task.new()
  ledger = top.labeled(0)
  var desks = top.fork(1)
  book = desks[0].labeled(1)
  var teams = desks[0].fork(1)
  hedge = teams[0].labeled(2)
  var leaves = teams[0].fork(2)
  leaves[0].set_link(book, 0, hedge)
  leaves[0].set_link(ledger, 0, book)
  leaves[0].set_number(leaves[0].walk(ledger, [0]), 0, 10)
  expect leaves[1].label(book) == 10
}

test "a task's old Ref follows an object that a sibling lifts twice, and changes each time" {
  var path: List<Task> = [Task.new()]
  books = fork_down_with_books(edit path, 20)
  fork_down_to(edit path, 20)
  curve = with_numbers(edit path[20], List.filled_by(365, day => day))
  var children = path[20].fork(2)
  for (depth, before, after) in [(10, 0, 7), (0, 7, 8)] {
    children[0].set_link(books[depth], 0, curve)
    expect children[1].number(curve, 0) == before
    children[0].set_number(curve, 0, after)
    expect children[1].number(curve, 0) == after and children[1].depth_of(curve) == depth
  }

  children[1].set_number(curve, 0, 9)
  path[20].join(edit children)
  join_up(edit path)
  expect path[0].number(path[0].walk(books[0], [0]), 0) == 9 and path[0].number(curve, 0) == 9
}

test "a table's links and the words on either side of them are all kept, wherever its pages end" {
  var top = Task.new()
  _ = top.allocate(numbers: each(1017..1022))
  before = top.labeled(0)
  links = each(2043..2050)
  table = top.allocate(links: links, numbers: 1)
  var leaves = top.fork(1)
  indexes = [0, 1, 1000, 1500, links - 2, links - 1]
  for index in indexes { leaves[0].set_link(table, index, leaves[0].labeled(index)) }
  leaves[0].set_number(before, 0, 1)
  leaves[0].set_number(table, 0, 2)
  top.join(edit leaves)
  expect top.label(before) == 1 and top.label(table) == 2
  expect indexes.map(index => top.label(top.walk(table, [index]))) == indexes
}
