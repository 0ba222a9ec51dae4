import ./test/helpers { WayInTurn, follow, run_in_turn }

with Heaps = new()

// Leaves a new task only the last few addresses of its range, and returns the range's end.
fn Task.limit_addresses(edit self, count: Size) -> Address {
  end = @heap.open.addresses.range.end
  @heap = Heap.new(Range { start: end - count, end })
  end
}

// Has a leaf's next objects come from a range that has only a few addresses.
pub fn run_short_of_addresses(edit leaf: Task, count: Size) fails refusal.Refusal {
  require count > 0  // `Regions` never gives out an empty range.

  leaf.enter()
  end = Heaps.new_range(main_lock, 0).end
  leaf.heap.renew(Range { start: end - count, end })
}

// Makes an object with two links, whose one number tells it from the others.
fn Task.labeled(edit self, label: Int, first: Ref? = none, second: Ref? = none) -> Ref {
  object = @allocate(links: 2, numbers: 1)
  @set_number(object, 0, label)
  @set_link(object, 0, first)
  @set_link(object, 1, second)
  object
}

fn Task.label(edit self, object: Ref) -> Int { @number(object, 0) }

// Follows one link after another, all of which have to be set.
fn Task.walk(edit self, start: Ref, path: [Int]) -> Ref {
  var object = start
  for index in path { object = follow(edit self, object, index) }
  object
}

// Runs `work` in one child, or in this task itself if there's no way.
fn Task.run_by<E>(edit self, way: WayInTurn?, work: fn(edit Task) fails Refusal | E)
    fails Refusal | E {
  child_way = way else return work(edit self)
  run_in_turn(edit self, child_way, 1, (_, edit child) => work(edit child))
}

// An object is then the task's own, an ancestor's in the same heap, or a frozen ancestor's.
const here_or_below: List<WayInTurn?> = [none, :by_fork_join, :by_tickets]

// Makes one object in each leaf of a binary tree, and returns them.
fn Task.grow_tree(edit self, levels: Size) -> List<Ref> fails refusal.Refusal {
  if levels == 0 { return [@labeled(@depth)] }
  var children = @fork(2)
  objects = children[0].grow_tree(levels - 1) + children[1].grow_tree(levels - 1)
  @join(edit children)
  objects
}

// The depth of the heap that a link points into, if that's a leaf's or one of its ancestors'.
// It judges the address that's stored in a link, and not where forwarding would lead from there.
pub fn depth_pointed_to(edit leaf: Task, link: Ref) -> Size fails refusal.Refusal {
  spot = leaf.heap.find(link.address) else return leaf.ancestry.check_reach(link.address)
  leaf.heap.depth_of_level(leaf.heap.level_of(spot), leaf.depth)
}

pub fn own_overhead_of(leaf: Task) -> Int { leaf.own_overhead() }

pub fn check_blocks(edit leaf: Task) fails refusal.Refusal {
  leaf.enter()
  heap.check_blocks(leaf.heap)
}

pub fn check_collected(leaf: Task) { heap.check_collected(leaf.heap) }

test "a new object is empty, and keeps what's stored in it" {
  var task = Task.new()
  trade = task.allocate(links: 1, numbers: 2)
  expect task.link(trade, 0) is none and task.number(trade, 1) == 0

  task.set_number(trade, 0, Int.min_value())
  task.set_link(trade, 0, task.labeled(7))
  expect task.number(trade, 0) == Int.min_value() and task.number(trade, 1) == 0
  expect task.label(task.walk(trade, [0])) == 7
  expect task.numbers(trade) == [Int.min_value(), 0] and task.heap_words() == 8

  task.set_link(trade, 0, none)
  expect task.link(trade, 0) is none
}

// Tries the indexes just outside an object's fields, and far outside.
fn Task.expect_only_fields(edit self, object: Ref, links: Size, numbers: Size) {
  for index in [Int.min_value(), -1, numbers, Int.max_value()] {
    expect @number(object, index) fails :no_such_field
    expect @set_number(object, index, 5) fails :no_such_field
  }

  for index in [Int.min_value(), -1, links, Int.max_value()] {
    expect @link(object, index) fails :no_such_field
    expect @set_link(object, index, object) fails :no_such_field
  }

  expect @numbers(object) == List.filled(numbers, 0)
  for index in 0..links { expect @link(object, index) is none }
}

test "an index outside an object's fields is refused, wherever the object is" {
  var top = Task.new()
  ledger = top.labeled(0)
  (links, numbers) = (each(0..3), each(0..3))

  // Each of these finds the object by a path of its own.
  object = top.allocate(links, numbers)
  top.expect_only_fields(object, links, numbers)
  _ = top.labeled(1)
  top.expect_only_fields(object, links, numbers)
  _ = top.fork_join(1, (_, edit child) => child.expect_only_fields(object, links, numbers))

  var children = top.fork(1)
  children[0].expect_only_fields(object, links, numbers)
  lifted = children[0].allocate(links, numbers)
  children[0].set_link(ledger, 0, lifted)
  children[0].expect_only_fields(lifted, links, numbers)
  top.join(edit children)
  top.expect_only_fields(lifted, links, numbers)
}

test "another tree's objects are out of reach" {
  var ours = Task.new(), theirs = Task.new()
  mine = ours.labeled(1)
  foreign = theirs.labeled(2)
  expect ours.label(foreign) fails :out_of_reach
  expect ours.set_link(mine, 0, foreign) fails :out_of_reach
  expect ours.set_link(foreign, 0, mine) fails :out_of_reach
}

test "a task goes on allocating when its block runs out of addresses" {
  var task = Task.new()
  end = task.limit_addresses(5)
  first = task.labeled(1)
  second = task.labeled(2, first)
  expect second.address >= end
  expect task.label(task.walk(second, [0])) == 1
}

test "a task reads more of an ancestor's blocks than it keeps the homes of" {
  var top = Task.new()
  var makers = top.fork(5000)
  objects = List.filled_by(5000, label => makers[label].labeled(label))
  top.join(edit makers)
  var desks = top.fork(1)
  book = desks[0].labeled(-1)
  var readers = desks[0].fork(1)
  for label, object in objects {
    expect not readers[0].is_same(book, object)
    expect readers[0].label(object) == label and readers[0].label(book) == -1
  }
}

test "a sibling's objects are out of reach" {
  var parent = Task.new()
  var children = parent.fork(2)
  mine = children[0].labeled(1)
  theirs = children[1].labeled(2)
  expect children[0].label(theirs) fails :out_of_reach
  expect children[0].set_link(mine, 0, theirs) fails :out_of_reach
}

test "a task reads its ancestors' objects, and its siblings see the numbers that it stores there" {
  var top = Task.new()
  curve = top.labeled(1, top.labeled(2))
  var children = top.fork(2)
  var grandchildren = children[0].fork(1)
  edit leaf = grandchildren[0]
  expect leaf.label(leaf.walk(curve, [0])) == 2
  expect leaf.number(curve, 1) fails :no_such_field
  expect leaf.set_number(curve, 1, 0) fails :no_such_field

  leaf.set_number(curve, 0, 10)
  expect children[1].label(curve) == 10
}

test "an ancestor's object has only its own fields, whichever was read before it" {
  var top = Task.new()
  objects = [top.labeled(1), top.allocate(), top.allocate(numbers: 2), top.allocate(links: 1)]
  var children = top.fork(1)
  (before, object) = (objects[each(0..4)], each(0..4))
  _ = children[0].numbers(before)
  expect children[0].number(objects[object], [1, 0, 2, 0][object]) fails :no_such_field
  _ = children[0].numbers(before)
  expect children[0].link(objects[object], [2, 0, 0, 1][object]) fails :no_such_field
  expect children[0].link(objects[object], -1) fails :no_such_field
}

test "an uncle's objects are out of reach, even once he has forked" {
  var top = Task.new()
  var children = top.fork(2)
  uncles = children[1].labeled(1)
  _ = children[1].fork(1)
  var grandchildren = children[0].fork(1)
  edit leaf = grandchildren[0]
  expect leaf.label(uncles) fails :out_of_reach
  expect leaf.set_link(leaf.labeled(2), 0, uncles) fails :out_of_reach
}
