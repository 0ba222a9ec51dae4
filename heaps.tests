with Heaps = new()

// Makes an object with two links, whose one number tells it from the others.
fn Task.labeled(edit self, label: Int, first: Ref? = none, second: Ref? = none) -> Ref {
  object = @allocate(links: 2, numbers: 1)
  @set_number(object, 0, label)
  @set_link(object, 0, first)
  @set_link(object, 1, second)
  object
}

fn Task.label(edit self, object: Ref) -> Int { @number(object, 0) }

// Follows one link after another, all of which have to be set.
fn Task.walk(edit self, start: Ref, path: [Int]) -> Ref {
  var object = start
  for index in path { object = @link(object, index) else panic("the link is set") }
  object
}

test "a new object is empty, and keeps what's stored in it" {
  var task = Task.new()
  trade = task.allocate(links: 1, numbers: 2)
  expect task.link(trade, 0) is none and task.number(trade, 1) == 0

  task.set_number(trade, 0, Int.min_value())
  task.set_link(trade, 0, task.labeled(7))
  expect task.number(trade, 0) == Int.min_value() and task.number(trade, 1) == 0
  expect task.label(task.walk(trade, [0])) == 7
  expect task.heap_words() == 8

  task.set_link(trade, 0, none)
  expect task.link(trade, 0) is none
}

test "an index outside an object's fields is refused" {
  var task = Task.new()
  object = task.allocate(links: 1, numbers: 1)
  _ = task.labeled(1)
  index = each(Int.min_value(), -1, 1, Int.max_value())
  expect task.number(object, index) fails :no_such_field
  expect task.set_number(object, index, 5) fails :no_such_field
  expect task.link(object, index) fails :no_such_field
  expect task.set_link(object, index, object) fails :no_such_field
}

test "another tree's objects are out of reach" {
  var ours = Task.new(), theirs = Task.new()
  mine = ours.labeled(1)
  foreign = theirs.labeled(2)
  expect ours.label(foreign) fails :out_of_reach
  expect ours.set_link(mine, 0, foreign) fails :out_of_reach
  expect ours.set_link(foreign, 0, mine) fails :out_of_reach
}

test "a task goes on allocating when its block runs out of addresses" {
  var task = Task.new()
  start = task.heap.open.start
  task.heap.open = block.Block.new(start, start + 5)
  first = task.labeled(1)
  second = task.labeled(2, first)
  expect task.heap.open.start != start
  expect task.label(task.walk(second, [0])) == 1
}
