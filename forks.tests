import ./marks { group_of }
import ./test/helpers { with_numbers }

with Heaps = new()

test "a join hands the children's objects to the parent, at the same addresses" {
  var parent = Task.new()
  own = parent.labeled(1)
  var children = parent.fork(2)
  var grandchildren = children[1].fork(3)
  deep = grandchildren[2].labeled(3, grandchildren[2].labeled(4))
  expect (children[1].depth, grandchildren[2].depth) == (1, 2)
  children[1].join(edit grandchildren)
  shallow = children[0].labeled(2)
  parent.join(edit children)

  expect children.is_empty()
  expect [own, shallow, deep].map(object => parent.label(object)) == [1, 2, 3]
  expect parent.heap_words() == 4 * 4

  root = parent.hold(parent.labeled(5, deep))
  parent.collect()
  expect parent.heap_words() == 3 * 4
  expect parent.label(parent.walk(parent.held(root), [0, 0])) == 4
}

test "a join adds one block for each task that allocated, however many objects it made" {
  var parent = Task.new()
  var children = parent.fork(3)
  for label in 0..each(1, 20_000) {
    _ = children[0].labeled(label)
    _ = children[2].labeled(label)
  }

  parent.join(edit children)
  expect parent.heap.closed.list.size == 2
}

test "a join lists none of the blocks that its children were handed, until the heap is used" {
  var top = Task.new()
  objects = top.grow_tree(5)
  expect top.heap.closed.list.is_empty() and top.heap_words() == 32 * 4
  match each(0..5) {
    0 => { _ = top.hold(objects[31]) }
    1 => top.set_link(top.allocate(links: 1), 0, objects[31])
    2 => {
      _ = top.fork_join(1, (_, edit child) => { expect child.heap.closed.list.size >= 32 })
    }
    3 => {
      var children = top.fork(1)
      expect children[0].depth_of(objects[31]) == 0
      top.join(edit children)
    }
    else => {}
  }

  expect objects.all(object => top.label(object) == 5) and top.heap.closed.list.size >= 32
}

test "what was lifted below three joins in a row belongs to the desk that made the last" {
  var top = Task.new()
  _ = top.fork_join(1, (_, edit desk) => {
    var a = desk.fork(1)
    var b = a[0].fork(1)
    table = b[0].allocate(links: 1)
    var c = b[0].fork(1)
    object = c[0].allocate(numbers: 1)
    c[0].set_number(object, 0, 42)
    c[0].set_link(table, 0, object)
    b[0].join(edit c)
    a[0].join(edit b)
    desk.join(edit a)

    stored = desk.walk(table, [0])
    expect desk.depth_of(stored) == 1 and desk.number(stored, 0) == 42
    desk.collect()
    expect desk.heap_words() == 0
    expect desk.number(stored, 0) fails :out_of_reach
  })
}

test "a task that has forked can only wait" {
  var parent = Task.new()
  own = parent.labeled(1)
  var children = parent.fork(1)
  below = children[0].labeled(2)
  expect parent.allocate() fails :not_a_leaf
  expect parent.label(own) fails :not_a_leaf
  expect parent.set_link(own, 0, below) fails :not_a_leaf
  expect parent.collect() fails :not_a_leaf
  expect parent.collect_if_due() fails :not_a_leaf
  expect parent.fork(1) fails :not_a_leaf
}

test "a task that's waiting can still get and release its roots" {
  var top = Task.new()
  first = top.hold(with_numbers(edit top, [42]))
  second = top.hold(top.allocate(numbers: 9))
  var children = top.fork(1)
  object = top.held(first)
  expect children[0].number(object, 0) == 42
  expect top.release(second) succeeds
  expect top.heap_words() fails :not_a_leaf
  expect top.set_held(first, object) fails :not_a_leaf

  top.join(edit children)
  top.collect()
  expect top.heap_words() == 2
}

test "a root that a sibling fails to release keeps its object until the join" {
  var top = Task.new()
  var children = top.fork(2)
  root = children[0].hold(children[0].allocate(numbers: 1))
  expect children[1].release(root) fails :foreign_root
  children[0].collect()
  expect children[0].heap_words() == 2

  top.join(edit children)
  top.collect()
  expect top.heap_words() == 0
}

test "a join is refused until it has all of the children, and they have joined their own" {
  var parent = Task.new(), other = Task.new()
  var children = parent.fork(2), strangers = other.fork(2)
  expect parent.join(edit strangers) fails :wrong_children

  last = try children.pop()
  expect parent.join(edit children) fails :wrong_children
  children.push(last)

  var grandchildren = children[0].fork(1)
  expect parent.join(edit children) fails :not_a_leaf
  children[0].join(edit grandchildren)

  expect parent.join(edit children) succeeds
  expect parent.join(edit children) fails :wrong_children
}

test "a fork may have no children" {
  var parent = Task.new()
  own = parent.labeled(1)
  var children = parent.fork(0)
  parent.join(edit children)
  expect parent.label(own) == 1
}

test "so may `fork_join` and `fork_lend_join`" {
  var top = Task.new()
  object = with_numbers(edit top, [42])
  expect top.fork_join(0, (number, edit _child) => number) == []
  expect top.fork_lend_join(0, tickets => (tickets.size, 7)) == (0, 7)
  expect top.number(object, 0) == 42 and top.heap_words() == 2
}

test "writes to two ancestors both reach their joins, even if the objects share a mark" {
  var top = Task.new()
  ledger = top.labeled(0)
  var desks = top.fork(1)
  var book = desks[0].labeled(1)
  while group_of(book.address) != group_of(ledger.address) {
    _ = desks[0].allocate(numbers: 500)
    book = desks[0].labeled(1)
  }

  var leaves = desks[0].fork(1)
  leaves[0].set_number(ledger, 0, 10)
  leaves[0].set_number(book, 0, 11)
  desks[0].join(edit leaves)
  top.join(edit desks)
  expect top.label(ledger) == 10 and top.label(book) == 11
  expect not Heaps.has_any_mark(marks_lock, top.id.heap)
}

test "a task sees its children's writes, whatever it does first after the join" {
  var top = Task.new()
  curve = top.labeled(1)
  root = top.hold(curve)
  var leaves = top.fork(1)
  leaves[0].set_number(curve, 0, 2)
  top.join(edit leaves)
  match each(0..4) {
    0 => top.collect()
    1 => top.set_link(curve, 0, top.labeled(3))
    2 => {
      leaves = top.fork(1)
      expect leaves[0].label(curve) == 2
      top.join(edit leaves)
    }
    else => {}
  }

  expect top.label(top.held(root)) == 2
}
