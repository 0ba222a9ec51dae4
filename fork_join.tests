with Heaps = new()

test "blocks that a child of fork_join was handed aren't its sibling's, who is first to list them" {
  var top = Task.new(), objects = List<Ref>()
  _ = top.fork_join(2, (number, edit child) => {
    if number == 0 {
      objects = child.grow_tree(3)
    } else {
      for object in objects { expect child.label(object) fails :out_of_reach }
      child.collect()
    }
  })

  expect objects.all(object => top.label(object) == 4)
}

data Unpriced { child: Int }

test "fork_join returns the children's objects, and joins after a failure too" {
  var top = Task.new()
  made = top.fork_join(3, (number, edit child) => child.labeled(number))
  expect made.map(object => top.label(object)) == [0, 1, 2]

  expect top.fork_join(3, (number, edit child) => {
    child.set_link(made[number], 0, child.labeled(7))
    if number == 1 { fail Unpriced { child: number } }
  }) fails Unpriced { child: 1 }

  expect top.label(top.walk(made[1], [0])) == 7 and top.link(made[2], 0) is none
}

test "a child of fork_join can't use its siblings' objects, or its parent's roots" {
  var top = Task.new(), made = List<Ref>(), roots = List<Root>()
  roots.push(top.hold(top.labeled(0)))
  _ = top.fork_join(3, (number, edit child) => {
    for object in made {
      expect child.label(object) fails :out_of_reach
      expect child.hold(object) fails :out_of_reach
      expect child.set_link(child.labeled(9), 0, object) fails :out_of_reach
    }

    made.push(child.labeled(number))
    own = child.hold(made[number])
    for root in roots { expect child.held(root) fails :foreign_root }
    roots.push(own)
  })

  expect made.map(object => top.label(object)) == [0, 1, 2]
  expect top.label(top.held(roots[0])) == 0
  expect top.held(roots[3]) fails :foreign_root
}

test "fork_join is refused if a child leaves a fork open, and the parent goes on waiting" {
  var top = Task.new(), left = List<Task>()
  curve = top.labeled(1)
  root = top.hold(curve)
  expect top.fork_join(1, (_, edit desk) => {
    desk.fork_join(1, (_, edit child) => { left = child.fork(1) })
  }) fails :not_a_leaf

  expect top.depth == 0 and top.held(root) == curve and left[0].label(curve) == 1
  expect top.label(curve) fails :not_a_leaf
  expect top.join(edit left) fails :wrong_children
}

test "fork_join is refused if a child is swapped for another task" {
  var top = Task.new()
  var desks = top.fork(1), stolen: List<Task> = [Task.new()]
  _ = stolen[0].hold(stolen[0].labeled(2))
  root = desks[0].hold(desks[0].labeled(1))
  expect desks[0].fork_join(1, (number, edit child) => {
    swap(edit child, edit stolen[0])
    if each(false, true) { fail Unpriced { child: number } }
  }) fails :wrong_children

  expect desks[0].allocate() fails :not_a_leaf
  expect desks[0].held(root) fails :foreign_root
  expect top.join(edit stolen) fails :wrong_children
}
