with Heaps = new()

test "a child copies from the top's curve and back to it, and a sibling sees that at once" {
  var top = Task.new()
  curve = top.ranked([10, 20, 30, 40, 50])
  var children = top.fork(2)
  expect children[1].number(curve, 3) == 40

  edit child = children[0]
  own = child.allocate(numbers: 6)
  child.copy_numbers(curve, 1, own, 2, 3)
  expect child.numbers(own) == [0, 0, 20, 30, 40, 0]
  child.set_number(own, 2, 99)
  expect child.numbers(curve) == [10, 20, 30, 40, 50]
  child.copy_numbers(own, 2, curve, 3, 2)
  expect children[1].number(curve, 3) == 99 and children[1].numbers(curve) == [10, 20, 30, 99, 30]

  top.join(edit children)
  expect top.numbers(curve) == [10, 20, 30, 99, 30]
}

test "numbers that overlap are copied as if they were all read first" {
  var top = Task.new()
  object = top.ranked([1, 2, 3, 4, 5])
  top.run_by(each(Route.all), task => {
    task.copy_numbers(object, 0, object, 1, 4)
    expect task.numbers(object) == [1, 1, 2, 3, 4]
    task.copy_numbers(object, 2, object, 0, 3)
    expect task.numbers(object) == [2, 3, 4, 3, 4]
  })

  expect top.numbers(object) == [2, 3, 4, 3, 4]
}

test "so are runs of several pieces, on several pages" {
  var top = Task.new(), expected = List.filled_by(4000, index => -index)
  object = top.ranked(expected)
  (from, to) = each((5, 6), (6, 5), (0, 1024), (1025, 0), (7, 7))
  count = each(1024, 1025, 2975)
  expected.copy_items(from, to, count)
  top.run_by(each(Route.all), task => {
    task.copy_numbers(object, from, object, to, count)
    expect task.numbers(object) == expected
  })

  expect top.numbers(object) == expected
}

test "a run that isn't inside its object is refused, and changes nothing" {
  var top = Task.new()
  (source, destination) = (top.ranked([1, 2, 3, 4, 5]), top.allocate(links: 2, numbers: 3))
  top.run_by(each(Route.all), task => {
    task.copy_numbers(source, 5, destination, 3, 0)
    for (count, from, to) in [
      (4, 0, 0),
      (2, 4, 0),
      (0, 6, 0),
      (0, 0, 4),
      (-1, 0, 0),
      (1, -1, 0),
      (1, 0, -1),
      (9_223_372_036_854_775_807, 1, 1),
      (1, Int.max_value(), Int.min_value()),
    ] {
      expect task.copy_numbers(source, from, destination, to, count) fails :no_such_field
    }

    expect not Heaps.has_any_mark(marks_lock, task.ancestry.parent?.id else task.id.heap)
  })

  expect top.numbers(destination) == [0, 0, 0]
  expect top.link(destination, 0) is none and top.link(destination, 1) is none
}

test "a copy refuses a task that has forked first, then a Ref that has ended, whatever its count" {
  var top = Task.new()
  ended = top.labeled(1)
  top.collect()
  good = top.labeled(2)
  (source, destination) = each((ended, good), (good, ended))
  count = each(1, 0, -1, 3)
  top.run_by(each(Route.all), task => {
    expect task.copy_numbers(source, 0, destination, 0, count) fails :out_of_reach

    var children = task.fork(1)
    expect task.copy_numbers(source, 0, destination, 0, count) fails :not_a_leaf
    expect task.copy_numbers(good, 0, good, 0, count) fails :not_a_leaf
    task.join(edit children)
  })
}
