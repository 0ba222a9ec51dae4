with Heaps = new()

test "a collection keeps what the roots reach, and frees the rest" {
  var task = Task.new()
  _ = task.labeled(9)
  tail = task.labeled(3)
  top = task.labeled(1, task.labeled(2, tail), tail)
  task.set_link(tail, 0, top)
  root = task.hold(top)
  _ = task.labeled(9, top)

  task.collect()
  expect task.heap_words() == 3 * 4
  expect task.label(task.walk(task.held(root), [0, 0, 0, 0])) == 2

  // Both ways to the tail still lead to one object.
  task.set_number(task.walk(task.held(root), [1]), 0, 30)
  expect task.label(task.walk(task.held(root), [0, 0])) == 30

  task.release(root)
  task.collect()
  expect task.heap_words() == 0
}

test "a collection keeps large objects whole, whatever is freed around them" {
  var task = Task.new()
  _ = task.allocate(numbers: each(0, 62, 63, 200))
  table = task.allocate(links: 200, numbers: 130)
  for index in 0..200 {
    _ = task.allocate(numbers: index % 70)
    task.set_link(table, index, task.labeled(index, table))
  }

  task.set_number(table, 129, 5)
  root = task.hold(table)
  for _ in 0..2 {
    task.collect()
    expect task.heap_words() == 331 + 200 * 4
    for index in 0..200 {
      expect task.label(task.walk(task.held(root), [index])) == index
      expect task.number(task.walk(task.held(root), [index, 0]), 129) == 5
    }
  }
}

test "a collection gets more addresses if its block is short of them" {
  var task = Task.new()
  end = task.limit_addresses(9)
  stale = task.labeled(1, task.labeled(2))
  root = task.hold(stale)
  task.collect()
  expect task.held(root).address >= end and task.label(task.walk(task.held(root), [0])) == 2
  expect task.label(stale) fails :out_of_reach
}

test "a Ref from before a collection is refused" {
  var task = Task.new()
  stale = task.labeled(1)
  root = task.hold(stale)
  task.collect()
  expect task.label(stale) fails :out_of_reach
  expect task.hold(stale) fails :out_of_reach
  expect task.set_held(root, stale) fails :out_of_reach
  expect task.set_link(task.held(root), 0, stale) fails :out_of_reach
}

test "a number that looks like an address keeps nothing alive, and isn't changed" {
  var task = Task.new()
  garbage = task.labeled(1)
  root = task.hold(task.labeled(garbage.address))
  task.collect()
  expect task.heap_words() == 4 and task.label(task.held(root)) == garbage.address
}

test "a root works only with its own task" {
  var ours = Task.new(), theirs = Task.new()
  mine = ours.labeled(1)
  _ = ours.hold(mine)
  root = theirs.hold(theirs.labeled(2))
  expect ours.held(root) fails :foreign_root
  expect ours.set_held(root, mine) fails :foreign_root
  expect ours.release(root) fails :foreign_root
}

test "a released root's slot is used again" {
  var task = Task.new()
  for label in 0..10 { task.release(task.hold(task.labeled(label))) }
  expect task.roots.slots.size == 1
}

// Each step holds that many new objects, and then releases all but every so many of the roots.
test "a child's roots keep their objects, however its collections pack them" (
  steps: List<(u8, u8)>,
) {
  var top = Task.new(), roots = List<(Root, Int)>(), labels = 0
  var children = top.fork(1)
  edit child = children[0]
  for (count, spacing) in steps {
    for _ in 0..2 * Int(count) {
      labels += 1
      roots.push((child.hold(child.labeled(labels)), labels))
    }

    for at, (root, label) in take roots.take() {
      if at % (Int(spacing) + 1) == spacing / 2 {
        roots.push((root, label))
      } else {
        child.release(root)
      }
    }

    child.collect()
    expect child.heap_words() == 4 * roots.size
    for (root, label) in roots {
      expect child.label(child.held(root)) == label
      child.set_held(root, child.labeled(label))
    }
  }
}

test "a long chain survives collections, which get rarer as it grows" {
  var task = Task.new(), collections = 0
  root = task.hold(task.labeled(0))
  for label in 1..50_000 {
    task.set_held(root, task.labeled(label, task.held(root)))
    before = task.heap.open.addresses.start
    task.collect_if_due(min_words: 1024)
    if task.heap.open.addresses.start != before { collections += 1 }
  }

  expect collections == 8
  expect task.label(task.walk(task.held(root), List.filled(49_999, 0))) == 0
}

test "a new task first falls due at 131,072 words" {
  var task = Task.new()
  _ = task.allocate(numbers: 131_070)
  task.collect_if_due()
  expect task.heap_words() == 131_071

  _ = task.allocate()
  task.collect_if_due()
  expect task.heap_words() == 0
}

test "a task that has joined falls due at twice the most that it or one child last kept" {
  (own, later, expected) = each((9, 188, [810, 999, 10]), (999, 198, [1800, 1999, 1000]))
  var top = Task.new()
  _ = top.hold(top.allocate(numbers: own))
  top.collect()
  _ = top.fork_join(2, (number, edit child) => {
    _ = child.hold(child.allocate(numbers: [299, 499][number]))
    child.collect()
  })

  top.collect_if_due(0)
  expect top.heap_words() == expected[0]

  _ = top.allocate(numbers: later)
  top.collect_if_due(0)
  expect top.heap_words() == expected[1]

  _ = top.allocate()
  top.collect_if_due(0)
  expect top.heap_words() == expected[2]
}

// Makes garbage, and returns how many times `collect_if_due` collected it.
fn Task.count_collections(edit self, words: Size) -> Int {
  var collections = 0
  for _ in 0..words {
    _ = @allocate()
    before = @heap_words()
    @collect_if_due(min_words: 100)
    if @heap_words() < before { collections += 1 }
  }

  collections
}

test "a task that once had many roots doesn't go through their slots for each bit of garbage" {
  var task = Task.new()
  object = task.allocate()
  for root in take List.filled_by(10_000, _ => task.hold(object)) { task.release(root) }
  expect task.count_collections(25_000) <= 3
}

test "a child falls due by the most roots that it has held, even once they're packed" {
  var top = Task.new()
  top.run_by(:by_tickets, child => {
    object = child.allocate()
    for root in take List.filled_by(10_000, _ => child.hold(object)) { child.release(root) }
    for _ in 0..2 { child.collect() }
    expect child.count_collections(9999) == 0 and child.count_collections(1) == 1
  })
}

// What a task's roots are to.
type Rooted = own_objects | one_object | an_ancestors_object | nothing_now

test "the collections that are due take a few steps for each word allocated, whatever is held" {
  var top = Task.new()
  curve = top.allocate()
  (rooted, count, words) = (each(Rooted.all), each(0, 99, 3000), 20_000)
  _ = top.fork_join(1, (_, edit task) => {
    own = task.allocate()
    roots = List.filled_by(count, _ => task.hold(match rooted {
      :own_objects => task.allocate(numbers: 3)
      :one_object | :nothing_now => own
      :an_ancestors_object => curve
    }))

    if rooted is :nothing_now {
      for root in take roots { task.release(root) }
    }

    task.collect()
    steps_of_each = count + task.heap_words()
    collections = task.count_collections(words)
    expect 0 < collections and collections * steps_of_each <= 2 * words
  })
}

test "a collection leaves a large joined block where it is, and still ends its Refs" {
  var top = Task.new()
  own = top.labeled(0)
  var children = top.fork(3)
  garbage = each(0, 1, 50_000)
  made = List.filled_by(3, number => {
    edit child = children[number]
    if garbage > 0 { _ = child.allocate(numbers: garbage) }
    child.labeled(number + 1, own, child.allocate(numbers: if number == 1 { 0 } else { 40_000 }))
  })

  top.join(edit children)
  top.set_link(own, 0, made[0])
  top.set_link(made[0], 0, made[1])
  top.set_link(made[1], 0, made[2])
  root = top.hold(own)
  for _ in 0..2 {
    stale = top.walk(top.held(root), [0])
    top.collect()
    expect top.heap_words() == 4 * 4 + 1 + 2 * 40_001
    expect top.label(stale) fails :out_of_reach
    for steps in 0..=4 {
      expect top.label(top.walk(top.held(root), List.filled(steps, 0))) == steps % 4
    }

    expect top.number(top.walk(top.held(root), [0, 0, 0, 1]), 39_999) == 0
  }

  expect top.heap.closed.list.size == 2
}

test "a Ref from before the parent's collection is refused in a child" {
  var top = Task.new()
  stale = top.labeled(1)
  _ = top.hold(stale)
  top.collect()
  var children = top.fork(1)
  expect children[0].label(stale) fails :out_of_reach
}

test "a leaf's collection leaves its ancestors' and siblings' objects where they are" {
  var top = Task.new()
  curve = top.labeled(1)
  unheld = top.labeled(2)
  var children = top.fork(2)
  siblings = children[1].labeled(3, curve)

  edit leaf = children[0]
  trade = leaf.hold(leaf.labeled(4, curve))
  held_above = leaf.hold(curve)
  leaf.collect()
  expect leaf.heap_words() == 4
  expect leaf.walk(leaf.held(trade), [0]) == curve and leaf.held(held_above) == curve
  expect leaf.label(unheld) == 2 and children[1].label(siblings) == 3
}
