// Jobs whose time mustn't grow with the depth of their tree. large.stet runs this.
part of large

// Gives a batch of trades to one child, and the other batches to the other.
fn price_batches(edit task: Task, batches: Int, way_at: fn(Int) -> WayInTurn) -> Ref
    fails heaps.Refusal {
  if batches == 0 { return task.allocate() }

  // allow(may-not-terminate): each call has one batch fewer.
  halves = run_in_turn(edit task, way_at(batches), 2, (half, edit child) => {
    if half == 0 { return countdown(edit child, 1000) }
    price_batches(edit child, batches - 1, way_at)
  })

  node = task.allocate(links: 2)
  for index, half in halves { task.set_link(node, index, half) }
  root = task.hold(node)
  task.collect_if_due()
  task.held(root)
}

fn time_lopsided_tree(batches: Int, way_at: fn(Int) -> WayInTurn) -> Duration {
  var top = Task.new()
  start = Clock.monotonic()
  var node = price_batches(edit top, batches, way_at)
  elapsed = Clock.monotonic() - start
  check(top.heap_words() == 3003 * batches + 1, "the top has each trade and node")
  for _ in 0..batches {
    check_countdown(edit top, follow(edit top, node, 0), 1000)
    node = follow(edit top, node, 1)
  }

  elapsed
}

// The smaller tree comes first, so that a square law fails in seconds.
fn collect_lopsided_trees() {
  for (batches, limit) in [(1000, 1s), (8000, 5s)] {
    what = "a tree of {batches} batches"
    check_quicker_than(
      limit,
      "{what} by fork_join",
      () => time_lopsided_tree(batches, _ => :by_fork_join),
    )
    check_quicker_than(limit, "{what} by fork", () => time_lopsided_tree(batches, _ => :by_fork))
    check_quicker_than(
      limit,
      "{what} by both",
      () => time_lopsided_tree(batches, left => if left % 2 == 0 {
        :by_fork_join
      } else {
        :by_fork
      }),
    )
  }
}

fn best_of_three(time: fn() -> Duration fails heaps.Refusal) -> Duration {
  min(time(), min(time(), time()))
}

// Returns the time at 2 forks deep.
fn check_same_at_any_depth(what: Str, time: fn(Int) -> Duration fails heaps.Refusal) -> Duration {
  shallow = best_of_three(() => time(2))
  for depth in [20, 200] {
    check_quicker_than(3 * shallow, "{what} at {depth} forks deep", () => time(depth))
  }

  shallow
}

// The leaf has either joined two idle children, or linked another object to its parent's.
fn publish_results(depth: Int, has_joined: Bool, copier: Copier) -> Duration {
  var path: List<Task> = [Task.new()]
  table = path[0].allocate(links: 1_000_000)
  fork_down_to(edit path, depth - 1)
  curve = path[depth - 1].allocate()
  fork_down_to(edit path, depth)
  edit leaf = path[depth]
  own = leaf.allocate(links: 1_000_000)
  for index in 0..1_000_000 { leaf.set_link(own, index, push(edit leaf, none, index)) }
  if has_joined {
    leaf.fork_lend_join(2, _ => {})
  } else {
    _ = push(edit leaf, curve, 0)
  }

  start = Clock.monotonic()
  copier.copy_million(edit leaf, own, 0, table, 0)
  elapsed = Clock.monotonic() - start
  join_up(edit path)
  edit top = path[0]
  var sum = 0
  for index in 0..1_000_000 { sum += top.number(follow(edit top, table, index), 0) }
  check(sum == 499_999_500_000, "the top has each result")
  elapsed
}

fn publish_at_any_depth() {
  for has_joined in [true, false] {
    copying =
      check_same_at_any_depth("a copy", depth => publish_results(depth, has_joined, :by_call))
    looping =
      check_same_at_any_depth("a loop", depth => publish_results(depth, has_joined, :by_loop))
    check(copying < looping, "a copy of results beats a loop")
  }
}

// A child reads its parent's curve, which its sibling has stored in the top's book.
fn read_lifted_curve(depth: Int, is_by_old_ref: Bool) -> Duration {
  var path: List<Task> = [Task.new()]
  book = path[0].allocate(links: 1)
  fork_down_to(edit path, depth - 1)
  curve = path[depth - 1].allocate(numbers: days)
  for day in 0..days { path[depth - 1].set_number(curve, day, day) }
  var children = path[depth - 1].fork(2)
  children[0].set_link(book, 0, curve)

  edit reader = children[1]
  object = if is_by_old_ref { curve } else { follow(edit reader, book, 0) }
  start = Clock.monotonic()
  var sum = 0
  for count in 0..10_000_000 { sum += reader.number(object, count % days) }
  elapsed = Clock.monotonic() - start
  check(sum == 1_819_987_175, "a lifted curve keeps its numbers")
  path[depth - 1].join(edit children)
  join_up(edit path)
  elapsed
}

fn read_at_any_depth() {
  by_old_ref = check_same_at_any_depth("reading", depth => read_lifted_curve(depth, true))
  check(by_old_ref < 2 * read_lifted_curve(2, false), "an old Ref is about as fast as a new one")
}
