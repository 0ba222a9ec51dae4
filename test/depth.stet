// Jobs whose time mustn't grow with the depth of their tree. large.stet runs this.
part of large

// Gives a batch of trades to one child, and the other batches to the other.
fn price_batches(edit task: Task, batches: Int, is_in_turn: fn(Int) -> Bool) -> Ref
    fails heaps.Refusal {
  if batches == 0 { return task.allocate() }

  // allow(may-not-terminate): each call has one batch fewer.
  halves = if is_in_turn(batches) {
    task.fork_join(2, (half, edit child) => {
      if half == 0 {
        countdown(edit child, 1000)
      } else {
        price_batches(edit child, batches - 1, is_in_turn)
      }
    })
  } else {
    var children = task.fork(2)
    answers: List<Ref> = [
      countdown(edit children[0], 1000),
      price_batches(edit children[1], batches - 1, is_in_turn),
    ]
    task.join(edit children)
    answers
  }

  node = task.allocate(links: 2)
  for index, half in halves { task.set_link(node, index, half) }
  root = task.hold(node)
  task.collect_if_due()
  task.held(root)
}

fn time_lopsided_tree(batches: Int, is_in_turn: fn(Int) -> Bool) -> Duration {
  var top = Task.new()
  start = Clock.monotonic()
  var node = price_batches(edit top, batches, is_in_turn)
  elapsed = Clock.monotonic() - start
  check(top.heap_words() == 3003 * batches + 1, "the top has each trade and node")
  for _ in 0..batches {
    check_countdown(edit top, follow(edit top, node, 0), 1000)
    node = follow(edit top, node, 1)
  }

  elapsed
}

// The smaller tree comes first, so that a square law fails in seconds.
fn collect_lopsided_trees() {
  for (batches, limit) in [(1000, 1s), (8000, 5s)] {
    what = "a tree of {batches} batches"
    check_quicker_than(limit, "{what} by fork_join", () => time_lopsided_tree(batches, _ => true))
    check_quicker_than(limit, "{what} by fork", () => time_lopsided_tree(batches, _ => false))
    check_quicker_than(
      limit,
      "{what} by both",
      () => time_lopsided_tree(batches, left => left % 2 == 0),
    )
  }
}
