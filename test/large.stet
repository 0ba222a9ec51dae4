// What only a built program shows: real threads, blocks that span regions, and the time of a join.
part copies, depth, large_helpers, memory, updates

import cores
import heaps { Heaps, Ref, Task }
import unix { Process }
import ./helpers {
  Way, WayInTurn, follow, fork_down_to, join_blocks, join_up, run_children, run_in_turn,
}

// Leaves publish chains in their parent's heap, lift each other's from there to the top, and
// collect.
fn race_on_threads() {
  var top = Task.new()
  ledger = top.allocate(links: 4)
  var desks = top.fork(1)
  book = desks[0].allocate(links: 4)
  var leaves = desks[0].fork(4)
  heaps.lend(edit leaves, tickets => {
    _ = cores.map(tickets, ticket => ticket.run(leaf => {
      own = ticket.position
      for round in 0..20_000 {
        chain = countdown(edit leaf, 1 + round % 7)
        leaf.set_link(book, own, chain)
        if leaf.link(book, (own + 1) % 4) is some(theirs) {
          leaf.set_link(ledger, own, theirs)
          check(leaf.depth_of(theirs) == 0, "a stored object is in the top heap")
          check_countdown(edit leaf, theirs, leaf.number(theirs, 0))
        }

        check(leaf.is_same(chain, follow(edit leaf, book, own)), "a lifted object is the same one")
        check_countdown(edit leaf, chain, 1 + round % 7)
        leaf.collect_if_due(min_words: 200)
      }
    }))
  })

  desks[0].join(edit leaves)
  top.join(edit desks)
}

data BadTrade { desk: Int }

// One desk's second half fails while the other desks are busy storing. Each half counts its stores
// in the book, since `cores.map` may not start it.
fn fail_on_threads() {
  var night = Task.new()
  for round in 0..200 {
    book = night.allocate(links: 8, numbers: 8)
    var failed: Int? = none
    _ = night.fork_lend_join(4, desks => cores.map(desks, desk => desk.run(task => {
      // allow(in-order): the desks have the cores, and each runs its halves as README shows.
      task.fork_lend_join(2, halves => cores.map(halves, half => half.run(leaf => {
        own = 2 * desk.position + half.position
        var head: Ref? = none
        for count in 1..=500 {
          head = push(edit leaf, head, count)
          leaf.set_link(book, own, head)
          leaf.set_number(book, own, count)
        }

        if own == 2 * (round % 4) + 1 { fail BadTrade { desk: desk.position } }
      })))
    }))) catch BadTrade { desk } {
      failed = desk
    }

    check(failed == round % 4, "the night gets its desk's failure")
    for own in 0..8 {
      count = night.number(book, own)
      check(count == 500 or (count == 0 and own / 2 != failed), "a half that starts is finished")
      if count > 0 {
        check_countdown(edit night, follow(edit night, book, own), count)
      }
    }
  }
}

// One object that's larger than a region puts the rest of the chain in the next one.
fn span_regions() {
  numbers = (1 << 26) + 1
  var top = Task.new()
  holder = top.allocate(links: 1)
  _ = top.fork_join(1, (_, edit child) => {
    large = child.allocate(links: 1, numbers: numbers)
    child.set_number(large, numbers - 1, 7)
    child.set_link(large, 0, countdown(edit child, 1000))
    root = child.hold(large)
    child.collect()
    child.set_link(holder, 0, child.held(root))
    child.collect()
  })

  large = follow(edit top, holder, 0)
  check(top.number(large, numbers - 1) == 7, "a large object keeps its last number")
  check_countdown(edit top, follow(edit top, large, 0), 1000)
}

// These are more words than the first block of lifted objects has addresses for.
fn lift_past_a_region() {
  numbers = 30_000_000
  var top = Task.new()
  table = top.allocate(links: 5000)
  var children = top.fork(1)
  for index in 2500..2504 {
    large = children[0].allocate(numbers: numbers)
    children[0].set_number(large, numbers - 1, index)
    children[0].set_link(table, index, large)
    children[0].collect()
  }

  top.join(edit children)
  for index in reverse 2500..2504 {
    large = follow(edit top, table, index)
    check(top.number(large, numbers - 1) == index, "each large object is lifted whole")
  }
}

// Times the join of two children that `work` has run.
fn check_quick_join(what: Str, work: fn(edit Task, edit List<Task>) -> Ref fails heaps.Refusal) {
  check_quicker_than(500us, "a join {what}", () => {
    var top = Task.new(), children = List<Task>()
    object = work(edit top, edit children)
    start = Clock.monotonic()
    top.join(edit children)
    elapsed = Clock.monotonic() - start

    // This also keeps the top alive. It's freed at its last use, which would be timed as the join.
    check(top.number(object, 0) == 1, "a joined object is whole")
    elapsed
  })
}

fn in_two_children(
  edit top: Task,
  edit children: List<Task>,
  work: fn(edit Task) -> Ref fails heaps.Refusal,
) -> Ref {
  children = top.fork(2)
  _ = work(edit children[0])
  work(edit children[1])
}

// How a binary tree is made, which has an object in each leaf.
type Growth = by_fork | by_fork_and_use | by_fork_join | by_fork_join_and_lift

fn grow(edit task: Task, levels: Int, growth: Growth) -> Ref fails heaps.Refusal {
  if levels == 0 { return push(edit task, none, 1) }

  // allow(may-not-terminate): each call has one level fewer.
  match growth {
    :by_fork | :by_fork_and_use => {
      var children = List<Task>()
      leaf =
        in_two_children(edit task, edit children, child => grow(edit child, levels - 1, growth))
      task.join(edit children)
      if growth is :by_fork { leaf } else { push(edit task, leaf, 1) }
    }
    :by_fork_join => task.fork_join(2, (_, edit child) => grow(edit child, levels - 1, growth))[0]
    :by_fork_join_and_lift => {
      node = push(edit task, none, 1)
      _ = task.fork_join(2, (_, edit child) => {
        child.set_link(node, 0, grow(edit child, levels - 1, growth))
      })

      node
    }
  }
}

// A step for each object, block or root would take at least 2 ms in each of these.
fn time_joins() {
  check_quick_join("of 10 million objects", (edit top, edit children) => {
    in_two_children(edit top, edit children, child => {
      head = countdown(edit child, 5_000_000)
      check_countdown(edit child, head, 5_000_000)
      push(edit child, head, 1)
    })
  })

  for growth in Growth.all {
    levels = if growth is :by_fork_join { 23 } else { 16 }
    check_quick_join("of a tree that was made {growth}", (edit top, edit children) => {
      in_two_children(edit top, edit children, child => grow(edit child, levels, growth))
    })
  }

  check_quick_join("of children with 10 million roots each", (edit top, edit children) => {
    in_two_children(edit top, edit children, child => {
      object = push(edit child, none, 1)
      for _ in 0..10_000_000 { _ = child.hold(object) }
      object
    })
  })

  check_quick_join(
    "of children whose own children had 10 million roots",
    (edit top, edit children) => {
      in_two_children(edit top, edit children, child => {
        object = push(edit child, none, 1)
        _ = child.fork_join(1, (_, edit holder) => {
          for _ in 0..10_000_000 { _ = holder.hold(object) }
        })

        object
      })
    },
  )

  check_quick_join(
    "of children that collected all of 10 million objects",
    (edit top, edit children) => {
      object = push(edit top, none, 1)
      in_two_children(edit top, edit children, child => {
        _ = countdown(edit child, 5_000_000)
        child.collect_if_due(min_words: child.heap_words())
        object
      })
    },
  )

  // The parent's list of blocks is full, and has to grow for the next one.
  check_quick_join("to a parent with 2^18 blocks", (edit top, edit children) => {
    join_blocks(edit top, 1 << 18)
    in_two_children(edit top, edit children, child => push(edit child, none, 1))
  })

  check_quick_join("of children that read 200,000 blocks", (edit top, edit children) => {
    var makers = top.fork(200_000)
    objects = List.filled_by(makers.size, maker => push(edit makers[maker], none, 1))
    top.join(edit makers)
    in_two_children(edit top, edit children, child => {
      check(objects.all(object => child.number(object, 0) == 1), "each block is found")
      objects[0]
    })
  })
}

// The first child ends with its join, so the second is the one to list those blocks.
fn collect_beside_blocks() {
  check_quicker_than(20ms, "collecting 100 times beside a sibling's 200,000 blocks", () => {
    var top = Task.new()
    times = top.fork_join(2, (number, edit child) => {
      if number == 0 {
        join_blocks(edit child, 200_000)
        return 0s
      }

      child.collect()
      start = Clock.monotonic()
      for _ in 0..100 {
        join_blocks(edit child, 1)
        child.collect()
      }

      Clock.monotonic() - start
    })

    times[1]
  })
}

// Four threads fill a table, and read each other's results as they appear. One of them stores
// objects that reach their desk's, so its links are diverted. The join has none of that to copy.
fn fill_table() {
  size = 1_000_000
  times = List.filled_by(3, _ => {
    var top = Task.new()
    table = top.allocate(links: size)
    var desks = top.fork(1)
    hedge = push(edit desks[0], none, -1)
    var leaves = desks[0].fork(4)
    heaps.lend(edit leaves, tickets => {
      _ = cores.map(tickets, ticket => ticket.run(leaf => {
        for round in 0..size / 4 {
          index = 4 * round + ticket.position
          rest = if ticket.position == 0 and round >= size / 5 { some(hedge) } else { none }
          leaf.set_link(table, index, push(edit leaf, rest, index))
          if leaf.link(table, index ^ 1) is some(theirs) {
            check(leaf.number(theirs, 0) == index ^ 1, "a sibling's result is whole")
          }

          leaf.collect_if_due()
        }
      }))
    })

    desks[0].join(edit leaves)
    start = Clock.monotonic()
    top.join(edit desks)
    elapsed = Clock.monotonic() - start
    root = top.hold(table)
    top.collect()
    check(
      top.heap_words() == 1 + size + 3 * size + 3,
      "the table, its results and the hedge are left",
    )
    for index in 0..size {
      result = follow(edit top, top.held(root), index)
      check(top.number(result, 0) == index, "each result is in its place")
    }

    elapsed
  })

  check(times.any(elapsed => elapsed < 1ms), "a join after a million stores takes under 1 ms")
}

// The last leaf is all that keeps its ancestors' frozen heaps, and they all go with it.
fn drop_deep_tree() {
  var leaf = Task.new()
  for _ in 0..1_000_000 {
    var children = leaf.fork(1)
    leaf = children.pop() else panic("it has one child")
  }

  check(leaf.depth == 1_000_000, "each fork goes one deeper")
}

// Each join puts off the one below it, and the top is dropped with all of that still to do.
fn drop_deep_backlog() {
  var path: List<Task> = [Task.new()]
  for level in 1..=300_000 {
    fork_down_to(edit path, level)
    _ = path[level].allocate()
  }

  join_up(edit path)
  check(path[0].heap_words() == 300_000, "the top has each level's object")
}

// Each level adds to a chain, and the last lifts all of it to the top.
fn deep_tree() {
  levels = 100_000
  var path: List<Task> = [Task.new()]
  holder = path[0].allocate(links: 1)
  var head: Ref? = none
  for level in 1..=levels {
    fork_down_to(edit path, level)
    head = push(edit path[level], head, level)
  }

  path[levels].set_link(holder, 0, head)
  join_up(edit path)
  root = path[0].hold(follow(edit path[0], holder, 0))
  path[0].collect()
  check(path[0].heap_words() == 3 * levels, "only the chain is left")
  check_countdown(edit path[0], path[0].held(root), levels)
}

fn main() {
  with Heaps = heaps.new() {
    check_memory()
    race_on_threads()
    fail_on_threads()
    span_regions()
    lift_past_a_region()
    time_joins()
    collect_beside_blocks()
    fill_table()
    update_shared_objects()
    copy_runs()
    collect_lopsided_trees()
    publish_at_any_depth()
    read_at_any_depth()
    deep_tree()
    drop_deep_tree()
    drop_deep_backlog()
  }
}
