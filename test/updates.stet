// Desks update what they share, at full size. large.stet runs this, so that its threads don't
// compete with the joins that are timed there.
part of large

fn counts_up_to(numbers: [Int], end: Size) -> Bool {
  numbers.sorted() == List.filled_by(end, number => number)
}

fn add_to_totals(way: Way) {
  var top = Task.new()
  totals = top.allocate(numbers: 2)
  seen = run_children(edit top, way, 4, (number, edit desk) => {
    desk.add_to_number(totals, 1, -(number + 1))
    List.filled_by(1_000_000, _ => desk.add_to_number(totals, 0, 1))
  })

  check(top.numbers(totals) == [4_000_000, -10], "no add is lost")
  check(counts_up_to(seen.flat_map(list => list), 4_000_000), "each add finds another number")
}

fn fill_cache(way: Way) {
  var top = Task.new()
  cache = top.allocate(links: 5000)
  outcomes = run_children(edit top, way, 4, (_, edit desk) => {
    winners = List.filled_by(5000, index => {
      curve = desk.allocate(numbers: 365)
      outcome = desk.replace_link(cache, index, none, curve)
      check(outcome.is_stored == (outcome.found is none), "only an empty link is replaced")
      check(desk.depth_of(curve) == Int(not outcome.is_stored), "only a winner is lifted")
      if outcome.found is some(winner) {
        check(desk.depth_of(winner) == 0, "a winner is in the top heap")
      }

      outcome.found
    })

    desk.collect()
    winners
  })

  for index in 0..5000 {
    found = outcomes.filter_map(winners => winners[index])
    check(found.size == 3, "one desk wins each link")
    check(
      found.all(winner => top.is_same(winner, follow(edit top, cache, index))),
      "the others find the winner",
    )
  }

  check(top.heap_words() == 1_835_001, "the top has only the cache and its winners")
}

fn list_breaches(way: Way) {
  var top = Task.new()
  book = top.allocate(links: 1)
  run_children(edit top, way, 4, (number, edit desk) => {
    var head: Ref? = none
    for serial in number * 100_000..(number + 1) * 100_000 {
      breach = push(edit desk, head, serial)
      loop {
        outcome = desk.replace_link(book, 0, head, breach)
        head = outcome.found
        if outcome.is_stored { break }
        desk.set_link(breach, 0, head)
      }

      desk.collect_if_due(min_words: 1000)
    }
  })

  var serials = List<Int>(), at = top.link(book, 0)
  while at is some(breach) {
    serials.push(top.number(breach, 0))
    at = top.link(breach, 0)
  }

  check(counts_up_to(serials, 400_000), "the list has each breach once")
}

fn lift_counter_while_adding() {
  var top = Task.new()
  (curve, book) = (top.allocate(numbers: 365), top.allocate(links: 1))
  var desks = top.fork(1)
  counter = desks[0].allocate(links: 1, numbers: 1)
  made = run_children(edit desks[0], :on_threads, 4, (number, edit child) => {
    var own = List<Ref>()
    if number == 0 {
      (x, y) = (child.allocate(links: 2), child.allocate())
      child.set_link(x, 0, y)
      child.set_link(x, 1, curve)
      check(child.replace_link(counter, 0, none, x).is_stored, "an empty link is replaced")
      own = [x, y]
      check(
        own.all(object => child.depth_of(object) == 1),
        "a replace lifts only as far as it must",
      )
    }

    for count in 0..100_000 {
      if number == 0 and count == 50_000 { child.set_link(book, 0, counter) }
      child.add_to_number(counter, 0, 1)
    }

    own
  })

  edit desk = desks[0]
  for ref in [counter, follow(edit desk, book, 0)] {
    check(desk.number(ref, 0) == 400_000, "no add is lost to a lift")
  }

  check(
    (made[0] + [counter]).all(object => desk.depth_of(object) == 0),
    "the counter rose with all that it reaches",
  )
  top.join(edit desks)
  check(top.number(counter, 0) == 400_000, "the top's join keeps the adds")
}

fn keep_worst_scenario(way: Way) {
  var top = Task.new()
  book = top.allocate(links: 1)
  stored = run_children(edit top, way, 4, (number, edit desk) => {
    var count = 0
    for serial in number..400_000 by 4 {
      scenario = desk.allocate(numbers: 365)
      desk.set_number(scenario, 0, (7919 * serial + 12_345) % 100_003 - 50_000)
      desk.set_number(scenario, 1, serial)
      if desk.keep_lowest(book, 0, scenario) { count += 1 }
      desk.collect_if_due()
    }

    desk.collect()
    count
  }).sum()

  check(
    top.numbers(follow(edit top, book, 0))[..2] == [-50_000, 76_816],
    "the worst scenario is kept",
  )
  check(stored <= 46 and top.heap_words() == 2 + 366 * stored, "only what's stored is lifted")
}

// Copying each object whole would take minutes.
fn rank_large_objects() {
  check_quicker_than(100ms, "ranking objects of 10 million numbers 10,000 times", () => {
    var top = Task.new()
    book = top.allocate(links: 1)
    top.set_link(book, 0, top.allocate(numbers: 10_000_000))
    offer = top.allocate(numbers: 10_000_000)
    top.set_number(offer, 100, 1)
    var desks = top.fork(1)
    start = Clock.monotonic()
    for _ in 0..10_000 {
      check(not desks[0].keep_lowest(book, 0, offer), "a higher offer loses")
    }

    elapsed = Clock.monotonic() - start
    top.join(edit desks)
    elapsed
  })
}

fn time_adds(add: concurrent fn(edit Task, Ref) fails heaps.Refusal) -> Duration {
  var top = Task.new()
  total = top.allocate(numbers: 1)
  start = Clock.monotonic()
  run_children(edit top, :on_threads, 4, (_, edit desk) => {
    for _ in 0..250_000 { add(edit desk, total) }
  })

  check(top.number(total, 0) == 1_000_000, "no add is lost")
  Clock.monotonic() - start
}

fn update_shared_objects() {
  for way in ways {
    add_to_totals(way)
    fill_cache(way)
    list_breaches(way)
    keep_worst_scenario(way)
  }

  lift_counter_while_adding()
  rank_large_objects()
  holding_all = time_adds((edit desk, total) => atomic Heaps {
    desk.set_number(total, 0, desk.number(total, 0) + 1)
  })

  check_quicker_than(holding_all, "adding to one total", () => {
    time_adds((edit desk, total) => { desk.add_to_number(total, 0, 1) })
  })
}
