// Desks copy runs of fields, at full size. large.stet runs this.
part of large

// Each of these jobs checks what it has copied, and returns how long the desks took.
fn copy_curves(way: Way, copier: Copier) -> Duration {
  var top = Task.new()
  curve = top.allocate(numbers: days)
  for day in 0..days { top.set_number(curve, day, day) }
  start = Clock.monotonic()
  run_children(edit top, way, 4, (_, edit desk) => {
    own = desk.allocate(numbers: days)
    for round in 0..100_000 {
      copier.copy_year(edit desk, curve, own, 0)
      check(desk.add_to_number(own, round % days, 1) == round % days, "a copy undoes a shock")
    }
  })

  Clock.monotonic() - start
}

fn write_years(way: Way, copier: Copier) -> Duration {
  var top = Task.new()
  sheet = top.allocate(numbers: 14_600_000)
  start = Clock.monotonic()
  run_children(edit top, way, 4, (number, edit desk) => {
    own = desk.allocate(numbers: days)
    for year in 10_000 * number..10_000 * (number + 1) {
      for day in 0..days { desk.set_number(own, day, year) }
      copier.copy_year(edit desk, own, sheet, days * year)
    }
  })

  elapsed = Clock.monotonic() - start
  for index in 0..14_600_000 {
    check(top.number(sheet, index) == index / days, "each year is in its place")
  }

  elapsed
}

fn take_slices(way: Way, copier: Copier) -> Duration {
  var top = Task.new()
  table = top.allocate(links: 4_000_000)
  for index in 0..4_000_000 {
    trade = top.allocate(numbers: 1)
    top.set_number(trade, 0, index)
    top.set_link(table, index, trade)
  }

  times = run_children(edit top, way, 4, (number, edit desk) => {
    own = desk.allocate(links: 1_000_000)
    start = Clock.monotonic()
    copier.copy_million(edit desk, table, 1_000_000 * number, own, 0)
    elapsed = Clock.monotonic() - start
    var sum = 0
    for index in 0..1_000_000 { sum += desk.number(follow(edit desk, own, index), 0) }
    check(sum == 1_000_000_000_000 * number + 499_999_500_000, "a desk has its own slice")
    check(desk.heap_words() == 1_000_001, "copying links copies no object")
    elapsed
  })

  times.max() else panic("there are four")
}

fn hand_in_results(way: Way, copier: Copier) -> Duration {
  var top = Task.new()
  table = top.allocate(links: 4_000_000)
  times = run_children(edit top, way, 4, (number, edit desk) => {
    own = desk.allocate(links: 1_000_000)
    for at in 0..1_000_000 {
      desk.set_link(own, at, push(edit desk, none, 1_000_000 * number + at))
    }

    start = Clock.monotonic()
    copier.copy_million(edit desk, own, 0, table, 1_000_000 * number)
    elapsed = Clock.monotonic() - start
    desk.collect()
    elapsed
  })

  check(top.heap_words() == 1 + 4 * 4_000_000, "only the results are lifted")
  for index in 0..4_000_000 {
    check(top.number(follow(edit top, table, index), 0) == index, "each result is in its place")
  }

  times.max() else panic("there are four")
}

fn check_faster(times: Int, what: Str, job: fn(Way, Copier) -> Duration fails heaps.Refusal) {
  _ = job(:by_fork_join, :by_call)
  check_quicker_than(job(:on_threads, :by_loop) / times, what, () => job(:on_threads, :by_call))
}

fn copy_runs() {
  check_faster(3, "copying curves", copy_curves)
  check_faster(3, "writing years to a sheet", write_years)
  check_faster(1, "taking slices of a table", take_slices)
  check_faster(1, "copying results to a table", hand_in_results)
}
