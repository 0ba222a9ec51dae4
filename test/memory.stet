// Jobs whose peak memory is checked. The peak is the whole process's, so large.stet runs these
// first, and those with the lowest limit come first here.
part of large

fn check_peak(megabytes: Int, what: Str) {
  :ok(_, _, peak) = Process.resource_usage() else panic("the system gives a process's peak")
  check(
    peak < megabytes * 1_000_000,
    "{what} take under {megabytes} MB, and they took {peak / 1_000_000}",
  )
}

fn make_temporaries(edit task: Task, count: Int) {
  for _ in 0..count { _ = task.allocate(links: 1, numbers: 1) }
}

fn drop_small_answers(way: Way, rounds: Int, temporaries: Int) {
  var night = Task.new()
  for _ in 0..rounds {
    run_children(edit night, way, 4, (_, edit desk) => {
      answer = desk.hold(desk.allocate(numbers: 1))
      make_temporaries(edit desk, temporaries)
      desk.collect_if_due()
      desk.held(answer)
    })

    night.collect_if_due()
  }

  check_peak(100, "rounds of desks {way} with {temporaries} temporary objects")
}

// All that a desk has survives its own collection, and is garbage once it's joined.
fn drop_chains(way: Way, rounds: Int) {
  var night = Task.new()
  for _ in 0..rounds {
    run_children(edit night, way, 4, (_, edit desk) => {
      _ = desk.hold(countdown(edit desk, 50_000))
      desk.collect_if_due()
    })

    night.collect_if_due()
  }

  check_peak(100, "rounds of desks {way} that keep a chain")
}

fn collect_many_children(count: Size, temporaries: Int) {
  var night = Task.new()
  _ = night.fork_lend_join(count, tickets => cores.map(tickets, ticket => ticket.run(child => {
    _ = child.hold(child.allocate(numbers: 1))
    make_temporaries(edit child, temporaries)
    child.collect()
  })))

  check(night.heap_words() == 2 * count, "each child keeps two words")
  check_peak(150, "children that collect {temporaries} temporary objects")
}

// The whole jobs take a minute in a script's build, so it runs a fifth of each. If any of them
// leaked, that would still be far over the limit. slow/full_size.sh runs them whole.
fn check_memory() {
  divisor = if Env.args().is_empty() { 5 } else { 1 }
  for temporaries in [40_000, 44_000, 50_000, 85_000] {
    drop_small_answers(:on_threads, 2000 / divisor, temporaries)
  }

  drop_small_answers(:by_fork, 2000 / divisor, 50_000)
  for way in ways { drop_chains(way, 500 / divisor) }
  for temporaries in [50_000, 300_000] { collect_many_children(20_000 / divisor, temporaries) }
}
