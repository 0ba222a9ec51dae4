// The helpers that the parts of large.stet share. Those that the .tests files use too are in
// helpers.stet.
part of large

// How the jobs of four desks are run.
const ways: List<Way> = [:on_threads, :by_fork_join, :by_fork]

const days = 365

fn check(is_true: Bool, what: Str) {
  if not is_true { panic("expected that {what}") }
}

fn push(edit task: Task, rest: Ref?, value: Int) -> Ref {
  head = task.allocate(links: 1, numbers: 1)
  task.set_link(head, 0, rest)
  task.set_number(head, 0, value)
  head
}

// Builds a chain that counts down to 1.
fn countdown(edit task: Task, from: Int) -> Ref {
  var head = push(edit task, none, 1)
  for value in 2..=from { head = push(edit task, head, value) }
  head
}

fn check_countdown(edit task: Task, head: Ref, from: Int) {
  var at: Ref? = head
  for value in reverse 1..from + 1 {
    object = at else panic("a chain was cut short")
    check(task.number(object, 0) == value, "a chain keeps its numbers")
    at = task.link(object, 0)
  }

  check(at is none, "a chain ends where it did")
}

// Checks the best of three times, which leaves out a stall.
fn check_quicker_than(limit: Duration, what: Str, time: fn() -> Duration fails heaps.Refusal) {
  var best = 1h
  for _ in 0..3 {
    best = min(best, time())
    if best < limit { return }
  }

  panic("expected that {what} takes under {limit}, and it took {best}")
}

// Copies a run of numbers, or of links.
type Copier = by_call | by_loop

fn Copier.copy_year(self, edit task: Task, source: Ref, destination: Ref, to: Int) {
  match self {
    :by_call => task.copy_numbers(source, 0, destination, to, days)
    :by_loop => {
      for day in 0..days {
        task.set_number(destination, to + day, task.number(source, day))
      }
    }
  }
}

fn Copier.copy_million(self, edit task: Task, source: Ref, from: Int, destination: Ref, to: Int) {
  match self {
    :by_call => task.copy_links(source, from, destination, to, 1_000_000)
    :by_loop => {
      for at in 0..1_000_000 {
        task.set_link(destination, to + at, task.link(source, from + at))
      }
    }
  }
}
