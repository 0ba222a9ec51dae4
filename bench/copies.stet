// Times each kind of copy against a loop over single fields, on four desks at once.
import cores
import heaps { Heaps, Ref, Refusal, Task }

const days = 365
const desk_count = 4

// This many links are each desk's.
const slice = 250_000

type Method = by_loop | by_copy

fn Method.copy_numbers(self, edit task: Task, source: Ref, destination: Ref, to: Int) {
  match self {
    :by_copy => task.copy_numbers(source, 0, destination, to, days)
    :by_loop => {
      for day in 0..days {
        task.set_number(destination, to + day, task.number(source, day))
      }
    }
  }
}

// Returns how long that took.
fn Method.copy_links(
  self,
  edit task: Task,
  source: Ref,
  from: Int,
  destination: Ref,
  to: Int,
) -> Duration {
  start = Clock.monotonic()
  match self {
    :by_copy => task.copy_links(source, from, destination, to, slice)
    :by_loop => {
      for at in 0..slice {
        task.set_link(destination, to + at, task.link(source, from + at))
      }
    }
  }

  Clock.monotonic() - start
}

fn on_desks<R: Owned + Copy>(
  edit parent: Task,
  work: concurrent fn(Int, edit Task) -> R fails Refusal,
) -> List<R> {
  parent.fork_lend_join(desk_count, tickets => {
    cores.map(tickets, ticket => ticket.run(desk => work(ticket.position, edit desk)))
  })
}

fn copy_curves(method: Method) -> Duration {
  start = Clock.monotonic()
  var top = Task.new()
  curve = top.allocate(numbers: days)
  _ = on_desks(edit top, (_, edit desk) => {
    own = desk.allocate(numbers: days)
    for _ in 0..100_000 { method.copy_numbers(edit desk, curve, own, 0) }
  })

  Clock.monotonic() - start
}

fn write_years(method: Method) -> Duration {
  start = Clock.monotonic()
  var top = Task.new()
  sheet = top.allocate(numbers: desk_count * 10_000 * days)
  _ = on_desks(edit top, (number, edit desk) => {
    own = desk.allocate(numbers: days)
    for year in number * 10_000..(number + 1) * 10_000 {
      for day in 0..days { desk.set_number(own, day, year) }
      method.copy_numbers(edit desk, own, sheet, days * year)
    }
  })

  if top.number(sheet, days) != 1 { panic("a year was lost") }
  Clock.monotonic() - start
}

// Whose table a copy is from or to. A desk's parent is a region, which is the top's child. A desk
// makes its copy in a child of `fork_join`, which has the last table.
type Owner = top | region | desk | child

fn full_table(edit task: Task, links: heaps.FieldCount) -> Ref {
  table = task.allocate(links)
  for index in 0..links { task.set_link(table, index, task.allocate(numbers: 1)) }
  table
}

// A table to copy from, and one to copy to.
data Tables { full: Ref, empty: Ref }

fn make_tables(edit task: Task) -> Tables {
  Tables {
    full: full_table(edit task, desk_count * slice),
    empty: task.allocate(desk_count * slice),
  }
}

// Returns the slowest desk's time.
fn copy_slices(method: Method, from: Owner, to: Owner) -> Duration {
  var top = Task.new()
  tops = make_tables(edit top)
  var regions = top.fork(1)
  regions_own = make_tables(edit regions[0])
  times = on_desks(edit regions[0], (number, edit desk) => {
    desks = make_tables(edit desk)
    desk.fork_join(1, (_, edit child) => {
      tables = [tops, regions_own, desks, make_tables(edit child)]
      first = number * slice
      method.copy_links(edit child, tables[Int(from)].full, first, tables[Int(to)].empty, first)
    })[0]
  })

  top.join(edit regions)
  times.max() else panic("there are desks")
}

fn compare(what: Str, time: fn(Method) -> Duration fails Refusal) {
  times = Method.all.map(method => (time(method).float_seconds() * 1000.0).to_fixed(1).pad_start(8))
  Console.print("{times[0]} ms by a loop {times[1]} ms by a copy  {what}")
}

fn main() {
  with Heaps = heaps.new() {
    compare("the top's curve, 100,000 times", copy_curves)
    compare("10,000 years to the top's sheet", write_years)
    for from in Owner.all {
      for to in Owner.all {
        compare(
          "links from the {from.name} to the {to.name}",
          method => copy_slices(method, from, to),
        )
      }
    }
  }
}
