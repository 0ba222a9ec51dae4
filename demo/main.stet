// An energy trader's nightly run, which looks for each desk's worst year among many simulated ones.
// The desks run on all cores. Each splits its scenarios in half until few are left, and a scenario
// builds a year of cash flows that's nearly always garbage a moment later.
import cores
import heaps { Heaps, Ref, Task }
import random

const days = 365
const scenarios_per_leaf = 64

data Desk { name: Text, megawatts: Int, fixed_price: Int }

const desks: List<Desk> = [
  Desk { name: "Wind", megawatts: 120, fixed_price: 71 },
  Desk { name: "Solar", megawatts: 80, fixed_price: 74 },
  Desk { name: "Gas", megawatts: 200, fixed_price: 79 },
  Desk { name: "Retail", megawatts: -300, fixed_price: 86 },
]

// A cash flow has one link, to the day before, and these two numbers.
const day_before = 0
const amount = 0
const running_total = 1

// An entry for the worst year of all links to that year. It ranks by the year's total, and then by
// its desk's position, so a tie ends the same way on any number of cores.
const its_year = 0
const its_total = 0
const its_desk = 1

// The expected price of a megawatt-hour on each day, which is highest in winter.
fn make_curve(edit task: Task) -> Ref {
  curve = task.allocate(numbers: days)
  for day in 0..days { task.set_number(curve, day, 60 + (day - days / 2).abs() / 5) }
  curve
}

// Returns the cash flow of the year's last day.
fn simulate_year(edit task: Task, desk: Desk, curve: [Int], scenario: Int) -> Ref {
  var rng = random.new(scenario), drift = 0, total = 0
  var latest = task.allocate(links: 1, numbers: 2)
  for expected in curve {
    drift += rng.below(3) - 1
    earned = 24 * desk.megawatts * (expected + drift - desk.fixed_price)
    total += earned
    flow = task.allocate(links: 1, numbers: 2)
    task.set_link(flow, day_before, latest)
    task.set_number(flow, amount, earned)
    task.set_number(flow, running_total, total)
    latest = flow
  }

  latest
}

fn worse(edit task: Task, a: Ref, b: Ref) -> Ref {
  if task.number(b, running_total) < task.number(a, running_total) { b } else { a }
}

fn worst_year(edit task: Task, desk: Desk, curve: Ref, first: Int, end: Int) -> Ref {
  if end - first > scenarios_per_leaf {
    bounds = [first, (first + end) / 2, end]

    // allow(may-not-terminate): each call has half as many scenarios.
    halves = task.fork_join(2, (half, edit child) => {
      worst_year(edit child, desk, curve, bounds[half], bounds[half + 1])
    })

    // The children's objects are this task's now.
    return worse(edit task, halves[0], halves[1])
  }

  prices = task.numbers(curve)
  worst = task.hold(simulate_year(edit task, desk, prices, first))
  for scenario in first + 1..end {
    year = simulate_year(edit task, desk, prices, scenario)
    task.set_held(worst, worse(edit task, task.held(worst), year))
    task.collect_if_due()
  }

  // Otherwise this leaf's garbage would be handed to its parent.
  task.collect()
  task.held(worst)
}

fn worst_day(edit task: Task, year: Ref) -> Int {
  var flow = year, worst = task.number(year, amount)
  while task.link(flow, day_before) is some(earlier) {
    worst = min(worst, task.number(flow, amount))
    flow = earlier
  }

  worst
}

fn make_entry(edit task: Task, year: Ref, position: Int) -> Ref {
  entry = task.allocate(links: 1, numbers: 2)
  task.set_link(entry, its_year, year)
  task.set_number(entry, its_total, task.number(year, running_total))
  task.set_number(entry, its_desk, position)
  entry
}

fn describe(edit task: Task, year: Ref) -> Text {
  total = task.number(year, running_total).with_commas()
  "worst year {total}, with a worst day of {worst_day(edit task, year).with_commas()}"
}

fn report(scenarios: Int) -> List<Text> {
  var night = Task.new()
  curve = make_curve(edit night)
  book = night.allocate(links: desks.size)
  worst_of_all = night.allocate(links: 1)

  night.fork_lend_join(desks.size, tickets => {
    _ = cores.map(tickets, ticket => ticket.run(task => {
      year = worst_year(edit task, desks[ticket.position], curve, 0, scenarios)
      task.set_link(book, ticket.position, year)  // This lifts the whole year to the night's heap.
      task.keep_lowest(worst_of_all, 0, make_entry(edit task, year, ticket.position))
    }))
  })

  lines = List.filled_by(desks.size, position => {
    year = night.link(book, position) else panic("each desk stores a year")
    "{desks[position].name}: {describe(edit night, year)}"
  })

  entry = night.link(worst_of_all, 0) else panic("each desk offers an entry")
  year = night.link(entry, its_year) else panic("an entry has a year")
  lines + ["All desks: {describe(edit night, year)} ({desks[night.number(entry, its_desk)].name})"]
}

fn main() {
  with Heaps = heaps.new() {
    for line in report(20_000) { Console.print(line) }
  }
}
