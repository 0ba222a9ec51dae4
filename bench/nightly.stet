// Times a trader's nightly run. Pass how many nights to run, and optionally how many trades there
// are. Set STET_CORES=1 to time it on one core.
import cores
import heaps { Heaps, Ref, Root, Task }

const curve_count = 64
const days = 365
const desk_count = 64
const flows_per_trade = 30
const trades_per_large_leaf = 300

// A trade links to its curve, and has these numbers.
const megawatts = 0
const first_day = 1

// A cash flow links to the one before it, and has these numbers.
const amount = 0
const running_total = 1

// A result's one number is its value. It links to its trade, and sometimes to its cash flows.
const its_trade = 0
const its_flows = 1

data Desk { table: Ref, leaf_size: Int, stores_results: Bool }

// What the top task finds when it reads the results.
data Totals { results: Int = 0, value: Int = 0, megawatts: Int = 0, kept_value: Int = 0 }

fn price_of(curve: Int, day: Int) -> Int { 40 + (curve * 7 + day * 13) % 61 }

fn curve_of(trade: Int) -> Int { trade * 11 % curve_count }

fn megawatts_of(trade: Int) -> Int { 1 + trade % 97 }

fn first_day_of(trade: Int) -> Int { trade * 31 % (days - flows_per_trade) }

fn keeps_flows(trade: Int) -> Bool { trade % 50 == 0 }

fn make_trades(edit top: Task, count: Size) -> List<Ref> {
  curves = List.filled_by(curve_count, number => {
    curve = top.allocate(numbers: days)
    for day in 0..days { top.set_number(curve, day, price_of(number, day)) }
    curve
  })

  List.filled_by(count, number => {
    trade = top.allocate(links: 1, numbers: 2)
    top.set_link(trade, 0, curves[curve_of(number)])
    top.set_number(trade, megawatts, megawatts_of(number))
    top.set_number(trade, first_day, first_day_of(number))
    trade
  })
}

fn value_trade(edit leaf: Task, trade: Ref, number: Int) -> Ref {
  curve = leaf.link(trade, 0) else panic("a trade has a curve")
  size = leaf.number(trade, megawatts)
  start = leaf.number(trade, first_day)
  var latest: Ref? = none, total = 0
  for day in start..start + flows_per_trade {
    earned = size * leaf.number(curve, day)
    total += earned
    flow = leaf.allocate(links: 1, numbers: 2)
    leaf.set_link(flow, 0, latest)
    leaf.set_number(flow, amount, earned)
    leaf.set_number(flow, running_total, total)
    latest = flow
  }

  result = leaf.allocate(links: 2, numbers: 1)
  leaf.set_link(result, its_trade, trade)
  if keeps_flows(number) { leaf.set_link(result, its_flows, latest) }
  leaf.set_number(result, 0, total)
  result
}

// A branch of a desk's tree has two links, and no numbers.
fn make_branch(edit task: Task, left: Ref, right: Ref) -> Ref {
  branch = task.allocate(links: 2)
  task.set_link(branch, 0, left)
  task.set_link(branch, 1, right)
  branch
}

fn run_leaf(edit leaf: Task, desk: Desk, trades: [Ref], first: Int, end: Int) -> Ref? {
  var tree: Root? = none
  for number in first..end {
    result = value_trade(edit leaf, trades[number], number)
    if desk.stores_results {
      leaf.set_link(desk.table, number, result)
    } else if tree is some(root) {
      leaf.set_held(root, make_branch(edit leaf, leaf.held(root), result))
    } else {
      tree = leaf.hold(result)
    }

    leaf.collect_if_due()
  }

  leaf.collect()
  leaf.held(try tree)
}

// Returns the tree of results, unless they were stored in the table.
fn run_desk(edit task: Task, desk: Desk, trades: [Ref], first: Int, end: Int) -> Ref? {
  if end - first <= desk.leaf_size { return run_leaf(edit task, desk, trades, first, end) }
  bounds = [first, (first + end) / 2, end]

  // allow(may-not-terminate): each call has half as many trades.
  halves = task.fork_join(2, (half, edit child) => {
    run_desk(edit child, desk, trades, bounds[half], bounds[half + 1])
  })

  make_branch(edit task, try halves[0], try halves[1])
}

fn Totals.add_result(edit self, edit top: Task, result: Ref) {
  @results += 1
  @value += top.number(result, 0)
  @megawatts += top.number(top.link(result, its_trade) else panic("it has a trade"), megawatts)
  var flow = top.link(result, its_flows)
  while flow is some(kept) {
    @kept_value += top.number(kept, amount)
    flow = top.link(kept, 0)
  }
}

// A tree has the shape that `run_desk` and `run_leaf` gave it, so its size says where results are.
fn Totals.add_tree(edit self, edit top: Task, tree: Ref, size: Int, leaf_size: Int) {
  var rest = tree, left = size
  while left > 1 {
    right = if left > leaf_size { left - left / 2 } else { 1 }

    // allow(may-not-terminate): each call has fewer results.
    @add_tree(edit top, top.link(rest, 1) else panic("a branch is full"), right, leaf_size)
    rest = top.link(rest, 0) else panic("a branch is full")
    left -= right
  }

  @add_result(edit top, rest)
}

fn leaf_size_of(desk: Int) -> Int {
  if desk % 4 == 3 { 1 } else { trades_per_large_leaf }
}

fn run_night(trade_count: Size) -> Totals {
  var top = Task.new()
  trades = make_trades(edit top, trade_count)
  table = top.allocate(links: trade_count)
  bounds = List.filled_by(desk_count + 1, desk => desk * trade_count / desk_count)

  trees = top.fork_lend_join(desk_count, tickets => {
    cores.map(tickets, ticket => ticket.run(task => {
      number = ticket.position
      desk = Desk { table, leaf_size: leaf_size_of(number), stores_results: number / 4 % 2 == 0 }
      run_desk(edit task, desk, trades, bounds[number], bounds[number + 1])
    }))
  })

  table_root = top.hold(table)
  tree_roots = trees.map(tree => tree.map(branch => top.hold(branch)))
  top.collect()

  var totals = Totals {}
  for number, tree in tree_roots {
    if tree is some(root) {
      size = bounds[number + 1] - bounds[number]
      totals.add_tree(edit top, top.held(root), size, leaf_size_of(number))
    }
  }

  results = top.held(table_root)
  for number in 0..trade_count {
    if top.link(results, number) is some(result) { totals.add_result(edit top, result) }
  }

  totals
}

fn main() {
  numbers = Env.args().map(arg => Size.of(arg.to_int() else -1) else panic("that isn't a count"))
  nights = numbers.get(0) else 5
  trade_count = numbers.get(1) else 2_000_000
  with Heaps = heaps.new() {
    start = Clock.monotonic()
    var totals = Totals {}
    for _ in 0..nights { totals = run_night(trade_count) }
    Console.print("{totals}")
    Log.line("{(Clock.monotonic() - start) / max(nights, 1)} a night")
  }
}
