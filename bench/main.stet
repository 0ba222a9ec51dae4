// Times each operation.
import cores
import heaps { Heaps, Ref, Task }

const count = 10_000_000

// Builds a chain of objects of four words each, and returns its head.
fn make_chain(edit task: Task, size: Int) -> Ref {
  var head = task.allocate(links: 1, numbers: 2)
  for number in 1..size {
    next = task.allocate(links: 1, numbers: 2)
    task.set_link(next, 0, head)
    task.set_number(next, 0, number)
    head = next
  }

  head
}

fn sum_chain(edit task: Task, head: Ref) -> Int {
  var at = head, sum = 0
  loop {
    sum += task.number(at, 0)
    at = task.link(at, 0) else return sum
  }
}

// Makes short chains, and keeps only the latest.
fn churn(edit task: Task, objects: Int) {
  latest = task.hold(task.allocate())
  for _ in 0..objects / 100 {
    task.set_held(latest, make_chain(edit task, 100))
    task.collect_if_due()
  }
}

fn split(edit task: Task, levels: Int) {
  // allow(may-not-terminate): each call has one level fewer.
  if levels > 0 {
    _ = task.fork_join(2, (_, edit child) => split(edit child, levels - 1))
  }
}

fn on_cores(edit parent: Task, children: Size, work: concurrent fn(edit Task) fails heaps.Refusal) {
  _ = parent.fork_lend_join(children, tickets => cores.map(tickets, ticket => ticket.run(work)))
}

fn time<R: Owned>(what: Str, times: Int, work: fn() -> R fails heaps.Refusal) -> R {
  start = Clock.monotonic()
  result = work()
  nanoseconds = (Clock.monotonic() - start).float_seconds() * 1e9 / F64(times)
  Console.print("{nanoseconds.to_fixed(1).pad_start(8)} ns  {what}")
  result
}

fn check_sum(sum: Int) {
  if sum != count * (count - 1) / 2 { panic("the chain was damaged") }
}

fn time_one_thread() {
  var top = Task.new()
  time(
    "make a temporary object, with its share of collecting",
    10 * count,
    () => churn(edit top, 10 * count),
  )

  holder = top.allocate(links: 1)
  above = make_chain(edit top, count)
  var children = top.fork(1)
  edit child = children[0]
  check_sum(time("read two fields of an ancestor's", count, () => sum_chain(edit child, above)))
  chain = child.hold(time("make an object that stays", count, () => make_chain(edit child, count)))
  check_sum(
    time("read two fields of one's own", count, () => sum_chain(edit child, child.held(chain)))
  )
  time("collect, for each live object", count, () => child.collect())
  time("lift, for each object", count, () => child.set_link(holder, 0, child.held(chain)))
  child.collect()
  check_sum(
    time(
      "read two fields of a lifted object",
      count,
      () => sum_chain(edit child, child.held(chain)),
    )
  )
  time("make and lift one object", count, () => {
    for _ in 0..count { child.set_link(holder, 0, child.allocate(numbers: 1)) }
  })

  top.join(edit children)
  time("fork and join two children", 1 << 20, () => split(edit top, 20))
}

fn time_joins() {
  for objects in [10, 10_000, count] {
    var top = Task.new()
    var children = top.fork(2)
    heads = List.filled_by(2, child => make_chain(edit children[child], objects))
    time(
      "join two children of {objects.with_commas()} objects each",
      1,
      () => top.join(edit children),
    )
    if objects == count {
      check_sum(
        time("read two fields of a joined child's", count, () => sum_chain(edit top, heads[0]))
      )
    }
  }
}

// Each of these is the time of one operation, while every core is doing the same.
fn time_all_cores() {
  var top = Task.new()
  threads = cores.count()
  chain = make_chain(edit top, count)
  holder = top.allocate(links: 1, numbers: 1)
  Console.print("On each of {threads} cores at once:")
  time(
    "make a temporary object",
    10 * count,
    () => on_cores(edit top, threads, task => churn(edit task, 10 * count)),
  )
  time(
    "read two fields of an ancestor's",
    count,
    () => on_cores(edit top, threads, task => check_sum(sum_chain(edit task, chain))),
  )
  time("make and lift one object", 1 << 20, () => on_cores(edit top, threads, task => {
    for _ in 0..1 << 20 { task.set_link(holder, 0, task.allocate(numbers: 1)) }
  }))

  time("add to one total", 1 << 20, () => on_cores(edit top, threads, task => {
    for _ in 0..1 << 20 { task.add_to_number(holder, 0, 1) }
  }))

  time(
    "add to one total, holding all of the heaps",
    1 << 20,
    () => on_cores(edit top, threads, task => {
      for _ in 0..1 << 20 {
        atomic Heaps { task.set_number(holder, 0, task.number(holder, 0) + 1) }
      }
    }),
  )

  time(
    "fork and join two children",
    1 << 20,
    () => on_cores(edit top, threads, task => split(edit task, 20)),
  )
}

fn main() {
  with Heaps = heaps.new() {
    time_one_thread()
    time_joins()
    time_all_cores()
  }
}
