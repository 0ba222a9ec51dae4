// What a caller is left with when its children's work fails.
import random
import sim
import tasks
import ./heaps { Heaps, Ref, Refusal, Task }
import ./test/helpers { Problem, Way, WayInTurn, follow, run_children, run_in_turn, with_numbers }

with Heaps = heaps.new()

fn fail_trade(edit task: Task) {
  _ = task.allocate()
  fail Problem.bad_trade
}

fn read_missing_number(edit task: Task) { _ = task.number(task.allocate(), 0) }

test "a failure can be caught straight on `fork_join`, though the work may be refused too" {
  var night = Task.new(), caught = List<Text>()
  _ = night.fork_join(1, (_, edit desk) => fail_trade(edit desk)) catch problem {
    caught.push("{problem}")
  }

  _ = night.fork_join(1, (_, edit desk) => read_missing_number(edit desk)) catch problem {
    expect problem is :no_such_field
    caught.push("refused")
  }

  expect caught == ["bad_trade", "refused"]
}

test "a failure can be caught straight on a ticket's `run`, though the work may be refused too" {
  var tasks: List<Task> = [Task.new()], caught = List<Text>()
  heaps.lend(edit tasks, tickets => {
    tickets[0].run(fail_trade) catch problem { caught.push("{problem}") }
    tickets[0].run(read_missing_number) catch problem {
      expect problem is :no_such_field
      caught.push("refused")
    }
  })

  expect caught == ["bad_trade", "refused"]
}

// Each of the package's calls that runs a caller's work.
type Call = fork_join | fork_lend_join | lend | run

// How the work ends. Its type says that it can end in any of these ways.
type Ending = returns | fails_trade | is_refused

fn end(edit task: Task, ending: Ending) {
  match ending {
    :returns => {}
    :fails_trade => fail_trade(edit task)
    :is_refused => read_missing_number(edit task)
  }
}

// What a caller should catch.
fn Ending.failures(self) -> List<Text> {
  match self {
    :returns => []
    :fails_trade => ["bad_trade"]
    :is_refused => ["{Refusal.no_such_field}"]
  }
}

test "each call that runs work can be caught, and gives the work's own failure" {
  ending = each(Ending.all)
  var tasks: List<Task> = [Task.new()], spare = Task.new(), caught = List<Text>()
  match each(Call.all) {
    :fork_join => {
      _ = spare.fork_join(1, (_, edit child) => end(edit child, ending)) catch problem {
        caught.push("{problem}")
      }
    }
    :fork_lend_join => spare.fork_lend_join(1, tickets => {
      tickets[0].run(child => end(edit child, ending))
    }) catch problem {
      caught.push("{problem}")
    }
    :lend => heaps.lend(edit tasks, _ => end(edit spare, ending)) catch problem {
      caught.push("{problem}")
    }
    :run => heaps.lend(edit tasks, tickets => {
      tickets[0].run(task => end(edit task, ending)) catch problem { caught.push("{problem}") }
    })
  }

  expect caught == ending.failures()
}

test "a child of `fork_join` that fails with a fork open gives its own failure" {
  var night = Task.new(), other_night = Task.new()
  expect night.fork_join(1, (_, edit desk) => {
    _ = desk.fork(2)
    fail Problem.bad_trade
  }) fails :bad_trade

  expect other_night.fork_join(1, (_, edit desk) => { _ = desk.fork(2) }) fails :not_a_leaf
}

// Runs `work` in the middle one of three children, a level further down for each of `ways`.
fn descend<E>(edit task: Task, ways: [WayInTurn], work: fn(edit Task) fails Refusal | E)
    fails Refusal | E {
  way = ways.first() else return work(edit task)
  run_in_turn(edit task, way, 3, (number, edit child) => {
    if number == 1 { descend(edit child, ways[1..], work) }
  })
}

// What a child has done with a `fork` of its own by the time that it ends.
type OwnFork = not_made | joined | dropped | kept_open | left_open_below

test "the top gets the failure that a child raised, at any depth and whatever it had forked" {
  ways: List<WayInTurn> = List.filled_by(each(1..=3), _ => each(:by_fork_join, :by_tickets))
  (own_fork, ending) = (each(OwnFork.all), each(Ending.all))
  var night = Task.new(), children = List<Task>(), caught = List<Text>()
  descend(edit night, ways, child => {
    match own_fork {
      :not_made => {}
      :joined => {
        children = child.fork(2)
        child.join(edit children)
      }
      :dropped => { _ = child.fork(2) }
      :kept_open => children = child.fork(2)
      :left_open_below => descend(edit child, [:by_fork_join], below => {
        _ = below.fork(2)
      }) catch _ {}
    }

    var other = Task.new()
    end(edit other, ending)
  }) catch problem {
    caught.push("{problem}")
  }

  is_open = own_fork is not :not_made | :joined
  expect caught
    == if ending is :returns and is_open { ["{Refusal.not_a_leaf}"] } else { ending.failures() }

  // No task can go on above a fork that's open.
  expect (night.allocate() succeeds) == not is_open
}

test "`fork_lend_join` is refused if a child is swapped for another task, unless the work fails" {
  ending = each(Ending.all)
  var night = Task.new(), caught = List<Text>()
  night.fork_lend_join(1, tickets => tickets[0].run(desk => {
    desk = Task.new()
    end(edit desk, ending)
  })) catch problem {
    caught.push("{problem}")
  }

  expect caught == if ending is :returns { ["{Refusal.wrong_children}"] } else { ending.failures() }
  expect night.allocate() fails :not_a_leaf
}

// The first half stores the desk's result. Desk 2's second half fails, once that's there.
fn run_desk(edit desk: Task, book: Ref, number: Int) {
  run_children(edit desk, :on_threads, 2, (half, edit task) => {
    if half == 0 {
      task.set_link(book, number, with_numbers(edit task, [100 + number]))
    } else if number == 2 {
      while task.link(book, number) is none { _ = Timer.sleep(1ms) }
      fail_trade(edit task)
    }
  })
}

fn run_desk_and_catch(edit desk: Task, book: Ref, number: Int) {
  var caught = List<Text>()
  run_desk(edit desk, book, number) catch problem { caught.push("{problem}") }
  expect caught == if number == 2 { ["bad_trade"] } else { [] }
  expect desk.allocate() succeeds
}

// Each of the book's results has to be in the night's own heap.
fn read_book(edit night: Task, book: Ref) -> List<Int?> {
  List.filled_by(4, number => {
    result = try night.link(book, number)
    expect night.depth_of(result) == 0
    night.number(result, 0)
  })
}

test "a night whose desk fails on another thread keeps what the desks had stored" {
  var night = Task.new()
  book = night.allocate(links: 4)
  expect night.fork_join(
    4,
    (number, edit desk) => run_desk(edit desk, book, number),
  ) fails :bad_trade
  expect read_book(edit night, book) == [100, 101, 102, none]

  _ = night.hold(book)
  night.collect()
  expect night.heap_words() == 11
}

test "a desk that catches its half's failure goes on, and so does the night" {
  var night = Task.new()
  book = night.allocate(links: 4)
  run_children(edit night, each(:by_fork_join, :on_threads), 4, (number, edit desk) => {
    run_desk_and_catch(edit desk, book, number)
  })

  expect read_book(edit night, book) == [100, 101, 102, 103]
}

test "a panic is kept to one desk if just its calculation is isolated, inside its run" {
  sim.allow_panics(1)
  var night = Task.new()
  book = night.allocate(numbers: 4)
  run_children(edit night, :on_threads, 4, (number, edit desk) => {
    divisor = if number == 2 { 0 } else { 1 }
    share = tasks.isolated(() => 100 / divisor) catch _ { return }
    desk.set_number(book, number, share)
  })

  expect night.numbers(book) == [100, 100, 0, 100]
}

test "a failure passes up through three levels of threads, and the top goes on" {
  var top = Task.new()
  total = top.allocate(numbers: 1)
  expect run_children(edit top, :on_threads, 1, (_, edit desk) => {
    run_children(edit desk, :on_threads, 1, (_, edit team) => {
      run_children(edit team, :on_threads, 1, (_, edit leaf) => {
        expect leaf.depth == 3
        leaf.set_number(total, 0, 7)
        fail Problem.bad_trade
      })
    })
  }) fails :bad_trade

  expect top.number(total, 0) == 7
  expect top.fork(1) succeeds
}

// Tasks are numbered from 0 at the top, and the children of task n from `3 * n + 1` on.
const max_depth = 3
const max_tasks = 1 + 3 + 9 + 27

fn parent_of(task: Int) -> Int? {
  if task == 0 { none } else { (task - 1) / 3 }
}

fn is_below(task: Int, other: Int) -> Bool {
  parent_of(task) is some(parent) and (parent == other or is_below(parent, other))
}

data BadTrade { task: Int }

// What a task made, and how it ended.
data Entry { task: Int, made: Ref, failure: BadTrade? }

port type Entries { list: List<Entry> = [] }

fn Entries.add(edit self, entry: Entry) { @list.push(entry) }

fn Entries.below(self, task: Int) -> List<Entry> {
  @list.filter(entry => is_below(entry.task, task))
}

// The tasks write here as they end, so it says what really happened, whichever of them got to run.
locked port Journal = Entries { add, below }

test "whichever children fail, a task gets one of their failures, and goes on with all they left" (
  seed: u32,
) {
  simulate(only: [], () => {
    with Journal = Entries {} {
      var top = Task.new()
      book = top.allocate(links: max_tasks, numbers: max_tasks)
      run_task(edit top, 0, book, seed) catch BadTrade(_) {}
      check_left(edit top, 0, book)
    }
  })
}

// Stores in the book, and runs some children. Then it may pass their failure on, or fail itself.
fn run_task(edit task: Task, id: Int, book: Ref, seed: Int) fails Refusal | BadTrade {
  var rng = random.new(seed * max_tasks + id), failure: BadTrade? = none
  made = with_numbers(edit task, [id])
  task.set_link(book, id, with_numbers(edit task, [id]))
  task.set_number(book, id, id)

  count = if task.depth < max_depth { rng.below(4) } else { 0 }
  way: Way = if rng.below(3) > 0 { :on_threads } else { :by_fork_join }
  run_children(edit task, way, count, (number, edit child) => {
    run_task(edit child, 3 * id + 1 + number, book, seed)
  }) catch BadTrade(bad) {
    failure = bad
  }

  children = Journal.below(id).filter(entry => parent_of(entry.task) == id)
  raised = children.filter_map(child => child.failure)
  expect if failure is some(bad) {
    raised.has(bad)
  } else {
    raised.is_empty() and children.size == count
  }

  // Otherwise its parent's join comes straight after its own.
  if rng.below(2) == 0 { check_left(edit task, id, book) }
  match rng.below(4) {
    0 => failure = none
    1 => failure = BadTrade { task: id }
    else => {}
  }

  Journal.add(Entry { task: id, made, failure })
  if failure is some(bad) { fail bad }
}

// Checks that a task has what each task below it made, and sees what they stored.
fn check_left(edit task: Task, id: Int, book: Ref) {
  for entry in Journal.below(id) {
    expect task.number(entry.made, 0) == entry.task and task.depth_of(entry.made) == task.depth
    expect task.number(book, entry.task) == entry.task
    stored = follow(edit task, book, entry.task)
    expect task.number(stored, 0) == entry.task and task.depth_of(stored) == 0
  }
}
