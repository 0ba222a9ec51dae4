// What a caller is left with when its children's work fails.
import ./heaps { Heaps, Refusal, Task }

with Heaps = heaps.new()

type Problem = bad_trade

fn fail_trade(edit task: Task) {
  _ = task.allocate()
  fail Problem.bad_trade
}

fn read_missing_number(edit task: Task) { _ = task.number(task.allocate(), 0) }

test "a failure can be caught straight on `fork_join`, though the work may be refused too" {
  var night = Task.new(), caught = List<Text>()
  _ = night.fork_join(1, (_, edit desk) => fail_trade(edit desk)) catch problem {
    caught.push("{problem}")
  }

  _ = night.fork_join(1, (_, edit desk) => read_missing_number(edit desk)) catch problem {
    expect problem is :no_such_field
    caught.push("refused")
  }

  expect caught == ["bad_trade", "refused"]
}

test "a failure can be caught straight on a ticket's `run`, though the work may be refused too" {
  var tasks: List<Task> = [Task.new()], caught = List<Text>()
  heaps.lend(edit tasks, tickets => {
    tickets[0].run(fail_trade) catch problem { caught.push("{problem}") }
    tickets[0].run(read_missing_number) catch problem {
      expect problem is :no_such_field
      caught.push("refused")
    }
  })

  expect caught == ["bad_trade", "refused"]
}

// Each of the package's calls that runs a caller's work.
type Call = fork_join | lend | run

// How the work ends. Its type says that it can end in any of these ways.
type Ending = returns | fails_trade | is_refused

fn end(edit task: Task, ending: Ending) {
  match ending {
    :returns => {}
    :fails_trade => fail_trade(edit task)
    :is_refused => read_missing_number(edit task)
  }
}

// What a caller should catch.
fn Ending.failures(self) -> List<Text> {
  match self {
    :returns => []
    :fails_trade => ["bad_trade"]
    :is_refused => ["{Refusal.no_such_field}"]
  }
}

test "each call that runs work can be caught, and gives the work's own failure" {
  ending = each(Ending.all)
  var tasks: List<Task> = [Task.new()], spare = Task.new(), caught = List<Text>()
  match each(Call.all) {
    :fork_join => {
      _ = spare.fork_join(1, (_, edit child) => end(edit child, ending)) catch problem {
        caught.push("{problem}")
      }
    }
    :lend => heaps.lend(edit tasks, _ => end(edit spare, ending)) catch problem {
      caught.push("{problem}")
    }
    :run => heaps.lend(edit tasks, tickets => {
      tickets[0].run(task => end(edit task, ending)) catch problem { caught.push("{problem}") }
    })
  }

  expect caught == ending.failures()
}

test "a child of `fork_join` that fails with a fork open gives its own failure" {
  var night = Task.new(), other_night = Task.new()
  expect night.fork_join(1, (_, edit desk) => {
    _ = desk.fork(2)
    fail Problem.bad_trade
  }) fails :bad_trade

  expect other_night.fork_join(1, (_, edit desk) => { _ = desk.fork(2) }) fails :not_a_leaf
}

// Runs `work` in the middle one of three children, that many levels down.
fn descend<E>(edit task: Task, levels: Size, work: fn(edit Task) fails Refusal | E)
    fails Refusal | E {
  if levels == 0 { return work(edit task) }
  _ = task.fork_join(3, (number, edit child) => {
    if number == 1 { descend(edit child, levels - 1, work) }
  })
}

// What a child has done with a `fork` of its own by the time that it ends.
type OwnFork = not_made | joined | dropped | kept_open | left_open_below

test "the top gets the failure that a child raised, at any depth and whatever it had forked" {
  (levels, own_fork, ending) = (each(1..=3), each(OwnFork.all), each(Ending.all))
  var night = Task.new(), children = List<Task>(), caught = List<Text>()
  descend(edit night, levels, child => {
    match own_fork {
      :not_made => {}
      :joined => {
        children = child.fork(2)
        child.join(edit children)
      }
      :dropped => { _ = child.fork(2) }
      :kept_open => children = child.fork(2)
      :left_open_below => descend(edit child, 1, below => { _ = below.fork(2) }) catch _ {}
    }

    var other = Task.new()
    end(edit other, ending)
  }) catch problem {
    caught.push("{problem}")
  }

  is_open = own_fork is not :not_made | :joined
  expect caught
    == if ending is :returns and is_open { ["{Refusal.not_a_leaf}"] } else { ending.failures() }

  // No task can go on above a fork that's open.
  expect (night.allocate() succeeds) == not is_open
}
