// What a caller is left with when its children's work fails.
import ./heaps { Heaps, Task }

with Heaps = heaps.new()

type Problem = bad_trade

fn fail_trade(edit task: Task) {
  _ = task.allocate()
  fail Problem.bad_trade
}

fn read_missing_number(edit task: Task) { _ = task.number(task.allocate(), 0) }

test "a failure can be caught straight on `fork_join`, though the work may be refused too" {
  var night = Task.new(), caught = List<Text>()
  _ = night.fork_join(1, (_, edit desk) => fail_trade(edit desk)) catch problem {
    caught.push("{problem}")
  }

  _ = night.fork_join(1, (_, edit desk) => read_missing_number(edit desk)) catch problem {
    expect problem is :no_such_field
    caught.push("refused")
  }

  expect caught == ["bad_trade", "refused"]
}

test "a failure can be caught straight on a ticket's `run`, though the work may be refused too" {
  var tasks: List<Task> = [Task.new()], caught = List<Text>()
  heaps.lend(edit tasks, tickets => {
    tickets[0].run(fail_trade) catch problem { caught.push("{problem}") }
    tickets[0].run(read_missing_number) catch problem {
      expect problem is :no_such_field
      caught.push("refused")
    }
  })

  expect caught == ["bad_trade", "refused"]
}

// Each of the package's calls that runs a caller's work.
type Call = fork_join | lend | run

// How the work ends. Its type says that it can end in any of these ways.
type Ending = returns | fails_trade | is_refused

fn end(edit task: Task, ending: Ending) {
  match ending {
    :returns => {}
    :fails_trade => fail_trade(edit task)
    :is_refused => read_missing_number(edit task)
  }
}

test "each call that runs work can be caught, and gives the work's own failure" {
  ending = each(Ending.all)
  var tasks: List<Task> = [Task.new()], spare = Task.new(), caught = List<Text>()
  match each(Call.all) {
    :fork_join => {
      _ = spare.fork_join(1, (_, edit child) => end(edit child, ending)) catch problem {
        caught.push("{problem}")
      }
    }
    :lend => heaps.lend(edit tasks, _ => end(edit spare, ending)) catch problem {
      caught.push("{problem}")
    }
    :run => heaps.lend(edit tasks, tickets => {
      tickets[0].run(task => end(edit task, ending)) catch problem { caught.push("{problem}") }
    })
  }

  match ending {
    :returns => { expect caught.is_empty() }
    :fails_trade => { expect caught == ["bad_trade"] }
    :is_refused => { expect caught == ["{heaps.Refusal.no_such_field}"] }
  }
}

test "a child of `fork_join` that fails with a fork open gives its own failure" {
  var night = Task.new(), other_night = Task.new()
  expect night.fork_join(1, (_, edit desk) => {
    _ = desk.fork(2)
    fail Problem.bad_trade
  }) fails :bad_trade

  expect other_night.fork_join(1, (_, edit desk) => { _ = desk.fork(2) }) fails :not_a_leaf
}
