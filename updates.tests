with Heaps = new()

// How a task gets to an object of the top's.
type Route = own | by_fork_join | by_fork

fn Task.run_by<E>(edit self, route: Route, work: fn(edit Task) fails Refusal | E)
    fails Refusal | E {
  match route {
    :own => work(edit self)
    :by_fork_join => { _ = @fork_join(1, (_, edit child) => work(edit child)) }
    :by_fork => @fork_lend_join(1, tickets => tickets[0].run(work))
  }
}

test "an add stops at either end of the numbers, and a replace stores only over what it expects" {
  var top = Task.new()
  total = top.labeled(9_223_372_036_854_775_806)
  top.run_by(each(Route.all), task => {
    expect task.add_to_number(total, 0, 1) == 9_223_372_036_854_775_806
    expect task.add_to_number(total, 0, 1) fails :overflow
    expect task.add_to_number(total, 0, Int.min_value()) == 9_223_372_036_854_775_807
    expect task.number(total, 0) == -1
    expect task.add_to_number(total, 0, Int.min_value()) fails :overflow
    expect task.replace_number(total, 0, 0, 5) == Replaced { is_stored: false, found: -1 }
    expect task.replace_number(total, 0, -1, 5) == Replaced { is_stored: true, found: -1 }
    expect task.replace_number(total, 0, 5, 5) == Replaced { is_stored: true, found: 5 }
    expect task.add_to_number(total, 1, Int.max_value()) fails :no_such_field
  })

  expect top.numbers(total) == [5]
}
