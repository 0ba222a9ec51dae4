with Heaps = heaps.new()

test "splitting the scenarios finds the same worst year as one task does" {
  var task = Task.new()
  curve = make_curve(edit task)
  prices = List.filled_by(days, day => task.number(curve, day))
  totals = List.filled_by(150, scenario => {
    task.number(simulate_year(edit task, desks[0], prices, scenario), running_total)
  })

  worst = try totals.min()
  expect report(150)[0].starts_with("Wind: worst year {worst.with_commas()},")
}

test "the last line has the worst year of all the desks" {
  scenarios = each(1, 3, 20)
  var task = Task.new()
  prices = task.numbers(make_curve(edit task))
  totals = desks.flat_map(desk => List.filled_by(scenarios, scenario => {
    task.number(simulate_year(edit task, desk, prices, scenario), running_total)
  }))

  position = (try totals.find_min_by(total => total)) / scenarios
  (lines, name) = (report(scenarios), desks[position].name)
  expect lines[desks.size..] == ["All desks{lines[position].trim_prefix(name)} ({name})"]
}
