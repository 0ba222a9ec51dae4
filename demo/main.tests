with Heaps = heaps.new()

test "splitting the scenarios finds the same worst year as one task does" {
  var task = Task.new()
  curve = make_curve(edit task)
  prices = List.filled_by(days, day => task.number(curve, day))
  totals = List.filled_by(150, scenario => {
    task.number(simulate_year(edit task, desks[0], prices, scenario), running_total)
  })

  worst = try totals.min()
  expect report(150)[0].starts_with("Wind: worst year {worst.with_commas()},")
}
