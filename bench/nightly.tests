with Heaps = heaps.new()

// Works out a night's totals with no heaps at all.
fn plain_totals(trade_count: Size) -> Totals {
  var totals = Totals {}
  for trade in 0..trade_count {
    var value = 0
    for day in first_day_of(trade)..first_day_of(trade) + flows_per_trade {
      value += megawatts_of(trade) * price_of(curve_of(trade), day)
    }

    totals.results += 1
    totals.value += value
    totals.megawatts += megawatts_of(trade)
    if keeps_flows(trade) { totals.kept_value += value }
  }

  totals
}

test "a night's run finds every trade's result" {
  trade_count = each(0, 1, 200, 20_000)
  expect run_night(trade_count) == plain_totals(trade_count)
}
