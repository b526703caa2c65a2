const day = 86_400.0
const horizon = 10.0 * day

fn Demand.withdraw_steadily(edit self, units: PositiveUnits, gap: Span, times: Int) {
  for _ in 0..times {
    @wait_in_stock(gap, horizon)
    @note_withdrawal(units)
  }
}

fn Demand.refuse_steadily(edit self, units: PositiveUnits, gap: Span, times: Int) {
  for _ in 0..times {
    @wait_out_of_stock(gap)
    @note_unmet(units)
  }
}

fn Demand.is_about(self, per_day: F64) -> Bool {
  (@per_second * day - per_day).abs() <= 0.05 * per_day
}

test "steady demand is learned, whatever the guess" {
  var demand = Demand(each(0.0, 3.0, 300.0) / day, horizon)
  demand.withdraw_steadily(3, gap: day, times: 400)
  expect demand.is_about(3.0)
}

test "a rise or a fall in demand is followed" {
  var demand = Demand(10.0 / day, horizon)
  demand.withdraw_steadily(10, gap: day, times: 400)
  units = each(1, 100)
  demand.withdraw_steadily(units, gap: day, times: 300)
  expect demand.is_about(F64(units))
}

test "a part that's needed once in a hundred horizons is learned too" {
  var demand = Demand(0.0, horizon)
  demand.withdraw_steadily(5, gap: 1000.0 * day, times: 80)
  expect demand.is_about(0.005)
  demand.wait_in_stock(1000.0 * day, horizon)
  expect demand.is_about(0.005) and demand.largest_request == 5.0
}

test "it doesn't matter how often the time is reported" {
  var once = Demand(3.0 / day, horizon), often = Demand(3.0 / day, horizon)
  once.wait_in_stock(100.0 * day, horizon)
  for _ in 0..1000 { often.wait_in_stock(0.1 * day, horizon) }
  expect (once.per_second - often.per_second).abs() * day < 1e-9
}

test "unmet requests at the usual rate or less leave the estimate alone" {
  var demand = Demand(4.0 / day, horizon)
  demand.refuse_steadily(each(1, 4), gap: day, times: 1000)
  expect demand.per_second == 4.0 / day
}

test "unmet requests above the usual rate raise the estimate to theirs" {
  var demand = Demand(4.0 / day, horizon)
  demand.refuse_steadily(40, gap: day, times: 100)
  expect demand.is_about(40.0)
}

test "a quiet shortage doesn't hide the unmet requests of the next" {
  var demand = Demand(4.0 / day, horizon)
  demand.wait_out_of_stock(1e6 * day)
  demand.withdraw_steadily(4, gap: day, times: 10)
  demand.refuse_steadily(40, gap: day, times: 200)
  expect demand.is_about(40.0)
}

test "one huge request is forgotten as others come" {
  var demand = Demand(1.0 / day, horizon)
  demand.note_withdrawal(1000)
  demand.withdraw_steadily(1, gap: day, times: 120)
  expect demand.largest_request == 1.0
}

test "a large request counts whether or not it's met, and fades by a sixteenth with each later one" {
  var demand = Demand(1.0 / day, horizon)
  if each(true, false) { demand.note_withdrawal(160) } else { demand.note_unmet(160) }
  demand.wait_out_of_stock(1e6 * day)
  demand.wait_in_stock(1e6 * day, horizon)
  expect demand.largest_request == 160.0
  demand.note_withdrawal(1)
  expect demand.largest_request == 150.0
}

test "a seldom needed part is remembered as long when the time between is reported often" {
  var once = Demand(0.0, horizon), often = Demand(0.0, horizon)
  for _ in 0..80 {
    once.withdraw_steadily(5, gap: 1000.0 * day, times: 1)
    for _ in 0..99 { often.wait_in_stock(10.0 * day, horizon) }
    often.withdraw_steadily(5, gap: 10.0 * day, times: 1)
  }

  expect (once.per_second - often.per_second).abs() * day < 1e-9
}

test "demand fades over four horizons, or four days if that's longer" {
  (short, memory) = each((1e-6, 4.0 * day), (day, 4.0 * day), (2.0 * day, 8.0 * day))
  var demand = Demand(1.0, memory)
  demand.wait_in_stock(memory, short)
  expect (demand.per_second - (-1.0).exp()).abs() < 1e-9
}
