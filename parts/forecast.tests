// Demand of just over 10 units a second, in requests of the given size.
fn demand_in(size: Int) -> Demand {
  var demand = Demand(10.0, 1e9)
  demand.note_withdrawal(size)
  demand
}

test "the horizon covers the wait for a review and for the delivery" {
  expect horizon_for(LeadTime(7.0), 3.0) == 10.0
  expect horizon_for(LeadTime(1e-300), 0.0) == 1e-6
}

test "larger requests call for a larger cushion" {
  expect Forecast(demand_in(1), LeadTime(10.0), 10.0)
    == Forecast { horizon: 10.0, expected: 100, needed: 122 }
  expect Forecast(demand_in(25), LeadTime(10.0), 10.0)
    == Forecast { horizon: 10.0, expected: 100, needed: 226 }
}

test "erratic deliveries call for a larger cushion" {
  var erratic = LeadTime(5.0)
  erratic.note_delivery(15.0, expected: 5.0, share: 1.0, at: Moment.epoch())
  expect Forecast(demand_in(1), erratic, 10.0)
    == Forecast { horizon: 10.0, expected: 100, needed: 203 }
}

test "a need that's too large to count is the largest that can be" {
  expect Forecast(Demand(1e30, 1.0), LeadTime(1.0), 1.0).needed == max_units
}

test "too little is less than the expected demand and half of the cushion" {
  forecast = Forecast { horizon: 1.0, expected: 100, needed: 130 }
  expect forecast.is_too_little(114) and not forecast.is_too_little(115)
}

test "expected demand is rounded to the nearest unit" {
  (per_second, expected) = each((2.4, 2), (2.6, 3))
  expect Forecast(Demand(per_second, 1.0), LeadTime(1.0), 1.0).expected == expected
}
