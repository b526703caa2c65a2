// A stock whose deliveries are gone as soon as they come, so that it's hardly ever in stock.
import reorder { Order, Settings, Stock }
import ./helpers { day, full_stock, on_day, usual }

test "a stock that sells each day's delivery at once doesn't learn ever more demand" {
  var stock = full_stock(Settings { ..usual, max_target: 100 })
  for n in 1..=1000 {
    if n > 10 { stock.receive(stock.orders()[0].id, 10, on_day(n)) }
    stock.withdraw(10, on_day(n))
    _ = stock.reorder(on_day(n))
  }

  expect (stock.demand_per(day) - 10.0).abs() < 1.0
}

type PerDay = Int where 2 <= it <= 40
type Minutes = Int where 0 <= it <= 60

// What empties the shelf, or leaves too little on it, once the day's delivery has come.
type Shortfall = sold_out | rest_expires | rest_too_few

// Has a year of days on which a delivery comes, and `wanted` units are asked for a little later.
fn hand_to_mouth(edit stock: Stock, shortfall: Shortfall, wanted: Int, after: Duration) {
  for n in 1..=365 {
    now = on_day(n) + after
    supplied = if shortfall is :rest_expires { wanted } else { wanted / 2 }
    stock.receive_unordered(supplied + if shortfall is :sold_out { 0 } else { 1 }, on_day(n))
    stock.withdraw(supplied, now)
    stock.report_unmet(wanted - supplied, now)
    if shortfall is :rest_expires { stock.expire(1, now) }
    _ = stock.reorder(now)
  }
}

test "a stock that's hardly ever in stock learns what's asked for" (
  wanted: PerDay,
  minutes: Minutes,
  shortfall: Shortfall,
) {
  var stock = Stock(Settings { delivery_time: day * 10 }, on_day(0))
  hand_to_mouth(edit stock, shortfall, wanted, after: 1m * minutes + each(0s, 1ms))
  expect 0.95 <= stock.demand_per(day) / F64(wanted) <= 1.1
}
