// A stock whose deliveries are gone as soon as they come, so that it's hardly ever in stock.
import reorder { Rate, Settings, Stock }
import ./helpers { day, full_stock, on_day, usual }
import ./shop { Conditions, Shop }

test "a stock that sells each day's delivery at once doesn't learn ever more demand" {
  var stock = full_stock(Settings { ..usual, max_target: 100 })
  for n in 1..=1000 {
    if n > 10 { stock.receive(stock.orders()[0].id, 10, on_day(n)) }
    stock.withdraw(10, on_day(n))
    _ = stock.reorder(on_day(n))
  }

  expect (stock.demand_per(day) - 10.0).abs() < 1.0
}

type PerDay = Int where 2 <= it <= 40
type MinutesToSellOut = Int where 0 <= it <= 60

// What empties the shelf, or leaves too little on it, once the day's delivery has come.
type Emptying = sold_out | rest_expires | rest_too_few

// Has a year of days on which a delivery comes, and `wanted` units are asked for a little later.
fn hand_to_mouth(edit stock: Stock, emptying: Emptying, wanted: Int, after: Duration) {
  for n in 1..=365 {
    now = on_day(n) + after
    supplied = if emptying is :rest_expires { wanted } else { wanted / 2 }
    stock.receive_unordered(supplied + if emptying is :sold_out { 0 } else { 1 }, on_day(n))
    stock.withdraw(supplied, now)
    stock.report_unmet(wanted - supplied, now)
    if emptying is :rest_expires { stock.expire(1, now) }
    _ = stock.reorder(now)
  }
}

test "a stock that's hardly ever in stock learns what's asked for" (
  wanted: PerDay,
  minutes: MinutesToSellOut,
  emptying: Emptying,
) {
  var stock = Stock(Settings { delivery_time: day * 10 }, on_day(0))
  hand_to_mouth(edit stock, emptying, wanted, after: 1m * minutes + each(0s, 1ms))
  expect 0.95 <= stock.demand_per(day) / F64(wanted) <= 1.1
}

test "a stock that's hardly ever in stock learns what's asked for, when its sales come late" (
  wanted: PerDay,
  minutes: MinutesToSellOut,
) {
  var stock = Stock(Settings { delivery_time: day * 10 }, on_day(0))
  reported_after = each(1s, 12h)
  for n in 1..=365 {
    sold_at = on_day(n) + 1m * minutes
    stock.receive_unordered(wanted / 2 + 1, on_day(n))
    stock.report_unmet(wanted - wanted / 2, sold_at + 1s)
    _ = stock.reorder(sold_at + reported_after)
    stock.withdraw(wanted / 2, sold_at)
  }

  expect 0.95 <= stock.demand_per(day) / F64(wanted) <= 1.1
}

test "a stock that was selling out learns that demand has fallen, once deliveries last" {
  var stock = Stock(usual, on_day(0))
  hand_to_mouth(edit stock, :sold_out, 40, after: 0s)
  stock.receive_unordered(1000, on_day(366))
  for n in 366..700 { stock.withdraw(1, on_day(n)) }
  expect (stock.demand_per(day) - 1.0).abs() < 0.1
}

test "a stock that was selling out learns that nobody wants it, even if each delivery expires" {
  var stock = Stock(usual, on_day(0))
  hand_to_mouth(edit stock, :rest_expires, 10, after: 1h)
  for n in 366..5000 {
    stock.receive_unordered(10, on_day(n))
    stock.expire(10, on_day(n) + 1h)
  }

  expect stock.demand_per(day) < 1.0
}

// Twenty units are wanted in a delivery time, at random, and nobody asks at an empty shelf.
test "a stock that's far too small doesn't take its time out of stock as low demand" {
  settings = Settings { delivery_time: 100h, demand: Rate { units: 1, per: 5h }, max_target: 1 }
  silent = Conditions { delivery_takes: 100h, when_short: :say_nothing }
  var shop = Shop(settings, silent, seed: each(1..=3))
  shop.run(:at_random(0.2), 50_000)
  expect shop.stock.demand_per(5h) > 0.75
}
