// Reports whose dates are late, wrong or from a clock that was set back.
import reorder { Stock }
import ./helpers { day, full_stock, on_day, usual, withdraw_singly }

test "a late report doesn't make time count twice" {
  var in_order = Stock(usual, on_day(0), on_hand: 200)
  var mixed = Stock(usual, on_day(0), on_hand: 200)
  for n in [5, 5, 6] { in_order.withdraw(10, on_day(n)) }
  for n in [5, 2, 6] { mixed.withdraw(10, on_day(n)) }
  expect mixed.demand_per(day) == in_order.demand_per(day)
}

test "learning goes on after one date far in the future" {
  var stock = Stock(usual, on_day(0), on_hand: 10_000)
  stock.withdraw(10, on_day(100_000))
  _ = stock.reorder(on_day(0))
  for n in 1..=500 { stock.withdraw(10, on_day(n)) }
  expect (stock.demand_per(day) - 10.0).abs() < 0.5
}

test "calls with old dates don't turn a past time out of stock into quiet time" {
  var stock = full_stock()
  stock.expire(121, on_day(1))
  stock.receive_unordered(121, on_day(200))
  before = stock.demand_per(day)
  old_days: List<Int> = each([1], [-10_000], [1, -500])
  is_review = each(true, false)
  for n in old_days {
    if is_review { _ = stock.reorder(on_day(n)) } else { stock.withdraw(0, on_day(n)) }
  }

  _ = stock.reorder(on_day(each(199, 200)))
  expect stock.target() == 121 and stock.demand_per(day) == before
}

test "late sales from both sides of an outage don't turn it into quiet time" {
  var stock = full_stock()
  stock.expire(121, on_day(10))
  stock.receive_unordered(123, on_day(200))
  for n in 201..=450 {
    stock.receive_unordered(10, on_day(n))
    withdraw_singly(edit stock, 10, on_day(n))
  }

  before = stock.demand_per(day)
  for n in [5, 205] { stock.withdraw(1, on_day(n)) }
  expect stock.demand_per(day) >= before
}

test "after a date far in the future, an old date doesn't turn an outage into quiet time" {
  var stock = Stock(usual, on_day(0))
  stock.withdraw(0, on_day(100_000))
  _ = stock.reorder(on_day(1))
  stock.receive_unordered(121, on_day(200))
  stock.withdraw(0, on_day(1))
  _ = stock.reorder(on_day(200))
  expect stock.target() == 121 and stock.demand_per(day) == 10.0
}

test "a review can be twelve delivery times behind before the clock is taken as set back" {
  (behind, is_set_back) = each((120, false), (121, true))
  var stock = Stock(usual, on_day(0), on_hand: 200)
  _ = stock.reorder(on_day(-behind))
  stock.withdraw(0, on_day(-behind + 5))
  expect (stock.demand_per(day) < 10.0) == is_set_back
}

test "learning goes on as a clock that was set back catches up" {
  var stock = Stock(usual, on_day(300), on_hand: 10_000)
  _ = stock.reorder(on_day(0))
  for n in 1..=500 {
    stock.withdraw(10, on_day(n))
    if n > 200 { expect (stock.demand_per(day) - 10.0).abs() < 0.5 }
  }
}

test "one report with a mistyped year doesn't get the target cut" {
  var stock = full_stock()
  stock.withdraw(1, on_day(366))
  _ = stock.reorder(on_day(1))
  expect stock.target() == 121
}

type DaysAhead = Int where 0 <= it <= 500

// Each review is on time, while the report before it may be dated any number of days ahead.
test "a cut waits for twelve delivery times to have really passed" (steps: List<(u8, DaysAhead)>) {
  var stock = full_stock(), today = 0
  for (days_later, ahead) in steps {
    today += days_later % 32
    stock.withdraw(0, on_day(today + ahead))
    _ = stock.reorder(on_day(today))
    if today < 120 { expect stock.target() == 121 }
  }

  // Those dates don't put the cut off for good.
  for n in 0..=500 { _ = stock.reorder(on_day(today + n)) }
  expect stock.target() < 121
}
