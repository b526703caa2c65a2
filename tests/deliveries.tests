// What a stock learns about its supplier.
import reorder { OrderId, Rate, Settings, Stock }
import ./helpers { day, delivery_days, full_stock, must_order, on_day, usual, withdraw_singly }

// Has one unit ordered on the given day, and delivered so many days later.
fn order_and_deliver_one(edit stock: Stock, ordered: Int, days: Int) {
  stock.expire(stock.on_hand() - stock.target() + 1, on_day(ordered))
  order = must_order(edit stock, on_day(ordered))
  stock.receive(order.id, 1, on_day(ordered + days))
}

const fixed = Settings { ..usual, min_target: 121, max_target: 121 }

test "delivery time is learned from each order's own age" {
  var stock = Stock(usual, on_day(0))
  order = must_order(edit stock, on_day(5))
  stock.receive(order.id, order.units, on_day(25))
  expect stock.delivery_time() == day * 15
}

test "a delivery from before its order is counted, and teaches nothing" {
  var stock = Stock(usual, on_day(0))
  order = must_order(edit stock, on_day(5))
  stock.receive(order.id, order.units, on_day(4))
  expect stock.on_hand() == 121 and stock.delivery_time() == day * 10
}

test "one straggling unit doesn't make a whole order late" {
  var stock = Stock(usual, on_day(0))
  order = must_order(edit stock, on_day(0))
  stock.receive(order.id, 120, on_day(10))

  // Units beyond what the order lacked don't add to its weight.
  stock.receive(order.id, each(1, 500), on_day(30))
  expect delivery_days(stock).to_fixed(2) == "10.08"
}

type DaysWaited = Int where 0 <= it <= 40

test "an order counts as the mean wait of its units" (parts: List<(u8, DaysWaited)>) {
  var stock = Stock(usual, on_day(0))
  id = must_order(edit stock, on_day(0)).id

  // The guess counts as one order of 121 units that took 10 days.
  var waits = List.filled(121, 10)
  for (count, days) in parts {
    order = stock.order(id) else break
    stock.receive(id, count, on_day(days))
    waits.grow_by(min(Int(count), order.remaining), min(days, 30))
    expect (delivery_days(stock) - F64(waits.sum()) / F64(waits.size)).abs() < 1e-9
  }
}

test "a delivery at the moment of its order is learned from" {
  var stock = full_stock(fixed)
  order_and_deliver_one(edit stock, ordered: 0, days: 0)
  expect stock.delivery_time() == day * 5
}

test "a delivery counts as at most three times what its own order expected" {
  var stock = full_stock(fixed)
  order_and_deliver_one(edit stock, ordered: 0, days: 1000)
  expect stock.delivery_time() == day * 20
  order_and_deliver_one(edit stock, ordered: 1000, days: 1000)
  expect delivery_days(stock).to_fixed(1) == "33.3"  // The mean of 10, 30 and 60.
}

test "an order is expected after the learned delivery time" {
  var stock = full_stock(fixed)
  order_and_deliver_one(edit stock, ordered: 0, days: 20)
  stock.withdraw(1, on_day(20))
  expect must_order(edit stock, on_day(20)).expected_at == on_day(35)
}

test "a canceled order teaches nothing, even if its units come after all" {
  var stock = Stock(usual, on_day(0))
  order = must_order(edit stock, on_day(0))
  stock.cancel(order.id)
  expect stock.receive(order.id, 121, on_day(25)) fails :no_such_order(_)
  stock.receive_unordered(121, on_day(25))
  expect stock.delivery_time() == day * 10
}

// These two are limits that README.md gives.
test "a first guess that's far too short takes many orders to correct" {
  demand = Rate { units: 1, per: day }
  var stock =
    Stock(Settings { delivery_time: day, demand, min_target: 5, max_target: 5 }, on_day(0))
  for round, learned in ["2.00", "3.33", "5.00", "7.00", "9.33"] {
    now = on_day(30 * round)
    stock.withdraw(stock.on_hand(), now)
    order = must_order(edit stock, now)
    stock.receive(order.id, order.units, now + day * 30)
    expect delivery_days(stock).to_fixed(2) == learned
  }
}

test "one early delivery among punctual ones can raise the target" {
  is_early = each(false, true)
  var stock = full_stock()
  for n in 1..=100 {
    if n > 10 { stock.receive(OrderId(n - 10), 10, on_day(n)) }
    withdraw_singly(edit stock, 10, on_day(n))
    _ = must_order(edit stock, on_day(n))
  }

  expect stock.target() == 121
  stock.receive(OrderId(if is_early { 100 } else { 91 }), 10, on_day(101))
  withdraw_singly(edit stock, 10, on_day(101))
  _ = stock.reorder(on_day(101))
  expect (stock.target() > 121) == is_early
}
