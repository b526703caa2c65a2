import reorder { Order, OrderId, Packs, Refusal, RequestId, Settings, Stock }
import ./helpers { day, most_units, must_order, on_day, save, usual }

test "the first order fills the first target, in whole packs" {
  var stock = Stock(Settings { ..usual, pack_sizes: [10, 50] }, on_day(0), on_hand: 5)
  expect stock.target() == 121
  order = must_order(edit stock, on_day(0))
  expect order.packs == [Packs { size: 50, count: 2 }, Packs { size: 10, count: 2 }]
  expect order.units == 120 and order.expected_at == on_day(10)
  expect stock.orders() == [order]
}

test "the first target covers the review interval, and keeps within its limits" {
  expect Stock(Settings { ..usual, review_interval: day * 30 }, on_day(0)).target() == 441
  expect Stock(Settings { ..usual, min_target: 500 }, on_day(0)).target() == 500
  expect Stock(Settings { ..usual, max_target: 50 }, on_day(0)).target() == 50
  expect Stock(Settings { delivery_time: day }, on_day(0)).target() == 1
}

test "an order counts however late it is, until it's canceled" {
  var stock = Stock(usual, on_day(0))
  order = must_order(edit stock, on_day(0))
  expect stock.reorder(on_day(1000)) is none
  stock.cancel(order.id)
  expect must_order(edit stock, on_day(1000)).units == 121
}

test "a partly delivered order keeps its packs and dates, and only its rest is on order" {
  var stock = Stock(Settings { ..usual, pack_sizes: [10, 50] }, on_day(0))
  order = must_order(edit stock, on_day(0))
  stock.receive(order.id, 7, on_day(3))
  expect stock.orders() == [Order { ..order, remaining: 123 }] and stock.on_order() == 123
  expect stock.reorder(on_day(3)) is none
}

test "outstanding orders are listed oldest first" {
  var stock = Stock(usual, on_day(0), on_hand: 121)
  for n in 1..=3 {
    stock.withdraw(n, on_day(n))
    _ = must_order(edit stock, on_day(n))
  }

  stock.receive(OrderId(1), 1, on_day(4))
  expect stock.orders().map(order => order.units) == [2, 3]
}

test "quiet time lowers demand in stock, and not out of stock" {
  var full = Stock(usual, on_day(0), on_hand: 200), empty = Stock(usual, on_day(0))
  full.receive_unordered(1, on_day(365))
  empty.receive_unordered(1, on_day(365))
  expect full.demand_per(day) < 0.01
  expect empty.demand_per(day) == 10.0
}

test "too few units for a request are as good as none" {
  var stock = Stock(usual, on_day(0), on_hand: 3)
  stock.report_unmet(5, on_day(0))
  before = stock.demand_per(day)
  stock.withdraw(0, on_day(365))
  expect stock.is_out_of_stock() and stock.demand_per(day) == before
  stock.withdraw(1, on_day(365))
  expect not stock.is_out_of_stock()
}

test "expired units aren't demand" {
  var stock = Stock(usual, on_day(0), on_hand: 200)
  stock.expire(150, on_day(0))
  expect stock.demand_per(day) == 10.0
  expect (stock.on_hand(), stock.expired(), stock.used()) == (50, 150, 0)
}

test "a refused report changes nothing, and no time passes" {
  var stock = Stock(usual, on_day(0), on_hand: 5)
  expect stock.withdraw(6, on_day(99)) fails :not_enough(5)
  expect stock.expire(6, on_day(99)) fails :not_enough(5)
  expect stock.receive(OrderId(7), 1, on_day(99)) fails :no_such_order(_)
  expect stock.on_hand() == 5 and stock.demand_per(day) == 10.0
}

test "more than is on hand can't be used or expire" {
  var stock = Stock(usual, on_day(0), on_hand: 10)
  stock.withdraw(4, on_day(0))
  stock.expire(1, on_day(0))
  expect stock.withdraw(6, on_day(0)) fails :not_enough(5)
  expect stock.expire(6, on_day(0)) fails :not_enough(5)
  expect (stock.on_hand(), stock.received(), stock.used(), stock.expired()) == (5, 10, 4, 1)
}

test "an order that was delivered or canceled can't be received or canceled again" {
  var stock = Stock(usual, on_day(0))
  id = must_order(edit stock, on_day(0)).id
  stock.receive(id, 100, on_day(1))
  if each(true, false) { stock.receive(id, 21, on_day(1)) } else { stock.cancel(id) }
  expect stock.receive(id, 5, on_day(1)) fails :no_such_order(_)
  expect stock.cancel(id) fails :no_such_order(_)
}

test "units that were used still count toward the most that a stock can receive" {
  var stock = Stock(usual, on_day(0), on_hand: most_units)
  stock.withdraw(most_units, on_day(0))
  order = must_order(edit stock, on_day(0))
  expect stock.receive(order.id, 1, on_day(0)) fails :too_many_received
  expect (stock.on_hand(), stock.on_order()) == (0, order.units)
}

test "a delivery past the most that a stock can receive is refused, and changes nothing" {
  var stock = Stock(usual, on_day(0), on_hand: 1)
  order = must_order(edit stock, on_day(0))
  before = save(stock)
  expect stock.receive(order.id, most_units, on_day(99)) fails :too_many_received
  expect stock.receive_unordered(most_units, on_day(99)) fails :too_many_received
  expect save(stock) == before
  stock.receive(order.id, most_units - 1, on_day(99))
  expect stock.received() == most_units
}

test "a refusal says what was wrong" {
  expect "{Refusal.not_enough(5)}" == "not enough stock, with 5 on hand"
  expect "{Refusal.no_such_order(OrderId(7))}" == "order 7 isn't outstanding"
  expect "{Refusal.not_enough_free(2)}" == "not enough stock, with 2 free"
  expect "{Refusal.no_such_request(RequestId(7))}" == "request 7 isn't waiting"
  expect "{Refusal.more_than_owed(12)}" == "the request only lacks 12"
  expect "{Refusal.too_many_owed}" == "a stock can't owe more than 1000000000000000000 units"
  expect "{Refusal.too_many_received}".contains("more than 1000000000000000000 units")
}
