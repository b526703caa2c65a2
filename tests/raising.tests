import reorder { Order, Settings, Stock }
import ./helpers { day, full_stock, must_order, on_day, refuse_singly, usual, withdraw_singly }

// Uses 10 units a day up to day 11, and then `last` more. Nothing is ordered meanwhile.
fn run_down(edit stock: Stock, last: Int) {
  for n in 1..=11 { withdraw_singly(edit stock, 10, on_day(n)) }
  withdraw_singly(edit stock, last, on_day(11) + day * last / 10)
}

// A stock that has just been raised, on day 12, and the order that will fill it.
fn just_raised() -> (Stock, Order) {
  var stock = full_stock()
  run_down(edit stock, last: 10)
  order = must_order(edit stock, on_day(12))
  (stock, order)
}

test "the target is raised once only a quarter of the cushion is left" {
  var enough = full_stock(), low = full_stock()
  run_down(edit enough, last: 5)
  run_down(edit low, last: 6)
  expect (low.on_hand(), low.cushion(), low.target()) == (5, 21, 121)
  _ = enough.reorder(on_day(12))
  _ = low.reorder(on_day(12))
  expect enough.target() == 121 and enough.pending_adjustment() is none
  expect low.target() == 131 and low.pending_adjustment() == :raise
}

test "a raise makes up for unmet requests" {
  var stock = full_stock()
  run_down(edit stock, last: 11)
  refuse_singly(edit stock, 30, on_day(15))
  expect must_order(edit stock, on_day(15)).units == 121 + 30 + 10
}

test "a shortage that the pending raise answers doesn't cause another" {
  var (stock, order) = just_raised()
  stock.withdraw(1, on_day(13))
  refuse_singly(edit stock, 10, on_day(14))
  stock.receive(order.id, order.units, on_day(22))
  _ = stock.reorder(on_day(22))
  expect stock.target() == 131 and stock.pending_adjustment() is none
}

test "a larger shortage causes another raise, once all of the first has arrived" {
  var (stock, order) = just_raised()
  refuse_singly(edit stock, 60, on_day(18))
  expect stock.reorder(on_day(18)) is none
  stock.receive(order.id, order.units - 1, on_day(22))
  expect stock.reorder(on_day(22)) is none and stock.target() == 131
  stock.receive(order.id, 1, on_day(22))
  expect must_order(edit stock, on_day(22)).units >= 50
}

test "requests that go unmet while the supplier is overdue don't add to the target" {
  var (stock, order) = just_raised()
  for n in 23..400 { refuse_singly(edit stock, 10, on_day(n)) }
  stock.receive_unordered(order.units, on_day(400))
  _ = stock.reorder(on_day(400))
  expect stock.target() == 131
}

test "a request that's larger than the target is provided for, even if the supplier is overdue" {
  var (stock, order) = just_raised()
  stock.report_unmet(500, on_day(400))
  stock.receive_unordered(order.units, on_day(400))
  _ = stock.reorder(on_day(400))
  expect stock.target() >= 500
}

test "a raise still takes effect if its order is canceled and replaced" {
  var (stock, order) = just_raised()
  stock.cancel(order.id)
  again = must_order(edit stock, on_day(13))
  expect again.units == order.units and stock.pending_adjustment() == :raise
  stock.receive(again.id, again.units, on_day(23))
  expect stock.pending_adjustment() is none
}

test "a stock that starts empty isn't raised before it has been filled" {
  var stock = Stock(usual, on_day(0))
  order = must_order(edit stock, on_day(0))
  for n in 1..=10 { refuse_singly(edit stock, 10, on_day(n)) }
  stock.receive(order.id, order.units, on_day(10))
  expect stock.reorder(on_day(10)) is none and stock.target() == 121
}

test "a large opening stock is reordered before it's gone, even with no guess at demand" {
  var stock = Stock(Settings { delivery_time: day * 10 }, on_day(0), on_hand: 1000)
  for n in 1..=100 {
    withdraw_singly(edit stock, 10, on_day(n))
    if stock.reorder(on_day(n)) is not none { break }
  }

  expect 100 <= stock.on_hand() <= 120
}

test "no shortage takes the target past its limit" {
  var stock = full_stock(Settings { ..usual, max_target: 200 })
  for n in 0..3 {
    stock.report_unmet(1_000_000, on_day(n))
    if stock.reorder(on_day(n)) is some(order) { stock.receive(order.id, order.units, on_day(n)) }
    expect stock.target() == 200 and stock.on_hand() == 200
  }
}

test "a shortage that carries on while its raise is on the way is only made up once" {
  var stock = full_stock()
  run_down(edit stock, last: 11)
  refuse_singly(edit stock, 100, on_day(22))
  order = must_order(edit stock, on_day(22))
  refuse_singly(edit stock, 100, on_day(31))
  stock.receive(order.id, order.units, on_day(32))
  expect stock.reorder(on_day(32)) is none
}

test "what's on order doesn't hide that the shelf ran low" {
  var stock = full_stock()
  for n in 1..=12 {
    withdraw_singly(edit stock, 10, on_day(n))
    _ = must_order(edit stock, on_day(n))
    expect stock.target() == if n < 12 { 121 } else { 131 }
  }
}

test "a raise adds to the cushion all that isn't expected demand" {
  var stock = full_stock()
  run_down(edit stock, last: 11)
  refuse_singly(edit stock, 30, on_day(15))
  _ = stock.reorder(on_day(15))
  expect F64(stock.target() - stock.cushion()) == stock.demand_per(day * 10).round()
}

test "a shortage at the limit leaves no raise pending" {
  var stock = full_stock(Settings { ..usual, max_target: 121 })
  run_down(edit stock, last: 11)
  expect must_order(edit stock, on_day(13)).units == 121 and stock.pending_adjustment() is none
}

test "a target that's too small isn't raised while plenty is on hand or on order" {
  var stock = Stock(Settings { ..usual, pack_sizes: [1000] }, on_day(0), on_hand: 121)
  stock.withdraw(1, on_day(0))
  order = must_order(edit stock, on_day(0))
  if each(true, false) { stock.receive(order.id, order.units, on_day(0)) }
  stock.withdraw(100, on_day(0))
  expect stock.reorder(on_day(0)) is none and stock.target() == 121
}

test "the first filling only answers as many unmet units as the opening stock lacked" {
  (unmet, is_raised) = each((21, false), (22, true))
  var stock = Stock(usual, on_day(0), on_hand: 100)
  order = must_order(edit stock, on_day(0))
  refuse_singly(edit stock, unmet, on_day(5))
  stock.receive(order.id, order.units, on_day(10))
  _ = stock.reorder(on_day(10))
  expect (stock.target() > 121) == is_raised
}

test "a raise is overdue one horizon after it was made" {
  (early_by, is_raised) = each((1s, true), (0s, false))
  var (stock, order) = just_raised()
  stock.report_unmet(1, on_day(12))
  refuse_singly(edit stock, 10, on_day(22) - early_by)
  stock.receive(order.id, order.units, on_day(22))
  _ = stock.reorder(on_day(22))
  expect (stock.target() > 131) == is_raised
}
