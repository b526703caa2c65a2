// What time out of stock does to the calls that come after it.
import reorder { Settings, Stock }
import ./helpers { day, full_stock, must_order, on_day, usual, withdraw_singly }

test "time out of stock isn't a surplus once the stock is back" {
  var stock = full_stock()
  stock.expire(121, on_day(1))
  stock.receive_unordered(121, on_day(200))
  expect stock.reorder(on_day(200)) is none and stock.target() == 121

  // Only the first day was spent in stock, so 119 are left.
  expect stock.reorder(on_day(318)) is none and stock.target() == 121
  expect stock.reorder(on_day(319)) is none and stock.target() < 121
}

test "a delivery ends being out of stock, so that quiet time counts again" {
  var stock = Stock(usual, on_day(0), on_hand: 3)
  order = must_order(edit stock, on_day(0))
  stock.report_unmet(5, on_day(0))
  stock.receive(order.id, 0, on_day(10))
  stock.receive_unordered(0, on_day(10))
  expect stock.is_out_of_stock()

  if each(true, false) {
    stock.receive(order.id, 200, on_day(10))
  } else {
    stock.receive_unordered(200, on_day(10))
  }

  expect not stock.is_out_of_stock()
  _ = stock.reorder(on_day(130))
  expect stock.demand_per(day) < 1.0 and stock.target() < 121
}

test "the time before a report counts as the stock was before it" {
  var emptied = full_stock(), watched = full_stock(), filled = Stock(usual, on_day(0))
  emptied.expire(121, on_day(50))
  watched.withdraw(0, on_day(50))
  expect emptied.demand_per(day) == watched.demand_per(day) < 10.0

  order = must_order(edit filled, on_day(0))
  filled.receive(order.id, order.units, on_day(50))
  _ = filled.reorder(on_day(50))
  expect filled.demand_per(day) == 10.0
}

// This is a limit that README.md gives.
test "withdrawing one leftover ends an outage, so the quiet time after it is low demand" {
  var stock = Stock(usual, on_day(0), on_hand: 121)
  stock.withdraw(118, on_day(10))
  _ = stock.reorder(on_day(10))
  stock.report_unmet(20, on_day(11))
  _ = stock.reorder(on_day(11))
  expect stock.demand_per(day).to_fixed(2) == "12.26"
  stock.withdraw(1, on_day(12))
  expect not stock.is_out_of_stock()
  for n in 13..=200 { _ = stock.reorder(on_day(n)) }
  expect stock.demand_per(day).to_fixed(2) == "0.05"
}

type WayOut = used_up | expired | refused

// Runs a stock out for some days, fills it, and records what it makes of the next year. Its target
// starts at the limit, so that no raise is pending, which would stop a surplus by itself.
fn year_after(way_out: WayOut, days_out: Int, requests: [u8]) -> List<(Int, F64)> {
  var stock = full_stock(Settings { ..usual, max_target: 121 })
  match way_out {
    :used_up => withdraw_singly(edit stock, 121, on_day(50))
    :expired => stock.expire(121, on_day(50))
    :refused => stock.report_unmet(122, on_day(50))
  }

  _ = stock.reorder(on_day(50 + days_out / 2))
  back = 50 + days_out
  stock.receive_unordered(1000, on_day(back))
  var seen = List<(Int, F64)>()
  for month in 0..12 {
    now = on_day(back + 30 * month)
    stock.withdraw(min(Int(requests.get(month) else 0), stock.on_hand()), now)
    _ = stock.reorder(now)
    seen.push((stock.target(), stock.demand_per(day)))
  }

  seen
}

test "the length of a silent outage makes no difference afterward" (days: u16, requests: List<u8>) {
  way_out = each(WayOut.all)
  expect year_after(way_out, days, requests) == year_after(way_out, 0, requests)
}
