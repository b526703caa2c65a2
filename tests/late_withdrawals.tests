// Withdrawals that are reported after a request went unmet, but were made before it.
import reorder { Settings, Stock }
import ./helpers { day, must_order, on_day, reload, usual }

// On day 10, 5 units are left.
fn nearly_empty() -> Stock {
  var stock = Stock(Settings { ..usual, delivery_time: day * 7 }, on_day(0), on_hand: 105)
  for n in 1..=10 { stock.withdraw(10, on_day(n)) }
  stock
}

test "a late withdrawal doesn't turn the wait for an order into low demand" {
  var stock = nearly_empty()
  stock.report_unmet(10, on_day(11))
  order = must_order(edit stock, on_day(11))
  stock.withdraw(1, each(on_day(9), on_day(11) - 1m))
  expect stock.on_hand() == 4 and stock.is_out_of_stock()
  stock.receive(order.id, order.units, on_day(100))
  expect stock.demand_per(day) >= 10.1
}

test "a withdrawal at the moment of the unmet request ends the outage" {
  var stock = nearly_empty()
  stock.report_unmet(10, on_day(11))
  _ = must_order(edit stock, on_day(11))
  stock.withdraw(1, on_day(11))
  expect not stock.is_out_of_stock()
}

test "a withdrawal or a delivery is judged by the latest-dated unmet request" {
  var stock = nearly_empty()
  for n in [13, 11] { stock.report_unmet(10, on_day(n)) }
  reload(edit stock)
  stock.withdraw(1, on_day(12))
  expect stock.is_out_of_stock()
  stock.receive_unordered(1, on_day(12))
  expect stock.is_out_of_stock()
  stock.receive_unordered(1, on_day(13))
  expect not stock.is_out_of_stock()
}

test "any withdrawal ends an outage once the clock is set back to before its unmet request" {
  (unmet_on, is_still_out) = each((11, true), (12, false), (1000, false))
  var stock = nearly_empty()
  if each(false, true) { stock.report_unmet(10, on_day(10)) }
  stock.report_unmet(10, on_day(unmet_on))
  stock.withdraw(0, on_day(1000))
  _ = stock.reorder(on_day(11))
  expect stock.is_out_of_stock()
  stock.withdraw(1, on_day(9))
  expect stock.is_out_of_stock() == is_still_out
}

test "a request that goes unmet after the clock was set back is judged by its own date" {
  (made_on, is_still_out) = each((12, true), (13, false))
  var stock = nearly_empty()
  stock.report_unmet(10, on_day(1000))
  _ = stock.reorder(on_day(11))
  stock.report_unmet(10, on_day(13))
  stock.withdraw(1, on_day(made_on))
  expect stock.is_out_of_stock() == is_still_out
}

type Few = Int where 1 <= it <= 5

// A sale from before the unmet request, and the wait before it's reported if that's late.
data Sale { units: Few, minutes_before: Few, hours_until_reported: u8 }

// What's learned from the sales, a silent outage, and a delivery that's drawn on as it comes.
fn demand_after(sales: [Sale], are_late: Bool) -> F64 {
  var stock = Stock(usual, on_day(0), on_hand: 1 + sales.sum(sale => sale.units))
  asked_at = on_day(1)
  if not are_late {
    for sale in sales { stock.withdraw(sale.units, asked_at) }
  }

  stock.report_unmet(10, asked_at)
  var now = asked_at
  for sale in sales {
    now += 1h * sale.hours_until_reported
    _ = stock.reorder(now)
    if are_late {
      stock.withdraw(sale.units, asked_at - 1m * sale.minutes_before)
    }
  }

  now += day * 7
  stock.receive_unordered(100, now)
  for n in 0..3 { stock.withdraw(10, now + day * n) }
  stock.demand_per(day)
}

test "sales teach the same demand when they're only reported during the outage after them" (
  sales: List<Sale>,
) {
  expect (demand_after(sales, are_late: true) - demand_after(sales, are_late: false)).abs() < 1e-9
}
