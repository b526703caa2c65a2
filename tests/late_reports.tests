// Withdrawals and deliveries that are reported after a request went unmet, but happened before it.
import reorder { OrderId, Settings, Stock }
import ./helpers { day, must_order, on_day, reload_or_not, usual }

// What can end an outage.
type Report = withdrawal | delivery | unordered_delivery

fn report_one_unit(edit stock: Stock, report: Report, on: Int) {
  reload_or_not(edit stock)
  match report {
    :withdrawal => stock.withdraw(1, on_day(on))
    :delivery => stock.receive(OrderId(1), 1, on_day(on))
    :unordered_delivery => stock.receive_unordered(1, on_day(on))
  }
}

// On day 10, 3 units are left, and order 1 is placed.
fn nearly_empty() -> Stock {
  var stock = Stock(usual, on_day(0), on_hand: 121)
  stock.withdraw(118, on_day(10))
  _ = must_order(edit stock, on_day(10))
  stock
}

fn turned_away_on_day_11() -> Stock {
  var stock = nearly_empty()
  stock.report_unmet(20, on_day(11))
  _ = stock.reorder(on_day(11))
  stock
}

test "a late withdrawal doesn't turn the wait for an order into low demand" {
  var stock = Stock(Settings { ..usual, delivery_time: day * 7 }, on_day(0), on_hand: 105)
  for n in 1..=10 { stock.withdraw(10, on_day(n)) }
  stock.report_unmet(10, on_day(11))
  order = must_order(edit stock, on_day(11))
  stock.withdraw(1, each(on_day(9), on_day(11) - 1m))
  expect stock.on_hand() == 4 and stock.is_out_of_stock()
  stock.receive(order.id, order.units, on_day(100))
  expect stock.demand_per(day) >= 10.1
}

test "a late delivery doesn't turn the outage after it into low demand" {
  (report, came_on) = each<(Report, Int)>((:unordered_delivery, 5), (:delivery, 10))
  var stock = turned_away_on_day_11()
  before = stock.demand_per(day)
  report_one_unit(edit stock, report, came_on)
  for n in 12..=200 { _ = stock.reorder(on_day(n)) }
  expect stock.on_hand() == 4 and stock.is_out_of_stock() and stock.demand_per(day) == before
}

test "a withdrawal or a delivery at the moment of the unmet request ends the outage" {
  var stock = turned_away_on_day_11()
  report_one_unit(edit stock, each(Report.all), on: 11)
  expect not stock.is_out_of_stock()
}

test "a withdrawal or a delivery is judged by the latest-dated unmet request" {
  var stock = nearly_empty()
  for n in [13, 11] { stock.report_unmet(10, on_day(n)) }
  for report in Report.all {
    report_one_unit(edit stock, report, on: 12)
    expect stock.is_out_of_stock()
  }

  report_one_unit(edit stock, each(Report.all), on: 13)
  expect not stock.is_out_of_stock()
}

test "any of them ends an outage once the clock is set back to before its unmet request" {
  (unmet_on, set_back_to, is_still_out) =
    each((11, 11, true), (11, 10, false), (12, 11, false), (1000, 11, false))
  var stock = nearly_empty()
  if each(false, true) { stock.report_unmet(10, on_day(10)) }
  stock.report_unmet(10, on_day(unmet_on))
  stock.withdraw(0, on_day(1000))
  _ = stock.reorder(on_day(set_back_to))
  expect stock.is_out_of_stock()
  report_one_unit(edit stock, each(Report.all), on: each(9, 10))
  expect stock.is_out_of_stock() == is_still_out
}

test "a request that goes unmet after the clock was set back is judged by its own date" {
  (made_on, is_still_out) = each((12, true), (13, false))
  var stock = nearly_empty()
  stock.report_unmet(10, on_day(1000))
  _ = stock.reorder(on_day(11))
  stock.report_unmet(10, on_day(13))
  report_one_unit(edit stock, each(Report.all), made_on)
  expect stock.is_out_of_stock() == is_still_out
}

// A sale from before the unmet request, and the wait before it's reported if that's late.
data Sale {
  units: Int where 1 <= it <= 5,
  minutes_before: Int where 1 <= it <= 5,
  hours_until_reported: u8,
}

// What's learned from the sales, a silent outage, and a delivery that's drawn on as it comes.
fn demand_after(sales: [Sale], are_late: Bool) -> F64 {
  var stock = Stock(usual, on_day(0), on_hand: 1 + sales.sum(sale => sale.units))
  asked_at = on_day(1)
  if not are_late {
    for sale in sales { stock.withdraw(sale.units, asked_at) }
  }

  stock.report_unmet(10, asked_at)
  var now = asked_at
  for sale in sales {
    now += 1h * sale.hours_until_reported
    _ = stock.reorder(now)
    if are_late {
      stock.withdraw(sale.units, asked_at - 1m * sale.minutes_before)
    }
  }

  now += day * 7
  stock.receive_unordered(100, now)
  for n in 0..3 { stock.withdraw(10, now + day * n) }
  stock.demand_per(day)
}

test "sales teach the same demand when they're only reported during the outage after them" (
  sales: List<Sale>,
) {
  expect (demand_after(sales, are_late: true) - demand_after(sales, are_late: false)).abs() < 1e-9
}
