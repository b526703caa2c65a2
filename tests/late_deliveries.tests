// Deliveries that are reported after a request went unmet, but came before it.
import reorder { OrderId, Stock }
import ./helpers { day, must_order, on_day, reload_or_not, usual }

// 3 are left, order 1 was placed on day 10, and 20 went unmet on day 11.
fn turned_away() -> Stock {
  var stock = Stock(usual, on_day(0), on_hand: 121)
  stock.withdraw(118, on_day(10))
  _ = must_order(edit stock, on_day(10))
  stock.report_unmet(20, on_day(11))
  _ = stock.reorder(on_day(11))
  stock
}

fn deliver_one(edit stock: Stock, is_ordered: Bool, on: Int) {
  reload_or_not(edit stock)
  if is_ordered {
    stock.receive(OrderId(1), 1, on_day(on))
  } else {
    stock.receive_unordered(1, on_day(on))
  }
}

test "a late delivery doesn't turn the outage after it into low demand" {
  (is_ordered, came_on) = each((false, 5), (true, 10))
  var stock = turned_away()
  before = stock.demand_per(day)
  deliver_one(edit stock, is_ordered, came_on)
  for n in 12..=200 { _ = stock.reorder(on_day(n)) }
  expect stock.on_hand() == 4 and stock.is_out_of_stock() and stock.demand_per(day) == before
}

test "a delivery at the moment of the unmet request ends the outage" {
  var stock = turned_away()
  deliver_one(edit stock, is_ordered: each(false, true), on: 11)
  expect not stock.is_out_of_stock()
}

test "any delivery ends an outage once the clock is set back to before its unmet request" {
  (set_back_to, is_still_out) = each((11, true), (10, false))
  var stock = turned_away()
  stock.withdraw(0, on_day(1000))
  _ = stock.reorder(on_day(set_back_to))
  deliver_one(edit stock, is_ordered: each(false, true), on: 10)
  expect stock.is_out_of_stock() == is_still_out
}
