// What a stock learns from requests that wait, and how they move its target.
import json { Json }
import reorder { Adjustment, CurrentSettings, OrderId, PositiveUnits, RequestId, Settings, Stock }
import ./helpers {
  day, even_dates, must_order, on_day, refuse_singly, reload, reload_or_not, save, usual,
  withdraw_evenly,
}
import ./model { Account, SmallCall, Step, everyday_steps }
import ./shop { Conditions, Shop, about_ten }

// 21 are left on day 10.
fn drawn_down() -> Stock {
  var stock = Stock(usual, on_day(0), on_hand: 121)
  withdraw_evenly(edit stock, 100, from_day: 0, to_day: 10)
  stock
}

// A request for 40 is waiting, and order 1 is for that and a raise.
fn raised_for_request() -> Stock {
  var stock = drawn_down()
  _ = stock.record_request(40, on_day(11))
  reload_or_not(edit stock)
  expect must_order(edit stock, on_day(11)).units == 253
  reload_or_not(edit stock)
  stock
}

test "a waiting request earns the raise that a lost one would, and is ordered besides" {
  var lost = drawn_down()
  lost.withdraw(21, on_day(11))
  lost.report_unmet(19, on_day(11))
  expect must_order(edit lost, on_day(11)).units == 234
  for stock in [lost, raised_for_request()] {
    expect stock.demand_per(day).to_fixed(2) == "11.76" and stock.target() == 234
  }
}

test "serving isn't demand, and a raise also waits for what was owed" {
  var stock = raised_for_request()
  stock.receive(OrderId(1), 234, on_day(21))
  stock.serve(RequestId(1), 40, on_day(21))
  reload_or_not(edit stock)
  expect stock.demand_per(day).to_fixed(2) == "11.76"
  stock.receive(OrderId(1), 18, on_day(21))
  expect stock.pending_adjustment() == :raise
  stock.receive(OrderId(1), 1, on_day(21))
  expect stock.pending_adjustment() is none
}

test "after giving up, a raise only waits for what the balance lacks of the target" {
  (received, free, pending) =
    each((234, 255, none), (213, 234, none), (212, 233, some(Adjustment.raise)))
  var stock = raised_for_request()
  stock.receive(OrderId(1), received, on_day(21))
  stock.give_up(RequestId(1), on_day(21))
  reload_or_not(edit stock)
  expect stock.free() == free and stock.pending_adjustment() == pending
  expect stock.demand_per(day).to_fixed(2) == "11.76" and stock.target() == 234
  stock.receive(OrderId(1), 1, on_day(21))
  expect stock.pending_adjustment() is none
}

test "giving up leaves what a raise allows for, and when it's due" {
  (unmet, unmet_on, target) = each((113, 20, 234), (114, 20, 293), (114, 21, 234))
  var stock = raised_for_request()
  stock.give_up(RequestId(1), on_day(12))
  refuse_singly(edit stock, unmet, on_day(unmet_on))
  stock.receive(OrderId(1), 253, on_day(21))
  _ = stock.reorder(on_day(21))
  expect stock.target() == target
}

// This is a limit that README.md gives.
test "a raise that came from a mistaken request can't be taken back" {
  var stock = Stock(usual, on_day(0), on_hand: 121)
  id = stock.record_request(10_000, on_day(1))
  stock.give_up(id, on_day(1))
  order = must_order(edit stock, on_day(1))
  expect order.units == 38_434 and stock.target() == 38_555
  limited = CurrentSettings { ..stock.settings(), max_target: 200 }
  expect stock.change_settings(limited) fails :target_outside_limits(38_555)
  stock.cancel(order.id)
  expect must_order(edit stock, on_day(1000)).units == 38_434
}

test "giving up doesn't end the outage that the request began" {
  var stock = raised_for_request()
  stock.give_up(RequestId(1), on_day(12))
  _ = stock.reorder(on_day(365))
  expect stock.free() == 21 and stock.is_out_of_stock()
  expect stock.demand_per(day).to_fixed(2) == "11.76"
}

test "the time that all on hand was owed isn't low demand, once the request is given up" {
  var stock = Stock(usual, on_day(0), on_hand: 5)
  id = stock.record_request(5, on_day(0))
  before = stock.demand_per(day)
  stock.give_up(id, on_day(365))
  _ = stock.reorder(on_day(365))
  expect not stock.is_out_of_stock() and stock.demand_per(day) == before
}

test "serving doesn't end an outage" {
  var stock = Stock(usual, on_day(0), on_hand: 121)
  id = stock.record_request(3, on_day(1))
  stock.report_unmet(200, on_day(2))
  stock.serve(id, 3, on_day(3))
  expect stock.free() == 118 and stock.is_out_of_stock()
}

fn expect_order(edit stock: Stock, on: Int, units: Int, target: Int) {
  reload_or_not(edit stock)
  expect must_order(edit stock, on_day(on)).units == units and stock.target() == target
}

test "excused units cover what's owed, and waiting requests don't use them up" {
  var stock = Stock(usual, on_day(0), on_hand: 121)
  withdraw_evenly(edit stock, 60, from_day: 0, to_day: 6)
  expect_order(edit stock, on: 6, units: 60, target: 121)
  stock.expire(61, on_day(6))
  expect_order(edit stock, on: 6, units: 61, target: 121)
  for date in even_dates(61, from_day: 6, to_day: 16) { _ = stock.record_request(1, date) }
  expect_order(edit stock, on: 16, units: 61, target: 121)
  stock.receive(OrderId(1), 60, on_day(16))
  for date in even_dates(60, from_day: 16, to_day: 22) { _ = stock.record_request(1, date) }
  expect_order(edit stock, on: 22, units: 60, target: 121)
  _ = stock.record_request(1, on_day(22))
  expect_order(edit stock, on: 22, units: 12, target: 132)
}

test "each expired unit excuses one unit, whether that waits or is lost" (waits: List<Bool>) {
  var stock = Stock(usual, on_day(0), on_hand: 121)
  stock.expire(121, on_day(0))
  for n in 1..=122 {
    if waits.get(n % (waits.size + 1)) == true {
      _ = stock.record_request(1, on_day(n))
    } else {
      stock.report_unmet(1, on_day(n))
    }

    _ = stock.reorder(on_day(n))
    expect (stock.target() > 121) == (n > 121)
  }
}

test "units that expire after they were owed are excused, even beyond the target" {
  (unmet, is_raised) = each((121, false), (122, true))
  var stock = Stock(usual, on_day(0), on_hand: 124)
  _ = stock.record_request(3, on_day(0))
  stock.expire(124, on_day(0))
  for n in 1..=unmet { stock.report_unmet(1, on_day(n)) }
  _ = stock.reorder(on_day(unmet))
  expect (stock.target() > 121) == is_raised
}

// All that a save holds of what was learned, apart from the units that are excused.
data Lessons {
  demand: json.RawJson,
  target: Evidence,
  was_last_request_unmet: Bool,
  unmet_at: Moment?,
}

data Evidence { phase: json.RawJson, ran_low: Bool, missed: Int, surplus: json.RawJson? }

Lessons is Json

fn lessons_of(stock: Stock) -> Text { json.encode(json.decode<Lessons>(save(stock))) }

fn stock_after(steps: [Step]) -> Stock {
  var stock = Stock(usual, on_day(0), on_hand: 121), account = Account(usual, 121)
  for step in steps { account.take_step(edit stock, step) }
  stock
}

test "after any calls, serving teaches only the time" (calls: List<(SmallCall, u8)>, date: Moment) {
  stock = stock_after(everyday_steps(calls))
  var waited = copy stock
  waited.withdraw(0, date)
  for n in 1..=calls.size {
    request = stock.request(RequestId(n)) else continue
    var served = copy stock
    served.serve(request.id, min(request.remaining, stock.on_hand()), date)
    expect lessons_of(served) == lessons_of(waited)
  }
}

test "after any calls, recording teaches as a withdrawal and an unmet request would" (
  steps: List<Step>,
  count: PositiveUnits,
  date: u8,
) {
  var waiting = stock_after(steps)
  var lost = copy waiting
  _ = waiting.record_request(count, on_day(date)) catch :too_many_owed { return }
  taken = min(count, lost.free())
  lost.withdraw(taken, on_day(date))
  lost.report_unmet(count - taken, on_day(date))
  expect lessons_of(waiting) == lessons_of(lost)
}

// Reported as unmet and withdrawn for later, these requests took the target to 1,430.
test "an outage at the supplier neither inflates the target nor leaves anyone waiting after it" {
  is_reloaded = each(false, true)
  settings = Settings { ..usual, delivery_time: day * 7, review_interval: day }
  patient = Conditions { delivery_takes: day * 7, when_short: :wait }
  var shop = Shop(settings, patient, on_hand: 100, tick: day)
  for today in 1..=730 {
    if today == 301 { shop.conditions.supplier_back_at = on_day(360) }
    shop.run(:in_turn(about_ten), 1)
    if is_reloaded { reload(edit shop.stock) }
    expect shop.stock.target() <= 300 and 9.0 <= shop.stock.demand_per(day) <= 11.0
    if today == 359 { expect shop.stock.owed() > 500 }
    if today >= 360 { expect shop.stock.owed() == 0 }
  }
}
