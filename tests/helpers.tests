// What tests of any subject can use. For customers and a supplier, see shop.tests.
import json
import reorder { Order, Rate, Settings, Stock }

pub const day = 24h
pub const forever = Duration.from_seconds(Int.max_value())

// The limit that README.md gives, which is kept apart from the code's own constant.
pub const most_units = 1_000_000_000_000_000_000

pub fn on_day(n: Int) -> Moment { Moment.epoch() + day * n }

// 100 units are expected in a delivery time. The first target is 121, with a cushion of 21.
pub const usual = Settings { delivery_time: day * 10, demand: Rate { units: 10, per: day } }

pub fn must_order(edit stock: Stock, now: Moment) -> Order {
  stock.reorder(now) else panic("the test expects an order")
}

// A stock with its first target on hand, and no adjustment pending.
pub fn full_stock(settings: Settings = usual) -> Stock {
  var stock = Stock(settings, on_day(0))
  stock.receive_unordered(stock.target(), on_day(0))
  stock
}

pub fn delivery_days(stock: Stock) -> F64 {
  stock.delivery_time().float_seconds() / day.float_seconds()
}

pub fn withdraw_singly(edit stock: Stock, count: Int, now: Moment) {
  for _ in 0..count { stock.withdraw(1, now) }
}

pub fn refuse_singly(edit stock: Stock, count: Int, now: Moment) {
  for _ in 0..count { stock.report_unmet(1, now) }
}

// This many dates at equal intervals, with the last at the end.
pub fn even_dates(count: Int, from_day: Int, to_day: Int) -> List<Moment> {
  List.filled_by(count, n => on_day(from_day) + day * (to_day - from_day) * (n + 1) / count)
}

pub fn withdraw_evenly(edit stock: Stock, count: Int, from_day: Int, to_day: Int) {
  for date in even_dates(count, from_day, to_day) { stock.withdraw(1, date) }
}

pub fn save(stock: Stock) -> Text { json.encode(stock) }
pub fn load(saved: [u8]) -> Stock { json.decode<Stock>(saved) }
pub fn reload(edit stock: Stock) { stock = load(save(stock)) }

// The test runs both ways, since saving and loading between two steps must change nothing.
pub fn reload_or_not(edit stock: Stock) {
  if each(false, true) { reload(edit stock) }
}
