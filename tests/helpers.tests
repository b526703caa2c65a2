import json
import reorder { Order, Rate, Settings, Stock }

pub const day = 24h
pub const forever = Duration.from_seconds(Int.max_value())

pub fn on_day(n: Int) -> Moment { Moment.epoch() + day * n }

// 100 units are expected in a delivery time. The first target is 121, with a cushion of 21.
pub const usual = Settings { delivery_time: day * 10, demand: Rate { units: 10, per: day } }

pub fn must_order(edit stock: Stock, now: Moment) -> Order {
  stock.reorder(now) else panic("the test expects an order")
}

// A stock with its first target on hand, and no adjustment pending.
pub fn full_stock(settings: Settings = usual) -> Stock {
  var stock = Stock(settings, on_day(0))
  stock.receive_unordered(stock.target(), on_day(0))
  stock
}

pub fn delivery_days(stock: Stock) -> F64 {
  stock.delivery_time().float_seconds() / day.float_seconds()
}

pub fn withdraw_singly(edit stock: Stock, count: Int, now: Moment) {
  for _ in 0..count { stock.withdraw(1, now) }
}

pub fn refuse_singly(edit stock: Stock, count: Int, now: Moment) {
  for _ in 0..count { stock.report_unmet(1, now) }
}

pub fn withdraw_evenly(edit stock: Stock, count: Int, from_day: Int, to_day: Int) {
  for n in 1..=count {
    stock.withdraw(1, on_day(from_day) + day * (to_day - from_day) * n / count)
  }
}

// The test runs both ways, since saving and loading between two steps must change nothing.
pub fn reload_or_not(edit stock: Stock) {
  if each(false, true) { stock = json.decode<Stock>(json.encode(stock)) }
}
