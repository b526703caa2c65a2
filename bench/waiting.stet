// Has a request every hour, which waits until it's served or has waited for two days.
import reorder { Settings, Stock }

fn main() {
  var now = Moment.epoch()
  var stock = Stock(Settings { delivery_time: 48h, max_target: 20 }, now)
  for hour in 0..100_000 {
    now += 1h
    _ = stock.record_request(hour % 3 + 1, now)
    _ = stock.reorder(now)
    if hour % 24 != 0 { continue }
    for order in stock.orders() {
      if order.placed_at <= now - 48h { stock.receive(order.id, order.remaining, now) }
    }

    for listed in stock.requests() {
      if listed.promise is :ready {
        stock.serve(listed.request.id, listed.request.remaining, now)
      } else if listed.request.made_at <= now - 48h {
        stock.give_up(listed.request.id, now)
      }
    }
  }

  Console.print("{stock.used()} served, and {stock.owed()} owed")
}
