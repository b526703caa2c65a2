// Saves and loads a stock every hour, while its units expire and its settings change.
import json
import reorder { CurrentSettings, Settings, Stock }

fn main() {
  var now = Moment.epoch()
  var stock = Stock(Settings { delivery_time: 2h, min_target: 100 }, now)
  for hour in 0..5_000 {
    now += 1h
    stock.receive_unordered(1, now)
    stock.expire(min(5, stock.on_hand()), now)
    stock.change_settings(CurrentSettings { ..stock.settings(), pack_sizes: [hour % 3 + 1] })
    _ = stock.reorder(now)
    for order in stock.orders() {
      if order.placed_at <= now - 2h { stock.receive(order.id, order.remaining, now) }
    }

    stock = json.decode<Stock>(json.encode(stock))
  }

  Console.print(json.encode(stock))
}
