// Has a million orders outstanding, half of them for expired units, and changes a setting after
// each. Then it saves them, and receives them all. A call whose time grew with the number of orders
// would run past the script's time limit.
import json
import reorder { CurrentSettings, Settings, Stock }

const count = 1_000_000

fn main() -> u8 {
  var now = Moment.epoch()
  settings = Settings { delivery_time: 1000h, min_target: count, max_target: count }
  var stock = Stock(settings, now, on_hand: count)
  for n in 0..count {
    now += 1s
    if n % 2 == 0 { stock.withdraw(1, now) } else { stock.expire(1, now) }
    _ = stock.reorder(now)
    stock.change_settings(CurrentSettings { ..stock.settings(), pack_sizes: [1, n + 2] })
  }

  stock = json.decode<Stock>(json.encode(stock))
  orders = stock.orders()
  for order in orders { stock.receive(order.id, order.units, order.placed_at + 500h) }

  found = (orders.size, Int(stock.on_hand()), stock.on_order(), stock.delivery_time())
  if found == (count, count, 0, 500h) { return 0 }
  Log.line("the orders, the units on hand and on order, and the delivery time are {found}")
  1
}
