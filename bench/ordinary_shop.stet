// Has a customer and a reorder every hour, and a delivery every two days.
import reorder { Rate, Settings, Stock }

fn main() {
  demand = Rate { units: 24, per: 24h }
  var now = Moment.epoch(), order_count = 0
  var stock = Stock(Settings { delivery_time: 48h, demand, pack_sizes: [12, 50] }, now, on_hand: 60)
  for hour in 0..100_000 {
    now += 1h
    wanted = hour % 3 + 1
    supplied = min(wanted, stock.free())
    stock.withdraw(supplied, now)
    stock.report_unmet(wanted - supplied, now)
    if stock.reorder(now) is not none { order_count += 1 }
    if hour % 48 == 0 {
      for order in stock.orders() { stock.receive(order.id, order.remaining, now) }
    }
  }

  Console.print("{order_count} orders, and a target of {stock.target()}")
}
