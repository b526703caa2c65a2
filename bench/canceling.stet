// Places an order and cancels it once a second, as when the supplier can't be reached.
import reorder { Settings, Stock }

fn main() {
  var now = Moment.epoch(), pack_count = 0
  var stock = Stock(Settings { delivery_time: 48h, min_target: 100, max_target: 100 }, now)
  for _ in 0..100_000 {
    now += 1s
    if stock.reorder(now) is some(order) {
      for packs in order.packs { pack_count += packs.count }
      stock.cancel(order.id)
    }
  }

  Console.print("{pack_count} packs")
}
