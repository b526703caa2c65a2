// Has a million requests waiting, each with an order, saves and lists them, and serves them newest
// first. A call whose time grew with the number of requests would run past the script's time limit.
import json
import reorder { Rate, Settings, Stock }

const count = 1_000_000

fn main() -> u8 {
  var now = Moment.epoch()
  var stock = Stock(Settings { delivery_time: 240h, demand: Rate { units: 10, per: 24h } }, now)
  for _ in 0..count {
    now += 1s
    _ = stock.record_request(1, now)
    _ = stock.reorder(now)
  }

  stock = json.decode<Stock>(json.encode(stock))
  waiting = stock.requests()
  expected = waiting.count(listed => listed.promise is :expected(_))
  for order in stock.orders() { stock.receive(order.id, order.units, now) }
  for listed in reverse waiting { stock.serve(listed.request.id, 1, now) }

  found = (expected, Int(stock.used()), Int(stock.owed()), stock.requests().size)
  if found == (count, count, 0, 0) { return 0 }
  Log.line("the requests expected, the units used and owed, and the requests left are {found}")
  1
}
