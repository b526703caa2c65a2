// A stock whose deliveries are gone as soon as they come, so that it's hardly ever in stock.
import reorder { Order, Settings, Stock }
import ./helpers { day, full_stock, on_day, usual }

test "a stock that sells each day's delivery at once doesn't learn ever more demand" {
  var stock = full_stock(Settings { ..usual, max_target: 100 })
  for n in 1..=1000 {
    if n > 10 { stock.receive(stock.orders()[0].id, 10, on_day(n)) }
    stock.withdraw(10, on_day(n))
    _ = stock.reorder(on_day(n))
  }

  expect (stock.demand_per(day) - 10.0).abs() < 1.0
}
