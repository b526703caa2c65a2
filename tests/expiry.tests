import reorder { OrderId, Settings, Stock }
import ./helpers {
  day, full_stock, must_order, on_day, refuse_singly, reload_or_not, usual, withdraw_evenly,
  withdraw_singly,
}
import ./shop { Conditions, Shop, Traffic, about_ten }

test "expired units are replaced, and the gap that they leave doesn't raise the target" {
  var stock = full_stock()
  stock.expire(120, on_day(0))
  order = must_order(edit stock, on_day(0))
  stock.withdraw(1, on_day(0))
  refuse_singly(edit stock, 90, on_day(9))
  stock.receive(order.id, 120, on_day(10))
  expect must_order(edit stock, on_day(10)).units == 1 and stock.target() == 121
}

test "a shortage that the expired units wouldn't have met still raises it" {
  var stock = full_stock()
  stock.expire(21, on_day(0))
  withdraw_singly(edit stock, 100, on_day(10))
  refuse_singly(edit stock, 22, on_day(12))
  _ = stock.reorder(on_day(12))
  expect stock.target() > 121
}

test "units that expire from above the target, or were replaced, excuse nothing" {
  var stock = full_stock()
  if each(true, false) {
    stock.receive_unordered(500, on_day(0))
    stock.expire(500, on_day(0))
  } else {
    stock.expire(100, on_day(0))
    stock.receive_unordered(100, on_day(0))
  }

  withdraw_singly(edit stock, 116, on_day(12))
  _ = stock.reorder(on_day(12))
  expect stock.target() == 131
}

fn hourly_shop(pack_size: Int) -> Shop {
  perishable = Conditions { delivery_takes: 10h, shelf_life: each(3h, 15h, 40h) }
  Shop(Settings { delivery_time: 10h, pack_sizes: [pack_size] }, perishable)
}

// When every shortage raised the target, one of these reached the largest count there is.
test "a short shelf life doesn't send the target ever higher" {
  var shop = hourly_shop(pack_size: each(1, 50))
  shop.run(:at_random(each(0.05, 1.0)), 10_000)
  expect shop.tally.highest_target < 200
}

test "a perishable that nobody wants any more is run down" {
  var shop = hourly_shop(pack_size: 1)
  shop.run(:at_random(each(0.05, 1.0)), 2000)
  shop.run(:at_random(0.0), 6000)
  expect shop.stock.target() <= 2
}

// A shop that's reviewed daily, and starts with nothing on hand.
fn daily_shop(delivery_days: Int, shelf_days: Int, seed: Int = 1) -> Shop {
  settings = Settings { ..usual, delivery_time: day * delivery_days, review_interval: day }
  perishable = Conditions { delivery_takes: day * delivery_days, shelf_life: day * shelf_days }
  Shop(settings, perishable, seed: seed, tick: day)
}

test "a shelf life of 2 days doesn't drive the target up, when deliveries take 7" {
  var shop = daily_shop(delivery_days: 7, shelf_days: 2)
  shop.run(:in_turn(about_ten), 1460)
  expect shop.tally.highest_target <= 150
  expect 100 * shop.tally.expired < 30 * shop.tally.ordered
  expect shop.tally.service() >= 0.98
}

test "a perishable's target still follows its demand when that triples" {
  var shop = daily_shop(delivery_days: 7, shelf_days: 2)
  tripled = Traffic.in_turn(about_ten.map(count => 3 * count))
  shop.run(:in_turn(about_ten), 365)
  shop.warm_up(tripled, 60)
  shop.run(tripled, 305)
  expect shop.tally.service() >= 0.98 and shop.tally.highest_target <= 400
}

// On day 10, order 1 is outstanding for 60 units that were used, and order 2 for 61 that expired.
fn expired_between_orders() -> Stock {
  var stock = Stock(usual, on_day(0), on_hand: 121)
  withdraw_evenly(edit stock, 60, from_day: 0, to_day: 6)
  expect must_order(edit stock, on_day(6)).units == 60
  stock.expire(61, on_day(10))
  expect must_order(edit stock, on_day(10)).units == 61
  stock
}

test "an order that was already outstanding doesn't replace expired units" {
  var stock = expired_between_orders()
  reload_or_not(edit stock)
  stock.receive(OrderId(1), 60, on_day(16))
  withdraw_evenly(edit stock, 60, from_day: 16, to_day: 19)
  order = must_order(edit stock, on_day(19))
  expect (stock.target(), order.units) == (121, 60)
}

test "the order that was placed after an expiry ends its excuse" {
  var stock = expired_between_orders()
  stock.receive(OrderId(1), 60, on_day(16))
  stock.receive(OrderId(2), 61, on_day(20))
  withdraw_evenly(edit stock, 121, from_day: 20, to_day: 32)
  _ = stock.reorder(on_day(32))
  expect stock.target() == 131
}

test "no shelf life takes the target to twice the demand in a horizon" {
  (delivery_days, shelf_days) = each((7, 1), (7, 2), (7, 4), (30, 2), (30, 5), (30, 15))
  var shop = daily_shop(delivery_days, shelf_days, seed: each(1..=3))
  shop.run(:at_random(10.0), 1460)
  expect shop.tally.highest_target < 2 * 10 * (delivery_days + 1)
}
