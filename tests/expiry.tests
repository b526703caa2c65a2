import reorder { Settings }
import ./helpers { full_stock, must_order, on_day, refuse_singly, withdraw_singly }
import ./world { Conditions, World }

test "expired units are replaced, and the gap that they leave doesn't raise the target" {
  var stock = full_stock()
  stock.expire(120, on_day(0))
  order = must_order(edit stock, on_day(0))
  stock.withdraw(1, on_day(0))
  refuse_singly(edit stock, 90, on_day(9))
  stock.receive(order.id, 120, on_day(10))
  expect must_order(edit stock, on_day(10)).units == 1 and stock.target() == 121
}

test "a shortage that the expired units wouldn't have met still raises it" {
  var stock = full_stock()
  stock.expire(21, on_day(0))
  withdraw_singly(edit stock, 100, on_day(10))
  refuse_singly(edit stock, 22, on_day(12))
  _ = stock.reorder(on_day(12))
  expect stock.target() > 121
}

test "units that expire from above the target, or were replaced, excuse nothing" {
  var stock = full_stock()
  if each(true, false) {
    stock.receive_unordered(500, on_day(0))
    stock.expire(500, on_day(0))
  } else {
    stock.expire(100, on_day(0))
    stock.receive_unordered(100, on_day(0))
  }

  withdraw_singly(edit stock, 116, on_day(12))
  _ = stock.reorder(on_day(12))
  expect stock.target() == 131
}

// When every shortage raised the target, one of these reached the largest count there is.
test "a short shelf life doesn't send the target ever higher" {
  var world = World(Settings { delivery_time: 10h, pack_sizes: [each(1, 50)] }, seed: 1)
  perishable = Conditions { requests_per_tick: each(0.05, 1.0), shelf_life: each(3, 15, 40) }
  expect world.run(perishable, 10_000).highest_target < 200
}

test "a perishable that nobody wants any more is run down" {
  var world = World(Settings { delivery_time: 10h }, seed: 1)
  perishable = Conditions { requests_per_tick: each(0.05, 1.0), shelf_life: each(3, 15, 40) }
  _ = world.run(perishable, 2000)
  _ = world.run(Conditions { ..perishable, requests_per_tick: 0.0 }, 6000)
  expect world.stock.target() <= 2
}
