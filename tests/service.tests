// How well the package serves a simulated shop. Unless a test says otherwise, 100 units are wanted
// in a delivery time of 10 ticks, and the package starts with no guess at demand.
import reorder { Settings }
import ./world { Conditions, World }

const settings = Settings { delivery_time: 10h }
const steady = Conditions { requests_per_tick: 10.0 }

// A shop that has been open for long enough to have settled, with each of several seeds.
fn settled(
  conditions: Conditions = steady,
  chosen: Settings = settings,
  ticks: Int = 300,
) -> World {
  var world = World(chosen, seed: each(1..=3))
  _ = world.run(conditions, ticks)
  world
}

test "steady demand is served from a small stock, at any scale of time" {
  tick = each(1ms, 1h, 720h)
  var world = World(Settings { delivery_time: tick * 10 }, seed: 1, tick_length: tick)
  _ = world.run(steady, 30)
  outcome = world.run(steady, 1000)
  expect outcome.service() > 0.995 and outcome.mean_on_hand < 50.0
  expect (world.stock.demand_per(tick) - 10.0).abs() < 1.5
}

test "ten times the demand is served within three delivery times, without much overshoot" {
  var world = settled()
  busy = Conditions { requests_per_tick: 100.0 }
  _ = world.run(busy, 30)
  outcome = world.run(busy, 100)
  expect outcome.service() > 0.99 and outcome.highest_target < 1600
}

test "the target comes back down after demand does" {
  var world = settled(Conditions { requests_per_tick: 100.0 }, ticks: 100)
  expect world.run(steady, 1200).service() > 0.995
  expect world.stock.target() < 170
}

test "demand is found even if unmet requests are never reported" {
  silent = Conditions { ..steady, reports_unmet: false }
  var world = settled(silent, ticks: 200)
  expect world.run(silent, 500).service() > 0.995
}

test "a part that's seldom needed is there when it is" {
  seldom = Conditions { requests_per_tick: 0.005 }
  var world = settled(seldom)
  outcome = world.run(seldom, 20_000)
  expect outcome.service() > 0.98 and outcome.highest_target <= 4
}

test "large, rare requests are served" {
  lumpy = Conditions { requests_per_tick: 0.02, request_size: 20 }
  var world = settled(lumpy)
  outcome = world.run(lumpy, 20_000)
  expect outcome.service() > 0.96 and outcome.mean_on_hand < 70.0
}

test "a pack that lasts for ages doesn't wear the cushion away" {
  var world = settled(steady, Settings { ..settings, pack_sizes: [2000] })
  expect world.run(steady, 3000).service() > 0.995
}

test "an erratic supplier earns a larger cushion" {
  erratic = Conditions { ..steady, fastest_delivery: 2, slowest_delivery: 18 }
  var world = World(Settings { ..settings, pack_sizes: [100] }, seed: each(1..=3))
  _ = world.run(erratic, 300)
  expect world.run(erratic, 2000).service() > 0.99
  expect world.stock.cushion() > 60
}

test "a supplier who takes five times as long is learned" {
  var world = settled()
  slow = Conditions { ..steady, fastest_delivery: 50, slowest_delivery: 50 }
  _ = world.run(slow, 200)
  expect world.run(slow, 500).service() > 0.995
  expect (world.stock.delivery_time() - 50h).abs() < 1h
}

test "an outage of a hundred delivery times leaves neither a glut nor a low estimate" {
  var world = settled()
  _ = world.run(
    Conditions { ..steady, is_supplier_down: true, reports_unmet: each(true, false) },
    1000,
  )
  expect world.stock.demand_per(1h) > 8.5
  outcome = world.run(steady, 200)
  expect outcome.service() > 0.99 and outcome.highest_target < 600
}

test "a stock that's only reviewed now and then lasts between reviews" {
  weekly = Conditions { ..steady, review_every: 40 }
  var world = settled(weekly, Settings { ..settings, review_interval: 40h })
  outcome = world.run(weekly, 2000)
  expect outcome.service() > 0.995 and outcome.highest_target < 900
}
