// How well the package serves a simulated shop. Unless a test says otherwise, 100 units are wanted
// in a delivery time of 10 ticks, and the package starts with no guess at demand.
import reorder { Settings }
import ./shop { Conditions, Shop, Traffic }

const settings = Settings { delivery_time: 10h }
const punctual = Conditions { delivery_takes: 10h }
const steady = Traffic.at_random(10.0)
const busy = Traffic.at_random(100.0)

// A shop that has been open for long enough to have settled, with each of several seeds.
fn settled(
  traffic: Traffic = steady,
  conditions: Conditions = punctual,
  chosen: Settings = settings,
  ticks: Int = 300,
) -> Shop {
  var shop = Shop(chosen, conditions, seed: each(1..=3))
  shop.warm_up(traffic, ticks)
  shop
}

test "steady demand is served from a small stock, at any scale of time" {
  tick = each(1ms, 1h, 720h)
  takes = tick * 10
  var shop =
    Shop(Settings { delivery_time: takes }, Conditions { delivery_takes: takes }, tick: tick)
  shop.warm_up(steady, 30)
  shop.run(steady, 1000)
  expect shop.tally.service() > 0.995 and shop.tally.mean_on_hand() < 50.0
  expect (shop.stock.demand_per(tick) - 10.0).abs() < 1.5
}

test "ten times the demand is served within three delivery times, without much overshoot" {
  var shop = settled()
  shop.warm_up(busy, 30)
  shop.run(busy, 100)
  expect shop.tally.service() > 0.99 and shop.tally.highest_target < 1600
}

test "the target comes back down after demand does" {
  var shop = settled(busy, ticks: 100)
  shop.run(steady, 1200)
  expect shop.tally.service() > 0.995 and shop.stock.target() < 170
}

test "demand is found even if unmet requests are never reported" {
  var shop = settled(steady, Conditions { ..punctual, when_short: :say_nothing }, ticks: 200)
  shop.run(steady, 500)
  expect shop.tally.service() > 0.995
}

test "a part that's seldom needed is there when it is" {
  seldom = Traffic.at_random(0.005)
  var shop = settled(seldom)
  shop.run(seldom, 20_000)
  expect shop.tally.service() > 0.98 and shop.tally.highest_target <= 4
}

test "large, rare requests are served" {
  rare = Traffic.at_random(0.02)
  var shop = settled(rare, Conditions { ..punctual, request_size: 20 })
  shop.run(rare, 20_000)
  expect shop.tally.service() > 0.96 and shop.tally.mean_on_hand() < 70.0
}

test "a pack that lasts for ages doesn't wear the cushion away" {
  var shop = settled(chosen: Settings { ..settings, pack_sizes: [2000] })
  shop.run(steady, 3000)
  expect shop.tally.service() > 0.995
}

test "an erratic supplier earns a larger cushion" {
  erratic = Conditions { delivery_takes: 2h, most_ticks_late: 16 }
  var shop = settled(steady, erratic, Settings { ..settings, pack_sizes: [100] })
  shop.run(steady, 2000)
  expect shop.tally.service() > 0.99 and shop.stock.cushion() > 60
}

test "a supplier who takes five times as long is learned" {
  var shop = settled()
  shop.conditions.delivery_takes = 50h
  shop.warm_up(steady, 200)
  shop.run(steady, 500)
  expect shop.tally.service() > 0.995
  expect (shop.stock.delivery_time() - 50h).abs() < 1h
}

test "an outage of a hundred delivery times leaves neither a glut nor a low estimate" {
  var shop = settled()
  shop.conditions = Conditions {
    ..punctual,
    supplier_back_at: shop.now + 1001h,
    when_short: each(:report_unmet, :say_nothing),
  }

  shop.warm_up(steady, 1000)
  expect shop.stock.demand_per(1h) > 8.5
  shop.conditions.when_short = :report_unmet
  shop.run(steady, 200)
  expect shop.tally.service() > 0.99 and shop.tally.highest_target < 600
}

test "a stock that's only reviewed now and then lasts between reviews" {
  now_and_then = Conditions { ..punctual, steps_per_reorder: 40 }
  var shop = settled(steady, now_and_then, Settings { ..settings, review_interval: 40h })
  shop.run(steady, 2000)
  expect shop.tally.service() > 0.995 and shop.tally.highest_target < 900
}
