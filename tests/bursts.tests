// Demand that comes in a burst each day, from a supplier who takes far less than a day.
import reorder { Rate, Settings }
import ./counter { Counter }
import ./helpers { day, must_order, on_day }

test "a daily job with an instant supplier is learned as a day's use, and orders no more" {
  (pack_size, is_one_late) = each((25, false), (1, true))
  demand = Rate { units: 500, per: day }
  settings = Settings { delivery_time: day, demand, pack_sizes: [pack_size] }
  var job = Counter(settings, on_hand: 500, delivery_takes: 0s)
  for n in 1..=60 {
    job.delivery_takes = 0s
    job.ask_often(499, from: on_day(n), apart: 0s)
    if is_one_late and n == 30 { job.delivery_takes = day }
    job.ask(on_day(n))
  }

  expect job.unmet == 0 and job.largest_order <= 1000 and job.most_on_hand <= 2000
  expect 250.0 <= job.stock.demand_per(day) <= 1000.0
}

// Runs 60 days with 100 requests on each, and returns the time of the last request.
fn run_60_days(edit counter: Counter, apart: Duration) -> Moment {
  counter.reorders_after_delivery = true
  for n in 1..=60 { counter.ask_often(100, from: on_day(n), apart) }
  on_day(60) + apart * 99
}

const hundred_a_day = Rate { units: 100, per: day }

test "a change to a daily review just after a job orders nothing, if the target covers a day" {
  settings = Settings { delivery_time: 1m, demand: hundred_a_day, min_target: 200 }
  var job = Counter(settings, on_hand: 200, delivery_takes: 1m)
  now = run_60_days(edit job, apart: 1s) + each(0s, 5m, 1h)
  job.change_review_interval(day, now)
  expect job.stock.reorder(now) is none and job.stock.target() == 200
}

test "a change to a weekly review at closing time aims for about a week's use" {
  settings = Settings { delivery_time: 1h, demand: hundred_a_day }
  var shop = Counter(settings, on_hand: 20, delivery_takes: 1h)
  now = run_60_days(edit shop, apart: 288s)
  shop.change_review_interval(day * 7, now)
  _ = must_order(edit shop.stock, now)
  expect 700 <= shop.stock.target() <= 1100
}

test "a lasting rise is still followed, when the supplier takes a minute" {
  settings = Settings { delivery_time: 1m, demand: Rate { units: 1, per: 1s } }
  var counter = Counter(settings, on_hand: 77, delivery_takes: 1m)
  counter.ask_often(7200, from: on_day(0) + 1s, apart: 1s)
  counter.ask_often(36_000, from: on_day(0) + 2h + 100ms, apart: 100ms)
  expect counter.unmet <= 1200
}
