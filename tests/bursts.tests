// Demand that comes in a burst each day, from a supplier who takes far less than a day.
import reorder { CurrentSettings, Rate, Settings }
import ./helpers { day, must_order, on_day }
import ./shop { Conditions, Shop }

test "a daily job with an instant supplier is learned as a day's use, and orders no more" {
  (pack_size, is_one_late) = each((25, false), (1, true))
  demand = Rate { units: 500, per: day }
  settings = Settings { delivery_time: day, demand, pack_sizes: [pack_size] }
  var job = Shop(settings, Conditions { delivery_takes: 0s }, on_hand: 500)
  for n in 1..=60 {
    job.conditions.delivery_takes = 0s
    job.ask_often(499, from: on_day(n), apart: 0s)
    if is_one_late and n == 30 { job.conditions.delivery_takes = day }
    job.ask(on_day(n))
  }

  expect job.tally.short == 0 and job.tally.largest_order <= 1000 and job.tally.most_on_hand <= 2000
  expect 250.0 <= job.stock.demand_per(day) <= 1000.0
}

// Runs 60 days with 100 requests on each, and returns the time of the last request.
fn run_60_days(edit shop: Shop, apart: Duration) -> Moment {
  for n in 1..=60 { shop.ask_often(100, from: on_day(n), apart) }
  shop.now
}

fn change_review_interval(edit shop: Shop, review_interval: Duration, now: Moment) {
  shop.wait_until(now)
  shop.stock.change_settings(CurrentSettings { ..shop.stock.settings(), review_interval })
}

const hundred_a_day = Rate { units: 100, per: day }

test "a change to a daily review just after a job orders nothing, if the target covers a day" {
  settings = Settings { delivery_time: 1m, demand: hundred_a_day, min_target: 200 }
  conditions = Conditions { delivery_takes: 1m, reorders_after_delivery: true }
  var job = Shop(settings, conditions, on_hand: 200)
  now = run_60_days(edit job, apart: 1s) + each(0s, 5m, 1h)
  change_review_interval(edit job, day, now)
  expect job.stock.reorder(now) is none and job.stock.target() == 200
}

test "a change to a weekly review at closing time aims for about a week's use" {
  settings = Settings { delivery_time: 1h, demand: hundred_a_day }
  conditions = Conditions { delivery_takes: 1h, reorders_after_delivery: true }
  var shop = Shop(settings, conditions, on_hand: 20)
  now = run_60_days(edit shop, apart: 288s)
  change_review_interval(edit shop, day * 7, now)
  _ = must_order(edit shop.stock, now)
  expect 700 <= shop.stock.target() <= 1100
}

test "a lasting rise is still followed, when the supplier takes a minute" {
  settings = Settings { delivery_time: 1m, demand: Rate { units: 1, per: 1s } }
  var shop = Shop(settings, Conditions { delivery_takes: 1m }, on_hand: 77)
  shop.ask_often(7200, from: on_day(0) + 1s, apart: 1s)
  shop.ask_often(36_000, from: on_day(0) + 2h + 100ms, apart: 100ms)
  expect shop.tally.short <= 1200
}

// The same day over and over: a job, and perhaps some requests around the clock. Times are powers
// of ten in microseconds, so that every scale is tried.
data Routine {
  job_size: Int where 20 <= it <= 200,
  job_spacing: Int where -1 <= it <= 7,  // -1 stands for no time at all.
  has_hourly_requests: Bool,
  delivery: Int where -1 <= it <= 9,
  delivery_guess: Int where 0 <= it <= 11,
  has_demand_guess: Bool,
  pack_size: Int where 1 <= it <= 50,
}

fn time_of(power: Int) -> Duration {
  if power < 0 { 0s } else { 1us * 10.pow(power) }
}

fn Routine.daily_use(self) -> Int {
  @job_size + if @has_hourly_requests { 23 } else { 0 }
}

fn Routine.start(self) -> Shop {
  settings = Settings {
    delivery_time: time_of(@delivery_guess),
    demand: Rate { units: if @has_demand_guess { @daily_use() } else { 0 }, per: day },
    pack_sizes: [@pack_size],
  }

  Shop(settings, Conditions { delivery_takes: time_of(@delivery) }, on_hand: @daily_use())
}

// Runs up to the end of day n's job, and returns that time.
fn Routine.run_day(self, edit shop: Shop, n: Int) -> Moment {
  if @has_hourly_requests { shop.ask_often(23, from: on_day(n - 1) + 1h, apart: 1h) }
  shop.ask_often(@job_size, from: on_day(n), apart: time_of(@job_spacing))
  shop.now
}

type DayOfFortnight = Int where 1 <= it <= 14
type ReviewDays = Int where 1 <= it <= 90

test "any daily routine is learned as its daily use, and never has much more ordered" (
  routine: Routine,
  late_on: DayOfFortnight,
) {
  var shop = routine.start()
  for n in 1..=14 {
    now = routine.run_day(edit shop, n)
    if n >= 10 {
      expect 0.8 <= shop.stock.demand_per(day) / F64(routine.daily_use()) <= 1.25
    }

    if n == late_on {
      // One more request, whose order is slow to come.
      shop.conditions.delivery_takes = 30m
      shop.ask(now)
      shop.conditions.delivery_takes = time_of(routine.delivery)
    }
  }

  expect shop.tally.largest_order <= 3 * routine.daily_use() + routine.pack_size
}

test "after any daily routine, a longer review interval aims for about the use in that time" (
  routine: Routine,
  days: ReviewDays,
) {
  var shop = routine.start(), now = on_day(0)
  for n in 1..=10 { now = routine.run_day(edit shop, n) }

  // The job's orders have come by then, so no raise is pending to hold up the next.
  now += shop.conditions.delivery_takes
  change_review_interval(edit shop, day * days, now)
  expect shop.stock.pending_adjustment() != :raise
  _ = shop.stock.reorder(now)
  use = F64(routine.daily_use())
  expect F64(shop.stock.target()) <= 1.25 * use * F64(days + 3)

  // The target isn't raised while a pack's leftovers are enough.
  expect F64(shop.stock.on_hand() + shop.stock.on_order()) >= 0.8 * use * F64(days)
}

// These are the limits that README.md gives.
test "a stock that has seen nothing but one burst takes it for a lasting rise" {
  settings = Settings { delivery_time: 1m, demand: hundred_a_day, min_target: 200 }
  var job = Shop(settings, Conditions { delivery_takes: 1m }, on_hand: 200)
  job.ask_often(100, from: on_day(0), apart: 1s)
  expect 50_000.0 < job.stock.demand_per(day) < 55_000.0

  var changed = copy job
  change_review_interval(edit changed, day, on_day(0) + 99s)
  expect 50_000 < must_order(edit changed.stock, on_day(0) + 99s).units < 55_000

  // A day later, the burst is spread over that day, and has begun to fade.
  _ = job.stock.reorder(on_day(1))
  expect job.stock.demand_per(day).to_fixed(0) == "88"
}

test "after a job, the daily demand reads too high by a quarter of the job at most" {
  days = each(1, 7, 30)
  settings = Settings { delivery_time: 1m, demand: Rate { units: 100, per: day * days } }
  var job = Shop(settings, Conditions { delivery_takes: 0s }, on_hand: 100)
  for n in 1..=10 { job.ask_often(100, from: on_day(n * days), apart: 1s) }
  expect job.stock.demand_per(day) <= 100.0 / F64(days) + 25.0
}
