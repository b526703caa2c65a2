// The simulated shop, for any test that needs customers and a supplier.
//
// It works in steps, each of which takes in what has arrived, meets some requests, and reorders.
// `run` takes a step every tick, and `ask_often` takes one for each request, at exact times.
import random
import reorder { OrderId, Settings, Stock }
import ./helpers { on_day }

// A test may change these between any two steps.
pub data Conditions {
  // These two are for the orders that are placed from now on.
  delivery_takes: Duration,
  most_ticks_late: Int = 0,  // Each order takes up to this much longer, at random.

  supplier_back_at: Moment = on_day(0),  // Whatever is due before this comes then.
  request_size: Int = 1,
  when_short: WhenShort = :report_unmet,
  shelf_life: Duration? = none,
  steps_per_reorder: Int = 1,
  reorders_after_delivery: Bool = false,
}

// What becomes of a request that finds too few units free.
pub type WhenShort = report_unmet | say_nothing | wait

// How many requests each tick has: a mean, or a list of counts that's gone through over and over.
pub type Traffic = at_random(F64) | in_turn(List<Int>)

pub const about_ten: List<Int> = [7, 13, 9, 15, 6, 10, 12, 8, 14, 5, 11]

// What has happened since the shop opened, or `clear_tally` was called. The counts are of units.
pub data Tally {
  requested: Int = 0,
  short: Int = 0,  // Those that weren't supplied at once.
  ordered: Int = 0,
  expired: Int = 0,
  largest_order: Int = 0,
  highest_target: Int = 0,
  most_on_hand: Int = 0,
  steps: Int = 0,
  on_hand_in_all_steps: Int = 0,
}

pub fn Tally.service(self) -> F64 { F64(@requested - @short) / F64(@requested) }
pub fn Tally.mean_on_hand(self) -> F64 { F64(@on_hand_in_all_steps) / F64(@steps) }

data Shipment { id: OrderId, units: Int, due: Moment }
data Batch { units: Int, arrived: Moment }

pub type Shop {
  pub stock: Stock,
  pub conditions: Conditions,
  pub readonly tally: Tally = Tally {},
  pub readonly now: Moment = on_day(0),
  tick: Duration,
  rng: random.Rng,
  steps_taken: Int = 0,
  coming: Heap<Shipment> = Heap(),
  shelf: Deque<Batch> = Deque(),  // What's on hand, oldest first.
}

// It opens on day 0.
pub fn Shop.new(
  settings: Settings,
  conditions: Conditions,
  on_hand: Int = 0,
  seed: Int = 1,
  tick: Duration = 1h,
) -> Shop {
  stock = Stock(settings, on_day(0), on_hand)
  var shop = Shop { stock, conditions, tick, rng: random.new(seed) }
  shop.shelf.push_back(Batch { units: on_hand, arrived: on_day(0) })
  shop
}

pub fn Shop.run(edit self, traffic: Traffic, ticks: Int) {
  for _ in 0..ticks { @step(@now + @tick, @count_requests(traffic)) }
}

// Runs the shop, and then clears its tally.
pub fn Shop.warm_up(edit self, traffic: Traffic, ticks: Int) {
  @run(traffic, ticks)
  @clear_tally()
}

pub fn Shop.ask_often(edit self, count: Int, from: Moment, apart: Duration) {
  for n in 0..count { @step(from + apart * n, requests: 1) }
}

pub fn Shop.ask(edit self, now: Moment) { @step(now, requests: 1) }

// Takes in what arrives by then, while nobody asks.
pub fn Shop.wait_until(edit self, now: Moment) {
  @now = now
  while @coming.peek() is some(next) and @arrival_of(next) <= now {
    shipment = @coming.pop(is_due_sooner) else panic("there is a next shipment")
    @receive(shipment, @arrival_of(shipment))
  }
}

// How the orders that come on one truck are reported.
pub data Booking { is_newest_first: Bool = false, apart: Duration = 0s }

// Takes in every outstanding order now. For a supplier who only delivers this way, make
// `delivery_takes` forever.
pub fn Shop.receive_truck(edit self, booking: Booking) {
  var load = copy @coming.unordered()
  @coming = Heap()
  load.sort_by(shipment => Int(shipment.id))
  if booking.is_newest_first { load.reverse() }
  for n, shipment in load { @receive(shipment, @now + booking.apart * n) }
  @serve_those_waiting()
}

pub fn Shop.clear_tally(edit self) { @tally = Tally { highest_target: @stock.target() } }

fn Shop.step(edit self, now: Moment, requests: Int) {
  @wait_until(now)
  if @conditions.shelf_life is some(life) { @discard_older_than(life) }
  @serve_those_waiting()
  for _ in 0..requests { @meet_request() }
  @steps_taken += 1
  if @steps_taken % @conditions.steps_per_reorder == 0 { @reorder(now) }
  @wait_until(now)  // A supplier may deliver at once.
  @tally.steps += 1
  @tally.on_hand_in_all_steps += @stock.on_hand()
}

fn Shop.count_requests(edit self, traffic: Traffic) -> Int {
  match traffic {
    :in_turn(counts) => counts[@steps_taken % counts.size]
    :at_random(mean) => {
      var count = 0, within_tick = 0.0
      loop {
        within_tick -= (1.0 - @rng.float()).ln() / mean
        if not within_tick < 1.0 { return count }
        count += 1
      }
    }
  }
}

fn Shop.meet_request(edit self) {
  size = @conditions.request_size
  @tally.requested += size
  if size <= @stock.free() {
    @stock.withdraw(size, @now)
    @take_oldest(size)
    return
  }

  @tally.short += size
  match @conditions.when_short {
    :report_unmet => @stock.report_unmet(size, @now)
    :say_nothing => {}
    :wait => _ = @stock.record_request(size, @now)
  }
}

fn Shop.serve_those_waiting(edit self) {
  if @stock.owed() == 0 { return }
  for listed in @stock.requests() {
    if listed.promise is :ready {
      @stock.serve(listed.request.id, listed.request.remaining, @now)
      @take_oldest(listed.request.remaining)
    }
  }
}

fn Shop.reorder(edit self, now: Moment) {
  if @stock.reorder(now) is some(order) {
    late_by = @tick * @rng.between(0, @conditions.most_ticks_late)
    due = now + @conditions.delivery_takes + late_by
    @coming.push(Shipment { id: order.id, units: order.units, due }, is_due_sooner)
    @tally.ordered += order.units
    @tally.largest_order = max(@tally.largest_order, order.units)
  }

  @tally.highest_target = max(@tally.highest_target, @stock.target())
}

fn is_due_sooner(a: Shipment, b: Shipment) -> Bool { (a.due, Int(a.id)) < (b.due, Int(b.id)) }

fn Shop.arrival_of(self, shipment: Shipment) -> Moment {
  max(shipment.due, @conditions.supplier_back_at)
}

fn Shop.receive(edit self, shipment: Shipment, arrived: Moment) {
  @stock.receive(shipment.id, shipment.units, arrived)
  @shelf.push_back(Batch { units: shipment.units, arrived })
  @tally.most_on_hand = max(@tally.most_on_hand, @stock.on_hand())
  if @conditions.reorders_after_delivery { @reorder(arrived) }
}

fn Shop.discard_older_than(edit self, life: Duration) {
  var discarded = 0
  while @shelf.first() is some(batch) and batch.arrived + life <= @now {
    discarded += batch.units
    _ = @shelf.pop_front()
  }

  @stock.expire(discarded, @now)
  @tally.expired += discarded
}

fn Shop.take_oldest(edit self, count: Int) {
  var left = count
  while left > 0 {
    taken = min(left, @shelf[0].units)
    @shelf[0].units -= taken
    left -= taken
    if @shelf[0].units == 0 { _ = @shelf.pop_front() }
  }
}
