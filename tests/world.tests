// A simulated shop, with customers who come at random and a supplier who takes time.
import random
import reorder { Order, Settings, Stock }
import ./helpers { on_day }

// What the world is like for a while. Times are in ticks, which are an hour by default.
pub data Conditions {
  requests_per_tick: F64 = 0.0,
  requests_in_turn: List<Int> = [],  // Each tick's count, over and over, in place of random ones.
  request_size: Int = 1,
  fastest_delivery: Int = 10,
  slowest_delivery: Int = 10,
  is_supplier_down: Bool = false,
  shelf_life: Int? = none,
  reports_unmet: Bool = true,
  review_every: Int = 1,
}

pub data Outcome {
  requested: Int = 0,
  served: Int = 0,
  ordered: Int = 0,
  expired: Int = 0,
  mean_on_hand: F64 = 0.0,
  highest_target: Int = 0,
}

pub fn Outcome.service(self) -> F64 { F64(@served) / F64(@requested) }

data Shipment { order: Order, arrives: Int }
data Batch { units: Int, arrived: Int }

pub type World {
  pub readonly stock: Stock,
  tick_length: Duration,
  rng: random.Rng,
  tick: Int = 0,
  shipments: List<Shipment> = [],
  shelf: Deque<Batch> = Deque(),
}

pub fn World.new(settings: Settings, seed: Int, tick_length: Duration = 1h) -> World {
  World { stock: Stock(settings, on_day(0)), tick_length, rng: random.new(seed) }
}

pub fn World.run(edit self, conditions: Conditions, ticks: Int) -> Outcome {
  var outcome = Outcome {}
  for _ in 0..ticks {
    @tick += 1
    if not conditions.is_supplier_down { @take_deliveries() }
    if conditions.shelf_life is some(life) { outcome.expired += @discard_older_than(life) }
    @serve_customers(conditions, edit outcome)
    if @tick % conditions.review_every == 0 and @stock.reorder(@now()) is some(order) {
      delay = @rng.between(conditions.fastest_delivery, conditions.slowest_delivery)
      @shipments.push(Shipment { order, arrives: @tick + delay })
      outcome.ordered += order.units
    }

    outcome.mean_on_hand += F64(@stock.on_hand()) / F64(ticks)
    outcome.highest_target = max(outcome.highest_target, @stock.target())
  }

  outcome
}

fn World.now(self) -> Moment { on_day(0) + @tick_length * @tick }

fn World.take_deliveries(edit self) {
  tick = @tick
  for shipment in @shipments.filter(each => each.arrives <= tick) {
    @stock.receive(shipment.order.id, shipment.order.units, @now())
    @shelf.push_back(Batch { units: shipment.order.units, arrived: tick })
  }

  @shipments.retain(each => each.arrives > tick)
}

fn World.discard_older_than(edit self, life: Int) -> Int {
  var discarded = 0
  while @shelf.first() is some(batch) and batch.arrived + life <= @tick {
    discarded += batch.units
    _ = @shelf.pop_front()
  }

  @stock.expire(discarded, @now())
  discarded
}

fn World.serve_customers(edit self, conditions: Conditions, edit outcome: Outcome) {
  size = conditions.request_size
  for _ in 0..@count_requests(conditions) {
    outcome.requested += size
    if size <= @stock.on_hand() {
      @stock.withdraw(size, @now())
      @take_oldest(size)
      outcome.served += size
    } else if conditions.reports_unmet {
      @stock.report_unmet(size, @now())
    }
  }
}

fn World.count_requests(edit self, conditions: Conditions) -> Int {
  in_turn = conditions.requests_in_turn
  if not in_turn.is_empty() { return in_turn[(@tick - 1) % in_turn.size] }

  var count = 0, within_tick = 0.0
  loop {
    within_tick -= (1.0 - @rng.float()).ln() / conditions.requests_per_tick
    if not within_tick < 1.0 { return count }
    count += 1
  }
}

fn World.take_oldest(edit self, count: Int) {
  var left = count
  while left > 0 {
    taken = min(left, @shelf[0].units)
    @shelf[0].units -= taken
    left -= taken
    if @shelf[0].units == 0 { _ = @shelf.pop_front() }
  }
}
