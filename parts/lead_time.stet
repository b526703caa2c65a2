// Learns how long a delivery takes, and how much that varies.
import json { Json }
import ./units { Amount, Span }

// The averages cover about this many orders.
const orders_remembered = 8.0

// A truck is one event at the supplier, so however many orders it brings, it counts as no more than
// this many. Otherwise the truck that ends an outage would be all that was remembered.
const most_orders_per_truck = orders_remembered / 2.0

// Booking a truck in takes up to an hour, or this share of the delivery time if that's less.
const longest_booking = 3600.0
const share_for_booking = 1.0 / 4.0

// A delivery counts as at most this many times as slow as was expected. Otherwise one outage at the
// supplier, or one mistyped date, would have the stock prepare for that delay on every order.
const slowest_believed = 3.0

// How much of its order a delivery was.
pub type Share = F64 where 0.0 < it <= 1.0

// How long some orders waited, in seconds.
data Waits { mean: Amount, variance: Amount, orders: Amount }

// Deliveries that came together. They're averaged among themselves before they're learned from, so
// that those which are reported last count for no more than the others.
data Truck { came_at: Moment, learned_before: Waits, brought: Waits }

pub type LeadTime {
  guess: Span,
  learned: Waits,
  truck: Truck? = none,  // The one that was reported last. `learned` includes it.
} where learned.orders > 0.0

// Every release saves the averages beside the guess, under these names.
data SavedLeadTime {
  usual: Amount,
  guess: Span,
  variance: Amount = 0.0,
  evidence: F64 where it > 0.0 = 1.0,  // How many orders the averages are of.
  truck: Truck? = none,
}

pub SavedLeadTime is Json

pub LeadTime is StandIn {
  fn stand_in(self) -> SavedLeadTime {
    Waits { mean, variance, orders } = @learned
    SavedLeadTime { usual: mean, guess: @guess, variance, evidence: orders, truck: @truck }
  }

  fn from_stand_in(take saved: SavedLeadTime) -> LeadTime? {
    learned = Waits { mean: saved.usual, variance: saved.variance, orders: saved.evidence }
    LeadTime { guess: saved.guess, learned, truck: saved.truck }
  }
}

// The first guess counts as one order.
pub fn LeadTime.new(guess: Span) -> LeadTime {
  LeadTime { guess, learned: Waits { mean: guess, variance: 0.0, orders: 1.0 } }
}

// The mean wait, in seconds.
pub fn LeadTime.usual(self) -> Amount { @learned.mean }

// The standard deviation, in seconds.
pub fn LeadTime.spread(self) -> F64 { @learned.variance.sqrt() }

// A delivery counts by its share, so that one straggling unit doesn't make a whole order late.
pub fn LeadTime.note_delivery(edit self, taken: Amount, expected: F64, share: Share, at: Moment) {
  // The guess lets an estimate that has fallen to zero rise again.
  seconds = min(taken, slowest_believed * max(expected, @guess))
  var truck = @truck_for(at)
  truck.brought.add(Waits { mean: seconds, variance: 0.0, orders: share })
  @learned = truck.learned()
  @truck = truck
}

fn LeadTime.truck_for(self, at: Moment) -> Truck {
  if @truck is some(last) and last.is_booked_at(at) { return last }
  Truck {
    came_at: at,
    learned_before: @learned,
    brought: Waits { mean: 0.0, variance: 0.0, orders: 0.0 },
  }
}

// This doesn't depend on what the truck has brought so far, so one date is never split in two.
fn Truck.is_booked_at(self, at: Moment) -> Bool {
  booking = min(share_for_booking * @learned_before.mean, longest_booking)
  (at - @came_at).abs().float_seconds() <= booking
}

fn Truck.learned(self) -> Waits {
  counted = min(@brought.orders, most_orders_per_truck)
  var learned = @learned_before
  learned.orders = min(learned.orders, orders_remembered - counted)
  learned.add(Waits { ..@brought, orders: counted })
  learned
}

fn Waits.add(edit self, more: Waits) {
  @orders += more.orders
  weight = more.orders / @orders
  error = more.mean - @mean
  @mean += weight * error
  @variance = (1.0 - weight) * (@variance + weight * error * error) + weight * more.variance
}
