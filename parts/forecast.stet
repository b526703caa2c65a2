// Says what a stock needs, from what has been learned of its demand and its supplier.
import ./demand { Demand }
import ./lead_time { LeadTime }
import ./units { Amount, Span, Units, max_units }

// The cushion starts at this many standard deviations of demand. Shortages add to it from there.
const deviations_covered = 2.0

// The finest time that a Moment can tell. It keeps an instant supplier's horizon above zero.
const microsecond = 1e-6

pub data Forecast {
  horizon: Span,
  expected: Units,  // The demand in one horizon.
  needed: Units,    // That, and a cushion for chance.
} where expected <= needed

// How many seconds a target has to last: until the next review, and then until its order arrives.
pub fn horizon_for(lead_time: LeadTime, review_seconds: Amount) -> Span {
  max(lead_time.usual() + review_seconds, microsecond)
}

pub fn Forecast.new(demand: Demand, lead_time: LeadTime, horizon: Span) -> Forecast {
  expected = demand.per_second * horizon

  // Requests that come at random have a variance of their total times their size.
  from_requests = (expected * demand.largest_request).sqrt()
  from_delays = demand.per_second * lead_time.spread()

  // Nothing is ordered until stock is below the target, which may be by a whole request.
  cushion = demand.largest_request + deviations_covered * from_requests.hypot(from_delays)
  Forecast {
    horizon,
    expected: whole_units(expected.round()),
    needed: whole_units((expected + cushion).ceil()),
  }
}

// Whether this many units would last the horizon with less than half of the needed cushion left.
pub fn Forecast.is_too_little(self, count: Int) -> Bool {
  // Too few for the expected demand are always too little, and all that's needed never is.
  claim if result { count < @needed } else { count >= @expected }

  count < @expected + (@needed - @expected) / 2
}

// No target can be above max_units, so a larger need calls for the same one.
fn whole_units(amount: F64) -> Units { amount.to_int_clamped(0, max_units) }
