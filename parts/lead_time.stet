// Learns how long a delivery takes, and how much that varies.
import json { Json }
import ./units { Amount, Span }

// The averages cover about this many orders.
const orders_remembered = 8.0

// A delivery counts as at most this many times as slow as was expected. Otherwise one outage at the
// supplier, or one mistyped date, would have the stock prepare for that delay on every order.
const slowest_believed = 3.0

// How much of its order a delivery was.
pub type Share = F64 where 0.0 < it <= 1.0

pub type LeadTime {
  pub readonly usual: Amount,  // In seconds.
  guess: Span,
  variance: Amount = 0.0,
  evidence: Span = 1.0,  // How many orders the averages are of. The first guess counts as one.
}

pub LeadTime is Json

pub fn LeadTime.new(guess: Span) -> LeadTime { LeadTime { usual: guess, guess } }

// The standard deviation, in seconds.
pub fn LeadTime.spread(self) -> F64 { @variance.sqrt() }

// A delivery counts by its share, so that one straggling unit doesn't make a whole order late.
pub fn LeadTime.note_delivery(edit self, taken: Amount, expected: F64, share: Share) {
  // The guess lets an estimate that has fallen to zero rise again.
  seconds = min(taken, slowest_believed * max(expected, @guess))
  @evidence = min(@evidence + share, orders_remembered)
  weight = share / @evidence
  error = seconds - @usual
  @usual += weight * error
  @variance = (1.0 - weight) * (@variance + weight * error * error)
}
