// Learns how long a delivery takes, and how much that varies.
import ./units { Amount, Span }

// The averages cover about this many orders.
const orders_remembered = 8.0

// How much of its order a delivery was.
pub type Share = F64 where 0.0 < it <= 1.0

pub type LeadTime {
  pub readonly usual: Amount,  // In seconds.
  variance: Amount = 0.0,
  evidence: Span = 1.0,  // How many orders the averages are of. The first guess counts as one.
}

pub fn LeadTime.new(guess_seconds: Amount) -> LeadTime { LeadTime { usual: guess_seconds } }

// The standard deviation, in seconds.
pub fn LeadTime.spread(self) -> F64 { @variance.sqrt() }

// A delivery counts by its share, so that one straggling unit doesn't make a whole order late.
pub fn LeadTime.note_delivery(edit self, seconds: Amount, share: Share) {
  @evidence = min(@evidence + share, orders_remembered)
  weight = share / @evidence
  error = seconds - @usual
  @usual = (1.0 - weight) * @usual + weight * seconds
  @variance = (1.0 - weight) * (@variance + weight * error * error)
}
