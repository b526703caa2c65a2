// Learns how fast a stock is wanted: a moving average of the units requested per second in stock.
import json { Json }
import ./units { Amount, PositiveUnits, Span }

// Demand fades from memory over this many horizons or this many requests, whichever takes longer.
// The first suits a busy stock, and the second a part that's seldom needed.
const horizons_remembered = 4.0
const requests_remembered = 16.0

// A shorter horizon is remembered as if it were a day. Otherwise a daily job's pace would be taken
// for the demand around the clock, and be ordered for as soon as the horizon grew.
const shortest_horizon = 86_400.0

// A stock has recovered once it's been in stock for this share of the time that it was out, or of a
// horizon if that's less.
const share_to_recover = 1.0 / 16.0

// A stock is `selling_out` if it's drawn on after an outage, and is out again before it recovers.
// Its moments in stock are then taken as part of the outage. They're too short to measure a rate
// by, since what's withdrawn in them is the demand of the time between.
pub type Shelf = steady | drawn_on | selling_out

pub type Demand {
  pub readonly per_second: Amount,

  // The size of the largest recent request. It fades with later requests, and not with time, so
  // that a stock that's seldom needed stays ready for one.
  pub readonly largest_request: Amount = 1.0,

  evidence: Span,             // How many seconds `per_second` is an average of.
  usual_gap: Amount = 0.0,    // The seconds in stock between two withdrawals, on average.
  current_gap: Amount = 0.0,  // The seconds in stock since the last withdrawal.

  // The units that would usually have been requested since stock ran out, less those reported.
  presumed_unmet: Amount = 0.0,

  shelf: Shelf = :steady,
  to_recover: Amount = 0.0,  // The seconds in stock until it has recovered from its outages.

  // Whether it had yet to recover from an earlier outage when a request last put it out of stock.
  was_recovering: Bool = false,
}

pub Demand is Json

// The guess counts for as much as one horizon of real demand. A horizon is the time, in seconds,
// that the target has to last for.
pub fn Demand.new(guess_per_second: Amount, horizon: Span) -> Demand {
  Demand { per_second: guess_per_second, evidence: horizon }
}

pub fn Demand.wait_in_stock(edit self, seconds: Span, horizon: Span) {
  // A stock that nobody draws on isn't selling out, however briefly it's in stock each time.
  to_recover = max(min(@to_recover, share_to_recover * horizon - @current_gap), 0.0)
  measured = if @shelf is :selling_out { seconds - to_recover } else { seconds }
  if measured > 0.0 { @measure(measured, horizon) }
  if seconds >= to_recover { @shelf = :steady }
  @to_recover = max(to_recover - seconds, 0.0)
  @current_gap += seconds
}

// This is the only way for the estimate to fall.
fn Demand.measure(edit self, seconds: Span, horizon: Span) {
  by_horizons = horizons_remembered * max(horizon, shortest_horizon)
  memory = max(by_horizons, requests_remembered * @usual_gap)
  kept = min(@evidence, memory) * (-seconds / memory).exp()
  gained = -memory * (-seconds / memory).expm1()
  @evidence = kept + gained
  @per_second *= kept / @evidence
  @presumed_unmet = 0.0
}

// People stop asking at an empty shelf, so demand is presumed to carry on as it was.
pub fn Demand.wait_out_of_stock(edit self, seconds: Span) {
  claim @has_same_estimate(old self)

  @presumed_unmet += @per_second * seconds
  @to_recover += share_to_recover * seconds
  if @shelf is :drawn_on { @shelf = :selling_out }
}

pub fn Demand.note_first_unmet(edit self) { @was_recovering = @to_recover > 0.0 }

// A late withdrawal was made before the present outage, so it can only have followed an earlier
// one.
pub fn Demand.note_withdrawal(edit self, units: PositiveUnits, is_late: Bool = false) {
  claim @per_second >= old @per_second

  if @shelf is :selling_out {
    @note_unmet(units)
  } else {
    @note_size(units)
    @per_second += F64(units) / @evidence
    follows_outage = if is_late { @was_recovering } else { @to_recover > 0.0 }
    if follows_outage { @shelf = :drawn_on }
  }

  @usual_gap += (@current_gap - @usual_gap) / requests_remembered
  @current_gap = 0.0
}

// Only what exceeds the presumed demand is news. Counting it all would inflate the estimate, since
// the time in which it came isn't counted.
pub fn Demand.note_unmet(edit self, units: PositiveUnits) {
  claim @per_second >= old @per_second

  @note_size(units)
  excess = F64(units) - @presumed_unmet
  if excess > 0.0 { @per_second += excess / @evidence }
  @presumed_unmet = max(-excess, 0.0)
}

fn Demand.note_size(edit self, units: PositiveUnits) {
  @largest_request = max(F64(units), @largest_request * (1.0 - 1.0 / requests_remembered))
}

// Everything that's been learned is as it was, including how fast it will fade.
pub spec fn Demand.has_same_estimate(self, before: Demand) -> Bool {
  identical(self, Demand {
    ..before,
    presumed_unmet: @presumed_unmet,
    shelf: @shelf,
    to_recover: @to_recover,
  })
}
