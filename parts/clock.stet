// Keeps the time up to which a stock has been watched, so that no stretch of it counts twice.
//
// Its only source is the dates that calls are given, which may be late or wrong.
import ./units { Span }

// How far behind the other calls a `reorder` can be, before the clock is taken as set back.
const horizons_out_of_order = 12.0

pub type StockClock {
  pub readonly time: Moment,

  // The latest time that was ever given, if the clock has been set back and is still behind it.
  pub readonly set_back_from: Moment?,
}
  claim if @set_back_from is some(latest) { @time < latest }

pub fn StockClock.new(time: Moment, set_back_from: Moment? = none) -> StockClock {
  proved require if set_back_from is some(latest) { time < latest }

  StockClock { time, set_back_from }
}

// Moves on to a call's date, and returns the seconds that have passed. A late report lets none
// pass, however old it is.
pub fn StockClock.advance(edit self, now: Moment) -> Span? {
  // A call that's nearer to the latest time than to the clock shows that the clock was set back by
  // mistake. The time between has been counted, and may have been spent out of stock.
  if @set_back_from is some(latest) and now - @time > latest - now {
    @time = latest
    @set_back_from = none
  }

  if now <= @time { return none }
  seconds = (now - @time).float_seconds()
  @time = now
  seconds
}

// If a report was dated after the present, this much of the time that was counted hasn't passed.
pub fn StockClock.seconds_ahead_of(self, present: Moment) -> F64 {
  if @time > present { (@time - present).float_seconds() } else { 0.0 }
}

// A report can be about any time, but `reorder` is about the present. If that's far behind, the
// clock was set back or a date was wrong, and waiting for it to catch up would stop all learning.
pub fn StockClock.is_far_ahead_of(self, present: Moment, horizon: Span) -> Bool {
  present < @time and @seconds_ahead_of(present) > horizons_out_of_order * horizon
}

pub fn StockClock.set_back(edit self, to: Moment) {
  proved require to < @time

  if @set_back_from is none { @set_back_from = @time }
  @time = to
}
