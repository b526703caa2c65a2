// Adjusts the level that a stock is topped up to, one step at a time.
//
// Reports only gather evidence. The target itself moves in `adjust`, and nowhere else.
// Everything here goes by the balance, which is what's on hand less what's owed.
import json { Json }
import ./forecast { Forecast }
import ./units { Amount, PositiveUnits, Shortfall, Span, Units, max_units }

// A raise whose extra stock hasn't all arrived.
pub data Raise {
  // The units that have to arrive first. They can come from any order, so a lost or canceled one
  // doesn't hold adjustments up for good.
  awaited: Shortfall,

  // The unmet units that this raise would have served, had it come sooner.
  unmet_allowance: Units,

  // The seconds until it should have arrived. A shortage after that says how late the supplier is
  // this once, and not how much stock is usually needed.
  due_in: F64,
}

pub Raise is Json { unmet_allowance as "spare" }

// A cut has taken effect once the stock has been run down to the new target.
pub type Phase = settled | raised(Raise) | cut

// A stretch of time in which every request left more than half of the cushion untouched.
pub data Surplus { seconds: Amount, lowest: Units }

pub type Target {
  pub readonly units: PositiveUnits,
  pub readonly least: PositiveUnits,
  pub readonly most: PositiveUnits,
  pub readonly cushion: Units = 0,  // The part beyond expected demand, when the target was set.
  pub readonly phase: Phase = :settled,
  pub readonly ran_low: Bool = false,  // Whether there's a shortage that no raise has answered.
  missed: Units = 0,                   // The unmet units in that shortage.
  pub readonly surplus: Surplus? = none,

  // Expired units that haven't been replaced. They're judged as if they were still on hand, since
  // answering a shortage that expiry caused with more stock would only make more expire. The
  // oldest always go first, so these are the units that expired last.
  pub readonly excused: Units = 0,
}
  claim @least <= @units <= @most
  claim @phase is :settled or @surplus is none

pub Target is Json { excused as "spoiled" }

// Filling the stock for the first time counts as a raise, since it's bound to be low until then.
pub fn Target.new(
  least: PositiveUnits,
  most: PositiveUnits,
  forecast: Forecast,
  on_hand: Units,
) -> Target {
  require least <= most

  var target = Target { units: least, least, most }
  target.move_to(forecast.needed.clamp(least, most), forecast)
  target.await_stock(on_hand, unmet_allowance: target.lacking(on_hand), forecast)
  target
}

pub fn Target.set_limits(edit self, least: PositiveUnits, most: PositiveUnits) {
  proved require least <= @units <= most

  @least = least
  @most = most
}

pub fn Target.wait(edit self, seconds: F64) {
  if edit @phase is :raised(raise) { raise.due_in -= seconds }
}

// Only time in stock can be a surplus, and only under a target that has taken effect.
pub fn Target.wait_in_stock(edit self, seconds: Span) {
  @wait(seconds)
  if @phase is :settled and @surplus is none { @surplus = Surplus { seconds: 0.0, lowest: @units } }

  if edit @surplus is some(surplus) { surplus.seconds += seconds }
}

pub fn Target.end_surplus(edit self) { @surplus = none }

pub fn Target.note_withdrawal(edit self, left_free: Units) {
  @note_level(left_free)

  // A quarter of the cushion is left at this point, so most raises come before anyone goes without.
  if @phase is not :raised(_) and left_free + @excused <= @cushion / 4 { @ran_low = true }
}

// Excused units cover a negative balance first. A request that waits lowers the balance by its own
// units, so only a lost one has to use up those that excuse it.
pub fn Target.note_unmet(edit self, count: Units, balance: Int, is_lost: Bool) {
  covered = min(count, max(@excused + min(balance, 0), 0))
  var unanswered: Int = count - covered
  if unanswered > 0 { @surplus = none } else { @note_level(balance - count) }
  if is_lost { @excused -= covered }
  if edit @phase is :raised(raise) {
    answered = min(unanswered, raise.unmet_allowance)
    raise.unmet_allowance -= answered
    unanswered = if raise.due_in > 0.0 { unanswered - answered } else { 0 }
  }

  // Whenever it comes, a request that's larger than the target shows that to be too small.
  @missed = min(max(@missed + unanswered, count - @units), max_units)
  if unanswered > 0 or count > @units { @ran_low = true }
}

// Only what takes the stock below its target needs replacing.
pub fn Target.note_expiry(edit self, count: Units, balance: Int) {
  @excused = min(@excused + count, @lacking(balance))
}

// The units that expired since a delivery was ordered aren't replaced by it, as it was meant for
// others. `balance` includes the delivery.
pub fn Target.note_delivery(edit self, count: Units, expired_since: Int, balance: Int) {
  replaced = min(count, max(@excused - expired_since, 0))
  @excused = min(@excused - replaced, @lacking(balance))
  @shorten_raise(to: @awaited() - count)
}

// Less is owed now, so some of the units that were awaited or excused may never be ordered.
pub fn Target.note_given_up(edit self, balance: Int) {
  @excused = min(@excused, @lacking(balance))
  @shorten_raise(to: @lacking(balance))
}

// `long` is the seconds that a surplus has to last.
pub fn Target.adjust(
  edit self,
  forecast: Forecast,
  balance: Int,
  on_order: Int,
  is_out_of_stock: Bool,
  long: F64,
) {
  claim if @units < old @units { old @surplus is some(surplus) and surplus.seconds >= long }

  once_delivered = balance + on_order
  is_low = @ran_low or forecast.is_too_little(max(once_delivered, @units))
  if @phase is :cut and (once_delivered <= @units or is_low) { @phase = :settled }
  if @phase is not :settled { return }

  if is_low {
    @raise(forecast, balance)
  } else if not is_out_of_stock and @surplus is some(surplus) and surplus.seconds >= long {
    @cut(forecast, unused: surplus.lowest)
  }
}

// How far a balance is below the target.
fn Target.lacking(self, balance: Int) -> Int { max(@units - balance, 0) }

fn Target.awaited(self) -> Int {
  if @phase is :raised(raise) { raise.awaited } else { 0 }
}

// A pending raise waits for no more than this many units, and has taken effect if that's none.
fn Target.shorten_raise(edit self, to: Int) {
  if @phase is :raised(raise) and to < raise.awaited {
    @phase = if to > 0 { :raised(Raise { ..raise, awaited: to }) } else { :settled }
  }
}

fn Target.note_level(edit self, balance: Int) {
  level = balance + @excused
  if level <= @cushion / 2 {
    @surplus = none
  } else if edit @surplus is some(surplus) {
    surplus.lowest = min(surplus.lowest, level)
  }
}

// Makes up for what was missed, and adds half to the cushion. The forecast may call for more.
fn Target.raise(edit self, forecast: Forecast, balance: Int) {
  @surplus = none
  raised = min(max(forecast.needed, @units + @missed + max(@cushion / 2, 1)), @most)
  if raised > @units {
    increase = raised - @units
    @move_to(raised, forecast)
    @await_stock(balance, unmet_allowance: increase, forecast)
  }

  @ran_low = false
  @missed = 0
}

// Gives up half of what was neither used nor called for by the forecast.
fn Target.cut(edit self, forecast: Forecast, unused: Units) {
  @surplus = none
  excess = min(unused, @units - max(forecast.needed, @least))
  if excess > 0 {
    @move_to(@units - excess.ceil_div(2), forecast)
    @phase = :cut
  }
}

fn Target.move_to(edit self, level: PositiveUnits, forecast: Forecast) {
  proved require @least <= level <= @most

  @units = level
  @cushion = max(level - forecast.expected, 0)
}

fn Target.await_stock(edit self, balance: Int, unmet_allowance: Units, forecast: Forecast) {
  proved require @surplus is none

  if balance < @units {
    @phase = :raised(Raise { awaited: @units - balance, unmet_allowance, due_in: forecast.horizon })
  }
}

// How long the current surplus has lasted.
pub spec fn Target.surplus_seconds(self) -> F64 { @surplus?.seconds else 0.0 }

pub spec fn Target.has_learned_as(self, other: Target) -> Bool {
  identical(self, Target { ..other, excused: @excused })
}

pub spec fn Target.differs_only_in_limits(self, other: Target) -> Bool {
  identical(self, Target { ..other, least: @least, most: @most })
}
