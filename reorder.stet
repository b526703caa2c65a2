// Decides when and how much to replenish a stock of anything that takes time to replace.
//
// Report what happens to a Stock, and call `reorder` to learn what to order. Nothing here reads a
// clock or places an order, so each call is given the time.
//
// This file has the Stock, the rules that all of its calls keep, and `reorder`. The other calls are
// in stock/, by subject.

pub module

part stock/orders, stock/reports, stock/saving, stock/settings, stock/terms, stock/waiting

import json { Json }
import ./parts/backlog { Backlog }
import ./parts/clock { StockClock }
import ./parts/demand { Demand }
import ./parts/forecast { Forecast, horizon_for }
import ./parts/lead_time { LeadTime }
import ./parts/ledger { Ledger }
import ./parts/outage { Outage }
import ./parts/packs
import ./parts/promises { is_fair, share_out }
import ./parts/refusal
import ./parts/target { Target }
import ./parts/units { Amount, Span, max_units }

pub type Units = units.Units
pub type PositiveUnits = units.PositiveUnits
pub type Shortfall = units.Shortfall
pub type PackSizes = packs.PackSizes
pub type Packs = packs.Packs
pub type Order = ledger.Order
pub type OrderId = ledger.OrderId
pub type Request = backlog.Request
pub type RequestId = backlog.RequestId
pub type Promise = promises.Promise
pub type Promised = promises.Promised
pub type Refusal = refusal.Refusal

// A horizon is the time that the target has to last for: the delivery time and the review interval.
const horizons_of_surplus = 12.0

// Reports can't tell closing hours from lost customers, so by default a surplus also lasts a week.
const least_seconds_of_surplus = 604_800.0

pub type Adjustment = raise | cut

pub type Stock {
  pack_sizes: PackSizes,
  review_seconds: Amount,
  long_surplus_seconds: F64?,
  ledger: Ledger,
  backlog: Backlog = Backlog(),
  demand: Demand,
  lead_time: LeadTime,
  target: Target,
  clock: StockClock,
  outage: Outage = :over,
}
  claim if @outage is :dated(latest_unmet) { latest_unmet <= @clock.time }
  claim @on_hand() == @received() - @used() - @expired()

  // Time out of stock is never taken as low demand, and only ends with a delivery, a request that
  // finds free units, or giving up on one. Serving doesn't end it.
  claim every pub method except [withdraw, record_request, give_up, receive, receive_unordered] {
    if (old self).is_out_of_stock() { @is_out_of_stock() }
  }
  claim every pub method {
    if (old self).is_out_of_stock() {
      @demand.per_second >= old @demand.per_second and @target() >= (old self).target()
    }
  }

  // Nor is that time stored up for a later call, as a surplus or as evidence about demand.
  claim every pub method {
    if (old self).is_out_of_stock() { @surplus_seconds() <= (old self).surplus_seconds() }
  }
  claim every pub method except [withdraw, report_unmet, record_request] {
    if (old self).is_out_of_stock() { @demand.has_same_estimate(old @demand) }
  }

  // A stock with free units is only out from an unmet request to the next delivery or withdrawal
  // that isn't from before that request.
  claim every pub method except [report_unmet, record_request] {
    if not (old self).is_out_of_stock() { @is_out_of_stock() == (@free() == 0) }
  }
  claim every pub method except [report_unmet, record_request, reorder] {
    @outage is :over or @outage == old @outage
  }
  claim every pub method except [record_request, give_up] {
    if (old self).is_out_of_stock() and not @is_out_of_stock() {
      @received() > (old self).received() or @used() > (old self).used()
    }
  }

  claim every pub method except [change_settings] {
    @pack_sizes == old @pack_sizes
      and identical(@review_seconds, old @review_seconds)
      and identical(@long_surplus_seconds, old @long_surplus_seconds)
      and @target.least == old @target.least
      and @target.most == old @target.most
  }

  // No id is used twice, so a delivery for a closed order is never taken for a later one.
  claim every pub method {
    every id: OrderId {
      if (old @ledger).has_issued(id) {
        @ledger.has_issued(id) and if (old self).order(id) is none { @order(id) is none }
      }
    }
  }

  // Owed units leave the shelf only to serve a waiting request, or because they expired.
  claim every pub method except [serve, expire] { @on_hand() >= min((old self).on_hand(), @owed()) }

  // A request waits until it's served or given up, and its number is never used again.
  claim every pub method except [record_request, serve, give_up] {
    identical(@backlog, old @backlog)
  }
  claim every pub method except [record_request] { @backlog.last_id == old @backlog.last_id }

  // Only the delivery of an order teaches anything about the supplier.
  claim every pub method except [receive] { identical(@lead_time, old @lead_time) }

  // Reports never move the target, and only requests can show that stock ran low.
  claim every pub method except [reorder] {
    @target() == (old self).target() and (@target.phase is :cut) == (old @target.phase is :cut)
  }
  claim every pub method except [reorder] {
    if old @target.ran_low { @target.ran_low }
  }
  claim every pub method except [withdraw, report_unmet, record_request] {
    if @target.ran_low { old @target.ran_low }
  }

  // The target stays put until the stock for a raise has arrived, or is no longer needed.
  claim every pub method except [give_up] {
    if (old self).awaited() > 0 {
      @target() == (old self).target()
        and @awaited() == max((old self).awaited() - (@received() - (old self).received()), 0)
    }
  }

  // Nothing but a raise makes it wait.
  claim every pub method {
    if @awaited() > (old self).awaited() { @target() > (old self).target() }
  }

  // Expired units stay excused until they're replaced, or have excused a lost request.
  claim every pub method except [expire, report_unmet, give_up, receive, receive_unordered] {
    @excused() == (old self).excused()
  }

  // What has expired since an order was placed is known exactly, for as long as it's outstanding.
  claim every pub method {
    every id: OrderId {
      if @order(id) is not none {
        @ledger.expired_since(id)
          == if (old self).order(id) is none {
            0
          } else {
            (old @ledger).expired_since(id) + @expired() - (old self).expired()
          }
      }
    }
  }

  // A raise never waits for more than `reorder` would order.
  claim if @target.phase is :raised(raise) {
    raise.awaited <= @target.units - @ledger.on_hand + @backlog.owed
  }

// What's on hand at the start counts as received.
pub fn Stock.new(settings: Settings, now: Moment, on_hand: Units = 0) -> Stock {
  claim result.received() == on_hand and result.on_hand() == on_hand and result.on_order() == 0
  claim result.owed() == 0 and result.backlog.last_id == 0
  claim result.is_out_of_stock() == (on_hand == 0)
  claim result.pack_sizes == settings.pack_sizes
  claim result.target.least == settings.min_target and result.target.most == settings.max_target
  claim result.review_seconds == settings.review_interval.float_seconds()
  claim result.long_surplus_seconds == settings.long_surplus?.float_seconds()
  claim result.latest() == now and result.surplus_seconds() == 0.0 and result.excused() == 0
  claim not result.target.ran_low and result.awaited() == max(result.target() - on_hand, 0)

  review_seconds = settings.review_interval.float_seconds()
  lead_time = LeadTime(settings.delivery_time.float_seconds())
  horizon = horizon_for(lead_time, review_seconds)
  demand = Demand(F64(settings.demand.units) / settings.demand.per.float_seconds(), horizon)
  first_forecast = Forecast(demand, lead_time, horizon)
  Stock {
    pack_sizes: settings.pack_sizes,
    review_seconds,
    long_surplus_seconds: settings.long_surplus.map(long => long.float_seconds()),
    ledger: Ledger(on_hand),
    demand,
    lead_time,
    target: Target(settings.min_target, settings.max_target, first_forecast, on_hand),
    clock: StockClock(now),
  }
}

// Adjusts the target if that's due, and returns the order to place now, if one is needed. The order
// is outstanding from this call on, so `cancel` it if you can't place it.
//
// `now` has to be the present, even after a report that was dated earlier.
pub fn Stock.reorder(edit self, now: Moment) -> Order? {
  spec counted = (old self).on_hand() - (old self).owed() + (old self).on_order()
  spec once_topped_up = max(counted, (old self).target())

  claim (result is not none) == (counted < @target())
  claim @on_hand() + @on_order() >= @target() + @owed()
  claim @has_booked(old self, received: 0, used: 0, expired: 0) and @has_watched(old self, now)
  claim if result is some(order) {
    (old self).order(order.id) is none
      and @ledger.has_issued(order.id)
      and @order(order.id) == order
      and order.remaining == order.units
      and order.placed_at == now
      and @has_same_orders(old self, except: order.id)
  } else {
    identical(@ledger, old @ledger)
  }

  // The order is whole packs, fills the target, and wouldn't fill it with a pack less.
  claim if result is some(order) {
    order.units == order.packs.sum(each => each.size * each.count)
      and (every each in order.packs { @pack_sizes.has(each.size) })
      and counted + order.units >= @target()
      and every size in @pack_sizes { counted + order.units - size < @target() }
  }

  claim if @target() > (old self).target() {
    (old @target.ran_low or @forecast().is_too_little(once_topped_up))
      and @target() >= min(@forecast().needed, @max_target())
      and @awaited() == @lacking()
      and not @target.ran_low
  }

  claim if old @target.ran_low or @forecast().is_too_little(once_topped_up) {
    (old self).awaited() > 0 or @target() > (old self).target() or @target() == @max_target()
  }

  claim if @target() < (old self).target() {
    (old self).pending_adjustment() is none
      and @pending_adjustment() == :cut
      and @target() >= @forecast().needed
  }

  // A cut takes a long surplus, and never more than half of the target.
  claim if @target() < (old self).target() {
    @is_long((old self).surplus_by(now)) and 2 * @target() >= (old self).target()
  }

  // No night or weekend earns a cut, unless the user asks for a surplus of less than 7 days.
  spec week = 604_800.0

  claim if @target() < (old self).target() and (@long_surplus_seconds else week) >= week {
    (old self).surplus_by(now) >= week
  }

  // A cut is pending until the stock has been run down to it, or has run low.
  claim if (old self).pending_adjustment() == :cut and counted > (old self).target() {
    @pending_adjustment() == :cut or old @target.ran_low or @forecast().is_too_little(counted)
  }

  claim if (old self).pending_adjustment() == :cut and counted <= (old self).target() {
    @pending_adjustment() != :cut
  }

  // The date of an unmet request is only forgotten if the clock is set back to before it.
  claim @outage == if (old self).was_asked_after(@clock.time) { :undated } else { old @outage }

  @advance(now)
  if @clock.is_far_ahead_of(now, @horizon()) { @set_clock_back(to: now) }

  // The surplus has been counted up to the clock, but is only judged up to the present.
  long = @seconds_to_earn_cut() + @clock.seconds_ahead_of(now)
  proof time_only_adds(@seconds_to_earn_cut(), since: now, @clock.time)
  @target.adjust(@forecast(), @balance(), @on_order(), @is_out_of_stock(), long)
  level = @target() + @owed()
  @ledger.order_up_to(level, @pack_sizes, placed_at: now, expected_at: now + @delivery_time())
}

pub fn Stock.on_hand(self) -> Units { @ledger.on_hand }
pub fn Stock.on_order(self) -> Int { @ledger.on_order }
pub fn Stock.received(self) -> Units { @ledger.received }
pub fn Stock.used(self) -> Units { @ledger.used }
pub fn Stock.expired(self) -> Units { @ledger.expired }

// What the waiting requests lack in all.
pub fn Stock.owed(self) -> Units { @backlog.owed }

// The units on hand that aren't owed, which are all that a withdrawal can take.
pub fn Stock.free(self) -> Units {
  claim result == max(@on_hand() - @owed(), 0)

  max(@balance(), 0)
}

// What `reorder` tops up the units on hand and on order to, beyond those that are owed.
pub fn Stock.target(self) -> Units { @target.units }

// The part of the target that was beyond expected demand when the target was last set.
pub fn Stock.cushion(self) -> Units { @target.cushion }

// The adjustment that has yet to take effect, if any. No other is made until it has.
pub fn Stock.pending_adjustment(self) -> Adjustment? {
  claim (result == :raise) == (@awaited() > 0) and (result == :cut) == (@target.phase is :cut)

  match @target.phase {
    :settled => none
    :raised(_) => :raise
    :cut => :cut
  }
}

// The learned demand, as of the last call that was given a time.
pub fn Stock.demand_per(self, period: Duration) -> F64 {
  @demand.per_second * period.float_seconds()
}

// The learned time from an order to its delivery.
pub fn Stock.delivery_time(self) -> Duration { duration_of(@lead_time.usual()) }

// A few units that are too few for what's asked are as good as none. So an unmet request counts as
// being out of stock, until something is received or withdrawn no earlier than that request.
pub fn Stock.is_out_of_stock(self) -> Bool {
  claim if @free() == 0 { result }

  @free() == 0 or @outage is not :over
}

fn duration_of(seconds: F64) -> Duration {
  Duration.from_float_seconds(seconds) else panic("the seconds came from Durations")
}

fn Stock.balance(self) -> Int { @on_hand() - @owed() }

fn Stock.horizon(self) -> Span { horizon_for(@lead_time, @review_seconds) }

// In less than one horizon, a surplus wouldn't show what the last adjustment did.
fn Stock.seconds_to_earn_cut(self) -> F64 {
  claim result.is_nan() or @is_long(result)

  by_default = max(horizons_of_surplus * @horizon(), least_seconds_of_surplus)
  max(@long_surplus_seconds else by_default, @horizon())
}

fn Stock.forecast(self) -> Forecast { Forecast(@demand, @lead_time, @horizon()) }

// Accounts for the time since the last report. Call it before changing what's on hand or owed.
fn Stock.advance(edit self, now: Moment) {
  claim @has_watched(old self, now)

  proof time_only_adds(@surplus_seconds(), since: @clock.time, now)

  seconds = @clock.advance(now) else return
  if @is_out_of_stock() {
    @demand.wait_out_of_stock(seconds)
    @target.wait(seconds)
  } else {
    @demand.wait_in_stock(seconds, @horizon())
    @target.wait_in_stock(seconds)
  }
}

fn Stock.set_clock_back(edit self, to: Moment) {
  proved require to < @clock.time

  @outage.note_clock_set_back(to)
  @clock.set_back(to)
  @target.end_surplus()  // It may have been measured in time that never passed.
}
