// The terms that Stock's claims are written in, which are never compiled.
part of reorder

spec fn Stock.has_booked(self, before: Stock, received: Int, used: Int, expired: Int) -> Bool {
  @received() == before.received() + received
    and @used() == before.used() + used
    and @expired() == before.expired() + expired
}

// The time up to `now` is accounted for, so a later call can't count it under other conditions.
spec fn Stock.has_watched(self, before: Stock, now: Moment) -> Bool {
  @clock.time >= now
    and @latest() == max(before.latest(), now)
    and @surplus_seconds() <= before.surplus_by(now)
}

// The longest that the surplus can have lasted by `now`. It only grows by the time that's spent in
// stock with no adjustment pending.
spec fn Stock.surplus_by(self, now: Moment) -> F64 {
  since = if now >= @latest() { @latest() } else { @clock.time }
  if @is_out_of_stock() or @pending_adjustment() is not none or now <= since {
    @surplus_seconds()
  } else {
    @surplus_seconds() + (now - since).float_seconds()
  }
}

// This spells out the horizon and the default for itself, so that a slip in the code's can't change
// them.
spec fn Stock.is_long(self, seconds: F64) -> Bool {
  horizon = max(@lead_time.usual() + @review_seconds, 1e-6)
  seconds >= horizon and seconds >= (@long_surplus_seconds else { max(12.0 * horizon, 604_800.0) })
}

// The latest time that any call was given.
pub spec fn Stock.latest(self) -> Moment { @clock.set_back_from else @clock.time }

pub spec fn Stock.has_passed(self, date: Moment) -> Bool { date <= @clock.time }

pub spec fn Stock.latest_unmet(self) -> Moment? {
  if @outage is :dated(date) { date } else { none }
}

// A request with a later date went unmet in this outage.
spec fn Stock.was_asked_after(self, date: Moment) -> Bool {
  @latest_unmet() is some(asked_at) and date < asked_at
}

pub spec fn Stock.has_same_clock(self, before: Stock) -> Bool { identical(@clock, before.clock) }

pub spec fn Stock.surplus_seconds(self) -> F64 { @target.surplus_seconds() }
pub spec fn Stock.demand_per_second(self) -> F64 { @demand.per_second }

// The units that have to arrive before a raise has taken effect.
spec fn Stock.awaited(self) -> Int {
  if @target.phase is :raised(raise) { raise.awaited } else { 0 }
}

// The expired units that still excuse a shortage.
spec fn Stock.excused(self) -> Int { @target.excused }

// Those that are left once they've covered a negative balance.
spec fn Stock.excused_beyond_owed(self) -> Int { max(@excused() - max(@owed() - @on_hand(), 0), 0) }

// The balance lacks this many units of the target.
spec fn Stock.lacking(self) -> Int { max(@target() + @owed() - @on_hand(), 0) }

// Even with the excused units, only a quarter of the cushion would be left.
spec fn Stock.is_low(self) -> Bool { @free() + @excused() <= @cushion() / 4 }

pub spec fn Stock.max_target(self) -> Int { @target.most }

spec fn Stock.remaining(self, id: OrderId) -> Int { @order(id)?.remaining else 0 }

spec fn Stock.has_same_orders(self, before: Stock, except: OrderId) -> Bool {
  every id: OrderId { id == except or @order(id) == before.order(id) }
}

spec fn Stock.owed_to(self, id: RequestId) -> Int { @request(id)?.remaining else 0 }

spec fn Stock.has_same_requests(self, before: Stock, except: RequestId) -> Bool {
  every id: RequestId { id == except or @request(id) == before.request(id) }
}

// The two differ only in their books, and in how many units are excused.
pub spec fn Stock.has_learned_as(self, other: Stock) -> Bool {
  identical(@demand, other.demand)
    and identical(@lead_time, other.lead_time)
    and @has_same_clock(other)
    and @outage == other.outage
    and @target.has_learned_as(other.target)
}

proof fn time_only_adds(seconds: F64, since: Moment, now: Moment) {
  claim if seconds >= 0.0 and now > since { seconds <= seconds + (now - since).float_seconds() }

  prove if now > since { (now - since).float_seconds() >= 0.0 }
}
