// Laws about several calls, each of which rules out a harm. This file is only here for its proofs.
import ./reorder { CurrentSettings, Order, OrderId, PositiveUnits, RequestId, Stock, Units }

// Asking twice never orders twice.
pub fn asks_twice(edit stock: Stock, now: Moment) -> Bool {
  claim result

  _ = stock.reorder(now)
  stock.reorder(now) is none
}

// A request that's too large for the target isn't turned away for good: the next `reorder` provides
// for it, unless a raise is pending or the limit is in the way.
pub fn provides_for(edit stock: Stock, count: Units, now: Moment, later: Moment) {
  require stock.pending_adjustment() != :raise
  claim stock.on_hand() + stock.on_order() - stock.owed() >= min(count, stock.max_target())

  stock.report_unmet(count, now)
  _ = stock.reorder(later)
}

pub type Report =
  | withdraw(Units)
  | report_unmet(Units)
  | record_request(PositiveUnits)
  | serve(RequestId, Units)
  | give_up(RequestId)
  | expire(Units)
  | deliver(OrderId?, Units)

fn make(edit stock: Stock, report: Report, now: Moment) {
  claim stock.target() == (old stock).target()
  claim if succeeds {
    stock.has_passed(now) and stock.latest() == max((old stock).latest(), now)
  }

  claim if (old stock).has_passed(now) { stock.has_same_clock(old stock) }
  claim if (old stock).has_passed(now) or (old stock).is_out_of_stock() {
    stock.demand_per_second() >= (old stock).demand_per_second()
      and stock.surplus_seconds() <= (old stock).surplus_seconds()
  }

  match report {
    :withdraw(count) => stock.withdraw(count, now)
    :report_unmet(count) => stock.report_unmet(count, now)
    :record_request(count) => _ = stock.record_request(count, now)
    :serve(id, count) => stock.serve(id, count, now)
    :give_up(id) => stock.give_up(id, now)
    :expire(count) => stock.expire(count, now)
    :deliver(some(id), count) => stock.receive(id, count, now)
    :deliver(none, count) => stock.receive_unordered(count, now)
  }
}

// However long a stock was out, the review after its delivery finds no lower demand, and makes no
// cut unless there was a surplus before. That holds even if a report with an old date comes
// between.
pub fn comes_back(edit stock: Stock, first: Report, now: Moment, late: Report, earlier: Moment) {
  proved require stock.is_out_of_stock(), earlier <= now, stock.latest() <= now
  claim stock.demand_per_second() >= (old stock).demand_per_second()
  claim if (old stock).surplus_seconds() == 0.0 { stock.target() >= (old stock).target() }

  make(edit stock, first, now)
  make(edit stock, late, earlier)
  _ = stock.reorder(now)
}

// The time up to the stock's clock has been judged, and some of it may have been spent out of
// stock. No run of reports from that time, however old and in whatever order, makes it count again.
pub fn catches_up(edit stock: Stock, late: [(Report, Moment)]) {
  proved require every (_, date) in late { stock.has_passed(date) }
  claim stock.demand_per_second() >= (old stock).demand_per_second()
  claim stock.surplus_seconds() <= (old stock).surplus_seconds()

  for (report, date) in late {
    invariant stock.has_same_clock(old stock)

    make(edit stock, report, date)
  }
}

pub data Step { report: Report, date: Moment, then_reorder_at: Moment? }

// No withdrawal or delivery from before the latest unmet request ends an outage, whatever comes
// between, unless a `reorder` is dated before that request too. So by Stock's own claims, none of
// that outage is taken as low demand.
pub fn stays_out(edit stock: Stock, count: PositiveUnits, asked_at: Moment, steps: [Step]) {
  proved require if stock.latest_unmet() is some(date) { date <= asked_at }
  proved require every step in steps {
    (if step.report is :report_unmet(_) { step.date <= asked_at })
      and (if step.report is :withdraw(_) | :record_request(_) | :deliver(_, _) {
        step.date < asked_at
      })
      and if step.then_reorder_at is some(now) { now >= asked_at }
  }

  claim stock.is_out_of_stock()

  stock.report_unmet(count, asked_at)
  for step in steps {
    invariant stock.latest_unmet() == asked_at

    make(edit stock, step.report, step.date)
    if step.then_reorder_at is some(now) { _ = stock.reorder(now) }
  }
}

// One shortage earns one raise, however often the stock is reviewed before that raise arrives.
pub fn raises_once(edit stock: Stock, count: Units, now: Moment, later: Moment) -> Bool {
  claim result

  before = stock.target()
  _ = stock.reorder(now)
  raised = stock.target()
  if raised <= before or raised <= stock.free() { return true }
  stock.report_unmet(count, later)
  stock.reorder(later) is none and stock.target() == raised
}

// A waiting request counts as demand once. Recording it teaches what it would have if it had taken
// the free units and lost the rest.
pub fn counts_when_recorded(
  edit waiting: Stock,
  edit lost: Stock,
  count: PositiveUnits,
  now: Moment,
) {
  proved require identical(waiting, lost)
  claim if succeeds { waiting.has_learned_as(lost) }

  _ = waiting.record_request(count, now)
  taken = min(count, lost.free())
  lost.withdraw(taken, now)
  lost.report_unmet(count - taken, now)
}

// Serving it, however much later, teaches no more than a report of the time does.
pub fn not_when_served(
  edit served: Stock,
  edit idle: Stock,
  id: RequestId,
  count: Units,
  now: Moment,
) {
  proved require identical(served, idle)
  claim if succeeds { served.has_learned_as(idle) }

  served.serve(id, count, now)
  idle.withdraw(0, now)
}

// Nor does giving up on it add to the learned demand, or take anything back.
pub fn nor_when_given_up(edit given_up: Stock, edit idle: Stock, id: RequestId, now: Moment) {
  proved require identical(given_up, idle)
  claim if succeeds { given_up.demand_per_second() == idle.demand_per_second() }

  given_up.give_up(id, now)
  idle.withdraw(0, now)
}

// The settings that a stock has are always accepted, and change nothing.
pub fn keeps_own_settings(edit stock: Stock) {
  claim succeeds and identical(stock, old stock)

  stock.change_settings(stock.settings())
}

// No change of settings loses a unit, an order or a waiting request, or anything that was learned.
pub fn loses_nothing(edit stock: Stock, wanted: CurrentSettings) {
  spec before = old stock

  claim stock.on_hand() == before.on_hand() and stock.received() == before.received()
  claim stock.used() == before.used() and stock.expired() == before.expired()
  claim every id: OrderId { stock.order(id) == before.order(id) }
  claim every id: RequestId { stock.request(id) == before.request(id) }
  claim identical(stock.demand_per_second(), before.demand_per_second())
  claim stock.delivery_time() == before.delivery_time()
  claim identical(stock.surplus_seconds(), before.surplus_seconds())

  stock.change_settings(wanted)
}

// After a change, nothing is ordered in a size that's no longer sold, or up to an old limit.
pub fn goes_by(edit stock: Stock, wanted: CurrentSettings, now: Moment) -> Order? {
  claim if succeeds { wanted.min_target <= stock.target() <= wanted.max_target }
  claim if succeeds and result is some(order) {
    every packs in order.packs { wanted.pack_sizes.has(packs.size) }
  }

  stock.change_settings(wanted)
  stock.reorder(now)
}
