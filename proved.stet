// Laws about several calls, each of which rules out a harm. This file is only here for its proofs.
import ./reorder { Stock, Units }

// Asking twice never orders twice.
pub fn asks_twice(edit stock: Stock, now: Moment) -> Bool {
  claim result

  _ = stock.reorder(now)
  stock.reorder(now) is none
}

// A request that's too large for the target isn't turned away for good: the next `reorder` provides
// for it, unless a raise is pending or the limit is in the way.
pub fn provides_for(edit stock: Stock, count: Units, now: Moment, later: Moment) {
  require stock.pending_adjustment() != :raise
  claim stock.on_hand() + stock.on_order() >= min(count, stock.max_target())

  stock.report_unmet(count, now)
  _ = stock.reorder(later)
}
