// Reports of units that were taken, were wanted in vain, or expired.
part of reorder

// Takes free units out of stock. If there aren't that many it takes none, and fails.
pub fn Stock.withdraw(edit self, count: Units, now: Moment) fails Refusal {
  claim fails == (count > (old self).free())
  claim if fails {
    identical(self, old self)
  } else {
    @has_booked(old self, received: 0, used: count, expired: 0) and @has_watched(old self, now)
  }

  claim identical(@ledger.orders, old @ledger.orders)

  claim if succeeds and count > 0 {
    @is_out_of_stock() == (@free() == 0 or (old self).was_asked_after(now))
  }

  claim if @target.ran_low and not old @target.ran_low { @is_low() }
  claim if succeeds and count > 0 and @is_low() { @target.ran_low or @awaited() > 0 }

  claim if succeeds and count > 0 and @free() + @excused() <= @cushion() / 2 {
    @surplus_seconds() == 0.0
  }

  if count > @free() and @owed() > 0 { fail Refusal.not_enough_free(@free()) }
  if count > @on_hand() { fail Refusal.not_enough(@on_hand()) }
  @advance(now)
  if count == 0 { return }
  @ledger.use_up(count)
  @note_withdrawal(count, now)
}

// Reports units that were asked for and won't be supplied. Report a request once, however often
// it's retried.
pub fn Stock.report_unmet(edit self, count: Units, now: Moment) {
  claim identical(@ledger, old @ledger) and @has_watched(old self, now)
  claim @is_out_of_stock() == (count > 0 or (old self).is_out_of_stock())
  claim @outage
    == if count > 0 { :dated(max((old self).latest_unmet() else now, now)) } else { old @outage }
  claim if count == 0 { @target.ran_low == old @target.ran_low }
  claim @excused() == (old self).excused() - min(count, (old self).excused_beyond_owed())
  claim if count <= min((old self).excused_beyond_owed(), @target()) {
    @target.ran_low == old @target.ran_low
  }

  claim if count > (old self).excused_beyond_owed() {
    @surplus_seconds() == 0.0 and (@target.ran_low or @awaited() > 0)
  }

  @advance(now)
  if count == 0 { return }
  @note_unmet(count, @balance(), now, is_lost: true)
}

// Writes off units that expired, or were lost or damaged. They aren't demand.
pub fn Stock.expire(edit self, count: Units, now: Moment) fails Refusal {
  claim fails == (count > (old self).on_hand())
  claim if fails {
    identical(self, old self)
  } else {
    @has_booked(old self, received: 0, used: 0, expired: count) and @has_watched(old self, now)
  }

  claim identical(@ledger.orders, old @ledger.orders)
  claim if succeeds { @excused() == min((old self).excused() + count, @lacking()) }

  if count > @on_hand() { fail Refusal.not_enough(@on_hand()) }
  @advance(now)
  @ledger.expire(count)
  @target.note_expiry(count, @balance())
}

// Call it once the units have left the shelf, or are owed.
fn Stock.note_withdrawal(edit self, count: PositiveUnits, now: Moment) {
  @demand.note_withdrawal(count, is_late: @outage.has_unmet_after(now))
  @target.note_withdrawal(@free())
  @outage.note_withdrawal_or_delivery(now)
}

// `balance` is the one that these units found, before any of them were owed.
fn Stock.note_unmet(edit self, count: PositiveUnits, balance: Int, now: Moment, is_lost: Bool) {
  proved require now <= @clock.time

  if not @is_out_of_stock() { @demand.note_first_unmet() }
  @demand.note_unmet(count)
  @target.note_unmet(count, balance, is_lost)
  @outage.note_unmet(now)
}
