// How a stock is saved, with its orders and all that it has learned.
part of reorder

// Every release saves this layout, which has the clock and the outage as two fields each.
type SavedStock {
  pack_sizes: PackSizes,
  review_seconds: Amount,
  long_surplus_seconds: F64?,
  ledger: Ledger,
  backlog: Backlog = Backlog(),
  demand: Demand,
  lead_time: LeadTime,
  target: Target,
  clock: Moment,
  was_last_request_unmet: Bool = false,
  unmet_at: Moment? = none,
  set_back_from: Moment? = none,
}
  // These are tested as a save is loaded.
  claim if @set_back_from is some(latest) { @clock < latest }
  claim if @unmet_at is some(asked_at) { @was_last_request_unmet and asked_at <= @clock }
  claim if @target.phase is :raised(raise) {
    raise.awaited <= @target.units - @ledger.on_hand + @backlog.owed
  }

pub SavedStock is Json

pub Stock is Json { is_saved = true }

pub Stock is StandIn {
  fn stand_in(self) -> SavedStock {
    SavedStock {
      pack_sizes: @pack_sizes,
      review_seconds: @review_seconds,
      long_surplus_seconds: @long_surplus_seconds,
      ledger: @ledger,
      backlog: @backlog,
      demand: @demand,
      lead_time: @lead_time,
      target: @target,
      clock: @clock.time,
      was_last_request_unmet: @outage is not :over,
      unmet_at: if @outage is :dated(date) { date } else { none },
      set_back_from: @clock.set_back_from,
    }
  }

  fn from_stand_in(take saved: SavedStock) -> Stock? {
    outage: Outage = match saved.unmet_at {
      some(date) => :dated(date)
      none => if saved.was_last_request_unmet { :undated } else { :over }
    }

    Stock {
      pack_sizes: take saved.pack_sizes,
      review_seconds: saved.review_seconds,
      long_surplus_seconds: saved.long_surplus_seconds,
      ledger: take saved.ledger,
      backlog: take saved.backlog,
      demand: saved.demand,
      lead_time: saved.lead_time,
      target: saved.target,
      clock: StockClock(saved.clock, saved.set_back_from),
      outage,
    }
  }
}
