// The outage that an unmet request begins. A few units that are too few for what's asked are as
// good as none, so it can go on while some are free.

pub type Outage =
  | over
  | dated(latest_unmet: Moment)

  // The clock was set back to before that date, or a save didn't have it. Any withdrawal or
  // delivery then ends the outage.
  | undated

pub fn Outage.note_unmet(edit self, date: Moment) {
  if not @has_unmet_after(date) { self = :dated(date) }
}

// What happened before a request went unmet can't show that the outage is over.
pub fn Outage.note_withdrawal_or_delivery(edit self, date: Moment) {
  if not @has_unmet_after(date) { self = :over }
}

// A date that's still to come would keep every withdrawal and delivery from ending the outage.
pub fn Outage.note_clock_set_back(edit self, to: Moment) {
  if @has_unmet_after(to) { self = :undated }
}

pub fn Outage.has_unmet_after(self, date: Moment) -> Bool {
  self is :dated(latest_unmet) and date < latest_unmet
}
