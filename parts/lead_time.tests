// Places an order, and has it arrive whole before the next is placed.
fn LeadTime.deliver(edit self, seconds: Amount) {
  @note_delivery(seconds, @usual(), share: 1.0, at: @next_day())
}

// A date that the last truck doesn't reach.
fn LeadTime.next_day(self) -> Moment { (@truck?.came_at else Moment.epoch()) + 24h }

test "the first deliveries count for as much as the guess" {
  var lead_time = LeadTime(10.0)
  lead_time.deliver(30.0)
  expect lead_time.usual() == 20.0 and lead_time.spread() == 10.0
}

test "a supplier who gets slower or faster is followed" {
  var lead_time = LeadTime(10.0)
  for _ in 0..1000 { lead_time.deliver(10.0) }
  seconds = each(0.0, 50.0)
  for _ in 0..40 { lead_time.deliver(seconds) }
  expect (lead_time.usual() - seconds).abs() < 0.5
}

test "an erratic supplier has a spread, and a punctual one has none" {
  var erratic = LeadTime(10.0), punctual = LeadTime(10.0)
  for n in 0..100 {
    erratic.deliver(if n % 2 == 0 { 5.0 } else { 15.0 })
    punctual.deliver(10.0)
  }

  expect (erratic.spread() - 5.0).abs() < 0.1 and punctual.spread() < 1e-9
}

test "one late unit of a thousand hardly moves the estimate" {
  var lead_time = LeadTime(10.0)
  lead_time.note_delivery(10.0, expected: 10.0, share: 0.999, at: lead_time.next_day())
  lead_time.note_delivery(30.0, expected: 10.0, share: 0.001, at: lead_time.next_day())
  expect lead_time.usual() < 10.02
}

test "an outage that holds up many orders counts as three times the usual wait" {
  var lead_time = LeadTime(10.0)
  for _ in 0..100 {
    lead_time.note_delivery(1e6, expected: 10.0, share: 1.0, at: lead_time.next_day())
  }

  expect (lead_time.usual() - 30.0).abs() < 0.01
}

test "a supplier who was instant can be learned to be slow" {
  var lead_time = LeadTime(10.0)
  for _ in 0..10_000 { lead_time.deliver(0.0) }
  for _ in 0..50 { lead_time.deliver(200.0) }
  expect lead_time.usual() > 195.0
}

test "once it has settled, an order moves the estimate an eighth of the way" {
  var lead_time = LeadTime(10.0)
  for _ in 0..100 { lead_time.deliver(10.0) }
  lead_time.deliver(18.0)
  expect lead_time.usual() == 11.0
}

fn settled_at(seconds: Span) -> LeadTime {
  var lead_time = LeadTime(seconds)
  for _ in 0..100 { lead_time.deliver(seconds) }
  lead_time
}

test "a truck moves the estimate an eighth of the way for each order, and halfway at most" {
  (orders, usual) = each((1, 11.0), (3, 13.0), (4, 14.0), (1000, 14.0))
  var lead_time = settled_at(10.0)
  at = lead_time.next_day()
  for _ in 0..orders {
    lead_time.note_delivery(18.0, expected: 10.0, share: 1.0, at)
  }

  expect lead_time.usual() == usual
}

test "the differences among a truck's orders count toward the spread" {
  var lead_time = settled_at(10.0)
  at = lead_time.next_day()
  for seconds in [2.0, 18.0] {
    lead_time.note_delivery(seconds, expected: 10.0, share: 1.0, at)
  }

  expect lead_time.usual() == 10.0 and lead_time.spread() == 4.0
}

test "a truck lasts an hour, or a quarter of the delivery time if that's less" {
  (usual, lasts) = each((40.0, 10s), (1e6, 1h))
  (beyond, orders) = each((0s, 2.0), (1us, 1.0))
  var lead_time = settled_at(usual)
  at = lead_time.next_day()
  lead_time.note_delivery(3.0 * usual, expected: usual, share: 1.0, at)
  lead_time.note_delivery(
    usual,
    expected: usual,
    share: 1.0,
    at: at + (lasts + beyond) * each(1, -1),
  )
  expect lead_time.truck?.brought.orders == orders
}
