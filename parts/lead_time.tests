// Places an order, and has it arrive whole before the next is placed.
fn LeadTime.deliver(edit self, seconds: Amount) { @note_delivery(seconds, @usual, share: 1.0) }

test "the first deliveries count for as much as the guess" {
  var lead_time = LeadTime(10.0)
  lead_time.deliver(30.0)
  expect lead_time.usual == 20.0 and lead_time.spread() == 10.0
}

test "a supplier who gets slower or faster is followed" {
  var lead_time = LeadTime(10.0)
  for _ in 0..1000 { lead_time.deliver(10.0) }
  seconds = each(0.0, 50.0)
  for _ in 0..40 { lead_time.deliver(seconds) }
  expect (lead_time.usual - seconds).abs() < 0.5
}

test "an erratic supplier has a spread, and a punctual one has none" {
  var erratic = LeadTime(10.0), punctual = LeadTime(10.0)
  for n in 0..100 {
    erratic.deliver(if n % 2 == 0 { 5.0 } else { 15.0 })
    punctual.deliver(10.0)
  }

  expect (erratic.spread() - 5.0).abs() < 0.1 and punctual.spread() < 1e-9
}

test "one late unit of a thousand hardly moves the estimate" {
  var lead_time = LeadTime(10.0)
  lead_time.note_delivery(10.0, expected: 10.0, share: 0.999)
  lead_time.note_delivery(30.0, expected: 10.0, share: 0.001)
  expect lead_time.usual < 10.02
}

test "an outage that holds up many orders counts as three times the usual wait" {
  var lead_time = LeadTime(10.0)
  for _ in 0..100 { lead_time.note_delivery(1e6, expected: 10.0, share: 1.0) }
  expect (lead_time.usual - 30.0).abs() < 0.01
}

test "a supplier who was instant can be learned to be slow" {
  var lead_time = LeadTime(10.0)
  for _ in 0..10_000 { lead_time.deliver(0.0) }
  for _ in 0..50 { lead_time.deliver(200.0) }
  expect lead_time.usual > 195.0
}

test "once it has settled, an order moves the estimate an eighth of the way" {
  var lead_time = LeadTime(10.0)
  for _ in 0..100 { lead_time.deliver(10.0) }
  lead_time.deliver(18.0)
  expect lead_time.usual == 11.0
}
