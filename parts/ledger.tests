const now = Moment.epoch()

fn Ledger.must_order(edit self, target: Units) -> Order {
  @order_up_to(target, [10], now, now) else panic("the test expects an order")
}

test "what's used or expires leaves the shelf" {
  var ledger = Ledger(10)
  ledger.use_up(4)
  ledger.expire(1)
  expect (ledger.on_hand, ledger.received, ledger.used, ledger.expired) == (5, 10, 4, 1)
}

test "what's on its way isn't ordered again" {
  var ledger = Ledger(3)
  expect ledger.must_order(20).units == 20
  expect ledger.order_up_to(23, [10], now, now) is none
  expect ledger.must_order(24).units == 10
}

test "an order can arrive in parts, and is closed by the last" {
  var ledger = Ledger(0)
  id = ledger.must_order(20).id
  ledger.receive(id, 15)
  expect ledger.orders[id].remaining == 5
  expect (ledger.on_hand, ledger.on_order) == (15, 5)
  ledger.receive(id, 5)
  expect not ledger.orders.has(id)
  expect (ledger.on_hand, ledger.on_order) == (20, 0)
}

test "a delivery that's too large leaves other orders outstanding" {
  var ledger = Ledger(0)
  first = ledger.must_order(10)
  _ = ledger.must_order(20)
  ledger.receive(first.id, 14)
  expect (ledger.on_hand, ledger.on_order) == (14, 10)
}

test "the rest of a closed order is ordered again, under a new id" {
  var ledger = Ledger(0)
  first = ledger.must_order(30)
  ledger.receive(first.id, 10)
  expect ledger.close(first.id)
  expect not ledger.close(first.id)
  second = ledger.must_order(30)
  expect second.units == 20 and second.id != first.id
}
