// Says when each waiting request can be served, if they're served by number.
import ./backlog { Request }
import ./ledger { Order }
import ./units { Units }

// An order that's overdue still gives the date that it was expected on.
pub type Promise = ready | expected(Moment) | not_yet_ordered

pub data Promised { request: Request, promise: Promise }

// Shares out what's on hand, and then what the orders lack, earliest expected first.
pub fn share_out(requests: [Request], on_hand: Units, orders: [Order]) -> List<Promised> {
  claim result.map(listed => listed.request) == requests
  claim every at, listed in result {
    is_fair(listed.promise, lacked(requests[..at + 1]), on_hand, orders)
  }

  coming = orders.sorted_by(order => order.expected_at)
  var promised = List<Promised>(), unpromised: Int = on_hand, orders_used = 0
  for at, request in requests {
    invariant promised.size == at and orders_used <= coming.size
    invariant unpromised == on_hand + due(coming[..orders_used]) - lacked(requests[..at])

    // An order is only drawn on once it's needed, so the last one brings the request's last unit.
    invariant orders_used == 0 or unpromised < coming[orders_used - 1].remaining

    unpromised -= request.remaining
    while unpromised < 0 and orders_used < coming.size {
      invariant unpromised == on_hand + due(coming[..orders_used]) - lacked(requests[..at + 1])
      invariant orders_used == 0 or unpromised < coming[orders_used - 1].remaining

      unpromised += coming[orders_used].remaining
      orders_used += 1
    }

    promise: Promise = if unpromised < 0 {
      :not_yet_ordered
    } else if orders_used == 0 {
      :ready
    } else {
      :expected(coming[orders_used - 1].expected_at)
    }

    proof if orders_used > 0 { falls_on_its_date(coming, orders_used - 1) }

    // This is the claim, for one request.
    prove is_fair(promise, lacked(requests[..at + 1]), on_hand, orders)
    promised.push(Promised { request, promise })
  }

  promised
}

// `needed` is what a request and all before it lack. It's promised the first date that has enough.
pub spec fn is_fair(promise: Promise, needed: Int, on_hand: Int, orders: [Order]) -> Bool {
  match promise {
    :ready => needed <= on_hand
    :expected(date) => on_hand + due_before(orders, date) < needed <= on_hand + due_by(orders, date)
    :not_yet_ordered => needed > on_hand + due(orders)
  }
}

spec fn lacked(requests: [Request]) -> Int { requests.sum(request => request.remaining) }
spec fn due(orders: [Order]) -> Int { orders.sum(order => order.remaining) }

spec fn due_before(orders: [Order], date: Moment) -> Int {
  orders.sum(order => if order.expected_at < date { order.remaining } else { 0 })
}

spec fn due_by(orders: [Order], date: Moment) -> Int {
  orders.sum(order => if order.expected_at <= date { order.remaining } else { 0 })
}

// Once orders are sorted, those before one are due by its date, and none after it is due sooner.
proof fn falls_on_its_date(coming: [Order], at: Int) {
  require 0 <= at < coming.size
  require every i in 0..at { coming[i].expected_at <= coming[at].expected_at }
  require every i in at..coming.size { coming[at].expected_at <= coming[i].expected_at }

  spec date = coming[at].expected_at
  claim due_before(coming, date) <= due(coming[..at])
  claim due(coming[..at + 1]) <= due_by(coming, date)
}
