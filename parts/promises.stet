// Says when each waiting request can be served, if they're served by number.
import ./backlog { Request }
import ./ledger { Order }
import ./units { Units }

// An order that's overdue still gives the date that it was expected on.
pub type Promise = ready | expected(Moment) | not_yet_ordered

pub data Promised { request: Request, promise: Promise }

// Shares out what's on hand, and then what the orders lack, earliest expected first.
pub fn share_out(requests: [Request], on_hand: Units, orders: [Order]) -> List<Promised> {
  coming = orders.sorted_by(order => order.expected_at)
  var promised = List<Promised>(), spare: Int = on_hand, orders_used = 0
  for request in requests {
    spare -= request.remaining
    while spare < 0 and orders_used < coming.size {
      spare += coming[orders_used].remaining
      orders_used += 1
    }

    promise: Promise = if spare < 0 {
      :not_yet_ordered
    } else if orders_used == 0 {
      :ready
    } else {
      :expected(coming[orders_used - 1].expected_at)
    }

    promised.push(Promised { request, promise })
  }

  promised
}
