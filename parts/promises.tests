import ./backlog { RequestId }
import ./ledger { OrderId }

type UpToSix = Int where 1 <= it <= 6
type Day = Int where 0 <= it <= 4

fn on_day(n: Day) -> Moment { Moment.epoch() + 24h * n }

test "each request gets the promise of its last unit, when units are handed out one by one" (
  lacks: List<UpToSix>,
  on_hand: UpToSix?,
  coming: List<(UpToSix, Day)>,
) {
  requests = List.filled_by(lacks.size, at => {
    Request { id: RequestId(at + 1), made_at: on_day(0), units: 6, remaining: lacks[at] }
  })

  orders = List.filled_by(coming.size, at => Order {
    id: OrderId(at + 1),
    packs: [],
    units: 6,
    remaining: coming[at].0,
    placed_at: on_day(0),
    expected_at: on_day(coming[at].1),
  })

  var units = List.filled(on_hand else 0, Promise.ready)
  for date in 0..=4 {
    for (count, due) in coming {
      if due == date { units.grow_by(count, :expected(on_day(due))) }
    }
  }

  var wanted = List<Promised>(), handed_out = 0
  for request in requests {
    handed_out += request.remaining
    wanted.push(Promised { request, promise: units.get(handed_out - 1) else :not_yet_ordered })
  }

  expect share_out(requests, on_hand else 0, orders) == wanted
}
