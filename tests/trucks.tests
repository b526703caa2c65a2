// A supplier whose truck brings every outstanding order at once.
import reorder { Rate, Settings, Stock }
import ./counter { Counter }
import ./helpers { day, on_day }

const weekly = Settings { delivery_time: day * 7, demand: Rate { units: 100, per: day } }

data Booking { is_newest_first: Bool = false, apart: Duration = 0s, do_requests_wait: Bool = false }

// Runs a week of 700 requests and books its truck in. Returns how many found nothing free.
fn run_week(edit stock: Stock, week: Int, booking: Booking) -> Int {
  var short = 0
  for n in 1..=700 {
    now = on_day(7 * week) + 864s * n
    if stock.free() > 0 {
      stock.withdraw(1, now)
    } else {
      short += 1
      if booking.do_requests_wait {
        _ = stock.record_request(1, now)
      } else {
        stock.report_unmet(1, now)
      }
    }

    _ = stock.reorder(now)
    expect stock.target() < 1500
  }

  came_at = on_day(7 * (week + 1))
  orders = if booking.is_newest_first { stock.orders().reversed() } else { stock.orders() }
  for n, order in orders {
    stock.receive(order.id, order.units, came_at + booking.apart * n)
  }

  for listed in stock.requests() { stock.serve(listed.request.id, 1, came_at) }
  short
}

test "a weekly truck is learned as days, and leaves nobody short, however it's booked in" {
  booking = each(
    Booking {},
    Booking { is_newest_first: true },
    Booking { apart: 1s },
    Booking { do_requests_wait: true },
  )

  var stock = Stock(weekly, on_day(0), on_hand: 755)
  for week in 0..104 {
    expect run_week(edit stock, week, booking) == 0
    expect day * 3 <= stock.delivery_time() <= day * 7
  }
}

test "the first truck teaches the same, oldest first or newest first" {
  var oldest = Stock(weekly, on_day(0), on_hand: 755), newest = copy oldest
  _ = run_week(edit oldest, 0, Booking {})
  _ = run_week(edit newest, 0, Booking { is_newest_first: true })
  expect (oldest.delivery_time() - newest.delivery_time()).abs() <= 1s
}

test "a supplier who gets twice as slow is still followed, with hundreds of orders on the way" {
  var counter = Counter(weekly, on_hand: 754, delivery_takes: day * 7)
  counter.ask_often(9999, from: on_day(0) + 864s, apart: 864s)
  counter.delivery_takes = day * 14
  counter.ask_often(20_001, from: on_day(100), apart: 864s)
  expect counter.unmet <= 1400 and counter.highest_target < 2200
  expect day * 13 <= counter.stock.delivery_time() <= day * 15
}
