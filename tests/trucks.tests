// A supplier whose truck brings every outstanding order at once.
import random
import reorder { OrderId, Rate, Settings, Stock }
import ./helpers { day, delivery_days, forever, full_stock, must_order, on_day, reload, usual }
import ./shop { Booking, Conditions, Shop, WhenShort }

const weekly = Settings { delivery_time: day * 7, demand: Rate { units: 100, per: day } }

fn truck_shop(when_short: WhenShort = :report_unmet) -> Shop {
  Shop(weekly, Conditions { delivery_takes: forever, when_short }, on_hand: 755)
}

// A week has 700 requests, and ends with the truck.
fn run_week(edit shop: Shop, booking: Booking) {
  shop.ask_often(700, from: shop.now + 864s, apart: 864s)
  shop.receive_truck(booking)
}

test "a weekly truck is learned as days, and leaves nobody short, however it's booked in" {
  (booking, when_short) = each<(Booking, WhenShort)>(
    (Booking {}, :report_unmet),
    (Booking { is_newest_first: true }, :report_unmet),
    (Booking { apart: 1s }, :report_unmet),
    (Booking {}, :wait),
  )

  var shop = truck_shop(when_short)
  for _ in 0..104 {
    run_week(edit shop, booking)
    expect shop.tally.short == 0 and shop.tally.highest_target < 1500
    expect day * 3 <= shop.stock.delivery_time() <= day * 7
  }
}

test "the first truck teaches the same, oldest first or newest first" {
  var oldest = truck_shop(), newest = truck_shop()
  run_week(edit oldest, Booking {})
  run_week(edit newest, Booking { is_newest_first: true })
  expect (oldest.stock.delivery_time() - newest.stock.delivery_time()).abs() <= 1s
}

test "a supplier who gets twice as slow is still followed, with hundreds of orders on the way" {
  var shop = Shop(weekly, Conditions { delivery_takes: day * 7 }, on_hand: 754)
  shop.ask_often(9999, from: on_day(0) + 864s, apart: 864s)
  shop.conditions.delivery_takes = day * 14
  shop.ask_often(20_001, from: on_day(100), apart: 864s)
  expect shop.tally.short <= 1400 and shop.tally.highest_target < 2200
  expect day * 13 <= shop.stock.delivery_time() <= day * 15
}

// This is a limit that README.md gives.
test "a truck counts as two if another truck's delivery is reported in the middle of it" {
  (reported, learned) = each(
    ([1, 2, 3, 4, 5, 6, 7, 8, 9], "6.50"),
    ([1, 2, 3, 4, 9, 5, 6, 7, 8], "6.17"),
    ([5, 6, 7, 8, 9, 1, 2, 3, 4], "6.83"),
  )

  var stock = full_stock(Settings { ..usual, min_target: 121, max_target: 121 })
  for n in 0..=8 {
    stock.withdraw(1, on_day(n))
    expect must_order(edit stock, on_day(n)).id == OrderId(n + 1)
  }

  for id in reported {
    stock.receive(OrderId(id), 1, on_day(if id == 9 { 11 } else { 10 }))
  }

  expect delivery_days(stock).to_fixed(2) == learned
}

// An order, the hours from it to the next order or the truck, and the parts that it comes in. What
// they leave of it stays outstanding.
data Load { units: Int where 1 <= it <= 20, hours: Int where 1 <= it <= 200, parts: List<u8> }

data Delivery { id: OrderId, units: Int }

// Places the orders from `now` on, and moves `now` to when their truck comes.
fn load_truck(edit stock: Stock, edit now: Moment, loads: [Load]) -> List<Delivery> {
  var deliveries = List<Delivery>()
  for load in loads {
    stock.withdraw(load.units, now)
    id = must_order(edit stock, now).id
    var left: Int = load.units
    for part in load.parts {
      units = min(Int(part), left)
      if units > 0 { deliveries.push(Delivery { id, units }) }
      left -= units
    }

    if load.parts.is_empty() { deliveries.push(Delivery { id, units: left }) }
    now += 1h * load.hours
  }

  deliveries
}

fn large_stock() -> Stock {
  size = 1_000_000
  Stock(Settings { ..weekly, min_target: size, max_target: size }, on_day(0), on_hand: size)
}

test "any trucks teach the same in any order, whatever else is done as they're reported" (
  trucks: List<List<Load>>,
  seed: u16,
) {
  var in_order = large_stock(), shuffled = large_stock(), rng = random.new(seed), now = on_day(0)
  for loads in trucks {
    var same_start = now
    _ = load_truck(edit shuffled, edit same_start, loads)
    var deliveries = load_truck(edit in_order, edit now, loads)
    for each in deliveries { in_order.receive(each.id, each.units, now) }
    rng.shuffle(edit deliveries)
    for n, each in deliveries {
      shuffled.receive(each.id, each.units, now)
      _ = shuffled.reorder(now + 1m * n)
      if rng.below(4) == 0 { reload(edit shuffled) }
    }

    expect (in_order.delivery_time() - shuffled.delivery_time()).abs() <= 10us
  }
}

type MinutesToBookIn = Int where 1 <= it <= 15

test "the minutes that any truck takes to book in add no more than that to what it teaches" (
  trucks: List<List<Load>>,
  minutes: MinutesToBookIn,
  seed: u16,
) {
  var stock = large_stock(), rng = random.new(seed), now = on_day(0)
  for loads in trucks {
    var deliveries = load_truck(edit stock, edit now, loads), at_once = copy stock
    for each in deliveries { at_once.receive(each.id, each.units, now) }
    rng.shuffle(edit deliveries)
    for n, each in deliveries {
      stock.receive(each.id, each.units, now + 1m * minutes * n / deliveries.size)
    }

    expect -1us <= stock.delivery_time() - at_once.delivery_time() <= 1m * minutes
    now += 1m * minutes
  }
}
