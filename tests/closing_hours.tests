// A shop with a quick supplier, whose nights and weekends look like a surplus.
import reorder { Rate, Settings, Stock }
import ./helpers { day, on_day }
import ./shop { Conditions, Shop }

const shop_settings = Settings { delivery_time: 1h, demand: Rate { units: 800, per: day } }

test "a shop isn't left short by closing at night, or for the weekend" {
  set_time_limit(120s)
  days_open = each(7, 5)
  conditions = Conditions { delivery_takes: 1h, reorders_after_delivery: true }
  var shop = Shop(shop_settings, conditions, on_hand: 150)
  var short_in_first_week = 0
  for n in 1..=365 {
    if (n - 1) % 7 < days_open { shop.ask_often(800, from: on_day(n), apart: 36s) }
    if n == 7 { short_in_first_week = shop.tally.short }
  }

  expect shop.tally.short - short_in_first_week <= 100 and shop.tally.highest_target < 400
}

test "the default long surplus is at least seven days, and one that's set may be shorter" {
  (long_surplus, first_cut) = each((none, 168), (some(12h), 12))
  var stock = Stock(Settings { ..shop_settings, long_surplus }, on_day(0), on_hand: 100)
  first_target = stock.target()
  for hour in 1..=first_cut {
    _ = stock.reorder(on_day(0) + 1h * hour)
    expect (stock.target() < first_target) == (hour == first_cut)
  }
}
