// Reading and changing the settings of a stock that's in use.
import reorder { CurrentSettings, OrderId, PackSizes, Packs, Settings, SettingsRefusal, Stock }
import ./helpers {
  day, forever, full_stock, most_units, must_order, on_day, refuse_singly, reload_or_not, save,
  usual, withdraw_evenly,
}

const defaults = CurrentSettings {
  pack_sizes: [1],
  review_interval: 0s,
  long_surplus: none,
  min_target: 1,
  max_target: most_units,
}

test "settings that weren't given read as their defaults" {
  expect Stock(usual, on_day(0)).settings() == defaults
}

test "settings read as they were given" {
  time = each(0s, 1us, day * 7, day * 366 * 70 + 1us, day * 365_000, forever)
  long_surplus = each(time, -time)
  settings = Settings {
    ..usual,
    pack_sizes: [10, 4],
    review_interval: time,
    long_surplus,
    min_target: 5,
    max_target: 50,
  }

  var stock = Stock(settings, on_day(0))
  reload_or_not(edit stock)
  expect stock.settings() == CurrentSettings {
    pack_sizes: [10, 4],
    review_interval: time,
    long_surplus,
    min_target: 5,
    max_target: 50,
  }
}

test "a time reads back exactly up to 70 years, and to within a millisecond beyond" (
  time: Duration,
) {
  settings = Settings { ..usual, review_interval: time.abs(), long_surplus: time }
  found = Stock(settings, on_day(0)).settings()
  allowed = if time.abs() <= day * 366 * 70 { 0s } else { 999us }
  expect (found.review_interval - time.abs()).abs() <= allowed
  expect found.long_surplus is some(long) and (long - time).abs() <= allowed
}

fn change(edit stock: Stock, wanted: CurrentSettings) {
  reload_or_not(edit stock)
  stock.change_settings(wanted)
  reload_or_not(edit stock)
}

// It's day 11, with 113 on hand and a target of 121.
fn moved_to_packs_of_25() -> Stock {
  var stock = Stock(Settings { ..usual, pack_sizes: [6] }, on_day(0), on_hand: 121)
  withdraw_evenly(edit stock, 10, from_day: 0, to_day: 1)
  first = must_order(edit stock, on_day(1))
  expect first.packs == [Packs { size: 6, count: 2 }] and first.expected_at == on_day(11)
  change(edit stock, CurrentSettings { ..stock.settings(), pack_sizes: [25] })
  expect stock.order(OrderId(1)) == first and stock.reorder(on_day(1)) is none
  withdraw_evenly(edit stock, 10, from_day: 1, to_day: 2)
  second = must_order(edit stock, on_day(2))
  expect second.id == OrderId(2) and second.packs == [Packs { size: 25, count: 1 }]
  reload_or_not(edit stock)
  stock.receive(OrderId(1), 12, on_day(11))
  stock
}

test "new orders come in the new packs, and outstanding ones keep theirs" {
  stock = moved_to_packs_of_25()
  expect (stock.on_hand(), stock.on_order()) == (113, 25)
}

test "a higher upper limit lets the next reorder raise the target" {
  (limit, target, ordered) = each((500, 121, 71), (80, 80, 30))
  var stock = Stock(Settings { ..usual, max_target: 50 }, on_day(0), on_hand: 50)
  expect stock.reorder(on_day(0)) is none
  change(edit stock, CurrentSettings { ..stock.settings(), max_target: limit })
  expect stock.target() == 50
  expect must_order(edit stock, on_day(0)).units == ordered and stock.target() == target
}

test "the next forecast uses the new review interval" {
  var stock = Stock(usual, on_day(0), on_hand: 121)
  change(edit stock, CurrentSettings { ..stock.settings(), review_interval: day * 10 })
  expect stock.target() == 121
  expect must_order(edit stock, on_day(0)).units == 109 and stock.target() == 230
}

fn idle_for_60_days() -> Stock {
  var stock = Stock(Settings { ..usual, min_target: 300 }, on_day(0), on_hand: 300)
  expect stock.reorder(on_day(60)) is none and stock.target() == 300
  stock
}

test "a surplus keeps its time, and is judged by the new length and the new lower limit" {
  (limit, target) = each((1, 156), (250, 275))
  var stock = idle_for_60_days()
  change(edit stock, CurrentSettings {
    ..stock.settings(),
    min_target: limit,
    long_surplus: day * 50,
  })

  expect stock.reorder(on_day(60)) is none
  expect stock.target() == target and stock.pending_adjustment() == :cut
}

test "the long surplus can be put back to its default" {
  var stock = idle_for_60_days()
  change(edit stock, CurrentSettings { ..stock.settings(), min_target: 1, long_surplus: day * 50 })
  change(edit stock, CurrentSettings { ..stock.settings(), long_surplus: none })
  expect stock.reorder(on_day(60)) is none and stock.target() == 300
  expect stock.reorder(on_day(119)) is none and stock.target() == 300
  expect stock.reorder(on_day(120)) is none and stock.target() < 300
}

test "waiting requests keep their promises, and the rest is ordered in the new packs" {
  settings = Settings { ..usual, pack_sizes: [6], min_target: 20, max_target: 20 }
  var stock = Stock(settings, on_day(0), on_hand: 20)
  stock.withdraw(15, on_day(1))
  _ = stock.record_request(12, on_day(1))
  expect must_order(edit stock, on_day(1)).units == 30
  _ = stock.record_request(25, on_day(2))
  change(edit stock, CurrentSettings { ..stock.settings(), pack_sizes: [10, 4] })
  expect (stock.on_hand(), stock.owed()) == (5, 37) and stock.is_out_of_stock()
  expect stock.demand_per(day).to_fixed(2) == "12.84"
  expect stock.requests().map(listed => listed.promise) == [:expected(on_day(11)), :not_yet_ordered]
  order = must_order(edit stock, on_day(2))
  expect order.id == OrderId(2)
  expect order.packs == [Packs { size: 10, count: 2 }, Packs { size: 4, count: 1 }]
}

test "changing settings to what they are leaves the save as it was" {
  var stock = moved_to_packs_of_25()
  before = save(stock)
  same = CurrentSettings { ..defaults, pack_sizes: [25] }
  expect stock.settings() == same
  stock.change_settings(same)
  expect save(stock) == before
}

test "a time that reads back rounded isn't changed by giving it again" {
  // This is about 140 years, where a float's seconds are nearly a microsecond apart.
  time = (4_400_000_000_000_000 + each(0..50)) * 1us
  var stock = Stock(Settings { ..usual, review_interval: time, long_surplus: time }, on_day(0))
  before = save(stock)
  stock.change_settings(stock.settings())
  expect save(stock) == before
  stock.change_settings(CurrentSettings { ..defaults, review_interval: time, long_surplus: time })
  expect save(stock) == before
}

fn expect_refused(edit stock: Stock, wanted: CurrentSettings, why: SettingsRefusal) {
  before = save(stock)
  stock.change_settings(wanted) catch refusal {
    expect refusal == why and save(stock) == before
    return
  }

  panic("the test expects a refusal")
}

test "values that a new stock wouldn't accept are refused whole" {
  var stock = moved_to_packs_of_25()
  sevens = CurrentSettings { ..stock.settings(), pack_sizes: [7] }
  expect PackSizes.of([]) is none
  expect_refused(
    edit stock,
    CurrentSettings { ..sevens, review_interval: -1us },
    :negative_review_interval,
  )
  expect_refused(
    edit stock,
    CurrentSettings { ..sevens, min_target: 200, max_target: 100 },
    :limits_crossed,
  )
  expect stock.settings().pack_sizes == [25]
}

test "limits that leave out the target are refused whole" {
  (min_target, max_target) = each((1, 120), (122, 500))
  var stock = full_stock()
  wanted = CurrentSettings {
    pack_sizes: [7],
    review_interval: day,
    long_surplus: day,
    min_target,
    max_target,
  }

  expect_refused(edit stock, wanted, :target_outside_limits(121))
}

test "limits can close in on the target, and then hold it" {
  var stock = full_stock()
  change(edit stock, CurrentSettings { ..stock.settings(), min_target: 121, max_target: 121 })
  expect stock.reorder(on_day(500)) is none and stock.target() == 121
  stock.report_unmet(1000, on_day(501))
  expect stock.reorder(on_day(501)) is none and stock.target() == 121
}

test "a refused change says why" {
  expect "{SettingsRefusal.negative_review_interval}" == "the review interval can't be negative"
  expect "{SettingsRefusal.limits_crossed}" == "the lower limit can't be above the upper limit"
  expect "{SettingsRefusal.target_outside_limits(121)}"
    == "the limits have to allow the present target of 121"
}

test "a pending raise still has to arrive before wider limits earn another" {
  var stock = Stock(Settings { ..usual, max_target: 50 }, on_day(0))
  first = must_order(edit stock, on_day(0))
  change(edit stock, CurrentSettings { ..stock.settings(), max_target: 500 })
  expect stock.reorder(on_day(1)) is none and stock.target() == 50
  stock.receive(first.id, 50, on_day(10))
  expect must_order(edit stock, on_day(10)).units == 71
}

test "a pending raise keeps the horizon that it was made with" {
  (unmet_on, target) = each((22, 131), (21, 147))
  var stock = Stock(usual, on_day(0), on_hand: 121)
  withdraw_evenly(edit stock, 120, from_day: 0, to_day: 12)
  order = must_order(edit stock, on_day(12))
  expect order.units == 130 and stock.target() == 131
  change(edit stock, CurrentSettings { ..stock.settings(), review_interval: day })
  stock.report_unmet(1, on_day(12))
  refuse_singly(edit stock, 10, on_day(unmet_on))
  stock.receive(order.id, 130, on_day(22))
  _ = stock.reorder(on_day(22))
  expect stock.target() == target
}

test "a pending cut still has to take effect before a shorter surplus earns another" {
  var stock = full_stock()
  expect stock.reorder(on_day(120)) is none and stock.target() == 63
  change(edit stock, CurrentSettings { ..stock.settings(), long_surplus: day })
  expect stock.reorder(on_day(500)) is none and stock.target() == 63
}

test "a shortage that was judged at the old upper limit earns no raise under the new one" {
  was_judged = each(false, true)
  var stock = full_stock(Settings { ..usual, max_target: 121 })
  stock.report_unmet(1, on_day(1))
  if was_judged { expect stock.reorder(on_day(1)) is none }
  change(edit stock, CurrentSettings { ..stock.settings(), max_target: 500 })
  expect (stock.reorder(on_day(1)) is none) == was_judged
}

test "a long surplus that the old lower limit left nothing to cut from is counted again" {
  var stock = idle_for_60_days()
  expect stock.reorder(on_day(120)) is none
  change(edit stock, CurrentSettings { ..stock.settings(), min_target: 1 })
  expect stock.reorder(on_day(239)) is none and stock.target() == 300
  expect stock.reorder(on_day(240)) is none and stock.target() < 300
}

test "a shorter review interval only lowers the target after a long surplus" {
  var stock = full_stock(Settings { ..usual, review_interval: day * 10 })
  change(edit stock, CurrentSettings { ..stock.settings(), review_interval: 0s })
  expect stock.reorder(on_day(119)) is none and stock.target() == 230
  expect stock.reorder(on_day(120)) is none and stock.target() < 230
}

test "an order in the old packs can be canceled, and is ordered again in the new ones" {
  var stock = Stock(Settings { ..usual, pack_sizes: [6] }, on_day(0), on_hand: 111)
  first = must_order(edit stock, on_day(0))
  change(edit stock, CurrentSettings { ..stock.settings(), pack_sizes: [25] })
  stock.cancel(first.id)
  expect must_order(edit stock, on_day(0)).packs == [Packs { size: 25, count: 1 }]
}
