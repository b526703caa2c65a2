import json
import reorder { CurrentSettings, OrderId, RequestId, Settings, Stock, Units }
import ./helpers { day, load, most_units, must_order, on_day, reload, save, usual }
import ./model { Account, Step }

test "a stock that's saved and loaded after every call acts like one that never was" (
  settings: Settings,
  on_hand: Units,
  steps: List<Step>,
) {
  var kept = Stock(settings, on_day(0), on_hand), kept_account = Account(settings, on_hand)
  var loaded = copy kept, loaded_account = copy kept_account
  for step in steps {
    kept_account.take_step(edit kept, step)
    loaded_account.take_step(edit loaded, step)
    reload(edit loaded)
    expect save(loaded) == save(kept) and loaded.orders() == kept.orders()
    expect loaded.demand_per(1s) == kept.demand_per(1s)
  }
}

test "a saved stock whose books don't add up is refused" {
  var stock = Stock(usual, on_day(0), on_hand: 21)
  _ = must_order(edit stock, on_day(0))
  saved = save(stock)
  (right, wrong) = each(
    (`"on_hand":21`, `"on_hand":20`),
    (`"on_order":100`, `"on_order":0`),
    (`"last_id":1`, `"last_id":0`),
    (`"least":1,`, `"least":122,`),
    (`"awaited":100`, `"awaited":101`),
    (`"pack_sizes":[1]`, `"pack_sizes":[]`),
  )
  expect saved.contains(right)
  expect load(saved.replace(right, wrong)) fails json.Error { .. }
}

test "a saved stock whose waiting requests don't add up is refused" {
  var stock = Stock(usual, on_day(0))
  _ = stock.record_request(7, on_day(0))
  saved = save(stock)
  (right, wrong) = each(
    (`"owed":7`, `"owed":8`),
    (`"units":7`, `"units":6`),
    (`"id":1`, `"id":2`),
    (`"last_id":1`, `"last_id":0`),
  )
  expect saved.contains(right)
  expect load(saved.replace(right, wrong)) fails json.Error { .. }
}

// A raise is pending in this one, and its order is partly delivered. Never write it afresh.
const first_release: [u8] = embed "first_release.json"

test "a stock that the first release saved still loads, and carries on" {
  var stock = load(first_release)
  expect (stock.on_hand(), stock.on_order(), stock.target()) == (100, 370, 465)
  expect stock.demand_per(day).to_fixed(2) == "11.99" and stock.delivery_time() / 1h == 248
  expect stock.reorder(on_day(25)) is none and stock.pending_adjustment() == :raise
  stock.receive(OrderId(1), 370, on_day(26))
  expect stock.pending_adjustment() is none
  stock.withdraw(10, on_day(27))
  order = must_order(edit stock, on_day(27))
  expect order.id == OrderId(2) and order.units == 10
}

// An earlier release saved this on day 3, just after a request went unmet. Its target is 1,000,
// 20 expired units are excused, and order 1 is outstanding for 55. Never write it afresh.
const excused_and_out: [u8] = embed "excused_and_out.json"

test "an order in an old save replaces the expired units in that save, and no later ones" {
  (unmet, is_raised) = each((7, false), (8, true))
  var stock = load(excused_and_out)
  stock.withdraw(50, on_day(4))
  stock.expire(7, on_day(5))
  stock.receive(OrderId(1), 55, on_day(12))
  stock.report_unmet(unmet, on_day(12))
  _ = stock.reorder(on_day(12))
  expect (stock.target() > 1000) == is_raised
}

test "any withdrawal or delivery ends the outage in an old save, until another request goes unmet" {
  is_asked_again = each(false, true)
  var stock = load(excused_and_out)
  expect stock.is_out_of_stock()
  if is_asked_again { stock.report_unmet(1, on_day(4)) }
  match each(0, 1, 2) {
    0 => stock.withdraw(1, on_day(2))
    1 => stock.receive(OrderId(1), 1, on_day(2))
    else => stock.receive_unordered(1, on_day(2))
  }

  expect stock.is_out_of_stock() == is_asked_again
}

test "an old save owes nothing, and numbers its requests from 1" {
  var stock = load(each(first_release, excused_and_out))
  expect stock.owed() == 0 and stock.free() == stock.on_hand() and stock.requests().is_empty()
  expect stock.record_request(1, on_day(30)) == RequestId(1)
}

test "an old save's settings can be read and changed, and the next save keeps them" {
  var stock = load(first_release)
  expect stock.settings() == CurrentSettings {
    pack_sizes: [10, 50],
    review_interval: 0s,
    long_surplus: none,
    min_target: 1,
    max_target: most_units,
  }

  wanted = CurrentSettings {
    pack_sizes: [25],
    review_interval: day,
    long_surplus: day * 50,
    min_target: 400,
    max_target: 500,
  }

  stock.change_settings(wanted)
  expect load(save(stock)).settings() == wanted
}

// A release whose default long surplus was 12 horizons saved this, after 11 hours of surplus. Its
// delivery time is an hour, and its target is 46. Never write it afresh.
const quiet_shop: [u8] = embed "quiet_shop.json"

test "an old save with the default long surplus takes the new default" {
  var stock = load(quiet_shop)
  expect stock.reorder(on_day(7) - 1s) is none and stock.target() == 46
  expect stock.reorder(on_day(7)) is none and stock.target() < 46
}

// A release that had the outage and the clock as fields of Stock saved this. 3 are on hand, 20 went
// unmet on day 11, and the clock was set back to that day from day 1,000. Never write it afresh.
const set_back_and_out: [u8] = embed "set_back_and_out.json"

test "an old save keeps its outage, and the time that its clock was set back from" {
  var stock = load(set_back_and_out)
  stock.withdraw(1, on_day(10))
  expect stock.is_out_of_stock()
  stock.withdraw(1, on_day(12))
  learned = stock.demand_per(day)
  expect not stock.is_out_of_stock() and learned.to_fixed(2) == "12.38"
  _ = stock.reorder(on_day(1000))
  expect stock.demand_per(day) == learned and stock.target() == 472
}

test "that save is written again as it was, so its release could still load it" {
  expect save(load(set_back_and_out)) == json.parse(set_back_and_out).root().json()
}

test "a saved stock whose outage, clock or delivery time is impossible is refused" {
  saved = save(load(set_back_and_out))
  (right, wrong) = each(
    (`"was_last_request_unmet":true`, `"was_last_request_unmet":false`),
    (`"unmet_at":"1970`, `"unmet_at":"1971`),
    (`"set_back_from":"1972`, `"set_back_from":"1969`),
    (`"evidence":1}`, `"evidence":0}`),
  )
  expect saved.contains(right)
  expect load(saved.replace(right, wrong)) fails json.Error { .. }
}
