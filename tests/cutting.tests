import reorder { Settings, Stock }
import ./helpers { day, full_stock, must_order, on_day, refuse_singly, usual, withdraw_singly }

fn target_on(edit stock: Stock, n: Int) -> Int {
  _ = stock.reorder(on_day(n))
  stock.target()
}

test "the target is cut after a surplus of twelve delivery times" {
  var stock = full_stock()
  expect target_on(edit stock, 119) == 121
  expect target_on(edit stock, 120) == 63
  expect stock.pending_adjustment() == :cut
}

test "a long surplus is as long as the settings say, and at least one delivery time" {
  (setting, days) = each((365, 365), (1, 10))
  var stock = full_stock(Settings { ..usual, long_surplus: day * setting })
  expect target_on(edit stock, days - 1) == 121
  expect target_on(edit stock, days) < 121
}

test "the next cut waits for the excess to be used, and then for another long surplus" {
  var stock = full_stock()
  expect target_on(edit stock, 120) == 63
  withdraw_singly(edit stock, 57, on_day(120))
  expect target_on(edit stock, 5000) == 63 and stock.pending_adjustment() == :cut
  stock.withdraw(1, on_day(5000))
  expect target_on(edit stock, 5000) == 63 and stock.pending_adjustment() is none
  expect target_on(edit stock, 5119) == 63
  expect target_on(edit stock, 5120) < 63
}

test "a dip into the second half of the cushion starts the surplus again" {
  var stock = full_stock()
  withdraw_singly(edit stock, 111, on_day(100))
  stock.receive_unordered(111, on_day(100))
  expect target_on(edit stock, 219) == 121
  expect target_on(edit stock, 220) < 121
}

test "a cut takes only half of what was never touched" {
  var stock = full_stock()
  withdraw_singly(edit stock, 101, on_day(1))
  stock.receive_unordered(101, on_day(1))
  expect target_on(edit stock, 120) == 111
}

test "a cut keeps the least target, and enough for the last requests" {
  var floored = full_stock(Settings { ..usual, min_target: 120 })
  expect target_on(edit floored, 1000) == 120

  var lumpy = full_stock()
  lumpy.withdraw(40, on_day(0))
  lumpy.receive_unordered(40, on_day(0))
  for n in 1..=20 {
    _ = lumpy.reorder(on_day(n * 200))
    lumpy.expire(lumpy.on_hand() - lumpy.target(), on_day(n * 200))
    _ = lumpy.reorder(on_day(n * 200))
  }

  expect lumpy.target() == 40
}

test "a shortage after a cut is answered at once" {
  var stock = full_stock()
  expect target_on(edit stock, 120) == 63
  stock.report_unmet(150, on_day(121))
  expect target_on(edit stock, 121) >= 150
}

test "no length of time out of stock is a surplus" {
  var stock = full_stock(Settings { ..usual, max_target: 121 })
  match each(0, 1, 2) {
    0 => withdraw_singly(edit stock, 121, on_day(1))
    1 => stock.expire(121, on_day(1))
    else => refuse_singly(edit stock, 1, on_day(1))
  }

  for n in 1..100 { expect target_on(edit stock, n * 100) == 121 }
}

test "a stock that has just run out isn't cut for the surplus before" {
  var stock = full_stock()
  stock.expire(121, on_day(500))
  expect must_order(edit stock, on_day(500)).units == 121
}

test "a stock that has just turned a request away isn't cut, even if expiry is to blame" {
  var stock = full_stock()
  stock.expire(120, on_day(500))
  stock.report_unmet(2, on_day(500))
  expect target_on(edit stock, 500) == 121
}

test "the surplus is judged as if expired units were still on hand" {
  // What's expired and not yet asked for has to be more than half of the cushion, which is 10.
  (unmet, is_cut) = each((0, true), (109, true), (110, false))
  var stock = full_stock()
  stock.expire(120, on_day(100))
  stock.withdraw(1, on_day(100))
  refuse_singly(edit stock, unmet, on_day(100))
  stock.receive_unordered(121, on_day(100))
  expect (target_on(edit stock, 120) < 121) == is_cut
}

test "the review interval lengthens a long surplus" {
  var stock = full_stock(Settings { ..usual, review_interval: day * 30 })
  expect target_on(edit stock, 479) == 441
  expect target_on(edit stock, 480) < 441
}

test "a cut also waits for what's on order to be used" {
  var stock = full_stock()
  stock.expire(71, on_day(0))
  _ = must_order(edit stock, on_day(0))
  expect (target_on(edit stock, 120), stock.on_hand(), stock.on_order()) == (63, 50, 71)
  expect stock.reorder(on_day(121)) is none and stock.pending_adjustment() == :cut
}

test "a surplus with nothing to cut leaves no cut pending" {
  var stock = full_stock(Settings { ..usual, min_target: 121 })
  expect target_on(edit stock, 500) == 121 and stock.pending_adjustment() is none
}

test "a request that only expiry kept from being met doesn't end a surplus" {
  var stock = full_stock()
  stock.expire(25, on_day(100))
  withdraw_singly(edit stock, 76, on_day(100))
  stock.report_unmet(25, on_day(100))
  stock.receive_unordered(101, on_day(100))
  expect target_on(edit stock, 120) < 121
}
