// The books of a stock that has requests waiting.
import reorder { OrderId, Promise, Request, RequestId, Settings, Stock }
import ./helpers { most_units, must_order, on_day, reload_or_not, save, usual }

const fixed_at_20 = Settings { ..usual, pack_sizes: [6], min_target: 20, max_target: 20 }

fn promises(stock: Stock) -> List<Promise> { stock.requests().map(listed => listed.promise) }

// On day 2, 5 are on hand. Requests for 12 and 25 are waiting, and orders for 30 and 24 are
// expected on days 11 and 12.
fn two_waiting() -> Stock {
  var stock = Stock(fixed_at_20, on_day(0), on_hand: 20)
  stock.withdraw(15, on_day(1))
  expect stock.record_request(12, on_day(1)) == RequestId(1)
  reload_or_not(edit stock)
  expect (stock.on_hand(), stock.owed(), stock.free()) == (5, 12, 0) and stock.is_out_of_stock()
  expect stock.withdraw(1, on_day(1)) fails :not_enough_free(0)
  expect must_order(edit stock, on_day(1)).units == 30
  expect stock.reorder(on_day(1)) is none
  expect stock.record_request(25, on_day(2)) == RequestId(2)
  reload_or_not(edit stock)
  expect promises(stock) == [:expected(on_day(11)), :not_yet_ordered]
  expect must_order(edit stock, on_day(2)).units == 24
  reload_or_not(edit stock)
  expect promises(stock) == [:expected(on_day(11)), :expected(on_day(12))]
  stock
}

test "what's owed is kept from withdrawals, and is ordered beyond the target's limit" {
  stock = two_waiting()
  second = Request { id: RequestId(2), made_at: on_day(2), units: 25, remaining: 25 }
  expect stock.request(RequestId(2)) == second and stock.request(RequestId(3)) is none
}

// On day 11, 10 are on hand, and only request 1 and order 2 are left.
fn second_served_first() -> Stock {
  var stock = two_waiting()
  stock.receive(OrderId(1), 30, on_day(11))
  expect (stock.on_hand(), stock.owed()) == (35, 37) and stock.is_out_of_stock()
  expect promises(stock) == [:ready, :expected(on_day(12))]
  expect stock.serve(RequestId(1), 13, on_day(11)) fails :more_than_owed(12)
  stock.serve(RequestId(2), 25, on_day(11))
  reload_or_not(edit stock)
  expect (stock.on_hand(), stock.used()) == (10, 40) and promises(stock) == [:expected(on_day(12))]
  stock
}

test "only a request that's waiting can be served or given up, and only from what's on hand" {
  var stock = second_served_first()
  before = save(stock)
  expect stock.serve(RequestId(1), 11, on_day(99)) fails :not_enough(10)
  expect stock.serve(RequestId(1), 13, on_day(99)) fails :more_than_owed(12)
  expect stock.serve(RequestId(2), each(0, 1), on_day(99)) fails :no_such_request(_)
  expect stock.give_up(RequestId(each(0, 2, 3)), on_day(99)) fails :no_such_request(_)
  expect save(stock) == before and stock.reorder(on_day(11)) is none
}

test "giving up frees the units, leaves the orders, and doesn't free the number" {
  var stock = second_served_first()
  stock.give_up(RequestId(1), on_day(12))
  reload_or_not(edit stock)
  expect (stock.owed(), stock.free()) == (0, 10) and not stock.is_out_of_stock()
  expect stock.orders().map(order => order.id) == [OrderId(2)]
  expect stock.record_request(1, on_day(12)) == RequestId(3)
}

test "a request that's partly served keeps its date and its units, and waits for the rest" {
  var stock = two_waiting()
  stock.serve(RequestId(1), 5, on_day(3))
  reload_or_not(edit stock)
  first = Request { id: RequestId(1), made_at: on_day(1), units: 12, remaining: 7 }
  expect stock.request(RequestId(1)) == first and (stock.on_hand(), stock.owed()) == (0, 32)
}

test "what's owed is ordered again if it expires, or its order is canceled" {
  var stock = two_waiting()
  stock.expire(5, on_day(3))
  reload_or_not(edit stock)
  expect stock.owed() == 37 and must_order(edit stock, on_day(3)).units == 6
  stock.cancel(OrderId(1))
  reload_or_not(edit stock)
  expect promises(stock) == [:expected(on_day(12)), :not_yet_ordered]
  expect must_order(edit stock, on_day(3)).units == 30
  expect promises(stock) == [:expected(on_day(12)), :expected(on_day(13))]
}

test "an overdue order is still promised for its date" {
  var stock = two_waiting()
  _ = stock.reorder(on_day(50))
  expect promises(stock) == [:expected(on_day(11)), :expected(on_day(12))]
}

test "a request that the shelf covers is held, and isn't a shortage" {
  var stock = Stock(usual, on_day(0), on_hand: 121)
  _ = stock.record_request(3, on_day(1))
  reload_or_not(edit stock)
  expect must_order(edit stock, on_day(1)).units == 3
  expect (stock.on_hand(), stock.free(), stock.target()) == (121, 118, 121)
  expect not stock.is_out_of_stock() and promises(stock) == [:ready]
  expect stock.withdraw(119, on_day(1)) fails :not_enough_free(118)
}

test "the most that can be owed is ordered with the target, and no more is recorded" {
  var stock = Stock(usual, on_day(0))
  if each(false, true) { stock.receive_unordered(121, on_day(0)) }
  _ = stock.record_request(most_units, on_day(1))
  expect must_order(edit stock, on_day(1)).units == stock.target() + most_units - stock.on_hand()
  reload_or_not(edit stock)
  before = save(stock)
  expect stock.record_request(1, on_day(99)) fails :too_many_owed
  expect save(stock) == before
}
