// Runs expiries, orders and deliveries in any order, beside a plain list of the excused units.
import reorder { OrderId, RequestId, Settings, Stock }
import ./helpers { day, on_day, reload, usual }
import ./model { Pick }

// So far above the counts below that the forecast never calls for more, and the shelf is never low.
const target = 1_000_000

type EventUnits = Int where 0 <= it <= 20

type Event =
  | withdraw(EventUnits)
  | record(EventUnits)
  | serve(Pick, EventUnits)
  | give_up(Pick)
  | expire(EventUnits)
  | refuse_excused(EventUnits)
  | receive(Pick, EventUnits)
  | receive_unordered(EventUnits)
  | cancel(Pick)
  | save_and_load

type Tracked {
  stock: Stock = Stock(Settings { ..usual, min_target: target }, on_day(0), on_hand: target),
  now: Moment = on_day(0),
  orders_placed: Int = 0,
  last_request: Int = 0,

  // For each excused unit, oldest first, the number of the first order that can replace it.
  excused: List<Int> = [],
}

fn Tracked.make(edit self, event: Event) {
  @now += day
  match event {
    :withdraw(count) => @stock.withdraw(count, @now)
    :record(count) => if count > 0 { @last_request = Int(@stock.record_request(count, @now)) }
    :serve(pick, most) => if @stock.request(RequestId(@last_request - pick)) is some(request) {
      @stock.serve(request.id, min(most, request.remaining), @now)
    }
    :give_up(pick) => if @stock.request(RequestId(@last_request - pick)) is some(request) {
      @stock.give_up(request.id, @now)
      @keep_what_target_lacks()
    }
    :expire(count) => {
      @stock.expire(count, @now)
      @excused.grow_by(count, @orders_placed + 1)
      @keep_what_target_lacks()
    }
    :refuse_excused(most) => {
      count = min(most, @excused.size)
      @stock.report_unmet(count, @now)
      @excused.remove_range(0, count)
    }
    :receive(pick, count) => if @stock.order(OrderId(@orders_placed - pick)) is some(order) {
      @stock.receive(order.id, count, @now)
      @replace(count, order_number: Int(order.id))
    }
    :receive_unordered(count) => {
      @stock.receive_unordered(count, @now)
      @replace(count, order_number: Int.max_value())
    }
    :cancel(pick) => if @stock.order(OrderId(@orders_placed - pick)) is some(order) {
      @stock.cancel(order.id)
    }
    :save_and_load => reload(edit @stock)
  }
}

fn Tracked.replace(edit self, count: Int, order_number: Int) {
  for _ in 0..count {
    if @excused.find_where(first => first <= order_number) is some(at) { _ = @excused.remove(at) }
  }

  @keep_what_target_lacks()
}

fn Tracked.keep_what_target_lacks(edit self) {
  balance = @stock.on_hand() - @stock.owed()
  while @excused.size > max(target - balance, 0) { _ = @excused.remove(0) }
}

fn Tracked.is_raised_by(self, unmet: Int) -> Bool {
  var tried = copy @stock
  tried.report_unmet(unmet, @now)
  _ = tried.reorder(@now)
  tried.target() > target
}

test "a shortage raises the target just when it's beyond the expired units that aren't replaced" (
  steps: List<(Event, Bool)>,
) {
  var tracked = Tracked {}
  for (event, then_reorder) in steps {
    tracked.make(event)
    if then_reorder and tracked.stock.reorder(tracked.now) is not none {
      tracked.orders_placed += 1
    }

    expect not tracked.is_raised_by(tracked.excused.size)
    expect tracked.is_raised_by(tracked.excused.size + 1)
  }
}
