// A counter where single units are asked for at exact times, and `reorder` follows each request.
import reorder { CurrentSettings, Order, Settings, Stock }
import ./helpers { on_day }

pub data Counter {
  stock: Stock,
  delivery_takes: Duration,  // For the orders that are placed from now on.
  reorders_after_delivery: Bool = false,
  coming: Deque<(Order, Moment)> = Deque(),
  unmet: Int = 0,
  largest_order: Int = 0,
  highest_target: Int = 0,
  most_on_hand: Int = 0,
}

pub fn Counter.new(settings: Settings, on_hand: Int, delivery_takes: Duration) -> Counter {
  Counter { stock: Stock(settings, on_day(0), on_hand), delivery_takes }
}

pub fn Counter.ask(edit self, now: Moment) {
  @receive_until(now)
  if @stock.free() > 0 {
    @stock.withdraw(1, now)
  } else {
    @stock.report_unmet(1, now)
    @unmet += 1
  }

  @reorder(now)
  @receive_until(now)
}

pub fn Counter.ask_often(edit self, count: Int, from: Moment, apart: Duration) {
  for n in 0..count { @ask(from + apart * n) }
}

pub fn Counter.change_review_interval(edit self, review_interval: Duration, now: Moment) {
  @receive_until(now)
  @stock.change_settings(CurrentSettings { ..@stock.settings(), review_interval })
}

fn Counter.reorder(edit self, now: Moment) {
  if @stock.reorder(now) is some(order) {
    @coming.push_back((order, now + @delivery_takes))
    @largest_order = max(@largest_order, order.units)
  }

  @highest_target = max(@highest_target, @stock.target())
}

fn Counter.receive_until(edit self, now: Moment) {
  while @coming.first() is some((_, arrives)) and arrives <= now {
    (order, _) = @coming.pop_front() else panic("there is a first order")
    @stock.receive(order.id, order.units, arrives)
    @most_on_hand = max(@most_on_hand, @stock.on_hand())
    if @reorders_after_delivery { @reorder(arrives) }
  }
}
