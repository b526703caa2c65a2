// Runs any sequence of calls, at any times, beside a plain account that's kept from the spec's
// words.
import json { Json }
import reorder {
  CurrentSettings, Order, OrderId, PositiveUnits, Promise, Request, RequestId, Settings, Stock,
  Units,
}
import ./helpers { day, forever, most_units, on_day, save, usual }

pub type Call =
  | withdraw(Units)
  | withdraw_share(Sixteenths)
  | report_unmet(Units)
  | record(PositiveUnits)
  | serve(Pick, Units)
  | serve_most(Pick)
  | give_up(Pick)
  | expire(Units)
  | expire_share(Sixteenths)
  | receive(Pick, Units)
  | receive_rest(Pick)
  | receive_unordered(Units)
  | cancel(Pick)
  | change(CurrentSettings)
  | change_near_target(Nearby)
  | reorder

// Settings with everyday times, and limits that are this far from the target, or at their widest.
pub data Nearby {
  pack_size: Int where 1 <= it <= 50,
  review_days: Int where -1 <= it <= 30,
  surplus_days: u8?,
  room_below: Room?,
  room_above: Room?,
}

pub type Room = Int where -2 <= it <= 50

// A share of what's on hand, which makes a call that succeeds at any scale.
pub type Sixteenths = Int where 0 <= it <= 16

// Counts back from the latest order or request, which may be closed or may never have existed.
pub type Pick = Int where 0 <= it <= 3

pub type Step { call: Call, then_reorder: Bool, time: Time }
pub type Time = days_later(u8) | days_earlier(u8) | jump_to(Moment)

pub type Account {
  settings: Settings,
  now: Moment = on_day(0),
  received: Int,
  used: Int = 0,
  expired: Int = 0,
  lacking: List<Int> = [],       // What each order that was ever placed still lacks.
  requests: List<Request> = [],  // Those that are waiting, by number.
  recorded: Int = 0,
  was_turned_away: Bool = false,   // Whether an unmet request has the stock out.
  unmet_dates: List<Moment> = [],  // Of this outage's requests, unless the clock was set back.
  time_in_stock: Duration = 0s,    // Since the target last moved.
}

pub fn Account.new(settings: Settings, on_hand: Units) -> Account {
  Account { settings, received: on_hand }
}

fn Account.on_hand(self) -> Int { @received - @used - @expired }

fn Account.owed(self) -> Int { @requests.sum(request => request.remaining) }
fn Account.free(self) -> Int { max(@on_hand() - @owed(), 0) }

fn Account.is_out(self) -> Bool { @free() == 0 or @was_turned_away }

pub fn Account.take_step(edit self, edit stock: Stock, step: Step) {
  before = @now
  @now = match step.time {
    :days_later(n) => @now + day * n
    :days_earlier(n) => @now - day * n
    :jump_to(moment) => moment
  }

  if not @is_out() and @now > before { @time_in_stock += @now - before }
  @check_call(edit stock, step.call)
  if step.then_reorder { @check_call(edit stock, :reorder) }
}

fn Account.check_call(edit self, edit stock: Stock, call: Call) {
  was_out = @is_out()
  (target, demand, pending) = (stock.target(), stock.demand_per(day), stock.pending_adjustment())
  @make(edit stock, call)
  if call is :reorder and @is_before_unmet() and clock_of(stock) == @now { @unmet_dates.clear() }

  expect stock.on_hand() == @on_hand() and stock.on_order() == @lacking.sum()
  expect (Int(stock.received()), Int(stock.used())) == (@received, @used)
  expect stock.expired() == @expired
  expect stock.orders().map(order => order.remaining) == @lacking.filter(count => count > 0)
  expect stock.owed() == @owed() and stock.free() == @free()
  for n in 0..=@recorded + 1 {
    expect stock.request(RequestId(n)) == @requests.first_where(request => Int(request.id) == n)
  }

  expect stock.requests().map(listed => listed.request) == @requests
  expect @settings.min_target <= stock.target() <= @settings.max_target
  expect stock.demand_per(day).is_finite() and stock.delivery_time() >= 0s
  expect stock.is_out_of_stock() == @is_out()
  if was_out {
    expect stock.demand_per(day) >= demand and stock.target() >= target
  }

  if call is not :reorder or pending == :raise { expect stock.target() == target }

  // The stock adds up its time in floats, which can round by that millisecond.
  if stock.target() < target {
    expect pending is none and @time_in_stock >= @long_surplus(stock) - 1ms
  }

  if stock.target() != target { @time_in_stock = 0s }
}

// A request can be served on the first date by which there's enough for it and all before it.
fn Account.promises(self, orders: [Order]) -> List<Promise> {
  coming_by = orders.map(order => {
    due = orders.sum(other => if other.expected_at <= order.expected_at {
      other.remaining
    } else {
      0
    })

    (order.expected_at, due)
  })

  List.filled_by(@requests.size, at => {
    short = @requests[..=at].sum(request => request.remaining) - @on_hand()
    if short <= 0 { return :ready }
    dates = coming_by.filter(((_, due)) => due >= short).map(((date, _)) => date)
    if dates.min() is some(date) { :expected(date) } else { :not_yet_ordered }
  })
}

fn Account.is_before_unmet(self) -> Bool { @unmet_dates.any(date => @now < date) }

// Some units were taken from those that were free, and then some went unmet.
fn Account.note_request(edit self, taken: Int, unmet: Int) {
  if taken > 0 and not @is_before_unmet() { @end_outage() }
  if unmet > 0 {
    @was_turned_away = true
    @unmet_dates.push(@now)
  }
}

fn Account.note_delivery(edit self, count: Int) {
  @received += count
  if count > 0 and not @is_before_unmet() { @end_outage() }
}

fn Account.end_outage(edit self) {
  @was_turned_away = false
  @unmet_dates.clear()
}

// Only a save shows whether `reorder` has set the clock back. dates.tests checks when it does.
data Saved { clock: Moment }

Saved is Json

fn clock_of(stock: Stock) -> Moment { json.decode<Saved>(save(stock)).clock }

fn Account.long_surplus(self, stock: Stock) -> Duration {
  horizon = stock.delivery_time() + @settings.review_interval
  max(@settings.long_surplus else { max(horizon * 12, day * 7) }, horizon)
}

// Each call has a method, which makes it of the stock and of the account, or expects its refusal.
fn Account.make(edit self, edit stock: Stock, call: Call) {
  match call {
    :withdraw(count) => @withdraw(edit stock, count)
    :withdraw_share(share) => @withdraw(edit stock, @share_on_hand(share))
    :report_unmet(count) => @report_unmet(edit stock, count)
    :record(count) => @record(edit stock, count)
    :serve(pick, count) => @serve(edit stock, @request_id(pick), count)
    :serve_most(pick) => @serve(edit stock, @request_id(pick), @most_to_serve(pick))
    :give_up(pick) => @give_up(edit stock, @request_id(pick))
    :expire(count) => @expire(edit stock, count)
    :expire_share(share) => @expire(edit stock, @share_on_hand(share))
    :receive(pick, count) => @receive(edit stock, pick, count)
    :receive_rest(pick) => @receive(edit stock, pick, min(@lacks(pick), most_units))
    :receive_unordered(count) => @receive_unordered(edit stock, count)
    :cancel(pick) => @cancel(edit stock, pick)
    :change(wanted) => @change(edit stock, wanted)
    :change_near_target(nearby) => @change(edit stock, nearby.settings(stock.target()))
    :reorder => @reorder(edit stock)
  }
}

fn Account.withdraw(edit self, edit stock: Stock, count: Units) {
  if count > @free() and @owed() > 0 {
    expect stock.withdraw(count, @now) fails :not_enough_free(_)
  } else if count > @free() {
    expect stock.withdraw(count, @now) fails :not_enough(_)
  } else {
    stock.withdraw(count, @now)
    @used += count
    @note_request(taken: count, unmet: 0)
  }
}

fn Account.report_unmet(edit self, edit stock: Stock, count: Units) {
  stock.report_unmet(count, @now)
  @note_request(taken: 0, unmet: count)
}

fn Account.record(edit self, edit stock: Stock, count: PositiveUnits) {
  if @owed() + count > most_units {
    expect stock.record_request(count, @now) fails :too_many_owed
  } else {
    id = stock.record_request(count, @now)
    @recorded += 1
    expect id == RequestId(@recorded)
    @note_request(taken: min(count, @free()), unmet: max(count - @free(), 0))
    @requests.push(Request { id, made_at: @now, units: count, remaining: count })
  }
}

fn Account.serve(edit self, edit stock: Stock, id: RequestId, count: Units) {
  at = @find_request(id) else {
    expect stock.serve(id, count, @now) fails :no_such_request(_)
    return
  }

  lacks = @requests[at].remaining
  if count > lacks {
    expect stock.serve(id, count, @now) fails :more_than_owed(_)
  } else if count > @on_hand() {
    expect stock.serve(id, count, @now) fails :not_enough(_)
  } else {
    stock.serve(id, count, @now)
    @used += count
    if count == lacks { _ = @requests.remove(at) } else { @requests[at].remaining = lacks - count }
  }
}

fn Account.give_up(edit self, edit stock: Stock, id: RequestId) {
  if @find_request(id) is some(at) {
    stock.give_up(id, @now)
    _ = @requests.remove(at)
  } else {
    expect stock.give_up(id, @now) fails :no_such_request(_)
  }
}

fn Account.expire(edit self, edit stock: Stock, count: Units) {
  if count > @on_hand() {
    expect stock.expire(count, @now) fails :not_enough(_)
  } else {
    stock.expire(count, @now)
    @expired += count
  }
}

fn Account.receive(edit self, edit stock: Stock, pick: Pick, count: Units) {
  if @lacks(pick) == 0 {
    expect stock.receive(@id(pick), count, @now) fails :no_such_order(_)
  } else if @received + count > most_units {
    expect stock.receive(@id(pick), count, @now) fails :too_many_received
  } else {
    stock.receive(@id(pick), count, @now)
    @note_delivery(count)
    @lacking[@index(pick)] = max(@lacks(pick) - count, 0)
  }
}

fn Account.receive_unordered(edit self, edit stock: Stock, count: Units) {
  if @received + count > most_units {
    expect stock.receive_unordered(count, @now) fails :too_many_received
  } else {
    stock.receive_unordered(count, @now)
    @note_delivery(count)
  }
}

fn Account.cancel(edit self, edit stock: Stock, pick: Pick) {
  if @lacks(pick) == 0 {
    expect stock.cancel(@id(pick)) fails :no_such_order(_)
  } else {
    stock.cancel(@id(pick))
    @lacking[@index(pick)] = 0
  }
}

fn Account.change(edit self, edit stock: Stock, wanted: CurrentSettings) {
  saved = save(stock)
  stock.change_settings(stock.settings())
  expect save(stock) == saved

  if wanted.review_interval < 0s or not (wanted.min_target <= stock.target() <= wanted.max_target) {
    expect stock.change_settings(wanted) fails _
    expect save(stock) == saved
    return
  }

  before = copy stock
  stock.change_settings(wanted)
  expect stock.orders() == before.orders() and stock.requests() == before.requests()
  expect stock.demand_per(day) == before.demand_per(day)
  expect stock.delivery_time() == before.delivery_time()
  expect stock.pending_adjustment() == before.pending_adjustment()
  @settings = Settings {
    ..@settings,
    pack_sizes: wanted.pack_sizes,
    review_interval: wanted.review_interval,
    long_surplus: wanted.long_surplus,
    min_target: wanted.min_target,
    max_target: wanted.max_target,
  }
}

fn Account.reorder(edit self, edit stock: Stock) {
  placed = stock.reorder(@now)
  gap = stock.target() + @owed() - @on_hand() - @lacking.sum()
  expect (placed is not none) == (gap > 0)
  if placed is some(order) {
    expect order.packs.all(packs => @settings.pack_sizes.has(packs.size))
    expect order.units == order.packs.sum(packs => packs.size * packs.count)
    expect order.units >= gap and @settings.pack_sizes.all(size => order.units - size < gap)
    @lacking.push(order.units)
    expect order.id == @id(0)
  }

  expect stock.requests().all(listed => listed.promise != :not_yet_ordered)
  expect stock.reorder(@now) is none
}

fn Nearby.settings(self, target: Int) -> CurrentSettings {
  CurrentSettings {
    pack_sizes: [@pack_size],
    review_interval: day * @review_days,
    long_surplus: @surplus_days.map(days => day * days),
    min_target: (target - (@room_below else most_units)).clamp(1, most_units),
    max_target: (target + (@room_above else most_units)).clamp(1, most_units),
  }
}

fn Account.find_request(self, id: RequestId) -> Int? {
  @requests.find_where(request => request.id == id)
}

fn Account.most_to_serve(self, pick: Pick) -> Units {
  at = @find_request(@request_id(pick)) else return 0
  min(@requests[at].remaining, @on_hand())
}

fn Account.share_on_hand(self, share: Sixteenths) -> Units {
  Units(@on_hand().mul_div(share, 16, :half_even) else panic("a share is no more than the whole"))
}

fn Account.index(self, pick: Pick) -> Int { @lacking.size - 1 - pick }
fn Account.id(self, pick: Pick) -> OrderId { OrderId(@index(pick) + 1) }
fn Account.request_id(self, pick: Pick) -> RequestId { RequestId(@recorded - pick) }
fn Account.lacks(self, pick: Pick) -> Int { @lacking.get(@index(pick)) else 0 }

fn check_steps(settings: Settings, on_hand: Units, steps: [Step]) {
  var stock = Stock(settings, on_day(0), on_hand), account = Account(settings, on_hand)
  for step in steps { account.take_step(edit stock, step) }
  expect stock.requests().map(listed => listed.promise) == account.promises(stock.orders())
}

test "any calls keep the rules, with any settings" (
  settings: Settings,
  on_hand: Units,
  steps: List<Step>,
) {
  check_steps(settings, on_hand, steps)
}

test "any calls keep the rules, with everyday settings" (on_hand: u8, steps: List<Step>) {
  check_steps(Settings { delivery_time: day * 5, pack_sizes: [4, 10] }, on_hand, steps)
}

// Counts that are near the target let a run go through cuts and raises in turn.
pub type SmallCall =
  | withdraw(u8)
  | report_unmet(u8)
  | record(u8)
  | serve(Pick, u8)
  | serve_most(Pick)
  | give_up(Pick)
  | expire(u8)
  | fill(Pick)
  | cancel(Pick)
  | change(Nearby)
  | wait

test "any calls keep the rules, with everyday counts" (calls: List<(SmallCall, u8)>) {
  check_steps(usual, 121, everyday_steps(calls))
}

pub fn everyday_steps(calls: [(SmallCall, u8)]) -> List<Step> {
  calls.map(((call, days)) => Step {
    call: match call {
      :withdraw(count) => :withdraw(count)
      :report_unmet(count) => :report_unmet(count)
      :record(count) => :record(Int(count) + 1)
      :serve(pick, count) => :serve(pick, count)
      :serve_most(pick) => :serve_most(pick)
      :give_up(pick) => :give_up(pick)
      :expire(count) => :expire(count)
      :fill(pick) => :receive_rest(pick)
      :cancel(pick) => :cancel(pick)
      :change(nearby) => :change_near_target(nearby)
      :wait => :withdraw(0)
    },
    then_reorder: true,
    time: :days_later(days),
  })
}

test "the longest times and the largest counts are handled" {
  settings = Settings {
    delivery_time: each(1us, forever),
    review_interval: each(0s, forever),
    demand: reorder.Rate { units: each(0, most_units), per: each(1us, forever) },
    pack_sizes: [each(1, most_units - 1)],
  }

  calls: List<Call> = [
    :reorder,
    :receive_rest(0),
    :withdraw_share(16),
    :report_unmet(most_units),
    :cancel(0),
  ]
  check_steps(settings, 0, (calls + calls).map(call => Step {
    call,
    then_reorder: true,
    time: :days_later(1),
  }))

  waiting: List<Call> = [
    :record(most_units),
    :receive_rest(0),
    :serve_most(0),
    :give_up(0),
    :record(most_units),
  ]
  check_steps(settings, 0, (waiting + calls).map(call => Step {
    call,
    then_reorder: true,
    time: :days_later(1),
  }))

  // An order is placed at the first moment that there is, and arrives at the last.
  check_steps(settings, 0, [
    Step { call: :reorder, then_reorder: false, time: :jump_to(on_day(0) - forever) },
    Step { call: :receive_rest(0), then_reorder: true, time: :jump_to(on_day(0) + forever) },
  ])
}

test "the longest delivery time stays a Duration, whatever share of an order arrives" {
  var stock = Stock(Settings { delivery_time: forever, min_target: 100 }, on_day(0))
  _ = stock.reorder(on_day(0) - forever)
  stock.receive(OrderId(1), each(1..100), on_day(0) + forever)
  expect stock.delivery_time() > forever - 1s
}
