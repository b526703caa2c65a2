# reorder
A Stet package that decides when and how much to replenish a stock of anything that takes time to replace, from reserved identifiers to spare parts. You report what happens. It learns demand and delivery time, adjusts its target, and returns orders in whole packs. It reads no clock and places no orders itself.

Add it with `stet add PATH/TO/THIS/FOLDER local/reorder`.

```stet
import local/reorder { Rate, Settings, Stock }

fn main() {
  settings = Settings {
    delivery_time: 48h,                    // A first guess.
    demand: Rate { units: 10, per: 24h },  // So is this.
    pack_sizes: [12, 50],
  }

  var bolts = Stock(settings, Clock.now(), on_hand: 3)

  // Someone wants 5. Give what there is, and report the rest.
  wanted = 5
  supplied = min(wanted, bolts.on_hand())
  bolts.withdraw(supplied, Clock.now())
  bolts.report_unmet(wanted - supplied, Clock.now())

  if bolts.reorder(Clock.now()) is some(order) {
    for packs in order.packs { Console.print("order {packs.count} x {packs.size}") }

    // When it arrives. If you can't place it, call `bolts.cancel(order.id)`.
    bolts.receive(order.id, order.units, Clock.now() + 48h)
  }

  Console.print("{bolts.on_hand()} on hand")
}
```
This prints `order 3 x 12` and `36 on hand`. demo/main.stet runs a workshop for two years, through a rush and a slower supplier.

| Call | What it does |
|-|-|
| `withdraw(count, now)` | Takes units out, or fails if too few are free. |
| `report_unmet(count, now)` | Reports units that were wanted and won't be supplied. Report a request once, however often it's retried. |
| `record_request(count, now)` | Records a request that will wait, for one unit or more, and returns its number. |
| `serve(id, count, now)` | Hands over all or part of what a waiting request lacks. |
| `give_up(id, now)` | Stops owing what a waiting request lacks. |
| `expire(count, now)` | Writes off units, which don't count as demand. |
| `reorder(now)` | Adjusts the target if that's due, and returns an order if one is needed. Call it after each report, or once in each `review_interval`. Always give it the present time, even after a report that was dated earlier. |
| `receive(id, count, now)` | Takes in all or part of an order. |
| `receive_unordered(count, now)` | Takes in units that no outstanding order covers. |
| `cancel(id)` | Gives up on the rest of an order. **A lost order counts toward the target until you cancel it,** so watch the `expected_at` of `orders()`. |
| `settings`, `change_settings(wanted)` | Read and change all the settings but the first guesses. |
| `on_hand`, `on_order`, `received`, `used`, `expired`, `order(id)`, `orders`, `is_out_of_stock` | Read the books. |
| `owed`, `free`, `request(id)`, `requests` | Read what's waiting, and what to promise. |
| `target`, `cushion`, `pending_adjustment`, `demand_per(period)`, `delivery_time` | Read what it has learned. |

Only `delivery_time` has to be set. stock/settings.stet describes the other settings: `review_interval`, `long_surplus`, `min_target` and `max_target`. A count is 0 to 10^18, so check one from outside with `Units.of(n)`, or `PositiveUnits.of(n)` for a waiting request. A Stock is a plain value, which `json.encode` saves and `json.decode<Stock>` loads.

## Requests that wait
If someone will wait for what you're out of, record the whole request in place of `withdraw` and `report_unmet`. Its units are then *owed*: they're ordered on top of the target, and withdrawals can only take the *free* units that are left. It counts as demand when it's recorded, and not again when it's served.

```stet
_ = bolts.record_request(40, now)
_ = bolts.reorder(now)  // Place this order as you would any other.

for listed in bolts.requests() {
  match listed.promise {
    :ready => bolts.serve(listed.request.id, listed.request.remaining, now)
    :expected(date) => Console.print("request {Int(listed.request.id)} is expected on {date}")
    :not_yet_ordered => Console.print("request {Int(listed.request.id)} needs an order")
  }
}
```
`requests()` shares out what's on hand, and then the outstanding orders, earliest expected first, to the requests by number. You can serve them in any order, and the promises then change. While anything is owed, a withdrawal is refused with `not_enough_free` and not `not_enough`.

## Changing settings
You can change the pack sizes, the review interval, the long surplus and the two limits of a stock that's in use. Start from `settings()`, and name those that are to change. A `long_surplus` of `none` is the default.

```stet
wanted = CurrentSettings { ..bolts.settings(), pack_sizes: [25], long_surplus: none }
bolts.change_settings(wanted) catch refusal { Log.line("nothing was changed: {refusal}") }
```
A change has no date, and leaves the books, the orders, the waiting requests, the target and all that was learned as they are. The next `reorder` goes by the new settings.

It's refused whole, with a `SettingsRefusal`, if the review interval is negative, the lower limit is above the upper one, or **the limits leave out the present target,** which only moves after stock ran low or after a long surplus. An empty list isn't a `PackSizes`, so check one from outside with `PackSizes.of(sizes)`.

## How it decides
The target has to last for a *horizon*: the delivery time and the review interval. It's the demand that's expected in that time, and a cushion. The *balance* is what's on hand less what's owed. Whenever the balance and what's on order are below the target, `reorder` tops them up.
- **It's raised after stock runs low.** That's when a request goes unmet, a withdrawal leaves a quarter of the cushion or less, or the learned demand and delivery time say that what's on hand and coming won't last. The raise has taken effect once enough has arrived to fill the new target, and what was owed when it was made.
- **It isn't raised for a shortage that expiry caused,** since more stock would only expire too. Expired units excuse a shortage of as many units, until they're replaced by an order that was placed after you reported them, or by `receive_unordered`. So a batch that expires all at once leaves a gap until then. A larger shortage still raises the target, and so does the forecast.
- **It's cut after a long surplus,** which is time in stock without touching the second half of the cushion. By default that's 12 horizons or 7 days, whichever is longer. The cut has taken effect once the stock has been run down to the new target, or runs low.

Demand is averaged over at least four days in stock, however quick the supplier is, so a daily job or a shop's opening hours are learned as their daily use. A sudden rise doesn't wait for that average, since running low raises the target anyway, though in larger steps than the forecast would take.

Orders that come on one truck are averaged together, so you can receive them in any order, and take some minutes over it.

NOTES.md has the finer rules.

## Limits
- An order may mix pack sizes and needn't be the closest fit, so 12 units from packs of 6 and 10 come as 16.
- An unmet request is taken as lost, so one that you withdraw for later counts as demand twice. Record it as waiting instead.
- A promise is only its order's `expected_at`, which may be past.
- A stock can owe 10^18 units, so an order can be for more than the 10^18 that it can receive in its life.
- A new limit can't move the target. To stop a target from growing or shrinking, set the limit to `target()`.
- A review interval or a long surplus of more than 70 years may read back rounded, by less than a millisecond.
- An earlier release doesn't keep the waiting requests in a save.
- `reorder` must be given the present time, since a date more than 12 horizons back sets the clock back, and the time from there can count again even if the stock was really out then.
- Time that has been counted isn't judged again for a late report, so if you report the withdrawal that emptied the shelf after later calls, the time up to them stays counted as in stock.
- A date in the future is believed, so the learned demand first falls and may then overshoot, and a `reorder` that's given the same wrong date can cut the target.
- Reports can't tell closing from lost customers. Nights and weekends are too short for the default long surplus, but **a longer closure needs a longer `long_surplus`,** or the target is cut while you're closed. The quiet days on either side of it count too.
- A truck is the deliveries that are dated within an hour of its first, or a quarter of the delivery time if that's less. Report them together, since a delivery with a date outside that time splits the truck in two, and the later part counts for more.
- A rationing supplier's delays are learned as delivery time, so orders grow and all come when the rationing ends, with `max_target` as the only limit.
- **A burst is spread over four days in stock, or over all the time that a younger stock has seen.** So on the first day, a burst can be taken for a lasting rise. A stock with a minute's delivery that starts with 100 requests in 100 seconds reads over 50,000 a day, and would order that if you changed to a daily review just then. Set the interval from the start, or wait a day.
- Later, a burst adds up to a quarter of its size to the daily demand, and then fades. So a weekly job reads as twice its real rate just after it runs. And a real rise or fall takes days to show in `demand_per`, or to allow a deep cut, even with a quick supplier and a short `long_surplus`.
- Demand is the rate while in stock, so 10 units that sell out in 8 hours of each day count as 30 a day, even if no request goes unmet.
- A save that you edit by hand is at your own risk.

## What's proved
These hold for every call that returns, on any stock whose save wasn't edited.

**The books and the orders**
- Stock on hand is what was received, minus what was used or expired. Each report books just its own count.
- A refused report changes nothing. It's only refused if too little is on hand (or free, for a withdrawal), its order isn't outstanding, its request isn't waiting or lacks fewer units than are served, or the total received or owed would pass 10^18.
- After `reorder`, what's on hand and on order covers the target and all that's owed. It only orders if they fall short, so asking twice at the same moment never orders twice.
- Every order is whole packs of the sizes that you had set when it was placed. It fills the target and what's owed, and wouldn't with any pack less. A partial delivery doesn't change its packs or its dates.
- An order stays outstanding until it's delivered or canceled, and its id is never used again. `orders()` lists every such order, and what they lack adds up to `on_order()`.
- Only `receive` changes the learned delivery time.

**Waiting requests**
- Units that are owed are never given to a withdrawal. They only leave the shelf if they're served or expire.
- A request waits until it's served in full or given up, and keeps its date and its units. Requests are numbered from 1, and no number is used again. `requests()` lists them all by number, and what they lack adds up to `owed()`.
- A request is promised as ready if what's on hand covers it and all before it. Otherwise it's promised for the first `expected_at` by which the outstanding orders would cover them, or is not yet ordered if they never would.
- A waiting request counts as demand once. Recording it teaches the same as withdrawing the free units and reporting the rest as unmet, except that it uses up no excused units. So the rules below apply to those two parts. Serving it or giving up on it does no more to the learned demand than the passing time does.

**Time out of stock**
- A stock is out exactly when nothing is free, or an unmet request has begun an outage that hasn't ended.
- A delivery or a withdrawal ends that outage, unless it's dated before one of the outage's unmet requests. Serving or giving up doesn't end it. The latest of those dates is only forgotten if `reorder` sets the clock back to before it, or a save from an earlier release doesn't have it.
- No call that finds the stock out lowers the learned demand or the target, or adds to a surplus.
- Nor does a `reorder` at the moment of the delivery that ends an outage lower the learned demand, even if a report with an old date comes between. It only cuts the target if a surplus began before the stock ran out. That the outage lowers nothing after that `reorder` is only tested.
- Late reports never lower the learned demand or add to a surplus, however old they are and in whatever order. A report is late if it's dated no later than the stock's clock, which is the latest date that a call was given, unless `reorder` has set it back.

**The target**
- Only `reorder` moves the target, and it stays within your limits.
- It only rises after a request left the stock low or went unmet, or when the forecast says that the stock won't last. Any of those does lead to a raise, unless one is pending, the target is at its limit, or the shortage is excused.
- After a raise, it stays put until enough has arrived to fill it and what was owed then. Giving up on a request shortens that wait to what the balance lacks of the target, if that's less.
- If you report a request as unmet and call `reorder` next, that many units are then on hand or on order beyond what's owed, unless a raise was pending or `max_target` is lower.
- The target falls only after a long surplus, by half at most, and never while another adjustment is pending. Unless you set a shorter `long_surplus`, that's 7 days of surplus or more.
- A surplus only grows by time in stock. It ends with an unmet request that isn't excused, or a withdrawal that leaves half of the cushion or less.

**Expired units**
- Expired units are *excused*, up to what the balance lacks of the target. The rules above count them as still on hand when they judge what a withdrawal leaves.
- Excused units first cover what's owed and isn't on hand, and each of the rest excuses one unmet unit. An excused request doesn't count as running low, unless it's larger than the target. The forecast can still raise the target.
- A delivery replaces excused units one for one, except those that expired while its order was outstanding. After a delivery or giving up on a request, no more are excused than the balance lacks of the target.

**Settings**
- Only `change_settings` changes the settings, and it changes nothing else. Your books, orders, waiting requests, target, surplus and learned demand and delivery time stay as they were.
- Changing them to what `settings()` reads is always accepted, and changes nothing.
- A change is refused exactly when its review interval is negative or its limits leave out the target, and then it changes nothing. Otherwise the stock has the new settings, and the next `reorder` keeps to the new pack sizes and limits.

**Where the proofs stop**
- The values of the cushion, the forecast and the learned delivery time are only tested. "Low" and "long" are measured by them, so the proofs don't say that the target is large enough, or that a cut is wise.
- Each order's `expected_at` is only tested too, so they don't say that a promised date is realistic.
- A stock only knows that it's out once you report it, so the time up to its clock isn't judged again for a late report.
- Time is what your dates say. A `reorder` that's dated more than 12 horizons back can make it count twice, even if the stock was really out then.

## What's only tested
- The estimates of demand and delivery time, including the weight of a partial delivery, that expired units aren't demand, and that a stock whose deliveries sell out at once learns what's asked for.
- That one truck's deliveries teach the same delivery time in any order, apart from rounding and the time that you take to book them in.
- That a daily job is learned as its daily use, and that neither a slow delivery nor a longer review interval then orders much more than is needed.
- The forecast, including that it goes by a new review interval, the cushion, and the exact size of each adjustment.
- That a long surplus does lead to a cut, that a report dated in the future doesn't bring one early, and which of the requests that go unmet while a raise is pending earn another.
- That sales which are only reported during the outage after them teach the same demand as if they'd been reported just before it.
- That the length of an outage in which nobody asks makes no difference to the year after it, and that learning goes on after the clock is set back.
- That the result is a good one. Simulated shops check service and stock levels under steady, jumping, rare and lumpy demand, slow and erratic suppliers, a weekly truck, closing hours, outages and expiry, and with customers who wait through an outage.
- That the review interval and the long surplus read back as you gave them, since they're kept as floats.
- That a saved stock carries on just as it would have, and that those from earlier releases still load.
- That no call panics. It's tested with the largest counts and times, a million outstanding orders, and a million waiting requests.

## What's checked at run time
- The arithmetic, which panics if it overflows or an estimate goes out of range.
- A stock's books, waiting requests, limits and pending raise, each time that it's loaded. Its estimates and its orders' packs are mostly taken on trust, so a save that was edited by hand can make a later call panic, or list packs that don't add up to their order.
