# reorder
This Stet package decides when and how much to replenish a stock of anything that takes time to replace, from reserved identifiers to spare parts. You report what happens to the stock. The package learns your demand and your supplier's delivery time, and tells you what to order, in whole packs. It never reads the time or places an order itself.

## Getting started
Add the package to your project with `stet add PATH/TO/THIS/FOLDER local/reorder`. Then put this in src/main.stet, and run it with `stet run`.

```stet
import local/reorder { Rate, Settings, Stock }

fn main() {
  settings = Settings {
    delivery_time: 48h,                    // A first guess.
    demand: Rate { units: 10, per: 24h },  // So is this.
    pack_sizes: [12, 50],
  }

  now = Clock.now()
  var bolts = Stock(settings, now, on_hand: 3)

  // Someone wants 5. Give what's free, and report the rest.
  wanted = 5
  supplied = min(wanted, bolts.free())
  bolts.withdraw(supplied, now)
  bolts.report_unmet(wanted - supplied, now)

  if bolts.reorder(now) is some(order) {
    for packs in order.packs { Console.print("order {packs.count} x {packs.size}") }

    // When it arrives. If you can't place it, call `bolts.cancel(order.id)`.
    bolts.receive(order.id, order.units, now + 48h)
  }

  Console.print("{bolts.on_hand()} on hand")
}
```
It prints `order 3 x 12` and `36 on hand`. For a longer example, run `stet run demo/main.stet` in this folder, which takes a workshop through a rush and a slower supplier.

Only `delivery_time` has to be set, and stock/settings.stet describes the other settings. Call `reorder` after each report, or set a `review_interval` and call it that often. A stock is a plain value, so `json.encode` saves it and `json.decode<Stock>` loads it.

| Call | What it does |
|-|-|
| `withdraw(count, now)` | Takes units out, or fails if too few are free. Units are *free* if they're on hand and no waiting request needs them. |
| `report_unmet(count, now)` | Reports units that were wanted and won't be supplied. Report a request once, however often it's retried. |
| `expire(count, now)` | Writes off units, which don't count as demand. |
| `reorder(now)` | Returns an order if one is needed. Always give it the present time. |
| `receive(id, count, now)` | Takes in all or part of an order. |
| `receive_unordered(count, now)` | Takes in units that no outstanding order covers. |
| `cancel(id)` | Gives up on the rest of an order. **A lost order counts as coming until you cancel it,** so watch the `expected_at` of `orders()`. |
| `on_hand`, `free`, `on_order`, `received`, `used`, `expired`, `order(id)`, `orders`, `is_out_of_stock` | Read the books. |
| `target`, `cushion`, `pending_adjustment`, `demand_per(period)`, `delivery_time` | Read what the stock has learned. |

A count is from 0 to 10^18, so check one from outside with `Units.of(n)`.

## How it decides
`reorder` tops up what's on hand and on order to a *target*. The target has to last for a *horizon*, which is the delivery time plus the review interval. So it's the demand that's expected in a horizon, and a *cushion* for chance.

- **The target is raised after stock runs low.** That's when a request goes unmet, a withdrawal leaves a quarter of the cushion or less, or the *forecast* from the learned demand and delivery time says that what's on hand and coming won't last.
- **It's cut after a long surplus,** which is time in stock without touching the second half of the cushion. By default that takes 12 horizons or 7 days, whichever is longer.
- **One adjustment takes effect before the next is made.** A raise is pending until enough has arrived to fill the new target. A cut is pending until the stock has been run down to the new target, or runs low.
- **A shortage that expiry caused doesn't raise the target,** since more stock would only expire too. Until they're replaced, expired units are judged as if they were still on hand. A larger shortage still raises the target, and so does the forecast.
- **Time out of stock isn't taken as low demand.** A stock is out when nothing is free. It's also out from an unmet request until the next withdrawal or delivery, unless that's dated before one of the outage's unmet requests.

NOTES.md has the finer rules.

## Requests that wait
If someone will wait for what you're out of, call `record_request` for the whole request, in place of `withdraw` and `report_unmet`. Its units are then *owed*, so they're ordered on top of the target, and withdrawals can't take them. `serve` hands over all or part of a request, and `give_up` stops owing the rest. These lines can go at the end of the first example.

```stet
later = now + 72h
_ = bolts.record_request(40, later)
_ = bolts.reorder(later)  // Place this order as you would any other.

for listed in bolts.requests() {
  match listed.promise {
    :ready => bolts.serve(listed.request.id, listed.request.remaining, later)
    :expected(date) => Console.print("request {Int(listed.request.id)} is expected on {date}")
    :not_yet_ordered => Console.print("request {Int(listed.request.id)} needs an order")
  }
}
```
The promises share out what's on hand, and then the outstanding orders, earliest expected first, to the requests by number. You can serve requests in any order, and the promises then change. `request(id)` finds one request, and `owed()` says what they lack in all. A request is for one unit or more, which `PositiveUnits.of(n)` checks.

## Changing settings
You can change the pack sizes, the review interval, the long surplus, and the target's two limits, `min_target` and `max_target`. Import `CurrentSettings`, start from `settings()`, and name those that are to change. A `long_surplus` of `none` is the default.

```stet
changed = CurrentSettings { ..bolts.settings(), pack_sizes: [25], long_surplus: none }
bolts.change_settings(changed) catch refusal { Log.line("nothing was changed: {refusal}") }
```
The next `reorder` goes by the new settings. A change is refused if the review interval is negative, or **the limits leave out the present target.** So a new limit can't move the target, but setting one to `target()` stops it from growing or shrinking. There has to be a pack size, which `PackSizes.of(sizes)` checks.

## Upgrading
Run the same `stet add` again. If you recorded your saved types with a release that had no stock/ folder, your build then stops with `old-bytes` errors about `SavedStock` and `SavedLeadTime`. These errors are expected, and your saves are read exactly as they were, so **don't give them up with `:lost`,** or delete your saved/ folder. Run this once in your project, before you change any saved type of your own, and commit what it writes:

```sh
stet accept reorder.Stock=SavedStock lead_time.LeadTime=SavedLeadTime SavedStock:same reorder.Stock:same
```
If the stock is inside a saved record of yours, such as `Shelf`, the last word names that record instead:

```sh
stet accept reorder.Stock=SavedStock lead_time.LeadTime=SavedLeadTime SavedStock:same Shelf:same
```
Add such a word for each type of yours that holds a stock directly, and keep `reorder.Stock:same` only if you also load stocks outside those types. If your release had no `record_request`, add `PositiveUnits=Shortfall Ledger:same` too, and allow it a minute or two. The command warns about going back, but the conversions that it names don't change a save's bytes.

## Limits
**The target**
- A raise that came from a mistake can't be taken back. If you record a request for 10,000 and give it up at once, the target still rises. You can't limit it to less than it has reached, and a canceled order is made again.
- One early delivery among punctual ones can raise the target, since the supplier then looks erratic.
- Reports can't tell closing from lost customers. Nights and weekends are safe, but a longer closure needs a longer `long_surplus`, or the target is cut while you're closed. The quiet days on either side count too.
- A batch that expires all at once leaves a gap until its replacement comes.

**Demand**
- Withdrawing one leftover unit ends an outage, so the quiet time after it counts as low demand.
- An unmet request is taken as lost, so one that you withdraw for later counts twice. Record it as waiting instead.
- Demand is the rate while in stock, so 10 units that sell out in 8 hours of each day count as 30 a day.
- Demand is averaged over at least four days, so a real rise or fall takes days to show in `demand_per`, or to allow a deep cut. Running low still raises the target, but in larger steps.
- A burst adds up to a quarter of its size to the daily demand, so a weekly job reads as twice its real rate just after it runs.
- On a stock's first day, a burst can be taken for a lasting rise. With a minute's delivery, 100 requests in the first 100 seconds read as over 50,000 a day, and a change to a daily review would order that many. Set the interval from the start, or wait a day.

**Orders and deliveries**
- A first guess at the delivery time that's far too short takes many orders to correct. If you guess a day and orders take 30, five orders only teach 9 days.
- An order may mix pack sizes and needn't be the closest fit, so 12 units from packs of 6 and 10 come as 16.
- A promise is only the date that its order was expected on, which may be past.
- Report one truck's deliveries together, in any order, and date them within an hour of the first, or a quarter of the delivery time if that's less. A delivery with another date splits the truck in two, and the later part counts for more.
- A rationing supplier's delays are learned as delivery time, so the orders grow, and all come when the rationing ends. Only `max_target` limits them.

**Dates**
- Time that has been counted isn't judged again. If you report the withdrawal that emptied the shelf after later calls, the time up to them stays counted as in stock.
- A date in the future is believed, so the learned demand first falls and may then overshoot. A `reorder` with the same wrong date can cut the target.
- If `reorder` is dated more than 12 horizons before an earlier call, the stock takes it that your clock was set back. The time from there can count again, even if the stock was really out then.

**Saves and very large values**
- A save that you edit by hand is at your own risk, and an earlier release may drop a save's waiting requests.
- A stock can receive 10^18 units in its life, and owe as many at once, so an order can be for more than it can receive.
- A review interval or a long surplus of more than 70 years may read back rounded, by less than a millisecond.

## What's proved
These hold for every call that returns, on any stock whose save wasn't edited.

**The books and the orders**
- Stock on hand is what was received, minus what was used or expired, and each report books just its own count.
- A report is only refused if it takes more than is on hand, free or owed to its request, names an order or a request that isn't open, or would take a total past 10^18. It then changes nothing.
- After `reorder`, what's on hand and on order covers the target and all that's owed. It only orders if they fall short, so asking twice at one moment never orders twice.
- Every order is whole packs of the sizes that you had set, and wouldn't be enough with a pack less.
- An order stays outstanding until it's delivered or canceled, and a request waits until it's served or given up. Until then each is listed, with its dates and its size unchanged, and no number is used twice.
- Units that are owed are never given to a withdrawal. A request is promised as ready if what's on hand covers it and all before it, or else for the first date by which the outstanding orders would, if they ever would.

**Learning**
- A stock is out just when "How it decides" says. No call that finds it out lowers the learned demand or the target, or adds to a surplus.
- A `reorder` at the moment of the delivery that ends an outage doesn't lower the learned demand either, and only cuts the target for a surplus from before the outage.
- A report that's dated no later than an earlier call never lowers the learned demand or adds to a surplus.
- A waiting request counts as demand once, when it's recorded. Serving it or giving it up does no more to the learned demand than the passing time does.
- Only `receive` changes the learned delivery time.

**The target**
- Only `reorder` moves the target, and it stays within your limits.
- It only rises after stock ran low. Running low does raise it, unless a raise is pending, the target is at its limit, or expiry caused the shortage.
- After a raise, it stays put until enough has arrived to fill it and what was owed then. Only giving up on a request can shorten that wait.
- If you report a request as unmet and call `reorder` next, that many units are then on hand or on order beyond what's owed, unless a raise was pending or `max_target` is lower.
- It only falls after a long surplus, by half at most, and never while an adjustment is pending. Unless you set a shorter `long_surplus`, that's 7 days or more.
- A surplus only grows by time in stock. It ends with an unmet request, or a withdrawal that leaves half of the cushion or less, unless expiry is to blame.
- If expired units took the stock below its target and haven't been replaced, a shortage that they would have covered doesn't count as running low, unless the request is larger than the target. An order that was placed before they expired doesn't replace them.

**Settings**
- Only `change_settings` changes the settings, and it changes nothing else. Giving it the settings that a stock has changes nothing at all.
- A change is refused just when "Changing settings" says, and then changes nothing. Otherwise the next `reorder` keeps to the new pack sizes and limits.

The proofs go by your dates, so what they say of outages and late reports may not hold after a `reorder` that's dated more than 12 horizons back, or for an outage in a save from an earlier release. They also measure "low" and "long" by estimates that are only tested. So they don't say that a target is large enough, a cut is wise, or a promised date is realistic.

## What's only tested
- The estimates are only tested. Those are the demand, the delivery time, the forecast, the cushion, the size of each adjustment and each order's `expected_at`. The tests cover partial deliveries, one truck's deliveries in any order, daily jobs, deliveries that sell out at once, and sales that are reported late.
- Simulated shops check that the service and the stock levels are good. They have steady, jumping, rare and lumpy demand, slow and erratic suppliers, a weekly truck, closing hours, outages, expiry and customers who wait.
- Tests check that a long surplus does lead to a cut, that a report dated in the future doesn't bring one early, and which shortages earn another raise while one is pending.
- They check that the length of an outage in which nobody asks makes no difference afterward, and that learning goes on after your clock is set back.
- They check that settings read back as you gave them, that a saved stock carries on just as it would have, and that saves from earlier releases still load. Scripts run the commands in "Upgrading" from each earlier layout of a save, with the oldest left to slow/every_layout.sh.
- They check that no call panics, with the largest counts and times, a million outstanding orders, and a million waiting requests.
- A script checks that the programs in bench/ take at most 2% more instructions than with the last release that had no stock/ folder. It's skipped without valgrind or this package's git history.

Two things are checked as your program runs. The arithmetic panics if it overflows or an estimate goes out of range. A save is refused if its books, waiting requests, limits or pending raise don't add up, but its estimates and its orders' packs are mostly taken on trust.
