# Reviews

## 2027-01-07, at 0e28cbe
I read all of the code and its claims, and tried the package through callers that aren't committed:
- Suppliers who bring every open order at once, each week or each four weeks, with the orders received in either order.
- 144 simulated shops, with steady, lumpy or rare demand, lost or waiting requests, and punctual or erratic suppliers. Halfway through, each was saved and loaded, and most had their packs, review interval or upper limit changed.
- Saves with the earliest, latest and longest times, after a long idle time, and cut short at every byte.
- The scripts with a million orders and a million requests, which take under 2 seconds each.
- The gaps under "For the owner to decide".

### Bug: orders that arrive together teach a wrong delivery time, and the stock keeps running out
**Input.** 100 units a day are wanted, singly and evenly. `reorder` is called after each report, as README.md says. A truck comes once a week with every outstanding order, and they're received as `orders()` lists them.

```stet
const day = 24h

start = Moment.epoch()
settings = Settings { delivery_time: day * 7, demand: Rate { units: 100, per: day } }
var stock = Stock(settings, start, on_hand: 755)  // The first target is 754.
for week in 0..104 {
  for n in 1..=700 {
    now = start + day * 7 * week + day * n / 100
    if stock.free() > 0 { stock.withdraw(1, now) } else { stock.report_unmet(1, now) }
    _ = stock.reorder(now)
  }

  for order in stock.orders() {
    stock.receive(order.id, order.remaining, start + day * 7 * (week + 1))
  }
}
```

**The right answer.** SPEC.md says that the package learns the delivery time, and lowers the target after a long surplus. The first truck brings 699 orders, which waited 84 hours on average and a week at most. So the learned time should be days, in whatever order that one truck's orders are reported. Demand and the supplier never vary, and the first target is enough, so no request should go unmet.

**What it did.** After the first truck, `delivery_time()` is 1.7 hours. The target is cut from 754 to 726, 405 and 286 in the next five days or so, and the shelf is empty in week 3. It doesn't settle, since the second year is no better than the first.

| How it's reported | Learned from the first truck | Requests that found no stock, of 72,800 | Weeks with a shortage, of 104 |
|-|-|-|-|
| As above | 1.7 hours | 9,297 | 58 |
| With `record_request` in place of `report_unmet`, served after each truck | 1.7 hours | 46,114 | 102 |
| As above, but each truck's orders newest first | 166 hours | 0 | 0 |

New orders are then expected in 1.7 hours too, so waiting requests are promised days too early. It also happens if the truck only brings orders that are a day old: a mean wait of 4.5 days is learned as 1.1. There the weekly truck left no shortage in the second year, but a truck every four weeks did. With a `review_interval` of a day, and one `reorder` a day, the weekly truck left none.

### For the owner to decide
README.md or NOTES.md names each of these, so they aren't counted as bugs. Unless it says otherwise, the stock has first guesses of 10 days and 10 units a day, and 121 on hand on day 0, which is its target.
1. **A raise that came from a mistake can't be undone.** Record a request for 10,000 on day 1, and give it up at once. The next `reorder` still orders 38,434. An upper limit of 200 is then refused, and if the order is canceled it's made again, even on day 1,000. The only ways out are to take in the units or to start a new stock. Likewise, a review interval of 1,000 days and one `reorder` give an order for 10,181, which is made again after it's canceled and the interval is corrected to 10 days. This bears on the open question in NOTES.md.
2. **A lower limit can't be used to ask for more stock,** which is the other half of that question. A lower limit of 200 is refused.
3. **One wrong date wipes out the learned demand.** A withdrawal that's dated day 366 takes it from 10 a day to 0.03, and a `reorder` with that date cuts the target to 62. If the stock is out from day 0 to day 200, and `reorder` is then given days 1 and 90, it falls to 0.3.
4. **Time out of stock counts as low demand if it's reported late.** Reorder daily up to day 60, and then report that all 121 were withdrawn on day 0. The learned demand is 4.3 a day.
5. **A nearly empty shelf can count as a surplus.** If 120 of the 121 expire, their replacement doesn't come and nobody asks, the target is cut to 63 on day 120.
6. **A rationing supplier makes the orders grow.** With 5 a day supplied and 10 wanted, 978 are on order after a year, and 1,707 after two.
7. **An earlier release drops waiting requests without a word.** The one at b2fe87a loads a save that owes 200 units, and saves it again with none owed.

README.md's first example gives `min(wanted, bolts.on_hand())` to `withdraw`. That's right there, but it's refused if it's copied into a program that owes those units, which needs `free()`.

## 2027-01-07, at 9eff535
The code hasn't changed since the review above, so its bug and its list still stand. I read the code and its claims, and tried what that review didn't, from a separate project that imports the package:
- Demand that comes in daily bursts or in opening hours, with suppliers who take from no time to two hours, and first guesses that are far too long.
- A longer review interval after such demand, and one early or late delivery among punctual ones.
- 600,000 random calls with dates to the microsecond, some of them late or in the future, with a save and a load after each. The loaded stock never differed, nor did one whose estimates had faded to almost zero.
- Shelf lives of 2 to 14 days, under steady demand. After the first year nothing expired or went unmet.
- The gaps under "Also for the owner to decide".

### Bug 1: a quick supplier and a daily job lead to orders for millions
**Input.** A job takes 500 identifiers once a day, singly, and gives each call the time of its run. They're reserved in blocks of 25, which come at once. The first guess at the delivery time is a cautious day.

```stet
const day = 24h

start = Moment.epoch()
settings = Settings { delivery_time: day, demand: Rate { units: 500, per: day }, pack_sizes: [25] }
var stock = Stock(settings, start, on_hand: 500)
for n in 1..=60 {
  now = start + day * n
  for _ in 0..500 {
    stock.withdraw(1, now)
    if stock.reorder(now) is some(order) { stock.receive(order.id, order.units, now) }
  }
}
```

**The right answer.** Orders of a few hundred at most. Demand is the same every day, no delivery is late, and there are never fewer than 368 on hand. SPEC.md raises the target after stock runs low, and a first guess should give way to what's learned. With a `review_interval` of a day, the same calls never order more than 575.

**What it did.** The largest order is 2,075 on day 4, 64,500 on day 7 and **8,589,550** on day 11. On day 60 there are 17,108,825 on hand, which is 94 years' use. `demand_per(day)` reads 1.08 × 10^13.
- It doesn't need equal dates. With requests 1 ms apart, deliveries that take 5 ms and packs of 10, it orders 33,140 on day 3.
- One slow delivery is worse. With packs of 1, the code above never orders more than 47. But if the last order of day 30 is received at the start of day 31's run, it orders **32,508,282,187** that day. With a `review_interval` of a day, the largest order is 566.

### Bug 2: a longer review interval can order 260 days' use for one day
**Input.** A job takes 100 units once a day, singly and a second apart, with `reorder` after each. The first guesses are right: a minute's delivery, and 100 a day. `min_target` is 200, and 200 are on hand. Every order comes when it's expected, and no request goes unmet. When day 60's job ends, change `review_interval` from nothing to a day, and call `reorder`.

**The right answer.** No order, since the target of 200 covers a day and a minute. A stock that had that interval from the start, and got the same calls, keeps a target of 200 and orders nothing. The ticket has the forecast use the new interval, but 60 days of reports all show 100 a day.

**What it did.** It raised the target to 26,605, and ordered **26,405**. `demand_per(day)` reads 26,261. The answer depends on when the change is made: five minutes later it orders 7,504, and an hour later nothing. The raise can't be undone, as item 1 above says.

An ordinary shop sees it too. With 100 sales over 8 hours of each day and an hour's delivery, a change to a weekly review at closing time gives a target of 1,917. With that interval from the start, it's 759.

### Also for the owner to decide
These go on from the list above, and use the same stock unless they say otherwise.

8. **One early delivery raises the target by 45%.** 1,000 a day are used, every order takes 10 days, and the target stays at 10,201. If one order for a single unit comes in a day, the target goes to 14,833, although the stock never dipped into its cushion and the learned time fell to 8.9 days. An erratic supplier is meant to earn a larger cushion, but this one was never late.
9. **With a quick supplier, every night is a long surplus.** A shop sells 800 over 8 hours of each day, with an hour's delivery and `reorder` after each report. In a year the target is cut 364 times, and 3,080 of 292,000 requests go unmet. With a `long_surplus` of 3 days, none do. README.md gives the default, but doesn't warn of closing hours.
10. **One unit can turn an outage into low demand.** Withdraw 118 on day 10, report 20 unmet on day 11, and reorder daily to day 200 while nothing comes and nobody asks. The learned demand rightly stays at 12.3 a day. If one of the 3 leftovers is withdrawn on day 12, it falls to 0.0. So it does if a return of one unit is reported late, dated day 5, which is before the outage began.
11. **A first guess that's too short takes many orders to correct.** With a guess of a day, and orders that come one at a time and take 30, the fifth is expected in 7 days, the tenth in 18 and the twentieth in 27. Waiting requests are promised those dates.
12. **Selling out in a few hours multiplies the demand.** If 10 units come each day and sell in 2 hours, it learns 100 a day, and the target is 1,067. If they sell in 1 hour, it learns 12, and the target is 142.
13. **Mixed packs can miss an exact fit by a lot.** 1,200 units from packs of 600 and 1,000 come as 1,600.
