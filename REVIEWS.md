# Reviews

## 2027-01-07, at 0e28cbe
I read all of the code and its claims, and tried the package through callers that aren't committed:
- Suppliers who bring every open order at once, each week or each four weeks, with the orders received in either order.
- 144 simulated shops, with steady, lumpy or rare demand, lost or waiting requests, and punctual or erratic suppliers. Halfway through, each was saved and loaded, and most had their packs, review interval or upper limit changed.
- Saves with the earliest, latest and longest times, after a long idle time, and cut short at every byte.
- The scripts with a million orders and a million requests, which take under 2 seconds each.
- The gaps under "For the owner to decide".

### Bug: orders that arrive together teach a wrong delivery time, and the stock keeps running out
**Input.** 100 units a day are wanted, singly and evenly. `reorder` is called after each report, as README.md says. A truck comes once a week with every outstanding order, and they're received as `orders()` lists them.

```stet
const day = 24h

start = Moment.epoch()
settings = Settings { delivery_time: day * 7, demand: Rate { units: 100, per: day } }
var stock = Stock(settings, start, on_hand: 755)  // The first target is 754.
for week in 0..104 {
  for n in 1..=700 {
    now = start + day * 7 * week + day * n / 100
    if stock.free() > 0 { stock.withdraw(1, now) } else { stock.report_unmet(1, now) }
    _ = stock.reorder(now)
  }

  for order in stock.orders() {
    stock.receive(order.id, order.remaining, start + day * 7 * (week + 1))
  }
}
```

**The right answer.** SPEC.md says that the package learns the delivery time, and lowers the target after a long surplus. The first truck brings 699 orders, which waited 84 hours on average and a week at most. So the learned time should be days, in whatever order that one truck's orders are reported. Demand and the supplier never vary, and the first target is enough, so no request should go unmet.

**What it did.** After the first truck, `delivery_time()` is 1.7 hours. The target is cut from 754 to 726, 405 and 286 in the next five days or so, and the shelf is empty in week 3. It doesn't settle, since the second year is no better than the first.

| How it's reported | Learned from the first truck | Requests that found no stock, of 72,800 | Weeks with a shortage, of 104 |
|-|-|-|-|
| As above | 1.7 hours | 9,297 | 58 |
| With `record_request` in place of `report_unmet`, served after each truck | 1.7 hours | 46,114 | 102 |
| As above, but each truck's orders newest first | 166 hours | 0 | 0 |

New orders are then expected in 1.7 hours too, so waiting requests are promised days too early. It also happens if the truck only brings orders that are a day old: a mean wait of 4.5 days is learned as 1.1. There the weekly truck left no shortage in the second year, but a truck every four weeks did. With a `review_interval` of a day, and one `reorder` a day, the weekly truck left none.

### For the owner to decide
README.md or NOTES.md names each of these, so they aren't counted as bugs. Unless it says otherwise, the stock has first guesses of 10 days and 10 units a day, and 121 on hand on day 0, which is its target.
1. **A raise that came from a mistake can't be undone.** Record a request for 10,000 on day 1, and give it up at once. The next `reorder` still orders 38,434. An upper limit of 200 is then refused, and if the order is canceled it's made again, even on day 1,000. The only ways out are to take in the units or to start a new stock. Likewise, a review interval of 1,000 days and one `reorder` give an order for 10,181, which is made again after it's canceled and the interval is corrected to 10 days. This bears on the open question in NOTES.md.
2. **A lower limit can't be used to ask for more stock,** which is the other half of that question. A lower limit of 200 is refused.
3. **One wrong date wipes out the learned demand.** A withdrawal that's dated day 366 takes it from 10 a day to 0.03, and a `reorder` with that date cuts the target to 62. If the stock is out from day 0 to day 200, and `reorder` is then given days 1 and 90, it falls to 0.3.
4. **Time out of stock counts as low demand if it's reported late.** Reorder daily up to day 60, and then report that all 121 were withdrawn on day 0. The learned demand is 4.3 a day.
5. **A nearly empty shelf can count as a surplus.** If 120 of the 121 expire, their replacement doesn't come and nobody asks, the target is cut to 63 on day 120.
6. **A rationing supplier makes the orders grow.** With 5 a day supplied and 10 wanted, 978 are on order after a year, and 1,707 after two.
7. **An earlier release drops waiting requests without a word.** The one at b2fe87a loads a save that owes 200 units, and saves it again with none owed.

README.md's first example gives `min(wanted, bolts.on_hand())` to `withdraw`. That's right there, but it's refused if it's copied into a program that owes those units, which needs `free()`.
