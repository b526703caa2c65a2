# Notes

## Rules that must always hold
1. What I have on hand is what I received, minus what I used and what expired.
2. After a reorder, what's on hand and on order covers my target and all that I owe. What's already on order counts, so I never order it again.
3. Time that I spend out of stock is never taken as low demand. A withdrawal or a delivery from before a request went unmet never turns the outage after it into low demand.
4. Every order is a whole number of packs, in sizes that I permit when it's placed.
5. My target only rises after stock ran low, and only falls after a long surplus. Unless I set a shorter one, that's 7 days of surplus or more.
6. One adjustment takes effect before the next one is made.
7. A shortage that the excused units (see "Expiry") would have covered doesn't raise my target, unless the forecast calls for it.
8. Units that I owe are never given to a new withdrawal.
9. A waiting request counts as demand once, however long it waits.
10. Changing settings never changes my books, my outstanding orders, my waiting requests, or the learned demand and delivery time. Changing them to what they already are changes nothing at all.
11. The order in which I report one truck's deliveries, all with one date, changes the learned delivery time only by rounding. This covers a truck whose deliveries have no other truck's among them. Any other call can come between.
12. I can upgrade from any earlier release by doing only what README.md says, and lose no save.

## Other rules
These are the ones that neither SPEC.md nor README.md gives. The *balance* is what's on hand less what's owed. Running low, surpluses, pending adjustments and excused units all go by it.

### Reports and waiting requests
- The opening stock counts as received. A count of zero only reports the time.
- A delivery of more than its order lacked is all counted, and closes only that order.
- A withdrawal's refusal says how many units are free. It's `not_enough_free` while anything is owed, and `not_enough` otherwise.
- Waiting requests are numbered from 1 in each stock.
- Recording a request teaches and adjusts as a withdrawal of its free units would, followed by a report of the rest as unmet. The rules about withdrawals and unmet requests apply to those two parts, each by its own size.
- Any units on hand can serve a request, or expire. What's owed stays owed if they expire, and `max_target` doesn't limit what's ordered for it.
- Serving only reports the time and moves the books. It isn't running low, and ends no outage or surplus.
- Giving up on a request cancels no order, and doesn't end an outage that an unmet request began. After it, neither the units that a raise waits for nor those excused are more than the balance lacks of the target. The raise still allows for as many unmet units, until the same time.

### Demand and outages
- Demand is averaged over four horizons, four days or 16 requests, whichever is longest. A younger stock averages over its time in stock so far, with the first guess as one horizon of it. A save from a release that had a shorter memory is as young as that memory was.
- Each report counts as one request, so reporting a day's total at once earns a larger cushion.
- Unmet requests raise the learned demand only by what they exceed it by.
- A withdrawal or a delivery that's too early to end an outage is still booked as usual.
- Any withdrawal or delivery ends an outage once the clock has been set back to before its latest unmet request, until another goes unmet. The same goes for an outage in a save from a release that didn't keep that date.
- If a stock is drawn on after an outage and is out again within a sixteenth of that outage (or of a horizon, if that's less), it's selling out. Until a delivery lasts longer, or goes untouched for a sixteenth of a horizon, its withdrawals count as unmet requests do, and its moments in stock don't lower the learned demand. A withdrawal that's only reported during the outage after it doesn't count as following that outage.

### Expiry
- Expired units that take the balance below the target are *excused* until they're replaced. They cover a negative balance first, and each of the rest excuses one unmet unit. A lost request uses up those that excuse it, and a waiting one doesn't.
- They're replaced, unit for unit, by `receive_unordered` and by deliveries of any order that `reorder` returned after the expiry was reported. After any delivery, no more stay excused than the balance lacks of the target.
- Whatever ends an excuse takes the oldest units first. So if orders arrive out of turn, the newest expired units may wait for one more delivery.
- In a save from a release that didn't tell orders apart, any delivery replaces the expired units that it holds.

### Raises and cuts
- The target is at least 1, since demand can't be seen at an empty shelf. The first filling counts as a pending raise.
- A raise adds the unmet units and half of the cushion, or more if the forecast calls for it.
- Units that go unmet while a raise is pending cause another only if they exceed that raise, and came within a horizon of it. A request that's larger than the target always does.
- A cut takes half of what was neither touched nor called for by the forecast. A stock that nobody uses is therefore cut once, and then waits to be run down.
- A surplus has to last for at least one horizon, whatever `long_surplus` says.
- Until it's long, only a request, or a clock that's set back, can end a surplus. Its length is taken up to the `reorder` that judges it, even if a report was dated later. Time out of stock that expiry caused just pauses it, and quiet time counts however few units are on hand.

### Delivery time
- The learned time covers about eight orders. One truck counts as up to four of them, by the mean and the spread of all its waits.
- A delivery counts as at most three times as slow as was expected or first guessed, so that one outage isn't learned as normal.
- A partial delivery counts by its share of the order, so one straggling unit doesn't make a whole order late.

### Dates
- A stock's *clock* is the latest date that a call was given, unless `reorder` has set it back. A report that's dated before the clock lets no time pass, however old it is. Nor does a `reorder` that's up to 12 horizons behind.
- Once the clock has been set back, time runs on from there. When a call is nearer to the latest date than to the clock, time runs from that date again.
- The time up to a date in the future counts as quiet. If the date is within 12 horizons, the requests until then count without any time.

### Changing settings
- A change has no date. It lets no time pass, and the next call goes by the new settings for all the time since the last one.
- A pending raise keeps the horizon that it was made with. A surplus that's under way keeps the time that it has lasted, and is judged by the new length.
- Wider limits don't bring back what a `reorder` has already judged. A shortage that found the target at its upper limit earns no raise later, and a long surplus that left nothing to cut is counted again from that `reorder`.
