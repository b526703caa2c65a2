# Notes

## Rules that must always hold
1. What I have on hand is what I received, minus what I used and what expired.
2. After a reorder, what's on hand and on order covers my target and all that I owe. What's already on order counts, so I never order it again.
3. Time that I spend out of stock is never taken as low demand. A withdrawal or a delivery from before a request went unmet never turns the outage after it into low demand.
4. Every order is a whole number of packs, in sizes that I permit when it's placed.
5. My target only rises after stock ran low, and only falls after a long surplus. Unless I set a shorter one, that's 7 days of surplus or more.
6. One adjustment takes effect before the next one is made.
7. A shortage that the excused units would have covered doesn't raise my target, unless the forecast calls for it.
8. Units that I owe are never given to a new withdrawal.
9. A waiting request counts as demand once, however long it waits.
10. Changing settings never changes my books, my outstanding orders, my waiting requests, or the learned demand and delivery time. Changing them to what they already are changes nothing at all.
11. The order in which I report one truck's deliveries, all with one date, changes the learned delivery time only by rounding. This covers a truck whose deliveries have no other truck's among them. Any other call can come between.

## Other rules
- An order may mix pack sizes. It has less than one smallest pack to spare, and needn't be the closest fit.
- A request that's reported unmet is lost. Nothing is held or ordered for it.
- A request that's recorded waits, and what it lacks is *owed*, up to 10^18 units in all. The *balance* is what's on hand less what's owed, and the *free* units are the balance, or none if it's negative.
- Waiting requests are numbered from 1 in each stock. No number is used again, and a refused request takes none.
- A withdrawal takes only free units. Its refusal says how many are free, and calls them on hand if nothing is owed. Any unit on hand can expire, and what's owed stays owed.
- An order is due when the balance and what's on order are below the target. `max_target` doesn't limit what's ordered for waiting requests.
- Recording a request teaches and adjusts as a withdrawal of its free units would, followed by a report of the rest as unmet. The rules below about withdrawals and unmet requests apply to those two parts, each by its own size.
- Any waiting request can be served, wholly or partly, from any units on hand. Serving only reports the time and moves the books: it isn't demand or running low, and ends no outage or surplus.
- Giving up on a request leaves what it taught, and the orders. It doesn't end an outage that an unmet request began. After it, neither the units that a raise waits for nor those excused are more than the balance lacks of the target.
- Promises share out what's on hand, and then what the outstanding orders lack, earliest expected first, to the requests by number. A request is expected on the date of the order that brings its last unit, even if that's past.
- Running low, surpluses, pending adjustments and excused units go by the balance. So a raise also waits for what was owed when it was made.
- Demand is the rate while in stock. It's averaged over four horizons, four days or 16 requests, whichever is longest. A younger stock averages over its time in stock so far, with the first guess as one horizon of it.
- A save from a release that had a shorter memory is as young as that memory was.
- A stock is out when nothing is free, and also from an unmet request until a delivery or a withdrawal that's dated no earlier than the outage's latest-dated unmet request. An earlier one is booked as usual, and leaves the stock out.
- Once `reorder` has set the clock back to before that request, any withdrawal or delivery ends the outage, until another request goes unmet. The same goes for an outage in a save from a release that didn't keep the date.
- Unmet requests raise the learned demand only by what they exceed it by.
- If a stock is drawn on after an outage and is out again within a sixteenth of that outage (or of a horizon, if that's less), it's selling out. Until a delivery lasts longer, or goes untouched for a sixteenth of a horizon, its withdrawals count as unmet requests do, and its moments in stock don't lower the learned demand. A withdrawal that's only reported during the outage after it doesn't count as following that outage.
- Each report counts as one request, so reporting a day's total at once earns a larger cushion.
- The opening stock counts as received, and the first filling counts as a pending raise.
- Expired units that take the balance below the target are *excused* until they're replaced: a shortage is judged as if they were still on hand. So they cover a negative balance first, and each of the rest excuses one unmet unit. A lost request uses up those that excuse it, and a waiting one doesn't.
- They're replaced, unit for unit, by `receive_unordered` and by deliveries of any order that `reorder` returned after the expiry was reported. An order that was already outstanding doesn't replace them.
- After any delivery, no more units stay excused than the balance lacks of the target.
- Whatever ends an excuse takes the oldest units first. So if orders arrive out of turn, the newest expired units may wait for one more delivery.
- A request that's larger than the whole target still counts as running low, even if a cut left that many units excused, since the forecast then needs more than the target.
- In a save from a release that didn't tell orders apart, any delivery replaces the expired units that it holds.
- A raise adds the unmet units and half of the cushion, or more if the forecast calls for it.
- Units that go unmet while a raise is pending cause another only if they exceed that raise, and came within a horizon of it. A request that's larger than the target always does.
- A cut takes half of what was neither touched nor called for by the forecast. A stock that nobody uses is therefore cut once, and then waits to be run down.
- A surplus has to last for at least one horizon, whatever `long_surplus` says.
- Until it's long, only a request, or a clock that's set back, can end a surplus. Its length is taken up to the `reorder` that judges it, even if a report was dated later. Time out of stock that expiry caused just pauses it, and quiet time counts however few units are on hand.
- The target is at least 1, since demand can't be seen at an empty shelf.
- A delivery counts as at most three times as slow as was expected or first guessed, so that one outage isn't learned as normal. A canceled order teaches nothing.
- Deliveries that are reported one after another are one *truck* if they're dated within an hour of the first, or a quarter of the learned delivery time if that's less. The learned time covers about eight orders, and a truck counts as up to four of them, by the mean and the spread of all its waits.
- A rationing supplier's delays are learned as delivery time, so the orders grow, and `max_target` is the only limit.
- A partial delivery counts toward the delivery time by its share of the order, so one straggling unit doesn't make a whole order late.
- A delivery of more than its order lacked is all counted, and closes only that order. A delivery for a closed order is refused.
- `reorder` must be given the present time, and a very old date sets the clock back.
- Time that has been counted isn't judged again for a late report.
- A date in the future is believed. The time up to it counts as quiet, and if it's within 12 horizons, the requests until then count without any time.
- A report that's dated before the stock's clock lets no time pass, however old it is. Nor does a `reorder` that's up to 12 horizons behind. An earlier `reorder` means that the clock was set back, and time runs on from there. Once a call is nearer to the latest time than to the set-back clock, time runs from the latest again.
- A count of zero only reports the time. A waiting request is for one unit or more.
- A stock can receive 10^18 units in its life, and refuses more.
- The pack sizes, the review interval, the long surplus and the two limits can be read and changed. The first guesses can't.
- A change of settings is refused whole if a new stock wouldn't accept its values, or if its limits leave out the present target. A limit can be set as far as the target itself.
- A change has no date. It lets no time pass, teaches nothing and orders nothing, and the next call goes by the new settings for all the time since the last one.
- A change leaves the target, its cushion and any pending adjustment as they are. A pending raise keeps the horizon that it was made with.
- A surplus that's under way keeps the time that it has lasted, and is judged by the new length.
- Wider limits don't bring back what a `reorder` has already judged. A shortage that found the target at its upper limit earns no raise later, and a long surplus that left nothing to cut is counted again from that `reorder`.
- A review interval or a long surplus of more than 70 years reads back to within a millisecond, and a shorter one exactly.
- A save that was edited by hand is at its editor's risk.
