# Notes

## Open questions about the spec
- The spec doesn't say whether an order may mix pack sizes. Here it may.

## Rules that must always hold
1. What I have on hand is what I received, minus what I used and what expired.
2. What's already on order counts toward my target, so I never order it again.
3. Time that I spend out of stock is never taken as low demand.
4. Every order is a whole number of packs, in sizes that I permit.
5. My target only rises after stock ran low, and only falls after a long surplus.
6. One adjustment takes effect before the next one is made.
