# Notes

## Open questions
SPEC.md is a brief, so these were decided without the owner.

1. **Which marketplace?** None is named, so the program speaks a small API of its own. It relies on
   the marketplace to carry out a call within 30 seconds or never. Without some such limit, a lost
   call could start a coupon at any later time, and no order of calls would be safe.
2. **How do discounts stack?** The item's one discount comes off first. Then every coupon whose
   minimum spend the basket reaches comes off the basket, and the basket's items share that in
   proportion to their prices. A buyer may fill the basket with anything. Fractions of a fen go to
   the buyer. Percentage coupons, and subsidies that the marketplace pays for, aren't modeled.
3. **What if an item's normal price is below its floor?** Restoring it would break the floor, and
   not restoring it would break the promise of exact prices. So the festival is refused.

## Rules that must always hold
1. No step takes an item below its floor, in whole fen, whatever else is in the buyer's basket and
   however much of a batch is applied.
2. A change that wasn't confirmed may or may not be live. So a discount whose removal wasn't
   confirmed is still running, and what depends on that removal is held back.
3. My normal prices are saved before anything changes, and no crash or second start overwrites them.
4. Ending the festival restores exactly the prices, discounts and coupons that were saved.
5. My best sellers switch first.
6. I'm only told that a switch is complete when the marketplace shows that it is.
7. A dry run changes nothing.
