# Notes

## Rules that must always hold
1. No step takes an item below its floor, in whole fen, whatever else is in the buyer's basket and
   however much of a batch is applied. So an item that can't bear the coupons never gets them, even
   for a moment, whichever calls fail, are lost or land late.
2. A change that wasn't confirmed may or may not be live, and what depends on it is held back. So a
   discount whose removal wasn't confirmed is still running. An item counts as left out only once
   the marketplace has confirmed or shown that, and not while a call to let it in is unconfirmed.
3. My normal prices are saved before anything changes, and no crash or second start overwrites them.
4. Ending the festival restores exactly what was saved: the prices, even one of 0, the discounts,
   the coupons, and which items take them.
5. My best sellers switch first.
6. I'm only told that a switch is complete when the marketplace shows that it is, and after its last
   page counts no more items than were read.
7. Looking at a plan or the status changes nothing.
8. Unless I say to skip it, no coupon starts that would put a saved item below its floor when it
   comes back as the program left it.
9. `--only` changes no coupon and no item that I didn't name, and never ends the festival.
10. When every call works and nobody else edits the shop, `--only` gives an item both its saved
    price and its saved discount, or changes neither.

## Other rules
- An item's one discount comes off first. Then every coupon whose minimum spend the basket reaches
  comes off the basket, and the items that take coupons share that in proportion to their prices. A
  buyer may fill the basket with anything. Fractions of a fen go to the buyer. Percentage coupons,
  and subsidies that the marketplace pays for, aren't modeled.
- A plain `end` undoes changes that were made by hand during the festival: a saved item gets its
  saved offer, and a coupon that wasn't saved is stopped.
- Old coupons stop first. A new one starts once they've all stopped and every item can bear it.
- A price goes up before its discount changes, and comes down after. An item is left out of the
  coupons before both, and let in after both. Each change waits for the earlier ones to be
  confirmed, even if the floor would allow it, and its `Held back` line names the first that isn't.
- Letting an item in must clear its floor under every coupon that may be running, unless it makes
  the item no cheaper.
- Leaving out and letting in are one kind of call, so a batch may have both.
- The best seller that's ready decides each batch's kind, and the next best fill it. The marketplace's
  `sold` ranks them, and the SKU breaks a tie.
- An item that someone else has put below its floor may be made dearer, but no cheaper. No coupon
  starts until it's back at its floor, or is left out.
- A left-out item needs a row and must clear its floor, at its price after its own discount. It
  holds no coupon back, even if it has no floor or is below it.
- Whether an item takes coupons is part of its offer. In a file that was saved without that setting,
  every offer takes them.
- `start` and `plan-start` report a bad sheet before they look at the marketplace's settings.
- A call is tried up to five times, however many others have failed, and waits as long as
  Retry-After asks, up to a day in all. After three calls of one kind fail in a row, the round makes
  no more of that kind.
- After a round with an unconfirmed or repeated call, or a run that was cut off, the program waits 31
  seconds before it reads the shop. `status` doesn't wait, and says that more changes may land.
- A round in which a call failed or was repeated is followed by another, up to three in all. A change
  that's simply refused doesn't cause one.
- `start` during a festival applies the new sheets and floors, and keeps the saved prices. An item
  that was listed since is saved at its present offer.
- A `start`'s `Kept` lines compare only prices, before any discount. The previous `start`'s price is
  the one that it meant to set, even if that failed. It has none for an item that it skipped, so one
  that comes back at an earlier `start`'s price is named.
- A row for an item that isn't in the shop is named and skipped, and so is its floor. If the item
  was saved earlier, it keeps the floor that it had, and the row's price doesn't count as an offer
  that it could come back at.
- Only ASCII spaces are trimmed from the sheets' cells and headings. A SKU with one at either end
  can't have a row, so `start` is refused.
- An item that's listed while `start` is running is named, and the switch isn't complete until
  another `start` has checked and switched it.
- `end` leaves an item that was listed during the festival as it is. If it takes coupons, none is
  restored until it has a floor, which `end --floors ITEMS` can give. That sheet's other cells are
  checked, but not used.
- A saved item that's no longer in the shop keeps the festival open, so that it can be restored when
  it's back. `end --skip-missing` ends the festival without it, unless it's back before that run
  finishes.
- `--skip-missing` lasts for one run, so the next one counts the missing items again.
- `--only` takes the coupons as each reading of the shop shows them, so one that starts or stops
  during the run is left that way, and doesn't keep the switch from being complete.
- `--only` is complete once the named items are at their saved offers, even if a change by hand has
  left one below its floor there.
- When `--only` holds back both a price and a discount, both lines give the lowest price after the
  first of the two that would break the floor.
- `--only` matches a SKU exactly. Its refusal names every SKU that wasn't saved, and comes once the
  shop has been read, and its festival is known to be on.
- An item that sells out after `--only` has restored it is still judged at its festival offers too.
- `end` after the festival is over changes nothing and exits with 0, once it has read the shop and
  seen that the festival was that shop's. It doesn't read `--floors`, and prints no `Kept` or
  `At risk` line. The saved prices stay in the state folder until the next `start`, for any shop,
  replaces them.
- A second `start` or `end` is refused while one is running. So are saved prices that are damaged or
  belong to another shop, and a listing with an item missing or repeated.
