# Notes

## Rules that must always hold
1. No step takes an item below its floor, in whole fen, whatever else is in the buyer's basket and
   however much of a batch is applied. So an item that can't bear the coupons never gets them, even
   for a moment, whichever calls fail, are lost or land late.
2. A change that wasn't confirmed may or may not be live, and what depends on it is held back. So a
   discount whose removal wasn't confirmed is still running. An item counts as left out only once
   the marketplace has confirmed or shown that, and not while a call to let it in is unconfirmed.
3. My normal prices are saved before anything changes, and no crash or second start overwrites them.
4. Ending the festival restores exactly what was saved: the prices, even one of 0, the discounts,
   the coupons, and which items take them.
5. My best sellers switch first.
6. I'm only told that a switch is complete when the marketplace shows that it is, and after its last
   page counts no more items than were read.
7. Looking at a plan or the status changes nothing.
8. Unless I say to skip it, no coupon starts that would put a saved item below its floor when it
   comes back as the program left it.
9. `--only` changes no coupon and no item that I didn't name, and never ends the festival.
10. When every call works and nobody else edits the shop, `--only` gives an item both its saved
    price and its saved discount, or changes neither.

## Other rules

### Prices and floors
- A basket gets every coupon whose minimum spend it reaches. Fractions of a fen go to the buyer.
- A left-out item must still clear its floor, at its price after its own discount. It holds no
  coupon back, even if it has no floor or is below it.
- Letting an item in must clear its floor under every coupon that may be running, unless it makes
  the item no cheaper.
- An item that someone else has put below its floor may be made dearer. No coupon starts until it's
  back at its floor, or is left out.

### The order of the calls
- Old coupons stop before anything else is sent.
- A price goes up before its discount changes, and comes down after.
- Each of an item's changes waits for its earlier ones to be confirmed, even if the floor would
  allow it, and its `Held back` line names the first that isn't.
- A price and a discount are held back together in any switch that changes no coupon, and not just
  with `--only`. Both lines give the lowest price after the first that would break the floor.
- The marketplace's `sold` ranks the items, and the SKU breaks a tie.
- Leaving out and letting in are one kind of call, so a batch may have both.

### When calls fail
- A call is tried up to five times, however many others have failed, and waits as long as
  Retry-After asks, up to a day in all.
- A run works in rounds. Each sends what it safely can, and then reads the shop again. A round in
  which a call failed or was repeated, or a change was unconfirmed, is followed by another, up to
  three in all. A change that's simply refused doesn't cause one.
- Any call that ends without results counts toward the three in a row that block their kind. Each
  round counts afresh.
- The wait after a round with an unconfirmed or repeated call, or a run that was cut off, is 31
  seconds. In its place, `status` says that more changes may land.

### Refusals
- A run without a full path for `--state` reads no sheet. `start` and `plan-start` report a bad
  sheet before they look at the marketplace's settings.
- A sheet is refused if two rows name the same SKU or coupon, or two headings name the same column.
  A column that's ignored may be repeated.
- A SKU with an ASCII space at either end can't have a row, so `start` is refused.
- A second `start` or `end` is refused while one is running. So are saved prices that are damaged or
  belong to another shop, and a listing that lacks an item, or repeats an item or a coupon.

### Starting
- A row for an item that isn't in the shop is named and skipped, and so is its floor. If the item
  was saved earlier, it keeps the floor that it had, and the row's price doesn't count as an offer
  that it could come back at.
- An item that's listed while `start` is running is named, and the switch isn't complete until
  another `start` has checked and switched it.
- During a festival, `start` and `plan-start` begin with the time when the prices were saved, and
  then their `Kept` lines, in SKU order. Those compare prices before any discount. The previous
  `start`'s price is the one that it meant to set, even if that failed. It has none for an item that
  it skipped, so one that comes back at an earlier `start`'s price is named.

### Ending
- A saved floor always stands, and a row of `--floors` that differs gets a `Kept` line. That sheet's
  other cells are checked, but not used.
- `end` after the festival is over changes nothing and exits with 0. It doesn't read `--floors`, and
  prints no `Kept` or `At risk` line. The saved prices stay in the state folder until the next
  `start`, for any shop, replaces them.

### Missing items
- A missing item's left-out offer holds no coupon back, though it can put the item at risk. A coupon
  that's already running isn't stopped for a missing item, and every other change goes ahead.
- An `At risk` line doesn't change the exit code, and nor does a `Kept` line.
- `--skip-missing` lasts for one run, and doesn't skip an item that's back before that run finishes.
- An item that sells out after `--only` has restored it is still judged at its festival offers too.

### `--only`
- It matches a SKU exactly. If any wasn't saved, it's refused and names each, once the shop has been
  read and its festival is known to be on. It's also refused with `--skip-missing` or `--floors`. If
  nothing was saved, or the festival is over, it answers as a plain `end` or `plan-end` does.
- Only the named items count in `Items at their normal prices` and in `Not in the shop` lines. It's
  complete once they're all in the shop at their saved offers, even if a change by hand has left one
  below its floor there.
- It takes the coupons as each reading of the shop shows them, so one that starts or stops during
  the run is left that way, and doesn't keep the switch from being complete.
- A doorbuster may get its price back, and stay left out until the festival ends. If floors are all
  that's in the way, the report ends with `The rest can't be done while these coupons run.`

### Older saved files
- In a file from before items could be left out, every offer takes coupons.
- One that an earlier version saved in ./price-switch-state opens with that folder's full path.
