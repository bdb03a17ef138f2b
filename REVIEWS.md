# Reviews

## 2027-01-08, at 1f7d219
I found two small bugs. Neither breaks a floor, and neither is in `--only`.

### What I tried
All of it used the built program and a stand-in marketplace.
- 1,200 generated shops with the tightest floors, in 9,257 runs of `start`, `end` and `end --only`, with refusals, half-applied batches and items selling out. Floors, plans, counts, exit codes and restored offers all matched a separate model.
- Lost, slow and late calls, redirects, many 4xx and 5xx answers, Retry-After, the rate limit, two runs at once, and a kill during `--only` whose call landed late.
- Odd SKUs and amounts, broken CSV, a piped sheet, mistyped command lines, and a saved file that was cut short, doubled, linked or removed during a run.
- Shops of up to 200,000 items, and up to 30 coupons.

Unless a case says otherwise, the shop has a cup at 40.00, tea at 100.00 and the coupon member (20.00 off 100.00). The festival has the coupon big (50.00 off 300.00) and this sheet:

    sku,floor,price,discount,coupons
    cup,30,30,,no
    tea,60,80,,

### Bugs
1. **A space beside the heading `coupons` makes `start` ignore that column, without a word.**
   - Input: the heading line `sku,floor,price,discount,coupons ` (it ends in a space), with the rows `cup,20,30,,no` and `tea,60,80,,`. Run `start`. `plan-start` also ignores the column with a space before its name.
   - Right answer: the cup is left out and sells for 30.00, since NOTES.md says that the sheets' cells are trimmed. Failing that, the sheet is refused, as it is for a space before `floor`. A spreadsheet doesn't show the space.
   - What it did: it printed `2 of 2` and `The switch is complete`, and exited with 0. The cup takes coupons, and can be had for 25.00.
2. **`start` and `end` refuse a state folder whose full path ends in `/.`.**
   - Input: `--state "$PWD/." start items.csv coupons.csv`, as a script's `"$PWD/$(dirname "$0")"` can give.
   - Right answer: it switches, since README.md asks only for a full path. `plan-start` and `status` accept that path, and `start` accepts one that ends in `/./` or `/..`.
   - What it did: it changed nothing, and exited with 2 and `the path or the operation is invalid`, naming neither the path nor `--state`.

### For the owner to decide
I saw each of these happen. They're documented or may be deliberate, but they could cost you. The worst come first.
1. **A skipped item's normal price can be lost for good.** The cup sells out, and `end --skip-missing` exits with 0 without naming it. It comes back at 30.00, left out, and both `end` and `end --only cup` say that the festival has ended. The next `start` saves 30.00 as its normal price, in place of 40.00. Should a skipped item still be restorable?
2. **One missing item carries old prices into the next festival.** The cup is delisted, so `end` restores the rest and exits with 1. Tea's normal price is later raised to 120.00. The next `start` doesn't say that it's keeping the old prices, and its `end` puts tea at 100.00. Should `start` say so?
3. **A mistyped `--state` saves the festival's prices as normal.** A second `start` makes the new folder, and `end` there says that the switch is complete, with the cup at 30.00 and big running. The first folder still has the right prices. Should the folder have to exist already?
4. **An item that the program didn't see can sell below its floor.**
   - The cup is sold out before the first `start`, so its row is skipped. Under 90.00 off 300.00 it comes back at 28.00, against its row's floor of 30.00. There's no `At risk` line, and `status` doesn't flag it.
   - A pot at 50.00, with a row's floor of 50.00, is listed during `start`. It's named afterwards, but big has started, and it sells for 41.66.
   - The cup is let in by hand and sells out. `end` starts member, and it comes back at 24.00.
5. **`--only` can leave an item far dearer than either offer.** Tea is normally 200.00 with 50% off, and its row is `tea,85,110,none,`. `end --only tea` raises the price, holds the discount back, and leaves tea at 200.00. The report says to run it again, which won't help while big runs. This is the open question in NOTES.md. Should such an item be left alone?
6. **`end` can say that it's complete, with no warning, while an item is below its floor.** With 20.00 off anything started by hand, a repeated `end --only cup` exits with 0 while the cup sells for 20.00. `end --floors` does the same for a new pot at 50.00 with a floor of 50.00, if member ran all through the festival. Should the report name them?
7. **Running `start` again revives a doorbuster that `--only` ended.** The ticket asks for that, but README.md also says to run the command again whenever an item is listed or comes back. The cup goes back to 30.00, and the report doesn't name it.
8. **One item can hold up the rest.** If it sells out before its page is read, the run exits with 2 and `listed 1 of 2 items`, and doesn't read again, even for `--only` on another item. If the marketplace answers 400 to a batch for one bad entry, the others fail with it in every round.
9. **A heading `Coupons` counts as another column,** with the same result as bug 1. Should it be refused?
10. **A new best seller with no floor slows the end of a very large shop.** With 60,000 items and 10 coupons, `plan-end` took 41 s with it and 1.5 s without. With 20,000 items it took 3.5 s.
