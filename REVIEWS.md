# Reviews

## 2027-01-08, at 1f7d219
I found two small bugs. Neither breaks a floor, and neither is in `--only`.

### What I tried
All of it used the built program and a stand-in marketplace.
- 1,200 generated shops with the tightest floors, in 9,257 runs of `start`, `end` and `end --only`, with refusals, half-applied batches and items selling out. Floors, plans, counts, exit codes and restored offers all matched a separate model.
- Lost, slow and late calls, redirects, many 4xx and 5xx answers, Retry-After, the rate limit, two runs at once, and a kill during `--only` whose call landed late.
- Odd SKUs and amounts, broken CSV, a piped sheet, mistyped command lines, and a saved file that was cut short, doubled, linked or removed during a run.
- Shops of up to 200,000 items, and up to 30 coupons.

Unless a case says otherwise, the shop has a cup at 40.00, tea at 100.00 and the coupon member (20.00 off 100.00). The festival has the coupon big (50.00 off 300.00) and this sheet:

    sku,floor,price,discount,coupons
    cup,30,30,,no
    tea,60,80,,

### Bugs
1. **A space beside the heading `coupons` makes `start` ignore that column, without a word.**
   - Input: the heading line `sku,floor,price,discount,coupons ` (it ends in a space), with the rows `cup,20,30,,no` and `tea,60,80,,`. Run `start`. `plan-start` also ignores the column with a space before its name.
   - Right answer: the cup is left out and sells for 30.00, since NOTES.md says that the sheets' cells are trimmed. Failing that, the sheet is refused, as it is for a space before `floor`. A spreadsheet doesn't show the space.
   - What it did: it printed `2 of 2` and `The switch is complete`, and exited with 0. The cup takes coupons, and can be had for 25.00.
2. **`start` and `end` refuse a state folder whose full path ends in `/.`.**
   - Input: `--state "$PWD/." start items.csv coupons.csv`, as a script's `"$PWD/$(dirname "$0")"` can give.
   - Right answer: it switches, since README.md asks only for a full path. `plan-start` and `status` accept that path, and `start` accepts one that ends in `/./` or `/..`.
   - What it did: it changed nothing, and exited with 2 and `the path or the operation is invalid`, naming neither the path nor `--state`.

### For the owner to decide
I saw each of these happen. They're documented or may be deliberate, but they could cost you. The worst come first.
1. **A skipped item's normal price can be lost for good.** The cup sells out, and `end --skip-missing` exits with 0 without naming it. It comes back at 30.00, left out, and both `end` and `end --only cup` say that the festival has ended. The next `start` saves 30.00 as its normal price, in place of 40.00. Should a skipped item still be restorable?
2. **One missing item carries old prices into the next festival.** The cup is delisted, so `end` restores the rest and exits with 1. Tea's normal price is later raised to 120.00. The next `start` doesn't say that it's keeping the old prices, and its `end` puts tea at 100.00. Should `start` say so?
3. **A mistyped `--state` saves the festival's prices as normal.** A second `start` makes the new folder, and `end` there says that the switch is complete, with the cup at 30.00 and big running. The first folder still has the right prices. Should the folder have to exist already?
4. **An item that the program didn't see can sell below its floor.**
   - The cup is sold out before the first `start`, so its row is skipped. Under 90.00 off 300.00 it comes back at 28.00, against its row's floor of 30.00. There's no `At risk` line, and `status` doesn't flag it.
   - A pot at 50.00, with a row's floor of 50.00, is listed during `start`. It's named afterwards, but big has started, and it sells for 41.66.
   - The cup is let in by hand and sells out. `end` starts member, and it comes back at 24.00.
5. **`--only` can leave an item far dearer than either offer.** Tea is normally 200.00 with 50% off, and its row is `tea,85,110,none,`. `end --only tea` raises the price, holds the discount back, and leaves tea at 200.00. The report says to run it again, which won't help while big runs. This is the open question in NOTES.md. Should such an item be left alone?
6. **`end` can say that it's complete, with no warning, while an item is below its floor.** With 20.00 off anything started by hand, a repeated `end --only cup` exits with 0 while the cup sells for 20.00. `end --floors` does the same for a new pot at 50.00 with a floor of 50.00, if member ran all through the festival. Should the report name them?
7. **Running `start` again revives a doorbuster that `--only` ended.** The ticket asks for that, but README.md also says to run the command again whenever an item is listed or comes back. The cup goes back to 30.00, and the report doesn't name it.
8. **One item can hold up the rest.** If it sells out before its page is read, the run exits with 2 and `listed 1 of 2 items`, and doesn't read again, even for `--only` on another item. If the marketplace answers 400 to a batch for one bad entry, the others fail with it in every round.
9. **A heading `Coupons` counts as another column,** with the same result as bug 1. Should it be refused?
10. **A new best seller with no floor slows the end of a very large shop.** With 60,000 items and 10 coupons, `plan-end` took 41 s with it and 1.5 s without. With 20,000 items it took 3.5 s.

## 2027-01-08, a second review, at acb06ba
I looked where the review above didn't, and found three more bugs. The first needs unlucky timing, the second a very flaky marketplace, and the third is small. The code hasn't changed since that review, so its findings still stand.

### What I tried
All of it used the built program and a stand-in marketplace with pages of 100 items.
- Items that are listed, come back or sell out during a run or its last reading, an empty shop, and what one festival leaves for the next.
- A marketplace that stays flaky or over its limit for minutes, refusals that never clear, mixed answers to one call's tries, and a late stop of a coupon whose id is used again.
- SIGINT, SIGTERM and SIGHUP during a call, a Retry-After and the 31 s wait, full or closed outputs, and a save that fails.
- HTTPS, addresses with a path or a query, chunked replies, closed connections, odd JSON in a listing, Unicode spaces, spreadsheets' number formats, and odd or linked state folders.
- Up to 60,000 items with every discount refused or one item holding the coupons back, and 20,000 with small batches or a fifth sold out.

The shop and the festival are those of the review above, unless a case says otherwise. "More items" are x00000, x00001 and so on, each at 100.00 with a row such as `x00000,60,80,,`. `--rate` and `--batch` are at their defaults in bugs 1 and 2.

### Bugs
1. **An item that appears while the shop is being read back can be missed, and the switch is called complete.**
   - Input: 5,000 more items, and a complete `start`. The cup sells out. Run `end --skip-missing`, and bring the cup back just after the first page of the closing reading. That's 11 s and 50 calls before the run finishes.
   - Right answer: exit code 1, with the festival still on, as when the cup comes back before that reading. NOTES.md says that it's skipped "unless it's back before that run finishes". No program can see the last instant, but this lasts for the whole reading, a quarter of the run.
   - What it did: it printed `5001 of 5001` and `The switch is complete`, and exited with 0. The cup stays at 30.00 and left out, and another `end` says that the festival has already ended.
   - `start` does the same. With the row `pot,45,60,,no`, list a pot at 50.00 at that point. It printed `Skipped: pot isn't in the shop` and `The switch is complete`, and exited with 0, while the pot sold for 41.66. NOTES.md says that the switch isn't complete if an item is listed while `start` is running.
2. **A flaky marketplace stops the retries, so a large shop can't be restored while that lasts.**
   - Input: 10,000 more items, and a complete `start`. The marketplace then answers every second request with a 502, so every call would work on its second try. Run `end`.
   - Right answer: it restores the prices, since NOTES.md gives a call up to five tries.
   - What it did: after 25 s it gave up on a page that it had tried once, printed `its retry budget is used up (see Retry.budget)`, and exited with 2. Three runs in a row did that, and sent no change. `status` fails the same way. With every third request failing, it read a shop of 20,000.
3. **A full-width or no-break space isn't trimmed from a cell.** A Chinese keyboard can type the first (U+3000), and a pasted web page can bring the second (U+00A0).
   - Input: the cup's row with either space after `cup`. Run `start`.
   - Right answer: it switches, since NOTES.md says that the sheets' cells are trimmed.
   - What it did: it exited with 2 and `cup has no row, so it has no floor`, though the row looks right.
   - In a coupon's id it isn't refused. With tea's floor at 50, put `big,300,50` in the sheet twice, once with U+3000 after `big`. Both coupons started, tea sold for 53.33 in place of 66.66, and the run exited with 0. With a plain space, it's refused with `big already has a row`.

### For the owner to decide
I saw each of these happen. They're documented or may be deliberate, but they could cost you. The worst come first.
1. **If a saved coupon can't be started again, no command ends the festival.** The marketplace refuses member as expired. `end` exits with 1 every time, even with `--skip-missing`. Running it again, as the report says to, stops a replacement coupon that you started by hand, and takes tea from its new normal price of 120.00 back to 100.00. The next festival's `end` restores 100.00 too. Should there be a way to give a coupon up?
2. **A `start` that changed nothing still fixes the normal prices.** Every change gets a 403, so the shop stays as it was. Later you raise tea to 120.00 and add a coupon. The real `start` and `end` then both exit with 0, leaving tea at 100.00 and that coupon stopped. This is another way into the second gap above.
3. **A floor from `end --floors` is dropped if its item sells out, even during that run.** A new pot is at 50.00, with a floor of 41.00, so the plan holds member back. In the run, the pot sells out and one call gets a 502. The second round starts member, and the run exits with 0, with no `At risk` line. The pot comes back at 40.00. Should an item that has been seen keep its floor?
4. **Three calls that the marketplace rejects block all later ones of their kind, in every round and run.** With a 400 for one item in each of the first three batches, 0 of 1,000 prices changed. With a 400 for the sheet's first three coupons, the fourth was never sent. The report gives only `answered 400`, without the marketplace's reason. Should a 4xx count toward the three?
5. **A doorbuster that's listed during the festival can't be left out by the sheet.** A pot is listed at 50.00, taking coupons, and its row is `pot,50,50,,no`. `start` is refused, because that offer would be saved as normal and can't bear member. The pot goes on selling for 41.66 until you leave it out by hand.
6. **`start` can leave an item far dearer than either offer, as `--only` can.** Tea goes from 200.00 with 50% off to 80.00 with none. If its price is refused, it stays at 200.00. Even when every call works, the worst seller of 5,000 was at 200.00 for 22 s, because its discount filled a best seller's batch.
7. **Deepening a coupon can leave the shop with none.** The cup's row is `cup,25,30,,`, and it sells out. A second `start` changes big to 60.00 off. It stops the old big, and then holds the new one back for the cup, as its plan shows. Should the old one keep running?
8. **A coupon's other fields aren't restored.** A member that was listed with `"members_only":true` came back without it, and `end` exited with 0. README.md's API has no such field, but a real marketplace may. Should such a coupon be refused?
9. **A 503 with Retry-After costs the 31 s wait,** though README.md says that it did nothing. A coupon that always got one took 107 s to report, against 15 s with a 429, and the report said that the server may have handled it.
10. **One doorbuster halfway down the ranking slows the plan,** if it can't bear the new coupons until it's left out. With 20,000 items and 30 coupons, `plan-start` took 14 s with it and 1 s without. With 10 coupons and `--batch 1`, it took 44 s against 3 s.
