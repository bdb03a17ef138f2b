# Festival Price Switch
`price-switch` moves a shop's prices, item discounts and coupons to a festival's and back, through a rate-limited marketplace. Discounts stack, so a new price with an old coupon could give goods away. You give each item a *floor*, the least that it may sell for, and the program orders its calls so that no step goes below that. Your best sellers switch first.

## Try it
This takes a stand-in shop of four items through a festival, with the sheets in example/:

    stet build
    python3 test/market.py 8099 & sleep 1
    export MARKET_URL=http://127.0.0.1:8099 MARKET_TOKEN=placeholder
    tmp/main --state "$PWD/price-switch-state" plan-start example/items.csv example/coupons.csv
    tmp/main --state "$PWD/price-switch-state" start example/items.csv example/coupons.csv
    tmp/main --state "$PWD/price-switch-state" end --only cup
    tmp/main --state "$PWD/price-switch-state" status
    tmp/main --state "$PWD/price-switch-state" plan-end
    tmp/main --state "$PWD/price-switch-state" end
    kill $!

## Running a festival
Set MARKET_URL to the marketplace's address, and MARKET_TOKEN to your shop's token. Every command needs `--state`, with the full path of a folder for your saved prices. **Give the same folder to every run on a shop.** During a festival, a `start` with another folder would save the festival's prices as your normal ones.

The program makes at most 5 calls a second, with up to 50 items in each. `--rate` and `--batch` change those.

### 1. Write the two sheets
Both are CSV in UTF-8, with amounts in yuan. Capitals in a heading don't matter, and other columns are ignored. The items sheet needs a row for every item in the shop:

    sku,floor,price,discount,coupons
    tea,60,80,10%,
    cup,25,25,,no

- A `floor` may be 0, as for a free gift, but a `price` of 0 is refused as a likely slip.
- A `discount` is a whole percentage off (`10%`), an amount off (`15.00`) or `none`.
- The column `coupons` is optional, and takes `yes` or `no`. An item with `no` is *left out* of all coupons, which suits a doorbuster that's priced at its floor.
- A blank `price`, `discount` or `coupons` keeps the normal one.

The coupons sheet lists all that run during the festival. Any others are stopped until it ends.

    id,min_spend,off
    midnight,300,45

A floor has to hold against the cleverest buyer. Here tea costs 72.00 after its discount. In a basket that's filled to exactly 300.00, it gets its share of the 45.00, so its *lowest price* is 61.20. The cup is left out, so its lowest price is its own 25.00.

### 2. Start
`plan-start ITEMS COUPONS` lists the calls, with the lowest prices after each, and changes nothing. `start ITEMS COUPONS` saves your normal prices and makes the calls. Both refuse if an item has no floor, or if its festival price or its normal one would break that floor.

`start` and `end` read the shop back when they finish, and list each change that failed or was held back. Run the same command again to go on, even after a crash, and whenever an item is listed or comes back. Don't edit the shop by hand during a run.

| Exit code | What it means |
|-|-|
| 0 | The switch is complete. |
| 1 | The switch isn't complete. |
| 2 | The run stopped before it changed anything. |
| 3 | The report couldn't be printed. |

### 3. While the festival is on
`status` shows what's live, whether each item takes coupons, and its lowest price.

To change the festival, edit the sheets and run `start` again. It keeps the saved prices, says so, and saves any newly listed item as it is. A `Kept` line names each item whose live price was neither its saved one nor the previous `start`'s, in case you meant that as its new normal price.

To end a doorbuster early, run `end --only SKU`, and repeat the option for more items. They get their saved price, discount and `coupons` setting back. Everything else stays as it is, and the festival stays on, so a later `start` applies its sheets to them again. A change that would break a floor under the running coupons is held back. If that's an item's price or its discount, both are.

### 4. End
`plan-end` lists the calls, and takes the same options as `end`. `end` restores the saved prices, discounts and coupons, and which items take coupons. That undoes any changes that you made to them by hand, and stops any other coupon. The festival is over once a plain `end`, without `--only`, is complete.

An item that was listed after the last `start` is left as it is. If it takes coupons, none is restored until it has a floor, which `end --floors ITEMS` can give.

### If an item sells out
A saved item that's no longer in the shop is *missing*. It could come back at its normal offer, or at any that a `start` of this festival meant to give it. So a coupon is held back if it would take one of those below the item's floor. A missing item also keeps the festival on, so that `end` can restore it when it's back.

To go ahead without the items that are missing when a run begins, give `--skip-missing` to `start`, `end` or their plans. With or without it, you're warned of each one that would be below its floor under the coupons left running:

    At risk: cup could come back at 24.00, under its floor of 30.00

## Limits
Nothing has been tried against a real marketplace. The program assumes that an item's own discount comes off first, and that the items that take coupons share them in proportion to their prices. Percentage coupons, and subsidies that the marketplace pays for, aren't modeled.

**An item can still sell below its floor** in these cases:
- The program never saw it, because it was sold out before the first `start`, was listed after the shop was read, or came as another went during a reading.
- It was skipped, or was made cheaper or let in to the coupons by hand.
- Its floor came from `end --floors`. That stops counting if the item sells out.
- It comes back at an earlier `start`'s offer, and your prices were saved by a version that kept only the last one's.
- Someone starts a coupon during the closing reading, which isn't noticed.

**Some things aren't restored or named.**
- `end --skip-missing` gives up the skipped items' normal prices without naming them.
- `Kept` lines don't name a discount or coupon that was changed by hand.
- A coupon's fields other than `id`, `min_spend` and `off` aren't restored.

**A switch can stop partway.**
- A refused price can leave an item dearer than either offer, and replacing a coupon can leave none running.
- Three rejected calls in a row block the rest of their kind, such as all later prices. That happens each time that they're rejected, even in a later run.
- An item that sells out during a reading, before its page is read, stops the run. So does a shop that grows during three readings in a row.
- A festival can't be ended if a saved coupon has expired. To begin afresh, set the shop's prices, discounts and coupons as you normally want them, and use a new state folder from then on.

**Some input may be refused or misread.**
- A doorbuster that's listed during the festival may have to be left out by hand. `start` takes its present offer as its normal one, and refuses if that can't bear the normal coupons.
- `start` and `end` refuse a state folder that ends in `/.`.
- Only ASCII spaces are trimmed from cells and headings. So `coupons` with a full-width space after it counts as another column, and is ignored.

## What's proved
The proofs are about what the program reads, sends and saves, within the limits above. They assume that the marketplace keeps the promises in its API below, and that nobody else edits the shop or the saved file.

- **The lowest price is exact.** No basket gets an item for less, and some basket gets it for that. With unconfirmed changes, nobody pays less, whichever of them are really live.
- **No step breaks a floor,** and that includes letting an item in to the coupons. An item that's already below its floor, or has none, gets no cheaper.
- **Changes go in a safe order.** No coupon starts until the old ones are confirmed stopped. An item is confirmed left out before its price or discount is sent, and is let in only once both are confirmed. No floor keeps an item from being left out, and one that's left out holds no coupon back.
- **Missing items count.** No coupon starts that would put one below its saved floor, at its normal offer or that of any `start` of this festival, unless `--skip-missing` lets it off.
- **Only checked changes are sent,** and they're checked against the latest reading of the shop. A reading has every coupon that the marketplace listed, and as many different items as it counted. A second count, after the last page, was no higher.
- **Silence confirms nothing.** A change without a clear answer counts as possibly live until the shop is read again. After a call that may still land, the program waits over 30 seconds before it reads the shop. If it's cut off, the next run waits, unless it's `status`.
- **The best sellers go first.** An item is ready for a change if its floor allows that, and its earlier changes are confirmed. If no coupon is to change, its floor has to allow both its price and its discount. Each batch of items begins with the best seller that's ready. It passes over one that's ready for the same kind of change only if it's full of items that rank higher.
- **`start` aims for what the sheets say,** under their floors. It calls the prices unsafe exactly when an item in the shop has no floor, or would break it during the festival or after.
- **The normal prices are saved before any change is sent,** and no `start` replaces them until the festival is over. They're kept only in the folder that `--state` names, and load as they were written.
- **A plain `end` aims for exactly what was saved,** under the saved floors, and only on the shop that it was saved from.
- **`--only` aims for exactly the named items' saved offers.** It changes no coupon and no other item, and never ends the festival. It sends an item's price or its discount only if the floor allows the other too, though a failed call can still leave it with just one.
- **Plans and `status` send no change and save nothing,** and a run that exits with 2 has sent no change.
- **A switch is only called complete if the shop shows it.** This is checked on every run: its last reading has to show all that it aimed for, apart from skipped items. After `start`, every item in that reading clears its floor. `end` doesn't promise that, since a change by hand or a new listing may have put one below it. If the festival is already over, `end` checks only that it was this shop's.

## What's only tested
- A switch finishes when every call works, and a new coupon starts as early as it can.
- The program never leaves an item cheaper than the offers that it's judged at when it's missing, and holds back no more coupons than it has to.
- The command line and the sheets are read correctly, and the plans, the status, the reports and the refusals say the right things.
- The paths that are read, and the names of the JSON fields, are those in the API below. A price of 0 is accepted, and a shop that has grown is read again.
- Calls are retried, and keep to the rate. Whether a failed call did nothing, or was repeated, is the HTTP library's word.
- The saved file survives a crash, older ones still open, and a lock keeps a second run out.

The tests run the whole program against a fake marketplace that checks the floors after each change. They include generated festivals with the tightest floors, items that sell out, kills, power cuts, and lost or late calls. A script runs the built program on 20,000 items. Another, slow/flaky_market.py, is run by hand, and restores 10,002 while every second request fails.

## The marketplace's API
Bodies are JSON, amounts are in fen, and MARKET_TOKEN is sent as a bearer token. A discount is `{"percent_off":10}`, `{"amount_off":1500}` or `null`. A coupon is `{"id","min_spend","off"}`. A price may be 0, an amount off is at least 1, and a SKU has no space at either end. An item's `coupons` is `true`, or `false` if it's left out. In a listing without that field, it's `true`.

| Call | Body | Reply |
|-|-|-|
| `GET /shop` | | `{"id","item_count","coupons":[…]}` |
| `GET /items`, `GET /items?after=SKU` | | `{"items":[{"sku","price","discount","coupons","sold"}]}`, a page in SKU order, which is empty at the end |
| `POST /prices` | `{"items":[{"sku","price"}]}` | results |
| `POST /discounts` | `{"items":[{"sku","discount"}]}` | results |
| `POST /eligibility` | `{"items":[{"sku","coupons"}]}` | results |
| `POST /coupons/start` | a coupon | results |
| `POST /coupons/stop` | `{"id"}` | results |

Results are a 200 with `{"done":["tea"],"refused":{"pot":"a reason"}}`. A batch may be applied in part. The marketplace has to keep these promises: what it calls done is live, a repeated call is harmless, a 4xx (or a 503 with Retry-After) did nothing, a call takes effect within 30 seconds or never, and a left-out item doesn't count toward a coupon's minimum spend.
