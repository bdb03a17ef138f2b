# Festival Price Switch
`price-switch` moves a shop's prices, item discounts and coupons to a festival's and back, through a rate-limited marketplace. Discounts stack, so it works out the lowest checkout price before every call, and orders its batches so that no item ever falls below its floor. The best sellers go first. Doorbusters, which are priced at or near their floors, can be left out of the coupons.

## Try it
`stet build` writes the program to tmp/main. This runs it against a stand-in marketplace with four items, of which the cup is a doorbuster:

    python3 test/market.py 8099 & sleep 1
    export MARKET_URL=http://127.0.0.1:8099 MARKET_TOKEN=placeholder
    tmp/main --state "$PWD/price-switch-state" plan-start example/items.csv example/coupons.csv
    tmp/main --state "$PWD/price-switch-state" start example/items.csv example/coupons.csv
    tmp/main --state "$PWD/price-switch-state" end --only cup
    tmp/main --state "$PWD/price-switch-state" status
    tmp/main --state "$PWD/price-switch-state" plan-end
    tmp/main --state "$PWD/price-switch-state" end
    kill $!

| Command | What it does |
|-|-|
| `start ITEMS COUPONS` | Saves the normal prices, and switches to the festival's. It refuses if an item has no floor, or if its festival price or its normal one would break that floor. |
| `end` | Restores the saved prices, discounts and coupons, and which items take coupons. |
| `end --only SKU` | Restores just that item, and leaves the festival on. |
| `plan-start ITEMS COUPONS`, `plan-end` | Lists the calls, with the lowest prices after each, and changes nothing. |
| `status` | Shows what's live, whether each item takes coupons, and its lowest checkout price. |

`start` and `end` read the shop back when they finish, and list each change that failed or was held back. Run either again to go on, even after a crash. They exit with 0 if the switch is complete, 1 if it isn't, 2 if they stopped before changing anything, and 3 if the report couldn't be printed.

Every command needs `--state`, with the full path of the folder for the saved prices, beginning with `/`. **A run knows only the folder that it's given, so give the same one to every run on a shop.** During a festival, a `start` with another folder would save the festival's prices as the normal ones. If an earlier version saved yours in ./price-switch-state, give that folder's full path.

`end --floors ITEMS` and `plan-end --floors ITEMS` give floors to items that were listed during the festival. A saved floor always stands. A row that differs from one is named, as in `Kept: tea's saved floor of 60.00, not 90.00`, which doesn't change the exit code.

`--rate` sets the calls a second (5) and `--batch` the items in a call (50). Don't edit the shop by hand during a run. Run the command again whenever an item is listed or comes back.

If the marketplace's count of items has grown by the end of a reading, the shop is read again. If it grows during three readings in a row, the run says that it can't read the shop, and stops. **An item can still be missed** if it comes as another goes, or after the last count.

## Starting while a festival is on
A festival is on until a plain `end` is complete, and until then every `start` keeps the saved prices. Its report, and `plan-start`'s plan, begin by saying so. Then they name, in SKU order, each saved item whose live price was neither its saved one nor the previous `start`'s. That doesn't change the exit code.

    A festival is on. The normal prices were saved at 2026-11-10T16:00:00Z.
    Kept: tea's normal price of 100.00, not 120.00

**To begin afresh when a festival can't be ended,** as when a saved coupon has expired, first set the shop's prices, discounts and coupons as you normally want them. Then use a new state folder, for that `start` and every later run.

## Ending a doorbuster early
`end --only cup` gives the cup its saved price, discount and `coupons` setting back, and `plan-end --only cup` lists the calls. Repeat the option to name more items. Every other item and every coupon stays as it's live, even after a change by hand. The festival stays on, even if you name every item, so a later `start` applies its sheets to these items too, and a plain `end` restores everything.

The report and the exit codes are `end`'s, but only the named items count in `Items at their normal prices`, in `Not in the shop` lines, and for whether the switch is complete. A SKU that wasn't saved is refused, as in `pot has no saved price`, and so is `--only` with `--skip-missing` or `--floors`. Nothing changes then, and the exit code is 2. If nothing was saved, or the festival is over, it answers as a plain `end` or `plan-end` does.

The floors still hold. If an item's normal offer can't bear the coupons that are running, the change that would break its floor is held back, and `end` exits with 1. If that's its price or its discount, neither is sent, and each gets a `Held back` line with that floor's reason. The other named items go ahead. A doorbuster may get its price back, and stay left out until the festival ends. If floors are all that's in the way, the report ends with `The switch isn't complete. The rest can't be done while these coupons run.`

## Sold-out items
A saved item that isn't in the shop still counts whenever a coupon is to start. Its offer can't be seen, so it's judged against its saved floor at the cheapest of its normal offer and every offer that a `start` of this festival meant to give it, each with its own `coupons` setting. A coupon that it couldn't bear is held back, and the run exits with 1, but a left-out offer holds none back. Everything else goes ahead, and a coupon that's already running isn't stopped for it.

With `--skip-missing`, which `start`, `end` and both plans take, the items that are missing when the run begins hold nothing back. With or without it, the report or plan names each missing saved item that would be below its floor at any of those offers, under the coupons left running. That doesn't change the exit code.

    At risk: cup could come back at 24.00, under its floor of 30.00

**An item can still come back below its floor** if it was never saved, was skipped, or was made cheaper or let in by hand. A file from a version that didn't keep earlier offers has only the normal ones and those of its last `start`. In one from before items could be left out, every offer takes coupons.

## The sheets
Both are CSV in UTF-8, with amounts in yuan. Headings are trimmed as cells are, and match with or without capitals. Two that name the same column are refused. Other columns are ignored, even if they're repeated.

    sku,floor,price,discount,coupons        id,min_spend,off
    tea,60,80,10%,                          midnight,300,45
    cup,25,25,,no

Every item in the shop needs a row, even one that takes no coupons. A `discount` is a whole percentage off (`10%`), an amount off (`15.00`) or `none`. A blank `price` or `discount` keeps the normal one. A `floor` may be 0, as for a free gift, but a `price` of 0 is refused as a likely slip, so leave it blank to keep a gift free. The coupons sheet lists all that run during the festival, so any others are stopped until it ends.

The column `coupons` is optional. A cell is `yes`, `no` to leave the item out of all coupons, or blank to keep its normal setting. An item is left out before its price or discount changes, and is let in after both have.

The lowest price assumes the cleverest buyer. Above, tea costs 72.00 after its discount. In a basket that's filled to exactly 300.00, it gets its share of the 45.00 and costs 61.20. The cup is left out, so its lowest price is its own 25.00.

## The marketplace's API
Bodies are JSON, amounts are in fen, and MARKET_TOKEN is sent as a bearer token. A discount is `{"percent_off":10}`, `{"amount_off":1500}` or `null`. A coupon is `{"id","min_spend","off"}`. A price may be 0, an amount off is at least 1, and a SKU has no space at either end. An item's `coupons` is `true`, or `false` if it's left out. In a listing without that field, it's `true`.

| Call | Body | Reply |
|-|-|-|
| `GET /shop` | | `{"id","item_count","coupons":[…]}` |
| `GET /items`, `GET /items?after=SKU` | | `{"items":[{"sku","price","discount","coupons","sold"}]}`, a page in SKU order, which is empty at the end |
| `POST /prices` | `{"items":[{"sku","price"}]}` | results |
| `POST /discounts` | `{"items":[{"sku","discount"}]}` | results |
| `POST /eligibility` | `{"items":[{"sku","coupons"}]}` | results |
| `POST /coupons/start` | a coupon | results |
| `POST /coupons/stop` | `{"id"}` | results |

Results are a 200 with `{"done":["tea"],"refused":{"pot":"a reason"}}`. A batch may be applied in part. The marketplace has to keep these promises: what it calls done is live, a repeated call is harmless, a 4xx (or a 503 with Retry-After) did nothing, a call takes effect within 30 seconds or never, and a left-out item doesn't count toward a coupon's minimum spend.

## What's proved
The proofs are about what the program reads, sends and saves. They have three limits:

- They assume that the marketplace keeps its promises above, and that nobody else edits the shop or the saved file. They also assume that an item's own discount comes off first, and that the items that take coupons share them in proportion to their prices.
- They cover only items that the program has read or saved. One that was sold out before the first `start`, is listed after the shop was read, or comes as another goes during a reading, can sell below its floor.
- They say which offers a switch aims for, and that it's never wrongly called complete. That it gets there is only tested.

A run works in rounds. Each sends what it safely can, and then reads the shop again.

- **The lowest price is exact.** No basket gets an item for less, and some basket gets it for that. With unconfirmed changes, nobody pays less than it, whichever of them are really live.
- **Each round starts from the shop as it was read.** That reading is newer than the run's last call. It has every running coupon, and as many different items as the marketplace counted. After its last page, the marketplace counted again, and had no more than that. Each item is judged at the offer that was listed, against its own floor. The paths that are read, and their JSON, are only tested.
- **No step breaks a floor.** No step takes an item's lowest price below its floor. One that's already below it, or has none, gets no cheaper. No coupon starts until the old ones are confirmed stopped.
- **No item gets coupons that it can't bear.** Letting an item in counts as a step, and an item whose setting is unconfirmed is priced as taking coupons. If it's to be left out, that's confirmed before its price or discount is sent. If it's to be let in, those are confirmed first. No floor keeps an item from being left out, and one that's left out holds no coupon back.
- **Sold-out items count.** No coupon starts if a saved item that's missing could come back below its saved floor, with that coupon and all that may be running. The item is judged at its normal offer and at that of every `start` of this festival, wherever those take coupons. Only `--skip-missing` lets an item off, and only if it was missing when the run began. That the program never leaves an item cheaper than those offers, and holds back no more coupons than it has to, is only tested.
- **Only checked changes are sent.** Each request carries just one batch of changes that passed these checks, with their new values. That the bodies' fields have the names above is only tested.
- **Silence confirms nothing.** A change that was sent is recorded as done or failed only as its own call's answer says, and otherwise counts as possibly live until the shop is read again. Results come only from the body of a 200. Which errors show that a call did nothing, and whether it was repeated, are the HTTP library's word, and only tested.
- **Late calls are waited for.** After a call that may still land, the program waits over 30 seconds before it reads the shop. If it's cut off before then, the next run waits too, unless it's `status`.
- **The best sellers go first.** An item is ready for a change if its floor allows that, and any change that has to come first is confirmed. If no coupon is to change, its floor has to allow both its price and its discount before it's ready for either. Each batch of items begins with the best seller that's ready. It passes over one that's ready for the same kind of change only if it's full of items that rank higher.
- **The festival is the one in the sheets.** `start` aims for the rows' prices, discounts, `coupons` settings and coupons, and uses the rows' floors. Every item in the shop must have a floor, and clear it both at its festival offer with the festival's coupons, and at its normal offer with the normal ones. The prices are only called unsafe if one doesn't. Turning CSV text into rows, which includes finding the columns, is only tested.
- **The normal prices are kept until the festival is over.** A first `start` saves the live ones before any change is sent. Another during the festival keeps every saved one, and adds only newly listed items. Once it's over, the next `start` replaces them all, even that of an item that `--skip-missing` left unrestored. What was written to the file loads as it was. That the file survives a crash is only tested.
- **The state folder is the one that `--state` names.** A run locks, loads and saves only there. Without a full path, it doesn't do those, read a sheet or connect to the marketplace. Its message and exit code are only tested.
- **A plain `end` aims for exactly what was saved:** the prices, discounts, `coupons` settings and coupons. It uses the saved floors, and runs only on the shop that they were saved from. `--skip-missing` skips just the items that were missing both when the run began and at its last reading.
- **`--only` changes no coupon, and no item that you didn't name.** It aims for exactly the named items' saved offers, though a saved floor can hold a change back. It runs only on the shop that they were saved from, and sends and saves nothing if one of them wasn't saved.
- **`--only` sends an item's price or its discount only if its floor allows the other too.** That both then go out when every call works is only tested. A call that fails can still leave an item with just one.
- **`--only` never ends the festival.** Only a plain `end` saves it as over.
- **A switch is only called complete if the shop shows it.** This is checked on every run: it exits with 0, or saves the festival as over, only if its last reading showed exactly what it aimed for, and the marketplace then counted no more items than were read.
  - For `start`, that's the coupons and every item in the reading, and each clears its floor.
  - For a plain `end`, it's the coupons and every saved item that wasn't skipped. For `end --only`, it's just the named items, which all have to be in the shop.
  - Neither kind of `end` promises that every item is then at or above its floor, since a change by hand or a new listing may have put one below it. If the festival is already over, `end` checks only that it was this shop's.
- **An exit code of 2 means that no change was sent.**
- **`plan-start`, `plan-end` and `status` send no change and save nothing.**

## What's only tested
Besides what's named above: that a switch finishes when every call works (with `--only`, for each item that can bear the running coupons), that a shop that has grown is read again, reading the command line, the refusals' messages, that a new coupon starts as early as it can, that a price of 0 is accepted, that older saved files open, the plans, the status, the reports with their `At risk` and `Kept` lines, the retries, the rate limit, and that the lock keeps a second run out.

The tests run the whole program against a fake marketplace that checks the floors after each entry. They include generated festivals with the tightest floors, items that are left out or sell out, kills, power cuts, lost or late calls, and long waits for the rate limit. A script runs the built program on 20,000 items. Another, slow/flaky_market.py, is run by hand, and restores 10,002 while every second request fails. Nothing has been tried against a real marketplace.
