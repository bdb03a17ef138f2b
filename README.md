# Festival Price Switch
`price-switch` moves a shop's prices, item discounts and coupons to a festival's and back, through a rate-limited marketplace. Discounts stack, so it works out the lowest checkout price before every call, and orders its batches so that no item ever falls below its floor. The best sellers go first.

## Try it
`stet build` writes the program to tmp/main. This runs it against a stand-in marketplace with four items:

    python3 test/market.py 8099 & sleep 1
    export MARKET_URL=http://127.0.0.1:8099 MARKET_TOKEN=placeholder
    tmp/main plan-start example/items.csv example/coupons.csv
    tmp/main start example/items.csv example/coupons.csv
    tmp/main status
    tmp/main plan-end
    tmp/main end
    kill $!

| Command | What it does |
|-|-|
| `start ITEMS COUPONS` | Saves the normal prices, and switches to the festival's. It refuses if an item has no floor, or if its festival price or its normal one would break that floor. |
| `end` | Restores the saved prices, discounts and coupons. |
| `plan-start ITEMS COUPONS`, `plan-end` | Lists the calls, with the lowest prices after each, and changes nothing. |
| `status` | Shows what's live, and each item's lowest checkout price. |

`start` and `end` read the shop back when they finish, and list each change that failed or was held back. Run either again to go on, even after a crash. They exit with 0 if the switch is complete, 1 if it isn't, 2 if they stopped before changing anything, and 3 if the report couldn't be printed.

`--rate` sets the calls a second (5) and `--batch` the items in a call (50). The normal prices are saved in ./price-switch-state, or the folder that `--state` names. **Use the same folder for every run on a shop,** and don't edit the shop by hand during a run.

## The sheets
Both are CSV in UTF-8, with amounts in yuan. Other columns are ignored.

    sku,floor,price,discount        id,min_spend,off
    tea,60,80,10%                   midnight,300,45
    cup,25,35,

Every item in the shop needs a row, since coupons apply to them all. A `discount` is a whole percentage off (`10%`), an amount off (`15.00`) or `none`. A blank `price` or `discount` keeps the normal one. The coupons sheet lists all that run during the festival, so any others are stopped until it ends.

The lowest price assumes the cleverest buyer. Above, tea costs 72.00 after its discount. In a basket that's filled to exactly 300.00, it gets its share of the 45.00 and costs 61.20.

## The marketplace's API
Bodies are JSON, amounts are in fen, and MARKET_TOKEN is sent as a bearer token. A discount is `{"percent_off":10}`, `{"amount_off":1500}` or `null`. A coupon is `{"id","min_spend","off"}`.

| Call | Body | Reply |
|-|-|-|
| `GET /shop` | | `{"id","item_count","coupons":[…]}` |
| `GET /items`, `GET /items?after=SKU` | | `{"items":[{"sku","price","discount","sold"}]}`, a page in SKU order, which is empty at the end |
| `POST /prices` | `{"items":[{"sku","price"}]}` | results |
| `POST /discounts` | `{"items":[{"sku","discount"}]}` | results |
| `POST /coupons/start` | a coupon | results |
| `POST /coupons/stop` | `{"id"}` | results |

Results are a 200 with `{"done":["tea"],"refused":{"pot":"a reason"}}`. A batch may be applied in part. The marketplace has to keep these promises: what it calls done is live, a repeated call is harmless, a 4xx (or a 503 with Retry-After) did nothing, and a call takes effect within 30 seconds or never.

## What's proved
- **The lowest price is exact.** No basket gets an item for less, and some basket gets it for that. With unconfirmed changes, nobody pays less than it, whichever of them are really live.
- **No step breaks a floor.** In the program's picture of the shop, no step takes an item's lowest price below its floor, or any lower if it's already below. Every call is made from a batch of such steps. Keeping that picture true to the marketplace's replies, and writing a batch into a call, are only tested.
- **Silence confirms nothing.** A change is done only if the results list it as done and not as refused. Reading HTTP replies into results is only tested.
- **An accepted festival is safe at both ends.** Every item has a floor, and clears it at its festival price and at its normal one. That a safe festival is accepted is only tested.
- **The normal prices are kept.** They're saved before any change is sent, new sheets never replace a saved price, and they're what the way back aims for. That a later run loads them, and that `--skip-missing` drops only missing items, are only tested.
- **Complete means complete.** A switch only counts as complete, and a festival as over, if the last reading of the shop showed exactly the intended offers and coupons. This is checked on every run.
- **`plan-start`, `plan-end` and `status` send no change and save nothing.**

The rest is only tested: the order of the batches, that a switch finishes when every call works, the sheets, the reports, the rate limit, the lock, and waiting for late calls. The tests include kills, power cuts, and lost or late calls, against a fake marketplace that checks the floors after each entry, and a real run on 20,000 items. Nothing has been tried against a real marketplace.
