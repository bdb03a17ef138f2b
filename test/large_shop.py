#!/usr/bin/env python3
# Takes a shop of 20,000 items into a festival and back, with the built program over a real socket.
# Every floor is as high as the two ends allow, so any change in the wrong order would break one.
import os
import random
import subprocess
import sys
import time

sys.dont_write_bytecode = True
import market

ITEM_COUNT = int(os.environ.get("ITEM_COUNT", 20_000))
rng = random.Random(1111)


def coupon(name, min_spend, off):
    return {"id": name, "min_spend": min_spend * 100, "off": off * 100}


normal_coupons = [coupon("member", 0, 3), coupon("basket", 200, 20), coupon("stays", 1000, 30)]
festival_coupons = [coupon("basket", 300, 40), coupon("big", 600, 50), coupon("stays", 1000, 30)]


def lowest(item, coupons):
    price, discount = item["price"], item["discount"] or {}
    price = price * (100 - discount.get("percent_off", 0)) // 100 - discount.get("amount_off", 0)
    if not item["coupons"]:
        return price
    baskets = [max(price, coupon["min_spend"]) for coupon in coupons] + [price]
    return min(
        price * (basket - sum(each["off"] for each in coupons if each["min_spend"] <= basket)) // basket
        for basket in baskets
    )


def random_offer():
    discount = rng.choice([None, {"percent_off": rng.randint(1, 60)}, {"amount_off": rng.randint(1, 10_00)}])
    return {"price": rng.randint(30_00, 900_00), "discount": discount, "coupons": rng.random() < 0.75}


def yuan(fen):
    return f"{fen // 100}.{fen % 100:02}"


def discount_cell(discount):
    if discount is None:
        return "none"
    return f"{discount['percent_off']}%" if "percent_off" in discount else yuan(discount["amount_off"])


# The SKUs have characters that must be escaped in a URL.
skus = [f"茶 {n}/&+" for n in range(ITEM_COUNT)]
normal = {sku: {"sku": sku, "sold": rng.randrange(10**6), **random_offer()} for sku in skus}
special = {sku: {**normal[sku], **random_offer()} for sku in skus}
floors = {sku: min(lowest(normal[sku], normal_coupons), lowest(special[sku], festival_coupons)) for sku in skus}

with open("items.csv", "w", encoding="utf-8") as sheet:
    sheet.write("sku,floor,price,discount,coupons\n")
    for sku, item in special.items():
        setting = "yes" if item["coupons"] else "no"
        sheet.write(f"{sku},{yuan(floors[sku])},{yuan(item['price'])},{discount_cell(item['discount'])},{setting}\n")

with open("coupons.csv", "w") as sheet:
    sheet.write("id,min_spend,off\n")
    for each in festival_coupons:
        sheet.write(f"{each['id']},{yuan(each['min_spend'])},{yuan(each['off'])}\n")

too_cheap, changed = [], []


def check_floors(shop, touched):
    too_cheap.extend(sku for sku in touched if lowest(shop.items[sku], shop.coupons.values()) < floors[sku])
    if len(touched) == 1:
        changed.extend(touched)


shop = market.Shop(normal.values(), normal_coupons, 1000, check_floors)
market.serve(shop, int(os.environ["PORT"]))


def run(*arguments, exit_code=0):
    settings = {**os.environ, "MARKET_URL": f"http://127.0.0.1:{os.environ['PORT']}", "MARKET_TOKEN": "placeholder"}
    started = time.monotonic()
    command = [os.environ["PROGRAM"], "--state", os.path.abspath("price-switch-state"), "--rate", "1000", *arguments]
    result = subprocess.run(command, env=settings, capture_output=True)
    assert result.returncode == exit_code, (result.stdout[-2000:], result.stderr[-2000:])
    assert not too_cheap, too_cheap[:10]
    print(f"{arguments[0]}: {time.monotonic() - started:.1f} s")
    return result.stdout.decode()


def is_live(items, coupons):
    return shop.items == items and shop.coupons == {each["id"]: each for each in coupons}


assert "Held back" not in run("plan-start", "items.csv", "coupons.csv")
assert is_live(normal, normal_coupons) and not os.path.exists("price-switch-state")

run("start", "items.csv", "coupons.csv")
assert is_live(special, festival_coupons)
best_seller = max(skus, key=lambda sku: normal[sku]["sold"])
assert changed[0] == best_seller and best_seller not in changed[3 * market.MAX_BATCH:]

assert run("status").count("  festival\n") == sum(special[sku] != normal[sku] for sku in skus)
assert "Held back" not in run("plan-end")

# Half of the items end early. One that can't bear the festival's coupons at its normal offer is held back.
named = set(skus[::2])
only = [f"--only={sku}" for sku in skus[::2]]
bearing = {sku for sku in named if lowest(normal[sku], festival_coupons) >= floors[sku]}
assert "Held back" in run("plan-end", *only)
assert f"normal prices: {len(bearing)} of {len(named)}\n" in run("end", *only, exit_code=1)
assert {sku for sku in named if shop.items[sku] == normal[sku]} == bearing
for sku in named:
    live, *ends = [(items[sku]["price"], items[sku]["discount"]) for items in (shop.items, normal, special)]
    assert live in ends, sku
assert is_live({**special, **{sku: shop.items[sku] for sku in named}}, festival_coupons)

run("start", "items.csv", "coupons.csv")
assert is_live(special, festival_coupons)

# Half of the items sell out, and have to clear their floors when they come back.
shop.skus = sorted(skus[::2])
assert "Held back: start coupon" in run("end", exit_code=1)
shop.skus = sorted(skus)
check_floors(shop, skus)

run("end")
assert is_live(normal, normal_coupons)
