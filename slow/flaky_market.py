#!/usr/bin/env python3
# Ends a festival of 10,002 items at the default rate and batch, while every second request gets a 502.
# That takes about four minutes. Run it as `PROGRAM=tmp/main PORT=8099 slow/flaky_market.py`.
import itertools
import os
import pathlib
import subprocess
import sys
import tempfile

sys.dont_write_bytecode = True
sys.path.insert(0, str(pathlib.Path(__file__).resolve().parent.parent / "test"))
import market


class FlakyShop(market.Shop):
    gets_502 = itertools.repeat(False)

    def answer(self, method, url, body):
        return (502, {}) if next(self.gets_502) else super().answer(method, url, body)


def item(sku, price, sold=0):
    return {"sku": sku, "price": price, "discount": None, "coupons": True, "sold": sold}


def run(folder, *arguments):
    settings = {**os.environ, "MARKET_URL": f"http://127.0.0.1:{os.environ['PORT']}", "MARKET_TOKEN": "placeholder"}
    command = [os.path.abspath(os.environ["PROGRAM"]), "--state", f"{folder}/state", *arguments]
    result = subprocess.run(command, cwd=folder, env=settings, capture_output=True, text=True, timeout=900)
    assert result.returncode == 0, (result.stdout[-2000:], result.stderr[-2000:])
    return result.stdout


more = [f"x{n:05}" for n in range(10_000)]
normal = [item("cup", 40_00, 20), item("tea", 100_00, 9)] + [item(sku, 100_00) for sku in more]
member = {"id": "member", "min_spend": 100_00, "off": 20_00}
shop = FlakyShop(normal, [member], 1000)
market.serve(shop, int(os.environ["PORT"]))

with tempfile.TemporaryDirectory() as folder:
    rows = ["sku,floor,price,discount,coupons", "cup,30,30,,no", "tea,60,80,,"] + [f"{sku},60,80,," for sku in more]
    pathlib.Path(folder, "items.csv").write_text("\n".join(rows))
    pathlib.Path(folder, "coupons.csv").write_text("id,min_spend,off\nbig,300,50\n")
    run(folder, "--rate", "1000", "start", "items.csv", "coupons.csv")

    shop.gets_502 = itertools.cycle([False, True])
    assert "Items at their normal prices: 10002 of 10002\n" in run(folder, "end")
    assert list(shop.items.values()) == normal and shop.coupons == {"member": member}
