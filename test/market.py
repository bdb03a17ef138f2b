# A stand-in marketplace that speaks the API in README.md. large_shop.py tests against it.
#
# To try the program by hand, `python3 test/market.py PORT` serves a small tea shop for an hour.
import bisect
import collections
import http.server
import json
import sys
import threading
import time
import urllib.parse

PAGE_SIZE = 100
MAX_BATCH = 50


class Shop:
    def __init__(self, items, coupons, calls_per_second, on_change=lambda shop, skus: None):
        self.items = {item["sku"]: dict(item) for item in items}
        self.skus = sorted(self.items)
        self.coupons = {coupon["id"]: coupon for coupon in coupons}
        self.calls_per_second = calls_per_second
        self.on_change = on_change
        self.recent_calls = collections.deque()
        self.lock = threading.Lock()

    def is_over_rate(self):
        now = time.monotonic()
        while self.recent_calls and self.recent_calls[0] <= now - 1:
            self.recent_calls.popleft()
        if len(self.recent_calls) >= self.calls_per_second:
            return True
        self.recent_calls.append(now)
        return False

    def answer(self, method, url, body):
        if self.is_over_rate():
            return 429, {}

        route = (method, url.path)
        if route == ("GET", "/shop"):
            return 200, {"id": "teahouse", "item_count": len(self.skus), "coupons": list(self.coupons.values())}
        if route == ("GET", "/items"):
            first = bisect.bisect_right(self.skus, urllib.parse.parse_qs(url.query).get("after", [""])[0])
            return 200, {"items": [self.items[sku] for sku in self.skus[first:first + PAGE_SIZE]]}
        if route == ("POST", "/prices"):
            return self.set_field("price", body["items"])
        if route == ("POST", "/discounts"):
            return self.set_field("discount", body["items"])
        if route == ("POST", "/eligibility"):
            return self.set_field("coupons", body["items"])
        if route == ("POST", "/coupons/stop"):
            self.coupons.pop(body["id"], None)
            return 200, {"done": [body["id"]], "refused": {}}
        if route == ("POST", "/coupons/start"):
            if self.coupons.setdefault(body["id"], body) != body:
                return 200, {"done": [], "refused": {body["id"]: "it's running with other terms"}}
            self.on_change(self, self.skus)
            return 200, {"done": [body["id"]], "refused": {}}
        return 404, {}

    def set_field(self, field, entries):
        if len(entries) > MAX_BATCH:
            return 413, {}

        results = {"done": [], "refused": {}}
        for entry in entries:
            sku = entry["sku"]
            if sku in self.items:
                self.items[sku][field] = entry[field]
                self.on_change(self, [sku])
                results["done"].append(sku)
            else:
                results["refused"][sku] = "there's no such item"
        return 200, results


def serve(shop, port):
    class Handler(http.server.BaseHTTPRequestHandler):
        protocol_version = "HTTP/1.1"
        disable_nagle_algorithm = True

        def do_GET(self):
            body = json.loads(self.rfile.read(int(self.headers.get("Content-Length", 0))) or "null")
            with shop.lock:
                status, reply = shop.answer(self.command, urllib.parse.urlsplit(self.path), body)
                text = json.dumps(reply).encode()

            self.send_response(status)
            if status == 429:
                self.send_header("Retry-After", "1")
            self.send_header("Content-Length", str(len(text)))
            self.end_headers()
            self.wfile.write(text)

        do_POST = do_GET

        def log_message(self, *_):
            pass

    server = http.server.ThreadingHTTPServer(("127.0.0.1", port), Handler)
    threading.Thread(target=server.serve_forever, daemon=True).start()


if __name__ == "__main__":
    items = [
        {"sku": "tea", "price": 100_00, "discount": None, "sold": 900},
        {"sku": "pot", "price": 200_00, "discount": {"amount_off": 15_00}, "sold": 500},
        {"sku": "cup", "price": 40_00, "discount": None, "sold": 100},
        {"sku": "tray", "price": 60_00, "discount": None, "sold": 10},
    ]
    serve(Shop(items, [{"id": "member", "min_spend": 100_00, "off": 20_00}], 10), int(sys.argv[1]))
    time.sleep(3600)
