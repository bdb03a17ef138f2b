// The marketplace's HTTP API, which README.md describes.
import error
import json { Json }
import rate_limit
import web
import ./pricing { Coupon, Discount, Offer, PositiveFen }
import ./shop { Listing, Shop }

pub type CallsPerSecond = Int where 1 <= it <= 0x7fff_ffff  // The top is the rate limiter's.
pub type Marketplace { api: web.Client }

pub fn connect(rate: CallsPerSecond) -> Marketplace {
  api = web.from_env(url: "MARKET_URL", bearer: "MARKET_TOKEN")
  retry = web.Retry { max_attempts: 5, statuses: [429, 500, 502, 503, 504], first_delay: 250ms }
  Marketplace {
    api: web.Client { ..api, retry, max_rate: rate_limit.WindowLimit { n: rate, per: 1s } },
  }
}

data ShopReply is Json { id: Text, coupons: List<Coupon> }
data ItemsReply is Json { items: List<ItemReply> }
data ItemReply is Json { sku: Sku, price: PositiveFen, discount: Discount?, sold: shop.Count }
type Sku = Text where not it.is_empty(), "can't be blank"

pub fn Marketplace.read_shop(self) -> Shop {
  about = @api.get_json<ShopReply>("/shop")
  if Set.of(about.coupons.map(coupon => coupon.id)).size < about.coupons.size {
    fail error.other("the marketplace listed a coupon twice")
  }

  var listings = List<Listing>(), seen = Set<Text>()
  loop {
    // An offset would skip an item if an earlier one were delisted between two pages.
    page = match listings.last() {
      none => @api.get_json<ItemsReply>("/items")
      some(last) => @api.get_json<ItemsReply>("/items?after={last.sku}")
    }

    if page.items.is_empty() {
      return Shop { id: about.id, listings, coupons: about.coupons }
    }

    for item in page.items {
      if seen.has(item.sku) {
        fail error.other("the marketplace listed the item {item.sku} twice")
      }

      seen.add(item.sku)
      offer = Offer { price: item.price, discount: item.discount }
      listings.push(Listing { sku: item.sku, offer, sold: item.sold })
    }
  }
}
