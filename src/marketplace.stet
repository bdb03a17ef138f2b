// The marketplace's HTTP API, which README.md describes.
import error
import json { Json }
import rate_limit
import web
import ./pricing { Coupon, Discount, Fen, Offer }
import ./shop { Listing, Shop }
import ./switchover { Progress }

// The marketplace carries out a call within 30 s of its being sent, or never. This adds a margin.
pub const settle_time: Duration = 31s

const retry = web.Retry {
  max_attempts: 5,
  statuses: [429, 500, 502, 503, 504],
  first_delay: 250ms,
  // With no limit given, a call gives up once Retry-After has asked for a minute in all. A day is
  // the longest that the rate limiter will pause.
  time_limit: 24h,
  // A budget would take a call's tries away when others have failed. The rate limit already keeps
  // retries from flooding the marketplace.
  budget: false,
}

pub type CallsPerSecond = Int where 1 <= it <= 0x7fff_ffff  // The top is the rate limiter's.
pub type Marketplace { api: web.Client }

pub fn connect(rate: CallsPerSecond) -> Marketplace {
  api = web.from_env(url: "MARKET_URL", bearer: "MARKET_TOKEN")
  Marketplace {
    api: web.Client { ..api, retry, max_rate: rate_limit.WindowLimit { n: rate, per: 1s } },
  }
}

data ShopReply is Json { id: Text, item_count: shop.Count, coupons: List<Coupon> }
data ItemsReply is Json { items: List<ItemReply> }

data ItemReply is Json {
  sku: Sku,
  price: Fen,
  discount: Discount?,
  coupons: Bool = true,
  sold: shop.Count,
}

type Sku = Text where not it.is_empty(), "can't be blank"

const max_readings = 3

// Reads the shop again if its count of items has grown by the end of a reading.
pub fn Marketplace.read_shop(self) -> Shop {
  claim never uses network except [web.Client.get_json]

  // A reading has all of the marketplace's coupons, and as many different items as it counts.
  claim if succeeds {
    result.has_no_repeats() and any web.Client.get_json<ShopReply>(_, _) returned about {
      result.id == about.id
        and result.coupons == about.coupons
        and result.listings.size == about.item_count
    }
  }

  // An item may be listed on a page that has been read, so a count from before then isn't enough.
  claim if succeeds { is_fully_counted(result.listings) }

  // Each is as one of the pages gave it.
  claim if succeeds {
    every listing in result.listings { was_on_a_page(listing) }
  }

  for _ in 0..max_readings {
    about = @api.get_json<ShopReply>("/shop")
    if Set.of(about.coupons.map(coupon => coupon.id)).size < about.coupons.size {
      fail error.other("the marketplace listed a coupon twice")
    }

    listings = @read_pages()
    if @api.get_json<ShopReply>("/shop").item_count > about.item_count { continue }

    // A coupon would apply to any item that was missed, and nobody would have checked its floor.
    if listings.size != about.item_count {
      fail error.other("the marketplace listed {listings.size} of {about.item_count} items")
    }

    return Shop { id: about.id, listings, coupons: about.coupons }
  }

  fail error.other("the marketplace listed new items during {max_readings} readings in a row")
}

fn Marketplace.read_pages(self) -> List<Listing> {
  claim if succeeds { shop.are_distinct(result) }

  var listings = List<Listing>(), seen = Set<Text>()
  loop {
    invariant shop.are_distinct(listings) and every listing in listings { seen.has(listing.sku) }

    // An offset would skip an item if an earlier one were delisted between two pages.
    page = match listings.last() {
      none => @api.get_json<ItemsReply>("/items")
      some(last) => @api.get_json<ItemsReply>("/items?after={last.sku}")
    }

    if page.items.is_empty() { break }

    for item in page.items {
      invariant shop.are_distinct(listings) and every listing in listings { seen.has(listing.sku) }

      if seen.has(item.sku) {
        fail error.other("the marketplace listed the item {item.sku} twice")
      }

      seen.add(item.sku)
      offer = Offer { price: item.price, discount: item.discount, takes_coupons: item.coupons }
      listings.push(Listing { sku: item.sku, offer, sold: item.sold })
    }
  }

  listings
}

// Whether the marketplace has counted its items since the last page, and had no more than these.
pub spec fn is_fully_counted(listings: [Listing]) -> Bool {
  (after web.Client.get_json<ItemsReply>(_, _) returned _ {
    web.Client.get_json<ShopReply> returned _
  })
    and last web.Client.get_json<ShopReply>(_, _) returned about
    and about.item_count <= listings.size
}

spec fn was_on_a_page(listing: Listing) -> Bool {
  any web.Client.get_json<ItemsReply>(_, _) returned page {
    any item in page.items {
      item.sku == listing.sku
        and item.price == listing.offer.price
        and item.discount == listing.offer.discount
        and item.coupons == listing.offer.takes_coupons
        and item.sold == listing.sold
    }
  }
}

pub data NewPrice is Json { sku: Text, price: Fen }
pub data NewDiscount { sku: Text, discount: Discount? }
pub NewDiscount is Json { writes_null = true }
pub data NewEligibility is Json { sku: Text, coupons: Bool }

pub type Call =
  | stop_coupon(id: Text)
  | start_coupon(Coupon)
  | set_prices(List<NewPrice>)
  | set_discounts(List<NewDiscount>)
  | set_eligibility(List<NewEligibility>)

// Whether the call changes no coupon, and no item but these.
pub spec fn Call.changes_only(self, skus: [Text]) -> Bool {
  match self {
    :stop_coupon(_) | :start_coupon(_) => false
    :set_prices(entries) => every entry in entries { skus.has(entry.sku) }
    :set_discounts(entries) => every entry in entries { skus.has(entry.sku) }
    :set_eligibility(entries) => every entry in entries { skus.has(entry.sku) }
  }
}

data StopBody is Json { id: Text }
data PricesBody is Json { items: List<NewPrice> }
data DiscountsBody is Json { items: List<NewDiscount> }
data EligibilityBody is Json { items: List<NewEligibility> }

// `refused` has a reason for each SKU or coupon id.
pub data Results is Json { done: Set<Text>, refused: Map<Text, Text> }

pub type Answer =
  | results(Results, is_repeat: Bool)  // A repeat's results say nothing of the earlier attempts.
  | not_carried_out(Text)
  | unknown(Text)

// Returns what became of the change to this SKU or coupon.
pub fn Answer.outcome(self, id: Str) -> Progress {
  // Silence is never taken for a yes or for a no.
  claim (result is :done)
    == (self is :results(said, _) and said.done.has(id) and not said.refused.has(id))
  claim (result is :failed(_))
    == (self is :not_carried_out(_)
      or (self is :results(said, false) and said.refused.has(id) and not said.done.has(id)))
  claim result is not :waiting

  match self {
    :not_carried_out(why) => :failed(why)
    :unknown(why) => :unconfirmed(why)
    :results(said, is_repeat) => match (said.done.has(id), said.refused.get(id)) {
      (true, none) => :done
      (false, some(why)) => if is_repeat { :unconfirmed(why) } else { :failed(why) }
      else => :unconfirmed("the reply didn't say")
    }
  }
}

// Whether this answer shows that no part of the call can still take effect.
pub spec fn Answer.is_final(self, call: Call) -> Bool {
  match self {
    :not_carried_out(_) => true
    :unknown(_) => false
    :results(said, is_repeat) => not is_repeat and match call {
      :stop_coupon(id) => said.decides(id)
      :start_coupon(coupon) => said.decides(coupon.id)
      :set_prices(entries) => every entry in entries { said.decides(entry.sku) }
      :set_discounts(entries) => every entry in entries { said.decides(entry.sku) }
      :set_eligibility(entries) => every entry in entries { said.decides(entry.sku) }
    }
  }
}

spec fn Results.decides(self, id: Text) -> Bool { @done.has(id) != @refused.has(id) }

// Every call sets a value outright, so the client may repeat one that got no reply.
pub fn Marketplace.send(self, call: Call) -> Answer {
  // The client is given one request, whose path and body say just what the call does.
  claim never uses network except [web.Client.send]
  claim web.Client.send.calls.size == 1
  claim before web.Client.send(_, path, request) {
    request.method == "POST" and request.body is :json(body) and match call {
      :stop_coupon(id) => path[..] == "/coupons/stop" and json.spells(body, StopBody { id })
      :start_coupon(coupon) => path[..] == "/coupons/start" and json.spells(body, coupon)
      :set_prices(items) => path[..] == "/prices" and json.spells(body, PricesBody { items })
      :set_discounts(items) =>
        path[..] == "/discounts" and json.spells(body, DiscountsBody { items })
      :set_eligibility(items) =>
        path[..] == "/eligibility" and json.spells(body, EligibilityBody { items })
    }
  }

  // Results come only from a 200's body, and a call is only written off if it's shown not to be
  // done.
  claim last web.Client.send(_, _, _) returned sent and match result {
    :results(said, is_repeat) => sent is :response(response)
      and response.status == 200
      and is_repeat == response.maybe_duplicate
      and last web.Response.parse_json<Results>(response) returned parsed
      and identical(parsed, said)
    :not_carried_out(_) => sent.shows_not_done()
    :unknown(_) => true
  }

  sent = match call {
    :stop_coupon(id) => @post("/coupons/stop", json.encode(StopBody { id }))
    :start_coupon(coupon) => @post("/coupons/start", json.encode(coupon))
    :set_prices(prices) => @post("/prices", json.encode(PricesBody { items: prices }))
    :set_discounts(discounts) =>
      @post("/discounts", json.encode(DiscountsBody { items: discounts }))
    :set_eligibility(items) => @post("/eligibility", json.encode(EligibilityBody { items }))
  }

  if sent.shows_not_done() { return :not_carried_out(sent.describe()) }
  :response(response) = sent else return :unknown(sent.describe())
  if response.status != 200 { return :unknown(sent.describe()) }

  results = response.parse_json<Results>() catch _ { return :unknown("the reply can't be read") }
  :results(results, response.maybe_duplicate)
}

fn Marketplace.post(self, path: Url, body: Str) -> web.SendResult {
  @api.send(path, web.Request { method: "POST", body: :json(body), effect: :repeatable })
}
