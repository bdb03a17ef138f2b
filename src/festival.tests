import ./shop { Listing }

fn shop_of(prices: [(Str, pricing.PositiveFen)], coupons: List<Coupon> = []) -> Shop {
  listings = prices.map(((sku, price)) => Listing { sku, offer: Offer { price }, sold: 0 })
  Shop { id: "shop", listings, coupons }
}

fn wishes_of(rows: Str) -> Map<Text, Wish> { sheets.read_items("sku,floor,price,discount\n{rows}") }

const coupon = Coupon { id: "c", min_spend: 0, off: 10_00 }

test "every objection is listed" {
  live = shop_of([("cup", 40_00), ("pot", 50_00), ("tea", 100_00)])
  wishes = wishes_of("pot,50.01,70,\ntea,60,69.99,")
  objections: List<Objection> = [
    :no_floor("cup"),
    :below_floor("pot", :normal, 50_00, 50_01),
    :below_floor("tea", :festival, 59_99, 60_00),
  ]
  expect Festival.new(live, Moment.epoch()).with_sheets(live, wishes, [coupon]) fails Unsafe(e)
    and e.objections == objections
}

test "new sheets build on the saved prices, and add items that were listed since" {
  first = Festival.new(shop_of([("tea", 100_00)]), Moment.epoch())
  midway = shop_of([("cup", 40_00), ("tea", 80_00)], [coupon])
  second = first.with_sheets(midway, wishes_of("cup,1,35,\ntea,1,,10%"), [])

  expect second.normal == shop_of([("cup", 40_00), ("tea", 100_00)]).price_list()
  expect second.special.offers["tea"] == Offer { price: 100_00, discount: :percent_off(10) }
}

test "an item's low is the cheapest of its normal offer and every start's, even once it's gone" {
  live = shop_of([("cup", 40_00), ("pot", 50_00), ("tea", 100_00)])
  var festival = Festival.new(live, Moment.epoch())
  festival = festival.with_sheets(live, wishes_of("cup,1,60,50%\npot,1,70,\ntea,1,90,"), [])
  festival = festival.with_sheets(live, wishes_of("cup,1,38,\npot,1,60,\ntea,1,,15"), [])
  lows: Map<Text, Lows> = Map.of_pairs([
    ("cup", Lows { with_coupons: 30_00 }),
    ("pot", Lows { with_coupons: 50_00 }),
    ("tea", Lows { with_coupons: 85_00 }),
  ])
  expect festival.lows() == lows

  // The cup's row is skipped, so it isn't an offer that the cup could have.
  expect festival.with_sheets(shop_of([]), wishes_of("cup,1,2,"), []).lows() == lows
}
