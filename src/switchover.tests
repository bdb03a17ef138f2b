const old_coupon = Coupon { id: "old", min_spend: 0, off: 30 }
const new_coupon = Coupon { id: "new", min_spend: 0, off: 20 }

// A shop with one item and the old coupon, on its way to the new coupon.
fn one_item(from: Offer, to: Offer, floor: Fen?, missing: List<MissingItem> = []) -> Switchover {
  listing = shop.Listing { sku: "tea", offer: from, sold: 0 }
  live = Shop { id: "shop", listings: [listing], coupons: [old_coupon] }
  var floors = Map<Text, Fen>()
  if floor is some(least) { floors["tea"] = least }
  Switchover.new(
    live,
    PriceList { offers: Map.of_pairs([("tea", to)]), coupons: [new_coupon] },
    floors,
    missing,
  )
}

test "a price cut waits until the old coupon's removal is confirmed" {
  var switch = one_item(Offer { price: 100 }, Offer { price: 80 }, 60)
  expect switch.breach(:price(0)) == Breach { sku: "tea", lowest: 50, floor: 60 }
  expect switch.begin(:coupon(0))

  switch.record(:coupon(0), :unconfirmed("timed out"))
  expect not switch.begin(:price(0)) and not switch.begin(:coupon(1))

  switch.record(:coupon(0), :done)
  expect switch.begin(:price(0)) and switch.begin(:coupon(1))
  expect switch.items[0].lowest_price(running(switch.coupons)) == 60
}

test "an unconfirmed change counts, and a failed one doesn't" {
  var switch = one_item(Offer { price: 100 }, Offer { price: 100, discount: :amount_off(15) }, 40)
  expect switch.begin(:coupon(1))
  expect not switch.begin(:discount(0))

  switch.record(:coupon(1), :failed("refused"))
  expect switch.begin(:discount(0))
}

test "the floor itself is allowed, and one fen less isn't" {
  expect one_item(Offer { price: 100 }, Offer { price: 90 }, 60).breach(:price(0)) is none
  expect one_item(Offer { price: 100 }, Offer { price: 89 }, 60).breach(:price(0)) is not none
}

test "an item that's below its floor may get dearer, but not cheaper" {
  expect one_item(Offer { price: 50 }, Offer { price: 60 }, 90).breach(:price(0)) is none
  expect one_item(Offer { price: 50 }, Offer { price: 49 }, 90).breach(:price(0)) is not none
}

test "no coupon starts while an item has no floor" {
  switch = one_item(Offer { price: 100 }, Offer { price: 100 }, none)
  expect switch.breach(:coupon(0)) is none
  expect switch.breach(:coupon(1)) == Breach { sku: "tea", lowest: 50, floor: none }
}

test "a missing item has to bear a new coupon along with any that may still be running" {
  cup = MissingItem { sku: "cup", floor: 60, lows: Lows { with_coupons: 80 }, is_skipped: false }
  var switch = one_item(Offer { price: 100 }, Offer { price: 100 }, 0, [cup])
  expect switch.begin(:coupon(0))
  expect switch.breach(:coupon(1)) == Breach { sku: "cup", lowest: 30, floor: 60 }

  switch.record(:coupon(0), :done)
  expect switch.begin(:coupon(1))
}

const left_out = Offer { price: 100, takes_coupons: false }

test "an item holds a coupon back until it's confirmed to be left out, whatever its floor" {
  floor: Fen? = each(none, 100, 101)
  var switch = one_item(Offer { price: 100 }, left_out, floor)
  expect switch.begin(:eligibility(0)) and not switch.begin(:coupon(1))

  outcome: Progress = each(:done, :failed("locked"), :unconfirmed("timed out"))
  switch.record(:eligibility(0), outcome)
  expect switch.begin(:coupon(1)) == (outcome is :done)
}

test "an item takes coupons as soon as a call to let it in is out, unless that fails" {
  var switch = one_item(left_out, Offer { price: 100 }, 70)
  expect switch.begin(:eligibility(0)) and not switch.begin(:coupon(1))

  switch.record(:eligibility(0), :failed("locked"))
  expect switch.begin(:coupon(1))
}

test "an item is only let in if it can bear every coupon that may be running" {
  var switch = one_item(left_out, Offer { price: 100 }, 80)
  expect switch.begin(:coupon(0)) and switch.begin(:coupon(1))
  expect switch.breach(:eligibility(0)) == Breach { sku: "tea", lowest: 50, floor: 80 }

  switch.record(:coupon(0), :done)
  expect switch.begin(:eligibility(0))
}

test "an item that's below its floor is let in only if that makes it no cheaper" {
  var switch = one_item(left_out, Offer { price: 100 }, 101)
  expect switch.begin(:coupon(0)) and not switch.begin(:eligibility(0))

  switch.record(:coupon(0), :done)
  expect switch.begin(:eligibility(0))
}

test "a missing item's left-out offer holds no coupon back, but can put it at risk" {
  (lows, held_at, risk): (Lows, Fen?, Fen) = each(
    (Lows { left_out: 59 }, none, 59),
    (Lows { with_coupons: 110, left_out: 59 }, none, 59),
    (Lows { with_coupons: 109, left_out: 40 }, 59, 40),
    (Lows { with_coupons: 80, left_out: 59 }, 30, 50),
  )
  cup = MissingItem { sku: "cup", floor: 60, lows, is_skipped: false }
  switch = one_item(Offer { price: 100 }, Offer { price: 100 }, 0, [cup])
  expect switch.breach(:coupon(1))?.lowest == held_at
  expect switch.at_risk() == [Breach { sku: "cup", lowest: risk, floor: 60 }]
}
