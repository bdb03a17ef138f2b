import ./pricing { Coupon, Fen }
import ./shop { Listing, PriceList, Shop }

data Row { from: Offer, to: Offer, floor: Fen = 0, sold: shop.Count = 0 }

// The rows' SKUs are their positions.
fn switchover_of(rows: [Row], before: List<Coupon> = [], after: List<Coupon> = []) -> Switchover {
  var live = Shop { id: "shop", listings: [], coupons: before }
  var target = PriceList { offers: Map(), coupons: after }, floors = Map<Text, Fen>()
  for at, row in rows {
    live.listings.push(Listing { sku: "{at}", offer: row.from, sold: row.sold })
    target.offers["{at}"] = row.to
    floors["{at}"] = row.floor
  }

  Switchover.new(live, target, floors, [])
}

// Confirms every call that can be made, and lists them.
fn calls(edit switch: Switchover, max_size: BatchSize) -> Text {
  var lines = List<Text>()
  while begin_batch(edit switch, max_size) is some(batch) {
    names = batch.changes.map(change => switch.id_of(change))

    lines.push("{batch.kind.name} {names.join(" ")}")
    for change in batch.changes { switch.record(change, :done) }
  }

  lines.join(", ")
}

const cut = Row { from: Offer { price: 100 }, to: Offer { price: 90, discount: :amount_off(10) } }
const member = Coupon { id: "member", min_spend: 0, off: 30 }
const midnight = Coupon { id: "midnight", min_spend: 0, off: 20 }

test "the best sellers are finished before the rest begin" {
  var switch =
    switchover_of([Row { ..cut, sold: 1 }, Row { ..cut, sold: 9 }, cut, Row { ..cut, sold: 9 }])
  expect calls(edit switch, 2)
    == "set_discounts 1 3, set_prices 1 3, set_discounts 0 2, set_prices 0 2"
}

test "a price goes up before its discount deepens" {
  marked_up = Row { ..cut, to: Offer { price: 180, discount: :percent_off(50) }, floor: 90 }
  var switch = switchover_of([marked_up])
  expect calls(edit switch, 50) == "set_prices 0, set_discounts 0"
}

test "a new coupon starts as soon as every item can bear it" {
  raised = Row { from: Offer { price: 100 }, to: Offer { price: 110 }, floor: 90, sold: 5 }
  var switch = switchover_of([raised, cut], after: [midnight])
  expect calls(edit switch, 1)
    == "set_prices 0, start_coupon midnight, set_discounts 1, set_prices 1"
}

test "an unconfirmed removal holds back just what it would take below a floor" {
  var switch = switchover_of([Row { ..cut, floor: 60 }, cut], [member], [midnight])
  expect begin_batch(edit switch, 50) == Batch { kind: :stop_coupon, changes: [:coupon(0)] }
  expect calls(edit switch, 50) == "set_discounts 0 1, set_prices 1"
  expect hold(switch, :price(0)) == :too_cheap(Breach { sku: "0", lowest: 50, floor: 60 })
}

test "an item's second change waits for its first" {
  var switch = switchover_of([cut])
  switch.record(:discount(0), :failed("locked"))
  expect calls(edit switch, 50) == "" and hold(switch, :price(0)) == :waits_for(:discount(0))
}

test "if no coupon is to change, a floor that holds back a price or a discount holds back both" {
  // The discount would take it to 60, and then the price to 50.
  (floor, lowest) = each((61, 60), (60, 50))
  var switch = switchover_of([Row { ..cut, floor }, cut], [member], [member])
  expect calls(edit switch, 50) == "set_discounts 1, set_prices 1"

  held = Hold.too_cheap(Breach { sku: "0", lowest, floor })
  expect hold(switch, :discount(0)) == held and hold(switch, :price(0)) == held
}

const doorbuster = Row { ..cut, to: Offer { ..cut.to, takes_coupons: false } }
const returning = Row { from: doorbuster.to, to: doorbuster.from }

test "an item is left out first, and let in last" {
  var out = switchover_of([doorbuster]), back = switchover_of([returning])
  expect calls(edit out, 50) == "set_eligibility 0, set_discounts 0, set_prices 0"
  expect calls(edit back, 50) == "set_prices 0, set_discounts 0, set_eligibility 0"
}

test "coupons that stay hold back no price or discount that's sent while its item is left out" {
  rows = [Row { ..doorbuster, floor: 80 }, Row { ..returning, floor: 80 }]
  var switch = switchover_of(rows, [member], [member])
  _ = calls(edit switch, 50)
  expect switch.changes().filter(change => switch.progress(change) is not :done)
    == [:eligibility(1)]
}

test "an item's last change waits for its first, even with none between them" {
  plain = Offer { price: 90, takes_coupons: false }
  switch = switchover_of([Row { ..doorbuster, to: plain }, Row { ..returning, from: plain }])
  expect hold(switch, :price(0)) == :waits_for(:eligibility(0))
  expect hold(switch, :eligibility(1)) == :waits_for(:price(1))
}

test "one call leaves items out and lets others in, best sellers first" {
  (taking, out) = (Offer { price: 100 }, Offer { price: 100, takes_coupons: false })
  var switch = switchover_of([
    Row { from: taking, to: out, sold: 1 },
    Row { from: out, to: out, sold: 9 },
    Row { from: out, to: taking, sold: 2 },
    Row { from: taking, to: out, sold: 3 },
  ])
  expect calls(edit switch, 2) == "set_eligibility 3 2, set_eligibility 0"
}

test "a new coupon starts as soon as the item that can't bear it is left out" {
  var switch = switchover_of([Row { ..doorbuster, floor: 80 }], after: [member])
  expect calls(edit switch, 50)
    == "set_eligibility 0, start_coupon member, set_discounts 0, set_prices 0"
}

test "a coupon with new terms waits for its old ones to stop" {
  var switch = switchover_of([cut], [member], [Coupon { ..member, off: 5 }])
  switch.record(:coupon(0), :failed("locked"))
  expect hold(switch, :coupon(1)) == :waits_for(:coupon(0))
  expect not calls(edit switch, 50).contains("coupon")
}

fn coupons_of(terms: [(u8, u8)]) -> List<Coupon> {
  var coupons = List<Coupon>()
  for at, (min_spend, off) in terms {
    coupons.push(Coupon { id: "{at}", min_spend: Int(min_spend) * 4, off: Int(off) / 8 + 1 })
  }

  coupons
}

test "with the tightest floors that both ends allow, every change is still made" (
  offers: List<(Offer, Offer)>,
  old_terms: List<(u8, u8)>,
  new_terms: List<(u8, u8)>,
  max_size: u8,
) {
  (before, after) = (coupons_of(old_terms), coupons_of(each(new_terms, old_terms)))
  rows = offers.map(((from, to)) => {
    floor = min(from.lowest_price(before), to.lowest_price(after))
    Row { from, to, floor }
  })

  var switch = switchover_of(rows, before, after)
  _ = calls(edit switch, Int(max_size) % 4 + 1)
  expect switch.items.all(
    item => item.price is :done and item.discount is :done and item.eligibility is :done
  )
  expect switch.coupons.all(coupon => coupon.progress is :done)
}
