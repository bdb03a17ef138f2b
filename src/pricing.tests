fn coupon(min_spend: Fen, off: PositiveFen) -> Coupon { Coupon { id: "c", min_spend, off } }

test "a fraction of a fen goes to the buyer" {
  expect Offer { price: 999, discount: :percent_off(15) }.sale_price() == 849
  expect lowest_price(1000, [coupon(3000, 100)]) == 966
}

test "no price is negative" {
  expect Offer { price: 500, discount: :amount_off(900) }.sale_price() == 0
  expect lowest_price(500, [coupon(0, 300), coupon(0, 300)]) == 0
  expect lowest_price(0, [coupon(100, 300)]) == 0
}

test "an item under a coupon's minimum still gets a share of it" {
  expect lowest_price(100_00, [coupon(300_00, 60_00)]) == 80_00
}

test "coupons stack in the basket that suits the buyer best" {
  expect lowest_price(100_00, [coupon(600_00, 90_00), coupon(300_00, 30_00)]) == 80_00
  expect lowest_price(100_00, [coupon(1000_00, 10_00), coupon(0, 25_00)]) == 75_00
}

test "huge amounts don't overflow" {
  most = Int.max_value()
  expect lowest_price(most, [coupon(most, most), coupon(0, most)]) == 0
  expect lowest_price(most - 1, [coupon(most, 1)]) == most - 2
}

test "the lowest price is what trying every basket finds" (price: u8, terms: List<(u8, u8)>) {
  coupons = terms.map(((min_spend, off)) => coupon(min_spend, Int(off) / 8 + 1))
  var lowest = Int(price)
  for basket in max(Int(price), 1)..600 {
    saved = coupons.filter(each => each.min_spend <= basket).sum(each => each.off)
    lowest = min(lowest, Int(price) * max(basket - saved, 0) / basket)
  }

  expect lowest_price(price, coupons) == lowest
}
