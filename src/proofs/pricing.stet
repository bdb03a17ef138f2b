part of pricing

spec fn is_at_most_price_in(amount: Int, sale_price: Int, basket: Int, coupons: [Coupon]) -> Bool {
  amount <= checkout_price(sale_price, basket, savings(coupons, basket))
}

// The smallest basket that holds the item and qualifies for all that `basket` does.
spec fn trimmed(sale_price: Int, basket: Int, coupons: [Coupon]) -> Int {
  claim result >= sale_price
  claim if sale_price <= basket { result <= basket }
  claim result == sale_price or any coupon in coupons { coupon.min_spend == result }
  claim every coupon in coupons {
    if coupon.min_spend <= basket { coupon.min_spend <= result }
  }

  last = coupons.last() else return sale_price
  rest = trimmed(sale_price, basket, coupons[..coupons.size - 1])
  if last.min_spend <= basket { max(rest, last.min_spend) } else { rest }
}

proof fn filler_dilutes_savings(sale_price: Int, small: Int, large: Int, saved: Int) {
  require 0 <= sale_price <= small <= large, saved >= 0
  claim checkout_price(sale_price, small, saved) <= checkout_price(sale_price, large, saved)
}

proof fn no_other_basket_is_better(lowest: Int, sale_price: Int, basket: Int, coupons: [Coupon]) {
  require 0 <= sale_price <= basket
  require is_at_most_price_in(lowest, sale_price, sale_price, coupons)
  require every coupon in coupons {
    if coupon.min_spend > sale_price {
      is_at_most_price_in(lowest, sale_price, coupon.min_spend, coupons)
    }
  }

  claim is_at_most_price_in(lowest, sale_price, basket, coupons)

  small = trimmed(sale_price, basket, coupons)

  // The trimmed basket saves just as much, and fewer goods share those savings.
  prove savings(coupons, small) == savings(coupons, basket)
  filler_dilutes_savings(sale_price, small, basket, savings(coupons, basket))
}

pub proof fn share_grows(low: Int, more: Int, high: Int, less: Int, basket: Int) {
  require 0 <= low <= high, less <= more
  claim checkout_price(low, basket, more) <= checkout_price(high, basket, less)
}
