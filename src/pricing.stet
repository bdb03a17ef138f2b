// How an item's discount and the shop's coupons stack at the checkout. Every amount is in fen.
part proofs/pricing

import json { Json }

pub type Fen = Int where 0 <= it
pub type PositiveFen = Int where 1 <= it
pub type Percent = Int where 1 <= it <= 100

pub type Discount = percent_off(Percent) | amount_off(PositiveFen)

// What the shop asks for one item. One that doesn't take coupons is said to be left out.
pub data Offer { price: Fen, discount: Discount? = none, takes_coupons: Bool = true }

// Takes `off` from any basket that comes to `min_spend` or more, after its items' own discounts.
pub data Coupon { id: Text, min_spend: Fen, off: PositiveFen }

pub Discount is Json
pub Offer is Json
pub Coupon is Json

// People read and write amounts in yuan.
pub type Yuan = Decimal(2)

pub fn yuan(amount: Fen) -> Text { Yuan.units(amount).text() }

// Returns the lower of two prices, or the only one that there is.
pub fn lower(first: Fen?, second: Fen?) -> Fen? {
  if first is some(a) and second is some(b) { min(a, b) } else { first else second }
}

// Returns the price after the item's own discount. A fraction of a fen goes to the buyer.
pub fn Offer.sale_price(self) -> Fen {
  claim match @discount {
    none => result == @price
    some(:amount_off(amount)) => result == max(@price - amount, 0)
    some(:percent_off(percent)) => 0 <= @price * (100 - percent) - result * 100 < 100
  }

  match @discount {
    none => @price
    some(:amount_off(amount)) => max(@price - amount, 0)
    some(:percent_off(percent)) => share(@price, 100 - percent, 100)
  }
}

// An item's lowest sale price among its offers that take coupons, and among those that don't. Each
// is none if it has no such offer.
pub data Lows { with_coupons: Fen? = none, left_out: Fen? = none }

pub fn Lows.include(edit self, offer: Offer) {
  edit low = if offer.takes_coupons { @with_coupons } else { @left_out }
  low = lower(low, offer.sale_price())
}

// Returns the least that a buyer can pay for an item at this offer, while these coupons run.
pub fn Offer.lowest_price(self, coupons: [Coupon]) -> Fen {
  claim every basket: Fen {
    if basket >= @sale_price() { result <= @paid_in(basket, coupons) }
  }

  claim any basket: Fen {
    basket >= @sale_price() and result == @paid_in(basket, coupons)
  }

  if @takes_coupons { lowest_price(@sale_price(), coupons) } else { @sale_price() }
}

// A left-out item gets no share of its basket's savings.
spec fn Offer.paid_in(self, basket: Int, coupons: [Coupon]) -> Int {
  checkout_price(@sale_price(), basket, if @takes_coupons { savings(coupons, basket) } else { 0 })
}

// What a basket with this total saves, if its buyer uses every coupon that it qualifies for.
pub spec fn savings(coupons: [Coupon], basket: Int) -> Int {
  claim result >= 0

  coupons.sum(coupon => if coupon.min_spend <= basket { coupon.off } else { 0 })
}

// What the shop is paid for one item in a basket, whose items share its savings by their prices.
pub spec fn checkout_price(sale_price: Int, basket: Int, saved: Int) -> Int {
  if basket <= 0 { 0 } else { sale_price * max(basket - saved, 0) / basket }
}

// Returns the least that a buyer can pay for an item, by filling the basket as they like.
pub fn lowest_price(sale_price: Fen, coupons: [Coupon]) -> Fen {
  // No basket gets the item for less.
  claim every basket: Fen {
    if basket >= sale_price {
      result <= checkout_price(sale_price, basket, savings(coupons, basket))
    }
  }

  // Some basket gets it for exactly that.
  claim any basket: Fen {
    basket >= sale_price and result == checkout_price(sale_price, basket, savings(coupons, basket))
  }

  // So leaving an item out never makes it cheaper.
  claim result <= sale_price

  // More in the basket only dilutes the savings, unless it unlocks a coupon. So the best basket is
  // the item alone, or one that just reaches a coupon's minimum.
  var lowest = price_in_basket(sale_price, sale_price, coupons)
  spec var best: Fen = sale_price
  for coupon in coupons {
    if coupon.min_spend <= sale_price { continue }
    price = price_in_basket(sale_price, coupon.min_spend, coupons)
    if price < lowest {
      lowest = price
      spec best = coupon.min_spend
    }
  }

  prove every basket: Fen {
    if basket >= sale_price { is_at_most_price_in(lowest, sale_price, basket, coupons) }
  } by {
    no_other_basket_is_better(lowest, sale_price, basket, coupons)
  }

  lowest
}

fn price_in_basket(sale_price: Fen, basket: Fen, coupons: [Coupon]) -> Fen {
  claim result == checkout_price(sale_price, basket, savings(coupons, basket))
  require sale_price <= basket

  if basket == 0 { return 0 }
  var to_pay = basket
  for at, coupon in coupons {
    invariant to_pay == max(basket - savings(coupons[..at], basket), 0)

    if coupon.min_spend <= basket { to_pay = max(to_pay - coupon.off, 0) }
  }

  share(sale_price, to_pay, basket)
}

fn share(amount: Fen, part: Fen, whole: PositiveFen) -> Fen {
  require part <= whole
  claim result == amount * part / whole

  amount.mul_div(part, whole, :floor) else never
}

// A higher sale price or smaller savings never make an item cheaper.
pub proof fn less_off_costs_more(low: Fen, more: [Coupon], high: Fen, fewer: [Coupon]) {
  require low <= high, more.size <= 1 << 48, fewer.size <= 1 << 48
  require every basket: Fen { savings(fewer, basket) <= savings(more, basket) }
  claim lowest_price(low, more) <= lowest_price(high, fewer)

  prove every basket: Fen {
    checkout_price(low, basket, savings(more, basket))
      <= checkout_price(high, basket, savings(fewer, basket))
  }
}
