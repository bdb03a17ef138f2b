part of switchover

spec fn possible_savings(coupons: [CouponSwitch], basket: Int) -> Int {
  coupons.sum(each => if each.may_run() and each.coupon.min_spend <= basket {
    each.coupon.off
  } else {
    0
  })
}

proof fn real_savings_are_counted(coupons: [CouponSwitch], is_new: [Bool], basket: Int) {
  require is_new.size >= coupons.size
  require every at in 0..coupons.size { could_be(coupons[at].progress, is_new[at]) }
  claim real_savings(coupons, is_new, basket) <= possible_savings(coupons, basket)

  if coupons.size > 0 {
    real_savings_are_counted(coupons[..coupons.size - 1], is_new, basket)
  }
}

spec fn runs_no_more(after: [CouponSwitch], before: [CouponSwitch]) -> Bool {
  after.size == before.size and every at in 0..after.size {
    after[at].coupon == before[at].coupon and (before[at].may_run() or not after[at].may_run())
  }
}

spec fn offers_no_more(after: Item, before: Item) -> Bool {
  before.lowest_sale_price() <= after.lowest_sale_price()
    and (before.may_take_coupons() or not after.may_take_coupons())
}

proof fn item_costs_more(
  cheap: Item,
  before: List<CouponSwitch>,
  dear: Item,
  after: List<CouponSwitch>,
) {
  require runs_no_more(after, before), offers_no_more(dear, cheap)
  claim cheap.lowest_price(running(before)) <= dear.lowest_price(running(after))

  pricing.less_off_costs_more(
    cheap.lowest_sale_price(),
    running(before),
    dear.lowest_sale_price(),
    running(after),
  )
}

proof fn fewer_coupons_cost_more(
  items: [Item],
  before: List<CouponSwitch>,
  after: List<CouponSwitch>,
) {
  claim if runs_no_more(after, before) {
    every item in items {
      item.lowest_price(running(before)) <= item.lowest_price(running(after))
    }
  }

  if runs_no_more(after, before) {
    prove every item in items {
      item.lowest_price(running(before)) <= item.lowest_price(running(after))
    } by {
      item_costs_more(item, before, item, after)
    }
  }
}

proof fn missing_items_bear_fewer(
  missing: [MissingItem],
  before: List<CouponSwitch>,
  after: List<CouponSwitch>,
) {
  require runs_no_more(after, before)
  claim every item in missing {
    if item.can_bear(before) { item.can_bear(after) }
  } by {
    if item.lows.with_coupons is some(low) {
      pricing.less_off_costs_more(low, running(before), low, running(after))
    }
  }
}

proof fn knowing_more_costs_more(
  before: Switchover,
  items: List<Item>,
  coupons: List<CouponSwitch>,
) {
  require runs_no_more(coupons, before.coupons), items.size == before.items.size
  require every at in 0..items.size { offers_no_more(items[at], before.items[at]) }

  claim every at in 0..items.size {
    before.items[at].lowest_price(running(before.coupons))
      <= items[at].lowest_price(running(coupons))
  } by {
    item_costs_more(before.items[at], before.coupons, items[at], coupons)
  }
}

proof fn only_the_first_run(coupons: List<CouponSwitch>, live: [Coupon]) {
  require live.size <= coupons.size
  require every at in 0..live.size { coupons[at].coupon == live[at] }
  require every at in 0..coupons.size { coupons[at].may_run() == (at < live.size) }
  claim running(coupons) == live

  filter_none(coupons[live.size..], each => each.may_run())
}

proof fn still_pictures(before: Switchover, items: [Item], coupons: [CouponSwitch]) {
  require items.size == before.items.size
    and every at, item in items { item.has_same_plan(before.items[at]) }

  require coupons.size == before.coupons.size and every at, each in coupons {
    each == CouponSwitch { ..before.coupons[at], progress: each.progress }
  }

  claim pictures_items(items, before.live.listings, before.target.offers, before.floors)
  claim pictures_coupons(coupons, before.live.coupons, before.target.coupons)
  claim shop.is_ranked(items.map(item => item.listing()))

  prove items.map(item => item.listing()) == before.items.map(item => item.listing())
}
