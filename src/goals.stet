// Where one run takes the shop: to a festival's prices, or back to some or all of the normal ones.
import ./festival { Festival, Season }
import ./pricing { Coupon, Fen, Lows, Offer }
import ./sheets { Wish }
import ./shop { PriceList, Shop }
import ./switchover { MissingItem, Switchover }

// How much of the shop a switch is about.
pub type Scope =
  | whole_shop(coupons: List<Coupon>)  // Just these coupons should run.
  | named_items                        // Every coupon stays as it's live.

// Where one switch is headed, and the floors on its way. `lows` has every saved item's lowest sale
// prices. As long as the `skippable` items aren't in the shop, they hold nothing back, and it can
// finish without them.
pub data Goal {
  season: Season,
  scope: Scope,
  offers: Map<Text, Offer>,
  floors: Map<Text, Fen>,
  lows: Map<Text, Lows>,
  skippable: Set<Text> = Set(),
}

pub fn Goal.ends_festival(self) -> Bool { @season is :normal and @scope is :whole_shop(_) }

pub fn Goal.covers(self, sku: Text) -> Bool { @scope is :whole_shop(_) or @offers.has(sku) }

// Whether the item needs a price here, but has none. A festival needs one for every item, while its
// end leaves a new item as it is.
pub fn Goal.is_unplanned(self, sku: Text) -> Bool { @season is :festival and not @offers.has(sku) }

// ## Making a goal

spec fn Goal.takes_shop_to(self, prices: PriceList) -> Bool {
  identical(@offers, prices.offers) and @scope is :whole_shop(coupons) and coupons == prices.coupons
}

pub spec fn Goal.opens(self, festival: Festival, live: Shop, may_skip: Bool) -> Bool {
  @season is :festival
    and @takes_shop_to(festival.special)
    and identical(@floors, festival.floors)
    and identical(@lows, festival.lows())
    and @skips_missing(festival, live, may_skip)
}

pub fn Goal.opening(planned: Festival, live: Shop, may_skip: Bool) -> Goal {
  claim result.opens(planned, live, may_skip)

  Goal {
    season: :festival,
    scope: :whole_shop(planned.special.coupons),
    offers: planned.special.offers,
    floors: planned.floors,
    lows: planned.lows(),
    skippable: skippable_items(planned, live, may_skip),
  }
}

// Whether this skips just the saved items that aren't in the shop, and those only if `may_skip`.
spec fn Goal.skips_missing(self, saved: Festival, live: Shop, may_skip: Bool) -> Bool {
  every sku: Text {
    @skippable.has(sku) == (may_skip and saved.normal.offers.has(sku) and not live.lists(sku))
  }
}

fn skippable_items(saved: Festival, live: Shop, may_skip: Bool) -> Set<Text> {
  if not may_skip { return Set() }
  listed = live.price_list().offers
  Set.of(saved.normal.offers.keys().filter(sku => not listed.has(sku)))
}

// Whether an item's floor is its saved one, or else the one in its row.
pub spec fn Goal.adds_floors(self, saved: Festival, wishes: Map<Text, Wish>) -> Bool {
  every sku: Text {
    @floors.get(sku) == (saved.floors.get(sku) else wishes.get(sku)?.floor)
  }
}

// Whether this goes back to exactly the saved prices, under the saved floors. It may finish without
// an item only if that isn't in the shop, and `may_skip` is true.
pub spec fn Goal.restores(self, saved: Festival, live: Shop, may_skip: Bool) -> Bool {
  @season is :normal
    and @takes_shop_to(saved.normal)
    and identical(@lows, saved.lows())
    and (every sku, floor in saved.floors { @floors.get(sku) == floor })
    and @skips_missing(saved, live, may_skip)
}

// `wishes` gives floors to the items that have none, because they were listed during the festival.
pub fn Goal.closing(saved: Festival, live: Shop, may_skip: Bool, wishes: Map<Text, Wish>) -> Goal {
  claim result.restores(saved, live, may_skip)
  claim result.adds_floors(saved, wishes)

  var floors = saved.floors
  for sku, wish in wishes {
    if not floors.has(sku) { floors[sku] = wish.floor }
  }

  Goal {
    season: :normal,
    scope: :whole_shop(saved.normal.coupons),
    offers: saved.normal.offers,
    floors,
    lows: saved.lows(),
    skippable: skippable_items(saved, live, may_skip),
  }
}

// Whether this takes just these items back to exactly their saved offers, under the saved floors.
// It can't finish without any of them.
pub spec fn Goal.restores_only(self, saved: Festival, skus: [Text]) -> Bool {
  @season is :normal
    and @scope is :named_items
    and (every sku in skus { @offers.has(sku) })
    and (every sku, offer in @offers { skus.has(sku) and saved.normal.offers.get(sku) == offer })
    and identical(@floors, saved.floors)
    and identical(@lows, saved.lows())
    and @skippable.is_empty()
}

pub data NotSaved { skus: Set<Text> }

pub fn Goal.closing_only(saved: Festival, skus: [Text]) -> Goal {
  claim succeeds == every sku in skus { saved.normal.offers.has(sku) }
  claim if succeeds { result.restores_only(saved, skus) }

  var offers = Map<Text, Offer>(), unsaved = Set<Text>()
  for sku in skus {
    if saved.normal.offers.get(sku) is some(offer) { offers[sku] = offer } else { unsaved.add(sku) }
  }

  if not unsaved.is_empty() { fail NotSaved { skus: unsaved } }
  Goal { season: :normal, scope: :named_items, offers, floors: saved.floors, lows: saved.lows() }
}

// ## Comparing it with a reading of the shop

// Live coupons are taken from each reading anew, or a later round would undo a change to them.
pub fn Goal.prices_for(self, live: Shop) -> PriceList {
  claim identical(result.offers, @offers)
  claim result.coupons == if @scope is :whole_shop(wanted) { wanted } else { live.coupons }

  match @scope {
    :whole_shop(coupons) => PriceList { offers: @offers, coupons }
    :named_items => PriceList { offers: @offers, coupons: live.coupons }
  }
}

pub spec fn Goal.is_shown_by(self, live: Shop) -> Bool {
  shop.agrees(live, @prices_for(live))
    and (@season is :normal or every listing in live.listings { @offers.has(listing.sku) })
    and every sku, _ in @offers { live.lists(sku) or @skippable.has(sku) }
}

// Returns the missing items that the switch can't finish without: those that have a price here, and
// can't be skipped.
pub fn Goal.awaited_in(self, live: Shop) -> List<Text> {
  claim every sku, _ in @offers { live.lists(sku) or @skippable.has(sku) or result.has(sku) }
  claim every sku in result { @offers.has(sku) and not live.lists(sku) }

  listed = live.price_list().offers
  @offers.keys().filter(sku => not listed.has(sku) and not @skippable.has(sku))
}

pub fn Goal.unplanned_in(self, live: Shop) -> List<Text> {
  claim if result.is_empty() and @season is :festival {
    every listing in live.listings { @offers.has(listing.sku) }
  }

  live.listings.filter(listing => @is_unplanned(listing.sku)).map(listing => listing.sku)
}

// Whether these are just the saved items that aren't in the shop, each with its own floor and lows.
pub spec fn Goal.has_missing(self, missing: [MissingItem], live: Shop) -> Bool {
  (every sku, _ in @lows {
    live.lists(sku) or any item in missing { item.sku == sku }
  })
    and every item in missing {
      not live.lists(item.sku)
        and item.floor == @floors.get(item.sku)
        and @lows.get(item.sku) == item.lows
        and item.is_skipped == @skippable.has(item.sku)
    }
}

fn Goal.missing_from(self, live: Shop) -> List<MissingItem> {
  claim @has_missing(result, live)

  listed = live.price_list().offers
  var missing = List<MissingItem>()
  for sku, lows in @lows {
    if listed.has(sku) { continue }
    missing.push(MissingItem {
      sku,
      floor: @floors.get(sku),
      lows,
      is_skipped: @skippable.has(sku),
    })
  }

  missing
}

pub fn Goal.switchover(self, live: Shop) -> Switchover {
  Switchover.new(live, @prices_for(live), @floors, @missing_from(live))
}
