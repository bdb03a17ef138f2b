// A festival's prices, the normal ones that it goes back to, and the floors that hold for both.
import json { Json }
import ./pricing { Coupon, Fen, Lows, Offer }
import ./sheets { Wish }
import ./shop { PriceList, Shop }

pub type Festival {
  pub readonly shop_id: Text,
  pub readonly saved_at: Moment,
  pub readonly floors: Map<Text, Fen>,
  pub readonly normal: PriceList,
  pub readonly special: PriceList,

  // Each item's `Lows` before the latest start replaced `special`, as the file has them: a map of
  // `with_coupons` and one of `left_out`. Older files lack these. Other code goes through `lows`.
  earlier_lows: Map<Text, Fen> = Map(),
  earlier_left_out_lows: Map<Text, Fen> = Map(),
}

pub Festival is Json

pub type Season = normal | festival

// A reason not to start.
pub type Objection = no_floor(sku: Text) | below_floor(sku: Text, Season, lowest: Fen, floor: Fen)
pub data Unsafe { objections: List<Objection> }

// Takes the shop's live prices as its normal ones. Nothing is on special offer yet.
pub fn Festival.new(live: Shop, now: Moment) -> Festival {
  claim identical(result.normal, live.price_list())

  normal = live.price_list()
  Festival { shop_id: live.id, saved_at: now, floors: Map(), normal, special: normal }
}

// Returns each saved item's lowest sale prices, at its normal offer or any that a start meant for
// it.
pub fn Festival.lows(self) -> Map<Text, Lows> {
  claim every sku: Text { result.has(sku) == @normal.offers.has(sku) }
  claim every sku, lows in result { @are_lowest(sku, lows) }

  var by_sku = Map<Text, Lows>()
  for sku, usual in @normal.offers { by_sku[sku] = @lows_of(sku, usual) }
  by_sku
}

fn Festival.lows_of(self, sku: Text, usual: Offer) -> Lows {
  var lows = Lows {
    with_coupons: @earlier_lows.get(sku),
    left_out: @earlier_left_out_lows.get(sku),
  }

  lows.include(usual)
  if @special.offers.get(sku) is some(offer) { lows.include(offer) }
  lows
}

// Returns the two maps that the file keeps these in.
fn as_saved(by_sku: Map<Text, Lows>) -> (Map<Text, Fen>, Map<Text, Fen>) {
  claim every sku: Text {
    result.0.get(sku) == by_sku.get(sku)?.with_coupons
      and result.1.get(sku) == by_sku.get(sku)?.left_out
  }

  var with_coupons = Map<Text, Fen>(), left_out = Map<Text, Fen>()
  for sku, lows in by_sku {
    if lows.with_coupons is some(low) { with_coupons[sku] = low }
    if lows.left_out is some(low) { left_out[sku] = low }
  }

  (with_coupons, left_out)
}

// Whether each side of `lows` is the least of the item's sale prices on that side.
spec fn Festival.are_lowest(self, sku: Text, lows: Lows) -> Bool {
  (usual, special) = (on_its_side(@normal.offers.get(sku)), on_its_side(@special.offers.get(sku)))
  is_least(lows.with_coupons, [usual.with_coupons, special.with_coupons, @earlier_lows.get(sku)])
    and is_least(lows.left_out, [usual.left_out, special.left_out, @earlier_left_out_lows.get(sku)])
}

spec fn on_its_side(known: Offer?) -> Lows {
  offer = known else return Lows {}
  price = offer.sale_price()
  if offer.takes_coupons { Lows { with_coupons: price } } else { Lows { left_out: price } }
}

// `low` may only be none if all of the prices are.
spec fn is_least(low: Fen?, prices: [Fen?; 3]) -> Bool {
  prices.has(low) and every known in prices {
    if known is some(price) { low is some(least) and least <= price }
  }
}

spec fn Festival.has_earlier_lows(self, by_sku: Map<Text, Lows>) -> Bool {
  every sku: Text {
    @earlier_lows.get(sku) == by_sku.get(sku)?.with_coupons
      and @earlier_left_out_lows.get(sku) == by_sku.get(sku)?.left_out
  }
}

// Returns this festival with the sheets' prices and floors. Fails unless every item in the shop has
// a floor, and clears it both during the festival and after it.
pub fn Festival.with_sheets(
  self,
  live: Shop,
  wishes: Map<Text, Wish>,
  coupons: [Coupon],
) -> Festival {
  // By now the live prices may be the festival's, so they never replace any that were saved.
  claim if succeeds { result.builds_on(self, live) }
  claim if succeeds { result.follows_sheets(live, wishes, coupons) }

  // No floor is saved that would keep the normal prices from coming back.
  claim if succeeds and @allows_return() { result.allows_return() }

  // It's only refused for an item that has no floor, or would break it.
  claim if fails and live.has_no_repeats() {
    any listing in live.listings { not @is_safe_for(listing, wishes, coupons) }
  }

  // A festival is only accepted if its prices, and the ones that it returns to, clear every floor.
  claim if succeeds { result.is_safe_at_both_ends(live) }

  var floors = @floors, normal = @normal, special = PriceList { offers: Map(), coupons }
  var objections = List<Objection>()
  for at, listing in live.listings {
    invariant if objections.is_empty() {
      every seen in live.listings[..at] {
        wishes.get(seen.sku) is some(row)
          and clears(normal, seen.sku, row.floor)
          and clears(special, seen.sku, row.floor)
      }
    }

    invariant if objections.is_empty() {
      every seen in live.listings[..at] { follows_row(seen.sku, wishes, floors, normal, special) }
    }

    invariant special.coupons == coupons
    invariant every named, _ in special.offers { live.lists(named) }
    invariant normal.coupons == @normal.coupons
    invariant every named, offer in @normal.offers { normal.offers.get(named) == offer }
    invariant every named, offer in normal.offers {
      @normal.offers.has(named) or any n in 0..at {
        live.listings[n].sku == named and live.listings[n].offer == offer
      }
    }

    invariant if objections.is_empty() and @allows_return() {
      every named, floor in floors { clears(normal, named, floor) }
    }

    invariant every named, floor in @floors { floors.get(named) == floor or live.lists(named) }
    invariant if not objections.is_empty() and live.has_no_repeats() {
      any seen in live.listings { not @is_safe_for(seen, wishes, coupons) }
    }

    sku = listing.sku
    wish = wishes.get(sku) else {
      objections.push(:no_floor(sku))
      continue
    }

    usual = normal.offers.get(sku) else listing.offer
    floors[sku] = wish.floor
    normal.offers[sku] = usual
    special.offers[sku] = wish.offer(usual)
    check_floor(edit objections, sku, wish.floor, :normal, usual, normal.coupons)
    check_floor(edit objections, sku, wish.floor, :festival, wish.offer(usual), coupons)
  }

  if not objections.is_empty() { fail Unsafe { objections } }
  (earlier_lows, earlier_left_out_lows) = as_saved(@lows())
  Festival { ..self, floors, normal, special, earlier_lows, earlier_left_out_lows }
}

// Whether this has all of `earlier`'s normal prices, and adds only live offers to them. An item
// that's no longer in the shop keeps its floor too, and no item's lowest price is forgotten.
pub spec fn Festival.builds_on(self, earlier: Festival, live: Shop) -> Bool {
  @shop_id == earlier.shop_id
    and @has_earlier_lows(earlier.lows())
    and @normal.coupons == earlier.normal.coupons
    and (every sku, offer in earlier.normal.offers { @normal.offers.get(sku) == offer })
    and (every sku, offer in @normal.offers {
      earlier.normal.offers.has(sku)
        or any listing in live.listings { listing.sku == sku and listing.offer == offer }
    })
    and every sku, floor in earlier.floors { @floors.get(sku) == floor or live.lists(sku) }
}

// Whether the festival's coupons are the sheet's, and its offers and floors are those in the rows
// of the shop's items.
pub spec fn Festival.follows_sheets(
  self,
  live: Shop,
  wishes: Map<Text, Wish>,
  coupons: [Coupon],
) -> Bool {
  @special.coupons == coupons
    and (every listing in live.listings {
      follows_row(listing.sku, wishes, @floors, @normal, @special)
    })
    and every sku, _ in @special.offers { live.lists(sku) }
}

spec fn follows_row(
  sku: Text,
  wishes: Map<Text, Wish>,
  floors: Map<Text, Fen>,
  normal: PriceList,
  special: PriceList,
) -> Bool {
  wishes.get(sku) is some(wish)
    and floors.get(sku) == wish.floor
    and normal.offers.get(sku) is some(usual)
    and special.offers.get(sku) is some(offer)
    and wish.is_met_by(offer, usual)
}

pub spec fn Festival.is_safe_at_both_ends(self, live: Shop) -> Bool {
  every listing in live.listings {
    @floors.get(listing.sku) is some(floor)
      and clears(@normal, listing.sku, floor)
      and clears(@special, listing.sku, floor)
  }
}

pub spec fn Festival.allows_return(self) -> Bool {
  every sku, floor in @floors { clears(@normal, sku, floor) }
}

spec fn Festival.is_safe_for(
  self,
  listing: shop.Listing,
  wishes: Map<Text, Wish>,
  coupons: [Coupon],
) -> Bool {
  usual = @normal.offers.get(listing.sku) else listing.offer
  wishes.get(listing.sku) is some(wish)
    and usual.lowest_price(@normal.coupons) >= wish.floor
    and wish.offer(usual).lowest_price(coupons) >= wish.floor
}

spec fn clears(prices: PriceList, sku: Text, floor: Int) -> Bool {
  prices.offers.get(sku) is some(offer) and offer.lowest_price(prices.coupons) >= floor
}

fn check_floor(
  edit objections: List<Objection>,
  sku: Str,
  floor: Fen,
  season: Season,
  offer: Offer,
  coupons: [Coupon],
) {
  lowest = offer.lowest_price(coupons)
  if lowest < floor { objections.push(:below_floor(sku, season, lowest, floor)) }
}
