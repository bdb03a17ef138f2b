// A festival's prices, the normal ones that it goes back to, and the floors that hold for both.
import json { Json }
import ./pricing { Coupon, Fen, Offer }
import ./sheets { Wish }
import ./shop { PriceList, Shop }
import ./switchover { Switchover }

pub type Festival {
  pub readonly shop_id: Text,
  pub readonly saved_at: Moment,
  pub readonly floors: Map<Text, Fen>,
  pub readonly normal: PriceList,
  pub readonly special: PriceList,
}

pub Festival is Json

pub type Season = normal | festival

// A reason not to start.
pub type Objection = no_floor(sku: Text) | below_floor(sku: Text, Season, lowest: Fen, floor: Fen)
pub data Unsafe { objections: List<Objection> }

// Takes the shop's live prices as its normal ones. Nothing is on special offer yet.
pub fn Festival.new(live: Shop, now: Moment) -> Festival {
  claim identical(result.normal, live.price_list())

  normal = live.price_list()
  Festival { shop_id: live.id, saved_at: now, floors: Map(), normal, special: normal }
}

// Returns this festival with the sheets' prices and floors. Fails unless every item in the shop has
// a floor, and clears it both during the festival and after it.
pub fn Festival.with_sheets(
  self,
  live: Shop,
  wishes: Map<Text, Wish>,
  coupons: [Coupon],
) -> Festival {
  // By now the live prices may be the festival's, so they never replace any that were saved.
  claim if succeeds {
    result.normal.coupons == @normal.coupons
      and every sku, offer in @normal.offers { result.normal.offers.get(sku) == offer }
  }

  // A festival is only accepted if its prices, and the ones that it returns to, clear every floor.
  claim if succeeds {
    every listing in live.listings {
      wishes.get(listing.sku) is some(wish)
        and result.floors.get(listing.sku) == wish.floor
        and clears(result.normal, listing.sku, wish.floor)
        and clears(result.special, listing.sku, wish.floor)
    }
  }

  var floors = @floors, normal = @normal, special = PriceList { offers: Map(), coupons }
  var objections = List<Objection>()
  for at, listing in live.listings {
    invariant if objections.is_empty() {
      every seen in live.listings[..at] {
        wishes.get(seen.sku) is some(row)
          and clears(normal, seen.sku, row.floor)
          and clears(special, seen.sku, row.floor)
      }
    }

    sku = listing.sku
    wish = wishes.get(sku) else {
      objections.push(:no_floor(sku))
      continue
    }

    usual = normal.offers.get(sku) else listing.offer
    floors[sku] = wish.floor
    normal.offers[sku] = usual
    special.offers[sku] = wish.offer(usual)
    check_floor(edit objections, sku, wish.floor, :normal, usual, normal.coupons)
    check_floor(edit objections, sku, wish.floor, :festival, wish.offer(usual), coupons)
  }

  if not objections.is_empty() { fail Unsafe { objections } }
  Festival { ..self, floors, normal, special }
}

spec fn clears(prices: PriceList, sku: Text, floor: Int) -> Bool {
  prices.offers.get(sku) is some(offer)
    and pricing.lowest_price(offer.sale_price(), prices.coupons) >= floor
}

fn check_floor(
  edit objections: List<Objection>,
  sku: Str,
  floor: Fen,
  season: Season,
  offer: Offer,
  coupons: [Coupon],
) {
  lowest = pricing.lowest_price(offer.sale_price(), coupons)
  if lowest < floor { objections.push(:below_floor(sku, season, lowest, floor)) }
}

// Where one switch is headed, and the floors on its way.
pub data Goal { season: Season, prices: PriceList, floors: Map<Text, Fen> }

pub fn Festival.opening(self) -> Goal {
  Goal { season: :festival, prices: @special, floors: @floors }
}

// `wishes` gives floors to the items that have none, because they were listed during the festival.
pub fn Festival.closing(self, wishes: Map<Text, Wish>) -> Goal {
  claim identical(result.prices, @normal)
  claim every sku, floor in @floors { result.floors.get(sku) == floor }

  var floors = @floors
  for sku, wish in wishes {
    if not floors.has(sku) { floors[sku] = wish.floor }
  }

  Goal { season: :normal, prices: @normal, floors }
}

// Returns the items that have a price here, but aren't in the shop.
pub fn Goal.missing_from(self, live: Shop) -> List<Text> {
  claim if result.is_empty() {
    every sku, _ in @prices.offers {
      any listing in live.listings { listing.sku == sku }
    }
  }

  listed = live.price_list().offers
  @prices.offers.keys().filter(sku => not listed.has(sku))
}

pub fn Goal.switchover(self, live: Shop) -> Switchover { Switchover.new(live, @prices, @floors) }
