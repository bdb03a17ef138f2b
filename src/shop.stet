// What a shop looks like from outside.
import json { Json }
import ./pricing { Coupon, Offer }

pub type Count = Int where 0 <= it

// `sold` is how many the marketplace says have been sold lately.
pub data Listing { sku: Text, offer: Offer, sold: Count }

// A shop as it was read from the marketplace.
pub data Shop { id: Text, listings: List<Listing>, coupons: List<Coupon> }

pub spec fn Shop.lists(self, sku: Text) -> Bool {
  any listing in @listings { listing.sku == sku }
}

pub spec fn Shop.has_no_repeats(self) -> Bool { are_distinct(@listings) }

pub spec fn are_distinct(listings: [Listing]) -> Bool {
  every later in 0..listings.size {
    every earlier in 0..later { listings[earlier].sku != listings[later].sku }
  }
}

pub fn Shop.best_sellers_first(self) -> List<Listing> {
  claim is_permutation(result, @listings)
  claim is_ranked(result)

  @listings.sorted_by(listing => (-listing.sold, listing.sku[..]))
}

// No item comes after one that has sold less. The SKU breaks a tie.
pub spec fn is_ranked(listings: [Listing]) -> Bool {
  opaque
  every at, later in listings {
    every earlier in listings[..at] {
      earlier.sold > later.sold or (earlier.sold == later.sold and earlier.sku <= later.sku)
    }
  }
}

// What a shop should offer: an offer for each SKU, and all the coupons that run.
pub data PriceList { offers: Map<Text, Offer>, coupons: List<Coupon> }
pub PriceList is Json

pub fn Shop.price_list(self) -> PriceList {
  claim result.coupons == @coupons
  claim every listing in @listings { result.offers.has(listing.sku) }
  claim every sku, offer in result.offers {
    any listing in @listings { listing.sku == sku and listing.offer == offer }
  }

  var offers = Map<Text, Offer>()
  for listing in @listings { offers[listing.sku] = listing.offer }
  PriceList { offers, coupons: @coupons }
}

// Whether the shop runs exactly these coupons, and has each of these items at exactly its offer.
pub spec fn shows(live: Shop, prices: PriceList) -> Bool {
  agrees(live, prices) and every sku, _ in prices.offers {
    any listing in live.listings { listing.sku == sku }
  }
}

// The same, but ignoring the items that aren't in the shop.
pub spec fn agrees(live: Shop, prices: PriceList) -> Bool {
  (every coupon in live.coupons { prices.coupons.has(coupon) })
    and (every coupon in prices.coupons { live.coupons.has(coupon) })
    and every listing in live.listings {
      if prices.offers.get(listing.sku) is some(offer) { listing.offer == offer }
    }
}
