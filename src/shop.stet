// What a shop looks like from outside.
import json { Json }
import ./pricing { Coupon, Offer }

pub type Count = Int where 0 <= it

// `sold` is how many the marketplace says have been sold lately.
pub data Listing { sku: Text, offer: Offer, sold: Count }

// A shop as it was read from the marketplace.
pub data Shop { id: Text, listings: List<Listing>, coupons: List<Coupon> }

pub fn Shop.best_sellers_first(self) -> List<Listing> {
  @listings.sorted_by(listing => (-listing.sold, listing.sku[..]))
}

// What a shop should offer: an offer for each SKU, and all the coupons that run.
pub data PriceList { offers: Map<Text, Offer>, coupons: List<Coupon> }
pub PriceList is Json

pub fn Shop.price_list(self) -> PriceList {
  claim result.coupons == @coupons
  claim every listing in @listings { result.offers.has(listing.sku) }
  claim every sku, offer in result.offers {
    any listing in @listings { listing.sku == sku and listing.offer == offer }
  }

  var offers = Map<Text, Offer>()
  for listing in @listings { offers[listing.sku] = listing.offer }
  PriceList { offers, coupons: @coupons }
}
