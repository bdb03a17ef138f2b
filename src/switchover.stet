// A shop on its way from one price list to another, and the guard that keeps it above its floors.
//
// Each price, discount, eligibility and coupon changes at most once in a switchover, so it's always
// the old one or the new one. That's also why a repeated call that arrives late can do no harm.
part proofs/switchover

import ./pricing { Coupon, Fen, Lows, Offer }
import ./shop { Listing, PriceList, Shop }

// How far one change has come. What doesn't have to change is `done` from the start.
pub type Progress =
  | waiting
  | unconfirmed(Text)  // It may be live, or become so at any moment.
  | failed(Text)       // It isn't live, and won't be.
  | done

table may_be_live(progress: Progress, is_new: Bool) -> Bool {
  :unconfirmed(_)        | _     => true
  :done                  | true  => true
  :waiting or :failed(_) | false => true
  _                      | _     => false
}

// An item has no floor if the merchant never gave one. Its eligibility is whether it takes coupons.
pub data Item {
  sku: Text,
  sold: shop.Count,
  floor: Fen?,
  from: Offer,
  to: Offer,
  price: Progress,
  discount: Progress,
  eligibility: Progress,
}

// The item as it was read from the marketplace.
pub spec fn Item.listing(self) -> Listing { Listing { sku: @sku, offer: @from, sold: @sold } }

// A saved item that isn't in the shop. It may come back at either of its `lows`.
pub data MissingItem { sku: Text, floor: Fen?, lows: Lows, is_skipped: Bool }

pub spec fn MissingItem.can_bear(self, coupons: List<CouponSwitch>) -> Bool {
  if @lows.with_coupons is some(low) {
    @floor is some(floor) and pricing.lowest_price(low, running(coupons)) >= floor
  }
}

pub spec fn MissingItem.clears_floor(self, coupons: List<CouponSwitch>) -> Bool {
  @can_bear(coupons) and if @lows.left_out is some(low) { @floor is some(floor) and low >= floor }
}

pub data CouponSwitch { coupon: Coupon, was_running: Bool, should_run: Bool, progress: Progress }

// Each case holds a position in the switchover's `items` or `coupons`.
pub type Change = price(Size) | discount(Size) | eligibility(Size) | coupon(Size)

pub fn Change.position(self) -> Size {
  match self {
    :price(at) | :discount(at) | :eligibility(at) | :coupon(at) => at
  }
}

// An item that a change could make too cheap, and how cheap.
pub data Breach { sku: Text, lowest: Fen, floor: Fen? }

// Every change that takes one reading of the shop to a price list, and how far each has come.
pub type Switchover {
  pub readonly items: List<Item>,  // the best sellers first
  pub readonly coupons: List<CouponSwitch>,
  pub readonly missing: List<MissingItem>,

  // What it was made from. Only claims read these.
  pub readonly live: ProofOnly<Shop>,
  pub readonly target: ProofOnly<PriceList>,
  pub readonly floors: ProofOnly<Map<Text, Fen>>,
}
  claim pictures_items(@items, @live.listings, @target.offers, @floors)
  claim pictures_coupons(@coupons, @live.coupons, @target.coupons)
  claim every each in @coupons { each.was_running or each.should_run }
  claim shop.is_ranked(@items.map(item => item.listing()))

  // There's never a change to send for an item that the target doesn't list, or a coupon that's
  // right.
  claim every item in @items { @target.offers.has(item.sku) or item.is_done() }
  claim every each in @coupons {
    each.was_running != each.should_run or each.progress is :done
  }

  // However far it has come, each item is at or above its floor, or else no cheaper than it was in
  // the shop that was read.
  claim every item in @items {
    is_safe_step(
      item.floor,
      item.from.lowest_price(@live.coupons),
      item.lowest_price(running(@coupons)),
    )
  }

  // Once a coupon's start may be live, every missing item can come back, unless it's skipped.
  claim if has_new_coupon(@coupons) {
    every item in @missing { item.is_skipped or item.can_bear(@coupons) }
  }

  // No step takes an item below its floor. One that's already there, or has none, gets no cheaper.
  claim every method {
    @items.size == (old @items).size and every at in 0..@items.size {
      @items[at].floor == (old @items)[at].floor
        and is_safe_step(
          @items[at].floor,
          (old @items)[at].lowest_price(running(old @coupons)),
          @items[at].lowest_price(running(@coupons)),
        )
    }
  }

  // A step only changes how far the switchover has come.
  claim every method { @has_same_plan(old self) }

spec fn has_new_coupon(coupons: [CouponSwitch]) -> Bool {
  any each in coupons { not each.was_running and could_be(each.progress, true) }
}

pub spec fn Switchover.has_same_plan(self, other: Switchover) -> Bool {
  @is_made_from(other.live, other.target, other.floors)
    and @missing == other.missing
    and @items.size == other.items.size
    and @coupons.size == other.coupons.size
    and (every at, item in @items { item.has_same_plan(other.items[at]) })
    and every at, each in @coupons {
      each == CouponSwitch { ..other.coupons[at], progress: each.progress }
    }
}

spec fn Item.has_same_plan(self, other: Item) -> Bool {
  self == Item { ..other, price: @price, discount: @discount, eligibility: @eligibility }
}

spec fn is_safe_step(floor: Fen?, before: Int, after: Int) -> Bool {
  after >= before or (floor is some(least) and after >= least)
}

// Each of the shop's items is there once, with its own floor, on its way from its live offer to the
// target's. One that the target doesn't list stays as it is.
pub spec fn pictures_items(
  items: [Item],
  live: [Listing],
  target: Map<Text, Offer>,
  floors: Map<Text, Fen>,
) -> Bool {
  opaque
  is_permutation(items.map(item => item.listing()), live) and every item in items {
    item.floor == floors.get(item.sku) and item.to == (target.get(item.sku) else item.from)
  }
}

// The live coupons and the target's are there, and no others, each marked as what it is.
pub spec fn pictures_coupons(coupons: [CouponSwitch], live: [Coupon], target: [Coupon]) -> Bool {
  opaque
  coupons.map(each => each.coupon) == live + target.filter(coupon => not live.has(coupon))
    and every each in coupons {
      each.was_running == live.has(each.coupon) and each.should_run == target.has(each.coupon)
    }
}

pub spec fn Switchover.is_made_from(
  self,
  live: Shop,
  target: PriceList,
  floors: Map<Text, Fen>,
) -> Bool {
  identical(@live, live) and identical(@target, target) and identical(@floors, floors)
}

pub fn Switchover.new(
  live: Shop,
  target: PriceList,
  floors: Map<Text, Fen>,
  missing: [MissingItem],
) -> Switchover {
  claim result.is_made_from(live, target, floors) and result.missing == missing
  claim if result.is_complete() { shop.agrees(live, target) }

  // Nothing counts as done unless it's right already, and nothing has been sent.
  claim every item in result.items {
    item.price == (if item.from.price == item.to.price { :done } else { :waiting })
      and item.discount == (if item.from.discount == item.to.discount { :done } else { :waiting })
      and item.eligibility
        == (if item.from.takes_coupons == item.to.takes_coupons { :done } else { :waiting })
  }

  claim every each in result.coupons {
    each.progress == (if each.was_running == each.should_run { :done } else { :waiting })
  }

  // So the guard begins with the live prices, under every live coupon and no other.
  claim every item in result.items { item.lowest_sale_price() == item.from.sale_price() }
  claim every item in result.items { item.may_take_coupons() == item.from.takes_coupons }
  claim running(result.coupons) == live.coupons

  ranked = live.best_sellers_first()
  items = ranked.map(listing => {
    (from, to) = (listing.offer, target.offers.get(listing.sku) else listing.offer)
    Item {
      sku: listing.sku,
      sold: listing.sold,
      floor: floors.get(listing.sku),
      from,
      to,
      price: first_progress(from.price == to.price),
      discount: first_progress(from.discount == to.discount),
      eligibility: first_progress(from.takes_coupons == to.takes_coupons),
    }
  })

  all_coupons = live.coupons + target.coupons.filter(coupon => not live.coupons.has(coupon))
  coupons = all_coupons.map(coupon => {
    (was_running, should_run) = (live.coupons.has(coupon), target.coupons.has(coupon))
    progress = first_progress(was_running == should_run)
    CouponSwitch { coupon, was_running, should_run, progress }
  })

  prove items.map(item => item.listing()) == ranked
  prove coupons.map(each => each.coupon) == all_coupons
  proof only_the_first_run(coupons, live.coupons)
  Switchover {
    items,
    coupons,
    missing,
    live: proof_only(live),
    target: proof_only(target),
    floors: proof_only(floors),
  }
}

fn first_progress(is_unchanged: Bool) -> Progress {
  if is_unchanged { :done } else { :waiting }
}

fn CouponSwitch.may_run(self) -> Bool {
  (@was_running and may_be_live(@progress, false)) or (@should_run and may_be_live(@progress, true))
}

// Returns every coupon that may be running.
pub fn running(coupons: [CouponSwitch]) -> List<Coupon> {
  claim result == coupons.filter(each => each.may_run()).map(each => each.coupon)

  // Every step's check calls this, and `filter` would copy each coupon a second time.
  coupons.filter_map(each => if each.may_run() { each.coupon } else { none })
}

pub fn changes_no_coupon(coupons: [CouponSwitch]) -> Bool {
  coupons.all(each => each.was_running == each.should_run)
}

fn Item.offer(
  self,
  has_new_price: Bool,
  has_new_discount: Bool,
  has_new_eligibility: Bool,
) -> Offer {
  Offer {
    price: if has_new_price { @to.price } else { @from.price },
    discount: if has_new_discount { @to.discount } else { @from.discount },
    takes_coupons: if has_new_eligibility { @to.takes_coupons } else { @from.takes_coupons },
  }
}

fn Item.lowest_sale_price(self) -> Fen {
  lower_price = if not may_be_live(@price, true) {
    @from.price
  } else if not may_be_live(@price, false) {
    @to.price
  } else {
    min(@from.price, @to.price)
  }

  with_old = Offer { ..@from, price: lower_price }.sale_price()
  with_new = Offer { ..@to, price: lower_price }.sale_price()
  if not may_be_live(@discount, true) { return with_old }
  if not may_be_live(@discount, false) { return with_new }
  min(with_old, with_new)
}

// An item only counts as left out once that's confirmed or shown, and not while a call to let it in
// is unconfirmed.
pub fn Item.may_take_coupons(self) -> Bool {
  claim result == match @eligibility {
    :waiting | :failed(_) => @from.takes_coupons
    :unconfirmed(_) => @from.takes_coupons or @to.takes_coupons
    :done => @to.takes_coupons
  }

  (@from.takes_coupons and may_be_live(@eligibility, false))
    or (@to.takes_coupons and may_be_live(@eligibility, true))
}

// Returns the least that a buyer may be able to pay, whichever unconfirmed changes are live.
pub fn Item.lowest_price(self, coupons: [Coupon]) -> Fen {
  sale_price = @lowest_sale_price()
  if @may_take_coupons() { pricing.lowest_price(sale_price, coupons) } else { sale_price }
}

pub spec fn Switchover.has(self, change: Change) -> Bool {
  match change {
    :price(at) | :discount(at) | :eligibility(at) => at < @items.size
    :coupon(at) => at < @coupons.size
  }
}

// Whether this is `before` with, at most, another progress for these changes.
pub spec fn Switchover.differs_only_in(self, changes: [Change], before: Switchover) -> Bool {
  @has_same_plan(before)
    and (every at in 0..@items.size {
      (changes.has(:price(at)) or @items[at].price == before.items[at].price)
        and (changes.has(:discount(at)) or @items[at].discount == before.items[at].discount)
        and (changes.has(:eligibility(at))
          or @items[at].eligibility == before.items[at].eligibility)
    })
    and every at in 0..@coupons.size {
      changes.has(:coupon(at)) or @coupons[at].progress == before.coupons[at].progress
    }
}

pub fn Switchover.progress(self, change: Change) -> Progress {
  match change {
    :price(at) => @items[at].price
    :discount(at) => @items[at].discount
    :eligibility(at) => @items[at].eligibility
    :coupon(at) => @coupons[at].progress
  }
}

// Returns the SKU or the coupon's id.
pub fn Switchover.id_of(self, change: Change) -> Text {
  match change {
    :price(at) | :discount(at) | :eligibility(at) => @items[at].sku
    :coupon(at) => @coupons[at].coupon.id
  }
}

// Lists every change, even those that are done.
pub fn Switchover.changes(self) -> List<Change> {
  var changes = List.filled_by(@coupons.size, at => Change.coupon(at))
  for at in 0..@items.size {
    changes.extend([:price(at), :discount(at), :eligibility(at)])
  }

  changes
}

pub fn Item.is_done(self) -> Bool {
  @price is :done and @discount is :done and @eligibility is :done
}

pub fn Switchover.is_complete(self) -> Bool {
  @items.all(item => item.is_done()) and @coupons.all(each => each.progress is :done)
}

const in_flight: Progress = :unconfirmed("no answer yet")

// Whether the item's floor allows its new price to be sent, under these coupons.
pub spec fn Item.can_bear_price(self, coupons: List<CouponSwitch>) -> Bool {
  is_safe_step(
    @floor,
    @lowest_price(running(coupons)),
    Item { ..self, price: in_flight }.lowest_price(running(coupons)),
  )
}

pub spec fn Item.can_bear_discount(self, coupons: List<CouponSwitch>) -> Bool {
  is_safe_step(
    @floor,
    @lowest_price(running(coupons)),
    Item { ..self, discount: in_flight }.lowest_price(running(coupons)),
  )
}

pub spec fn Item.can_bear_eligibility(self, coupons: List<CouponSwitch>) -> Bool {
  is_safe_step(
    @floor,
    @lowest_price(running(coupons)),
    Item { ..self, eligibility: in_flight }.lowest_price(running(coupons)),
  )
}

// Returns an item that sending this change could take below its floor, or none if it's safe.
pub fn Switchover.breach(self, change: Change) -> Breach? {
  match change {
    :price(at) => @items[at].price_breach(running(@coupons))
    :discount(at) => @items[at].discount_breach(running(@coupons))
    :eligibility(at) => @items[at].eligibility_breach(running(@coupons))
    :coupon(at) => if @coupons[at].may_run() { none } else { @new_coupon_breach(at) }
  }
}

pub fn Item.price_breach(self, coupons: [Coupon]) -> Breach? {
  @step_breach(Item { ..self, price: in_flight }, coupons)
}

pub fn Item.discount_breach(self, coupons: [Coupon]) -> Breach? {
  @step_breach(Item { ..self, discount: in_flight }, coupons)
}

fn Item.eligibility_breach(self, coupons: [Coupon]) -> Breach? {
  @step_breach(Item { ..self, eligibility: in_flight }, coupons)
}

// An item that's already below its floor may still be made dearer, since that's the way back up.
fn Item.step_breach(self, after: Item, coupons: [Coupon]) -> Breach? {
  breach = try after.breach(coupons)
  if breach.lowest < @lowest_price(coupons) { breach } else { none }
}

fn Switchover.new_coupon_breach(self, at: Size) -> Breach? {
  var after = @coupons
  after[at].progress = in_flight
  coupons = running(after)

  // These come first, since no call in this switchover can get one out of the way.
  for item in @missing {
    if not item.is_skipped and item.breach(coupons) is some(breach) { return breach }
  }

  // The worst sellers switch last, so they're the likeliest to be in the way.
  for item in reverse @items {
    if item.may_take_coupons() and item.breach(coupons) is some(breach) { return breach }
  }

  none
}

fn Item.breach(self, coupons: [Coupon]) -> Breach? {
  floor_breach(@sku, @lowest_price(coupons), @floor)
}

fn MissingItem.price_under(self, coupons: [Coupon]) -> Fen? {
  pricing.lowest_price(try @lows.with_coupons, coupons)
}

// A left-out offer holds no coupon back, even if it's below the floor.
fn MissingItem.breach(self, coupons: [Coupon]) -> Breach? {
  floor_breach(@sku, try @price_under(coupons), @floor)
}

fn MissingItem.risk(self, coupons: [Coupon]) -> Breach? {
  floor_breach(@sku, try pricing.lower(@price_under(coupons), @lows.left_out), @floor)
}

fn floor_breach(sku: Str, lowest: Fen, floor: Fen?) -> Breach? {
  if floor is some(least) and lowest >= least { return none }
  Breach { sku, lowest, floor }
}

// Returns the missing items, skipped or not, that could come back below their floors.
pub fn Switchover.at_risk(self) -> List<Breach> {
  claim every item in @missing {
    item.clears_floor(@coupons) or any breach in result { breach.sku == item.sku }
  }

  claim every breach in result {
    any item in @missing { item.sku == breach.sku and not item.clears_floor(@coupons) }
  }

  coupons = running(@coupons)
  @missing.filter_map(item => item.risk(coupons))
}

// Marks a change as unconfirmed, so that it may be sent. Returns false if that wouldn't be safe.
pub fn Switchover.begin(edit self, change: Change) -> Bool {
  require @progress(change) is :waiting
  claim result == ((old self).breach(change) is none)
  claim if result { @progress(change) is :unconfirmed(_) } else { identical(self, old self) }
  claim @differs_only_in([change], old self)

  // An item's change is only ever refused for the sake of its own floor.
  claim if change is :price(at) { result == (old @items)[at].can_bear_price(old @coupons) }
  claim if change is :discount(at) { result == (old @items)[at].can_bear_discount(old @coupons) }
  claim if change is :eligibility(at) {
    result == (old @items)[at].can_bear_eligibility(old @coupons)
  }

  // An item may always be left out, and a coupon may always be stopped.
  claim if change is :eligibility(at) and not @items[at].to.takes_coupons { result }
  claim if change is :coupon(at) and not @coupons[at].should_run { result }

  // A coupon is only held back for an item that may take it.
  claim if change is :coupon(_) and (old self).breach(change) is some(breach) {
    (any item in old @items { item.sku == breach.sku and item.may_take_coupons() })
      or any item in @missing {
        item.sku == breach.sku and item.lows.with_coupons is not none
      }
  }

  if @breach(change) is not none { return false }
  spec before = @coupons
  set_progress(edit @items, edit @coupons, change, in_flight)
  prove if change is :coupon(at) and before[at].may_run() { runs_no_more(@coupons, before) }
  proof fewer_coupons_cost_more(@items, before, @coupons)
  proof still_pictures(old self, @items, @coupons)
  true
}

// Records what became of a change that was sent, or that a waiting one is given up.
pub fn Switchover.record(edit self, change: Change, outcome: Progress) {
  require @progress(change) is :unconfirmed(_)
    or (@progress(change) is :waiting and outcome is :failed(_))
  claim @progress(change) == outcome
  claim @differs_only_in([change], old self)

  spec before = self
  set_progress(edit @items, edit @coupons, change, outcome)
  proof knowing_more_costs_more(before, @items, @coupons)
  proof missing_items_bear_fewer(@missing, before.coupons, @coupons)
  proof still_pictures(before, @items, @coupons)
}

fn set_progress(
  edit items: List<Item>,
  edit coupons: List<CouponSwitch>,
  change: Change,
  progress: Progress,
) {
  match change {
    :price(at) => items[at].price = progress
    :discount(at) => items[at].discount = progress
    :eligibility(at) => items[at].eligibility = progress
    :coupon(at) => coupons[at].progress = progress
  }
}

// Whichever unconfirmed changes are really live, and whatever is in the basket, nobody pays less
// than `lowest_price` says. `is_new` says which of the coupons have really been switched.
pub proof fn no_buyer_pays_less(
  item: Item,
  has_new_price: Bool,
  has_new_discount: Bool,
  has_new_eligibility: Bool,
  coupons: List<CouponSwitch>,
  is_new: [Bool],
  basket: Fen,
) {
  require could_be(item.price, has_new_price), could_be(item.discount, has_new_discount)
  require could_be(item.eligibility, has_new_eligibility)
  require is_new.size == coupons.size
  require every at in 0..coupons.size { could_be(coupons[at].progress, is_new[at]) }

  spec offer = item.offer(has_new_price, has_new_discount, has_new_eligibility)
  spec saved = if offer.takes_coupons { real_savings(coupons, is_new, basket) } else { 0 }

  require basket >= offer.sale_price()

  claim item.lowest_price(running(coupons))
    <= pricing.checkout_price(offer.sale_price(), basket, saved)

  real_savings_are_counted(coupons, is_new, basket)
  pricing.share_grows(
    item.lowest_sale_price(),
    pricing.savings(running(coupons), basket),
    offer.sale_price(),
    saved,
    basket,
  )
}

// Only a confirmation rules out the old value, and only a change that was sent can be live.
spec fn could_be(progress: Progress, is_new: Bool) -> Bool {
  if is_new { progress is :unconfirmed(_) | :done } else { progress is not :done }
}

spec fn real_savings(coupons: [CouponSwitch], is_new: [Bool], basket: Int) -> Int {
  last = coupons.last() else return 0
  at = coupons.size - 1
  is_running = if is_new.get(at) == true { last.should_run } else { last.was_running }
  saved = if is_running and last.coupon.min_spend <= basket { last.coupon.off } else { 0 }
  real_savings(coupons[..at], is_new, basket) + saved
}
