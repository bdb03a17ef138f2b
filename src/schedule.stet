// Chooses which changes to send next. The switchover's guard has the last word on each of them.
import ./pricing { Offer }
import ./switchover { Breach, Change, CouponSwitch, Item, Switchover }

pub type BatchSize = Int where 1 <= it

// Each kind of change has its own call. A call for a coupon takes only one.
pub table Kind    | title: Literal {
  stop_coupon     | "stop coupon"
  start_coupon    | "start coupon"
  set_prices      | "set prices"
  set_discounts   | "set discounts"
  set_eligibility | "set eligibility"
}

pub data Batch { kind: Kind, changes: List<Change> }

// Why a change can't be sent yet.
pub type Hold = waits_for(Change) | too_cheap(Breach)

pub fn kind_of(switch: Switchover, change: Change) -> Kind {
  match change {
    :price(_) => :set_prices
    :discount(_) => :set_discounts
    :eligibility(_) => :set_eligibility
    :coupon(at) => if switch.coupons[at].should_run { :start_coupon } else { :stop_coupon }
  }
}

// A price goes up before the discount changes, and comes down after it.
fn is_price_first(from: Offer, to: Offer) -> Bool { to.price > from.price }

// Between its two changes, an item costs at least as much as it does before or after them.
pub proof fn halfway_is_no_cheaper(from: Offer, to: Offer) {
  spec halfway = if is_price_first(from, to) {
    Offer { price: to.price, discount: from.discount }
  } else {
    Offer { price: from.price, discount: to.discount }
  }

  claim halfway.sale_price() >= min(from.sale_price(), to.sale_price())
}

fn is_yet_to_be_left_out(item: Item) -> Bool {
  not item.to.takes_coupons and item.eligibility is not :done
}

// Returns the first of the item's changes that isn't done. An item is left out before its price or
// discount changes, and is let in after both have.
fn next_change(item: Item, at: Size) -> Change? {
  if is_yet_to_be_left_out(item) { return :eligibility(at) }
  match (item.price is :done, item.discount is :done) {
    (false, false) => if is_price_first(item.from, item.to) { :price(at) } else { :discount(at) }
    (false, true) => :price(at)
    (true, false) => :discount(at)
    (true, true) => if item.eligibility is :done { none } else { :eligibility(at) }
  }
}

// Returns the first change that has to be confirmed before this waiting one, and hasn't been.
fn prerequisite(switch: Switchover, change: Change) -> Change? {
  match change {
    :price(at) | :discount(at) | :eligibility(at) => {
      next = next_change(switch.items[at], at)
      if next == change { none } else { next }
    }
    // A new coupon never stacks on an old one, even where the floors would allow it. That would use
    // up the margin that the items' own changes need. An id is also free again by then.
    :coupon(at) => {
      if not switch.coupons[at].should_run { return none }
      :coupon(
        try switch.coupons.find_where(other => not other.should_run and other.progress is not :done)
      )
    }
  }
}

// An item's price and discount go as a pair in any switch that changes no coupon, since no later
// call could make room for the second. That's every `end --only`, and also a `start` or a plain
// `end` whose coupons are right already.
//
// If the change is one of a pair whose turn has come, this returns what holds both back: the breach
// of the first, or else that of the second once the first is done.
fn pair_breach(switch: Switchover, change: Change) -> Breach? {
  :price(at) | :discount(at) = change else return none
  item = switch.items[at]
  if item.price is :done or item.discount is :done or is_yet_to_be_left_out(item) { return none }
  if not switchover.changes_no_coupon(switch.coupons) { return none }

  coupons = switchover.running(switch.coupons)
  if is_price_first(item.from, item.to) {
    item.price_breach(coupons) else Item { ..item, price: :done }.discount_breach(coupons)
  } else {
    item.discount_breach(coupons) else Item { ..item, discount: :done }.price_breach(coupons)
  }
}

// Returns the schedule's own reason to keep a waiting change back, before the guard is asked.
fn schedule_hold(switch: Switchover, change: Change) -> Hold? {
  if pair_breach(switch, change) is some(breach) { return :too_cheap(breach) }
  :waits_for(try prerequisite(switch, change))
}

// Returns why `begin_if_ready` wouldn't begin this waiting change, or none if it would.
pub fn hold(switch: Switchover, change: Change) -> Hold? {
  schedule_hold(switch, change) else :too_cheap(try switch.breach(change))
}

fn begin_if_ready(edit switch: Switchover, change: Change) -> Bool {
  switch.progress(change) is :waiting
    and schedule_hold(switch, change) is none
    and switch.begin(change)
}

// Whether each change that's left is held back by a floor, or waits for one that is.
pub fn is_only_held_by_floors(switch: Switchover) -> Bool {
  switch.changes().all(change => match switch.progress(change) {
    :done => true
    :waiting => hold(switch, change) is not none
    :failed(_) | :unconfirmed(_) => false
  })
}

// The batch's changes have gone from waiting to unconfirmed, and nothing else has changed.
pub spec fn has_begun(batch: Batch, before: Switchover, after: Switchover) -> Bool {
  after.differs_only_in(batch.changes, before) and every change in batch.changes {
    before.has(change)
      and before.progress(change) is :waiting
      and after.progress(change) is :unconfirmed(_)
  }
}

// A call has changes of one kind, to one coupon or to different items.
pub spec fn fits_one_call(batch: Batch, switch: Switchover) -> Bool {
  (if batch.kind is :stop_coupon | :start_coupon {
    batch.changes.size == 1
  } else {
    batch.changes.size >= 1
  })
    and is_in_order(batch.changes)
    and every change in batch.changes {
      switch.has(change) and kind_of(switch, change) == batch.kind
    }
}

pub spec fn is_in_order(changes: [Change]) -> Bool {
  every later in 0..changes.size {
    every earlier in 0..later { changes[earlier].position() < changes[later].position() }
  }
}

// Whether, once this kind of call has set the item's price or discount, its floor allows the other.
spec fn can_finish(item: Item, kind: Kind, coupons: List<CouponSwitch>) -> Bool {
  match kind {
    :set_prices =>
      item.discount is :done or Item { ..item, price: :done }.can_bear_discount(coupons)
    :set_discounts =>
      item.price is :done or Item { ..item, discount: :done }.can_bear_price(coupons)
    :set_eligibility | :stop_coupon | :start_coupon => true
  }
}

// Whether this kind of call could take the item now: its change is waiting, any that has to come
// first is confirmed, and its floor allows it, and can't leave it halfway for good.
spec fn is_ready(item: Item, kind: Kind, coupons: List<CouponSwitch>) -> Bool {
  goes_up = item.to.price > item.from.price
  is_out_if_due = item.to.takes_coupons or item.eligibility is :done
  can_go_on = not switchover.changes_no_coupon(coupons) or can_finish(item, kind, coupons)
  match kind {
    :set_prices => item.price is :waiting
      and is_out_if_due
      and (goes_up or item.discount is :done)
      and item.can_bear_price(coupons)
      and can_go_on
    :set_discounts => item.discount is :waiting
      and is_out_if_due
      and (not goes_up or item.price is :done)
      and item.can_bear_discount(coupons)
      and can_go_on
    :set_eligibility => item.eligibility is :waiting
      and (not item.to.takes_coupons or (item.price is :done and item.discount is :done))
      and item.can_bear_eligibility(coupons)
    :stop_coupon | :start_coupon => false
  }
}

spec fn has_ready_change(item: Item, coupons: List<CouponSwitch>) -> Bool {
  is_ready(item, :set_prices, coupons)
    or is_ready(item, :set_discounts, coupons)
    or is_ready(item, :set_eligibility, coupons)
}

spec fn has_item(changes: [Change], at: Int) -> Bool {
  any change in changes { change.position() == at }
}

// The batch has only items that are ready, and begins with the first of them in the ranking. It
// passes over one that's ready for its kind of call only if it's full of those that rank higher.
spec fn takes_the_best(batch: Batch, switch: Switchover, max_size: Int) -> Bool {
  (every change in batch.changes {
    switch.items.get(change.position()) is some(item) and is_ready(item, batch.kind, switch.coupons)
  })
    and every at, item in switch.items {
      (if has_ready_change(item, switch.coupons) {
        batch.changes.first() is some(first) and first.position() <= at
      })
        and if is_ready(item, batch.kind, switch.coupons) and not has_item(batch.changes, at) {
          batch.changes.size == max_size
            and every change in batch.changes { change.position() < at }
        }
    }
}

// Picks the next call, and marks its changes as unconfirmed. Returns none if all that's left is
// held back. Old coupons stop first, since that only raises prices, and a new one starts as soon as
// every item can bear it.
pub fn begin_batch(edit switch: Switchover, max_size: BatchSize) -> Batch? {
  // Whatever is sent has passed the guard, and counts as possibly live from now on.
  claim if result is some(batch) {
    has_begun(batch, old switch, switch)
  } else {
    identical(switch, old switch)
  }

  claim if result is some(batch) {
    fits_one_call(batch, switch) and batch.changes.size <= max_size
  }

  claim if result is some(batch) and batch.kind is :set_prices | :set_discounts | :set_eligibility {
    takes_the_best(batch, old switch, max_size)
  }

  // So no item goes ahead of a better seller that the same call could have taken.
  claim if result is some(batch) and batch.kind is :set_prices | :set_discounts | :set_eligibility {
    every at, passed_over in old switch.items {
      if is_ready(passed_over, batch.kind, old switch.coupons) and not has_item(batch.changes, at) {
        every change in batch.changes {
          (old switch.items)[change.position()].sold >= passed_over.sold
        }
      }
    }
  }

  // In any switch that changes no coupon, no floor can leave an item halfway.
  claim if result is some(batch) and switchover.changes_no_coupon(old switch.coupons) {
    every change in batch.changes {
      if (old switch.items).get(change.position()) is some(item) {
        can_finish(item, batch.kind, old switch.coupons)
      }
    }
  }

  // It doesn't give up while an item is ready.
  claim if result is none {
    every item in old switch.items { not has_ready_change(item, old switch.coupons) }
  }

  // Old coupons stop before anything else, and no new one starts until that's confirmed.
  claim every each in old switch.coupons {
    if not each.should_run {
      (if each.progress is :waiting { result?.kind == :stop_coupon })
        and (if result?.kind == :start_coupon { each.progress is :done })
    }
  }

  begin_coupon(edit switch, :stop_coupon)
    else begin_coupon(edit switch, :start_coupon)
    else begin_item_batch(edit switch, max_size)
}

fn begin_coupon(edit switch: Switchover, kind: Kind) -> Batch? {
  claim if result is none and kind is :stop_coupon {
    every each in old switch.coupons { each.should_run or each.progress is not :waiting }
  }

  for at in 0..switch.coupons.size {
    invariant identical(switch, old switch)

    change = Change.coupon(at)
    if kind_of(switch, change) == kind and begin_if_ready(edit switch, change) {
      return Batch { kind, changes: [change] }
    }
  }

  none
}

// The best seller that's ready decides the kind of call, and the next best fill it.
fn begin_item_batch(edit switch: Switchover, max_size: BatchSize) -> Batch? {
  claim if result is some(batch) {
    has_begun(batch, old switch, switch)
  } else {
    identical(switch, old switch)
  }

  claim if result is some(batch) {
    fits_one_call(batch, switch) and batch.changes.size <= max_size
  }

  claim match result {
    some(batch) => batch.kind is :set_prices | :set_discounts | :set_eligibility
      and takes_the_best(batch, old switch, max_size)
    none => every item in old switch.items { not has_ready_change(item, old switch.coupons) }
  }

  var chosen: Kind? = none, changes = List<Change>()
  for at in 0..switch.items.size {
    invariant changes.size <= max_size
    invariant if chosen is some(kind) {
      kind is :set_prices | :set_discounts | :set_eligibility and changes.size > 0
    } else {
      changes.size == 0 and identical(switch, old switch)
    }

    invariant switch.differs_only_in(changes, old switch)
    invariant every change in changes {
      change is not :coupon(_)
        and change.position() < at
        and chosen == kind_of(switch, change)
        and (old switch).progress(change) is :waiting
        and switch.progress(change) is :unconfirmed(_)
    }

    invariant is_in_order(changes)
    invariant switch.coupons == old switch.coupons
    invariant every later in at..switch.items.size {
      switch.items[later] == (old switch.items)[later]
    }

    invariant if chosen is some(kind) {
      every change in changes {
        is_ready((old switch.items)[change.position()], kind, switch.coupons)
      }
    }

    invariant every seen in 0..at {
      if has_ready_change((old switch.items)[seen], switch.coupons) {
        changes.first() is some(first) and first.position() <= seen
      }
    }

    invariant every seen in 0..at {
      if chosen is some(kind) and is_ready((old switch.items)[seen], kind, switch.coupons) {
        has_item(changes, seen)
      }
    }

    if changes.size == max_size { break }
    change = begin_item(edit switch, at, chosen) else continue
    chosen = kind_of(switch, change)
    changes.push(change)
  }

  Batch { kind: try chosen, changes }
}

// Begins the item's next change, if it's ready and suits the kind of call that has been chosen.
fn begin_item(edit switch: Switchover, at: Size, chosen: Kind?) -> Change? {
  require at < switch.items.size
  claim if chosen is none | some(:set_prices)
      and is_ready((old switch.items)[at], :set_prices, old switch.coupons) {
    result == :price(at)
  } else if chosen is none | some(:set_discounts)
      and is_ready((old switch.items)[at], :set_discounts, old switch.coupons) {
    result == :discount(at)
  } else if chosen is none | some(:set_eligibility)
      and is_ready((old switch.items)[at], :set_eligibility, old switch.coupons) {
    result == :eligibility(at)
  } else {
    result is none
  }

  change = try next_change(switch.items[at], at)
  if chosen is some(kind) and kind != kind_of(switch, change) { return none }
  if begin_if_ready(edit switch, change) { change } else { none }
}
