// Chooses which changes to send next. The switchover's guard has the last word on each of them.
import ./pricing { Offer }
import ./switchover { Breach, Change, Switchover }

pub type BatchSize = Int where 1 <= it

// Each kind of change has its own call. A call for a coupon takes only one.
pub table Kind  | title: Literal {
  stop_coupon   | "stop coupon"
  start_coupon  | "start coupon"
  set_prices    | "set prices"
  set_discounts | "set discounts"
}

pub data Batch { kind: Kind, changes: List<Change> }

// Why a change can't be sent yet.
pub type Hold = waits_for(Change) | too_cheap(Breach)

pub fn kind_of(switch: Switchover, change: Change) -> Kind {
  match change {
    :price(_) => :set_prices
    :discount(_) => :set_discounts
    :coupon(at) => if switch.coupons[at].should_run { :start_coupon } else { :stop_coupon }
  }
}

// A price goes up before the discount changes, and comes down after it.
fn is_price_first(from: Offer, to: Offer) -> Bool { to.price > from.price }

// Between its two changes, an item costs at least as much as it does before or after them.
pub proof fn halfway_is_no_cheaper(from: Offer, to: Offer) {
  spec halfway = if is_price_first(from, to) {
    Offer { price: to.price, discount: from.discount }
  } else {
    Offer { price: from.price, discount: to.discount }
  }

  claim halfway.sale_price() >= min(from.sale_price(), to.sale_price())
}

// Returns a change that has to be confirmed before this one, and hasn't been.
fn prerequisite(switch: Switchover, change: Change) -> Change? {
  first: Change = match change {
    :price(at) => if is_price_first(switch.items[at].from, switch.items[at].to) {
      return none
    } else {
      :discount(at)
    }
    :discount(at) => if is_price_first(switch.items[at].from, switch.items[at].to) {
      :price(at)
    } else {
      return none
    }
    // A new coupon never stacks on an old one, even where the floors would allow it. That would use
    // up the margin that the items' own changes need. An id is also free again by then.
    :coupon(at) => {
      if not switch.coupons[at].should_run { return none }
      :coupon(
        try switch.coupons.find_where(other => not other.should_run and other.progress is not :done)
      )
    }
  }

  if switch.progress(first) is :done { none } else { first }
}

pub fn hold(switch: Switchover, change: Change) -> Hold? {
  if prerequisite(switch, change) is some(first) { return :waits_for(first) }
  :too_cheap(try switch.breach(change))
}

// The batch's changes have gone from waiting to unconfirmed, and nothing else has changed.
pub spec fn has_begun(batch: Batch, before: Switchover, after: Switchover) -> Bool {
  after.differs_only_in(batch.changes, before) and every change in batch.changes {
    before.has(change)
      and before.progress(change) is :waiting
      and after.progress(change) is :unconfirmed(_)
  }
}

// A call has changes of one kind, to one coupon or to different items.
pub spec fn fits_one_call(batch: Batch, switch: Switchover) -> Bool {
  (if batch.kind is :stop_coupon | :start_coupon {
    batch.changes.size == 1
  } else {
    batch.changes.size >= 1
  })
    and is_in_order(batch.changes)
    and every change in batch.changes {
      switch.has(change) and kind_of(switch, change) == batch.kind
    }
}

pub spec fn is_in_order(changes: [Change]) -> Bool {
  every later in 0..changes.size {
    every earlier in 0..later { changes[earlier].position() < changes[later].position() }
  }
}

// Picks the next call, and marks its changes as unconfirmed. Returns none if all that's left is
// held back. Old coupons stop first, since that only raises prices, and a new one starts as soon as
// every item can bear it.
pub fn begin_batch(edit switch: Switchover, max_size: BatchSize) -> Batch? {
  // Whatever is sent has passed the guard, and counts as possibly live from now on.
  claim if result is some(batch) {
    has_begun(batch, old switch, switch)
  } else {
    identical(switch, old switch)
  }

  claim if result is some(batch) {
    fits_one_call(batch, switch) and batch.changes.size <= max_size
  }

  for kind in [Kind.stop_coupon, Kind.start_coupon] {
    for at in 0..switch.coupons.size {
      change = Change.coupon(at)
      if kind_of(switch, change) == kind and begin_if_ready(edit switch, change) {
        return Batch { kind, changes: [change] }
      }
    }
  }

  begin_item_batch(edit switch, max_size)
}

// The best seller that's ready decides the kind of call, and the next best fill it.
fn begin_item_batch(edit switch: Switchover, max_size: BatchSize) -> Batch? {
  claim if result is some(batch) {
    has_begun(batch, old switch, switch)
  } else {
    identical(switch, old switch)
  }

  claim if result is some(batch) {
    fits_one_call(batch, switch) and batch.changes.size <= max_size
  }

  var chosen: Kind? = none, changes = List<Change>()
  for at in 0..switch.items.size {
    invariant changes.size <= max_size
    invariant if chosen is some(kind) {
      kind is :set_prices | :set_discounts and changes.size > 0
    } else {
      changes.size == 0 and identical(switch, old switch)
    }

    invariant switch.differs_only_in(changes, old switch)
    invariant every change in changes {
      change is not :coupon(_)
        and change.position() < at
        and chosen == kind_of(switch, change)
        and (old switch).progress(change) is :waiting
        and switch.progress(change) is :unconfirmed(_)
    }

    invariant is_in_order(changes)

    if changes.size == max_size { break }
    change = begin_item(edit switch, at, chosen) else continue
    chosen = kind_of(switch, change)
    changes.push(change)
  }

  Batch { kind: try chosen, changes }
}

// Begins the item's next change, if it's ready and suits the kind of call that has been chosen.
fn begin_item(edit switch: Switchover, at: Size, chosen: Kind?) -> Change? {
  if chosen != :set_discounts and begin_if_ready(edit switch, :price(at)) { return :price(at) }
  if chosen != :set_prices and begin_if_ready(edit switch, :discount(at)) { return :discount(at) }
  none
}

fn begin_if_ready(edit switch: Switchover, change: Change) -> Bool {
  switch.progress(change) is :waiting
    and prerequisite(switch, change) is none
    and switch.begin(change)
}
