// The text that the merchant reads. Amounts are in yuan, as they are in the sheets.
import printf
import unicode
import ./festival { Festival, Objection }
import ./goals { Goal }
import ./pricing { Coupon, Discount, Fen, Offer, yuan }
import ./runner { Outcome, Verdict }
import ./schedule { BatchSize }
import ./sheets { Wish }
import ./shop { Listing, Shop }
import ./state { State }
import ./switchover { Breach, Change, Item, Switchover }

// SKUs, ids and reasons may come from the marketplace, so they can't be trusted with the terminal.
pub fn line(text: Str) -> Text { "{printf.replace_control_chars(text)}\n" }

fn discount_text(discount: Discount?) -> Text {
  match discount {
    none => "none"
    some(:percent_off(percent)) => "{percent}%"
    some(:amount_off(amount)) => yuan(amount)
  }
}

fn setting_text(offer: Offer) -> Text {
  if offer.takes_coupons { "yes" } else { "no" }
}

fn coupon_text(coupon: Coupon) -> Text {
  "{coupon.id} ({yuan(coupon.off)} off {yuan(coupon.min_spend)})"
}

fn coupons_text(coupons: [Coupon]) -> Text {
  if coupons.is_empty() { "none" } else { coupons.map(each => coupon_text(each)).join(", ") }
}

fn season_text(listing: Listing, planned: Festival) -> Str {
  is_normal = planned.normal.offers.get(listing.sku) == listing.offer
  is_special = planned.special.offers.get(listing.sku) == listing.offer
  match (is_normal, is_special) {
    (true, true) => "both"
    (true, false) => "normal"
    (false, true) => "festival"
    (false, false) => "neither"
  }
}

// `saved` is the festival that's on, if there is one.
pub fn status(live: Shop, saved: State?) -> Text {
  var rows: List<List<Text>> = [["sku", "price", "discount", "coupons", "lowest"]]
  if saved is not none { rows[0].extend(["floor", "offer"]) }

  for listing in live.best_sellers_first() {
    offer = listing.offer
    lowest = offer.lowest_price(live.coupons)
    var row: List<Text> = [
      listing.sku,
      yuan(offer.price),
      discount_text(offer.discount),
      setting_text(offer),
      yuan(lowest),
    ]
    if saved is some(state) {
      floor = state.festival.floors.get(listing.sku)
      row.extend([floor_text(floor), season_text(listing, state.festival)])
      if floor is some(least) and lowest < least { row.push("BELOW ITS FLOOR") }
    }

    rows.push(row)
  }

  table_text = unicode.format_table(rows, [:left, :right, :right, :right, :right, :right])
  phase_text(saved) + line("Coupons: {coupons_text(live.coupons)}") + table_text
}

fn phase_text(saved: State?) -> Text {
  state = saved else return line("No festival is on.")
  text = festival_is_on(state.festival)
  if state.phase is not :sending { return text }
  text + line("A switch is under way or was cut off, so more changes may land.")
}

fn festival_is_on(saved: Festival) -> Text {
  line("A festival is on. The normal prices were saved at {saved.saved_at}.")
}

// Tells the merchant that a start builds on `saved`, the festival that's on, if there is one. A
// live price that isn't that festival's may have been meant as a new normal one, so each is named.
pub fn kept_prices(live: Shop, saved: State?) -> Text {
  state = saved else return ""
  earlier = state.festival
  var text = festival_is_on(earlier)
  for listing in live.listings.sorted_by(each => each.sku[..]) {
    (sku, price) = (listing.sku, listing.offer.price)
    usual = earlier.normal.offers.get(sku) else continue
    if price != usual.price and price != earlier.special.offers.get(sku)?.price {
      text += line("Kept: {sku}'s normal price of {yuan(usual.price)}, not {yuan(price)}")
    }
  }

  text
}

// Lists the sheet's rows that name no item in the shop.
pub fn skipped_rows(skus: [Text], goal: Goal) -> Text {
  skipped = skus.filter(sku => not goal.offers.has(sku))
  skipped.map(sku => line("Skipped: {sku} isn't in the shop")).join("")
}

// Lists the sheet's rows that give an item another floor than its saved one.
pub fn kept_floors(wishes: Map<Text, Wish>, goal: Goal) -> Text {
  var text = ""
  for sku, wish in wishes {
    if goal.floors.get(sku) is some(floor) and floor != wish.floor {
      text += line("Kept: {sku}'s saved floor of {yuan(floor)}, not {yuan(wish.floor)}")
    }
  }

  text
}

pub fn objection_text(objection: Objection) -> Text {
  match objection {
    :no_floor(sku) => "{sku} has no row, so it has no floor"
    :below_floor(sku, season, lowest, floor) => {
      "at its {season.name} price, {sku} could sell for {yuan(lowest)}, under its floor of {yuan(floor)}"
    }
  }
}

fn change_text(switch: Switchover, change: Change) -> Text {
  match change {
    :price(at) => {
      item = switch.items[at]
      "{item.sku}'s price {yuan(item.from.price)} -> {yuan(item.to.price)}"
    }
    :discount(at) => {
      item = switch.items[at]
      "{item.sku}'s discount {discount_text(item.from.discount)} -> {discount_text(item.to.discount)}"
    }
    :eligibility(at) => {
      item = switch.items[at]
      "{item.sku}'s coupons {setting_text(item.from)} -> {setting_text(item.to)}"
    }
    :coupon(at) => {
      "{schedule.kind_of(switch, change).title} {coupon_text(switch.coupons[at].coupon)}"
    }
  }
}

fn floor_text(floor: Fen?) -> Text {
  if floor is some(least) { yuan(least) } else { "none" }
}

fn margin_text(item: Item, coupons: [Coupon]) -> Text {
  "lowest {yuan(item.lowest_price(coupons))}, floor {floor_text(item.floor)}"
}

// A coupon is shown with the item that ends up nearest its floor, of all those that it touches.
fn effect_text(switch: Switchover, change: Change) -> Text {
  coupons = switchover.running(switch.coupons)
  match change {
    :price(at) | :discount(at) | :eligibility(at) => margin_text(switch.items[at], coupons)
    :coupon(_) => {
      if switch.items.is_empty() { return "the shop is empty" }
      touched = switch.items.filter(item => item.may_take_coupons())
      nearest = touched.min_by(item => item.lowest_price(coupons) - (item.floor else 0))
        else return "no item takes coupons"
      "{nearest.sku} is nearest its floor, {margin_text(nearest, coupons)}"
    }
  }
}

// Lists the calls that would be made if each were confirmed, and the lowest prices after each.
pub fn rehearse(live: Shop, goal: Goal, batch_size: BatchSize) -> Text {
  var switch = goal.switchover(live), text = "", count = 0
  while schedule.begin_batch(edit switch, batch_size) is some(batch) {
    count += 1
    text += line("Call {count}:")
    for change in batch.changes { switch.record(change, :done) }
    for change in batch.changes {
      text += line("  {change_text(switch, change)}: {effect_text(switch, change)}")
    }
  }

  text += unfinished(switch) + not_in_the_shop(goal.awaited_in(live), goal) + at_risk(switch)
  text + line("That's {count.with_noun("call", "calls")}. Nothing was changed.")
}

fn hold_text(switch: Switchover, hold: schedule.Hold) -> Text {
  match hold {
    :waits_for(first) => "it waits for {change_text(switch, first)}"
    :too_cheap(breach) => "{breach.sku} could sell for {breach_text(breach)}"
  }
}

fn breach_text(breach: Breach) -> Text {
  limit = if breach.floor is some(floor) {
    "under its floor of {yuan(floor)}"
  } else {
    "and has no floor"
  }

  "{yuan(breach.lowest)}, {limit}"
}

fn at_risk(switch: Switchover) -> Text {
  lines = switch.at_risk().map(breach => {
    line("At risk: {breach.sku} could come back at {breach_text(breach)}")
  })

  lines.join("")
}

// Gives a line to each change that isn't known to be live.
fn unfinished(switch: Switchover) -> Text {
  var text = ""
  for change in switch.changes() {
    (label, reason) = match switch.progress(change) {
      :done => continue
      :failed(why) => ("Failed", why)
      :unconfirmed(why) => ("Unconfirmed", why)
      :waiting => match schedule.hold(switch, change) {
        some(hold) => ("Held back", hold_text(switch, hold))
        none => ("Not sent", "it's safe to send now")
      }
    }

    text += line("{label}: {change_text(switch, change)}: {reason}")
  }

  text
}

fn not_in_the_shop(skus: [Text], goal: Goal) -> Text {
  lines = skus.map(sku => {
    offer = goal.offers[sku]
    line(
      "Not in the shop: {sku}, whose {goal.season.name} price is {yuan(offer.price)}, with discount {discount_text(offer.discount)}"
    )
  })

  lines.join("")
}

pub fn outcome(ended: Outcome, goal: Goal) -> Text {
  switch = ended.switch
  var text = unfinished(switch) + not_in_the_shop(ended.awaited, goal) + at_risk(switch)
  for sku in ended.unplanned {
    text += line("Listed during this run: {sku}, whose price wasn't checked or switched")
  }

  if ended.interruption is some(why) { text += line("Interrupted: {why}") }

  tally = ended.tally(goal)
  text += line("Items at their {goal.season.name} prices: {tally.done} of {tally.total}")
  text + line(running_text(switch)) + line(verdict_text(ended.verdict(goal)))
}

fn running_text(switch: Switchover) -> Text {
  is_sure = switch.coupons.all(each => each.progress is not :unconfirmed(_))
  coupons = coupons_text(switchover.running(switch.coupons))
  if is_sure { "Coupons: {coupons}" } else { "Coupons that may be running: {coupons}" }
}

table verdict_text(verdict: Verdict) -> Str {
  :complete   => "The switch is complete."
  :blocked    => "The switch isn't complete. The rest can't be done while these coupons run."
  :unfinished => "The switch isn't complete. Run this again to go on."
}
