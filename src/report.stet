// The text that the merchant reads. Amounts are in yuan, as they are in the sheets.
import printf
import unicode
import ./festival { Objection }
import ./pricing { Coupon, Discount, Fen, yuan }
import ./schedule { BatchSize, Kind }
import ./shop { Shop }
import ./switchover { Change, Item, Switchover }

// SKUs, ids and reasons may come from the marketplace, so they can't be trusted with the terminal.
pub fn line(text: Str) -> Text { "{printf.replace_control_chars(text)}\n" }

fn discount_text(discount: Discount?) -> Text {
  match discount {
    none => "none"
    some(:percent_off(percent)) => "{percent}%"
    some(:amount_off(amount)) => yuan(amount)
  }
}

fn coupon_text(coupon: Coupon) -> Text {
  "{coupon.id} ({yuan(coupon.off)} off {yuan(coupon.min_spend)})"
}

pub fn status(live: Shop) -> Text {
  var rows: List<List<Text>> = [["sku", "price", "discount", "lowest"]]
  for listing in live.best_sellers_first() {
    offer = listing.offer
    lowest = pricing.lowest_price(offer.sale_price(), live.coupons)
    rows.push([listing.sku, yuan(offer.price), discount_text(offer.discount), yuan(lowest)])
  }

  coupons = if live.coupons.is_empty() {
    "none"
  } else {
    live.coupons.map(each => coupon_text(each)).join(", ")
  }

  line("Coupons: {coupons}") + unicode.format_table(rows, [:left, :right, :right, :right])
}

pub fn objection_text(objection: Objection) -> Text {
  match objection {
    :no_floor(sku) => "{sku} has no row, so it has no floor"
    :below_floor(sku, season, lowest, floor) => {
      "at its {season.name} price, {sku} could sell for {yuan(lowest)}, under its floor of {yuan(floor)}"
    }
  }
}

pub table call_name(kind: Kind) -> Str {
  :stop_coupon   => "stop coupon"
  :start_coupon  => "start coupon"
  :set_prices    => "set prices"
  :set_discounts => "set discounts"
}

fn change_text(switch: Switchover, change: Change) -> Text {
  match change {
    :price(at) => {
      item = switch.items[at]
      "{item.sku}'s price {yuan(item.from.price)} -> {yuan(item.to.price)}"
    }
    :discount(at) => {
      item = switch.items[at]
      "{item.sku}'s discount {discount_text(item.from.discount)} -> {discount_text(item.to.discount)}"
    }
    :coupon(at) => {
      "{call_name(schedule.kind_of(switch, change))} {coupon_text(switch.coupons[at].coupon)}"
    }
  }
}

fn floor_text(floor: Fen?) -> Text {
  if floor is some(least) { yuan(least) } else { "none" }
}

fn margin_text(item: Item, coupons: [Coupon]) -> Text {
  "lowest {yuan(item.lowest_price(coupons))}, floor {floor_text(item.floor)}"
}

// A coupon touches every item, so it's shown with the one that ends up nearest its floor.
fn effect_text(switch: Switchover, change: Change) -> Text {
  coupons = switchover.running(switch.coupons)
  match change {
    :price(at) | :discount(at) => margin_text(switch.items[at], coupons)
    :coupon(_) => {
      nearest = switch.items.min_by(item => item.lowest_price(coupons) - (item.floor else 0))
        else return "the shop is empty"
      "{nearest.sku} is nearest its floor, {margin_text(nearest, coupons)}"
    }
  }
}

// Lists the calls that would be made if each were confirmed, and the lowest prices after each.
pub fn rehearse(edit switch: Switchover, batch_size: BatchSize) -> Text {
  var text = "", count = 0
  while schedule.begin_batch(edit switch, batch_size) is some(batch) {
    count += 1
    text += line("Call {count}:")
    for change in batch.changes { switch.record(change, :done) }
    for change in batch.changes {
      text += line("  {change_text(switch, change)}: {effect_text(switch, change)}")
    }
  }

  text + line("That's {count.with_noun("call", "calls")}. Nothing was changed.")
}
