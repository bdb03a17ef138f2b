// The text that the merchant reads. Amounts are in yuan, as they are in the sheets.
import printf
import unicode
import ./pricing { Coupon, Discount, yuan }
import ./shop { Shop }

// SKUs, ids and reasons may come from the marketplace, so they can't be trusted with the terminal.
fn line(text: Str) -> Text { "{printf.replace_control_chars(text)}\n" }

fn discount_text(discount: Discount?) -> Text {
  match discount {
    none => "none"
    some(:percent_off(percent)) => "{percent}%"
    some(:amount_off(amount)) => yuan(amount)
  }
}

fn coupon_text(coupon: Coupon) -> Text {
  "{coupon.id} ({yuan(coupon.off)} off {yuan(coupon.min_spend)})"
}

pub fn status(live: Shop) -> Text {
  var rows: List<List<Text>> = [["sku", "price", "discount", "lowest"]]
  for listing in live.best_sellers_first() {
    offer = listing.offer
    lowest = pricing.lowest_price(offer.sale_price(), live.coupons)
    rows.push([listing.sku, yuan(offer.price), discount_text(offer.discount), yuan(lowest)])
  }

  coupons = if live.coupons.is_empty() {
    "none"
  } else {
    live.coupons.map(each => coupon_text(each)).join(", ")
  }

  line("Coupons: {coupons}") + unicode.format_table(rows, [:left, :right, :right, :right])
}
