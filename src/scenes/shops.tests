// The shops that the scenes begin in. A scene runs the real main against the fake marketplace, on a
// simulated disk and clock.
import server/scenarios { Peers, peer_address }
import ../main
import ./fake_market { Item, Market, member, normal_items }
import ./steps { run_command, start_festival, write_sheets }

with scenarios, Peers = Market {}

// ## The shop with four items

// Tea's cut would break its floor under the member coupon. Pot's deeper discount would at its
// normal price, and so would the two coupons together.
pub const items_sheet = """
  sku,floor,price,discount
  tea,60,80,10%
  pot,150,260,30%
  cup,25,35,
  tray,30,,

  """

const coupons_sheet = "id,min_spend,off\nmidnight,300,45\n"

const festival_items: List<Item> = [
  Item { sku: "cup", price: 35_00, sold: 100 },
  Item { sku: "pot", price: 260_00, discount: :percent_off(30), sold: 500 },
  Item { sku: "tea", price: 80_00, discount: :percent_off(10), sold: 900 },
  Item { sku: "tray", price: 60_00, sold: 10 },
]

pub const midnight = fake_market.Coupon { id: "midnight", min_spend: 300_00, off: 45_00 }

// Begins before the festival, with its sheets written.
pub fn with_shop(story: fn()) {
  settings: [Str] = ["MARKET_URL={peer_address("market")}", "MARKET_TOKEN=placeholder-token"]
  files: [(Str, [u8])] = [("items.csv", items_sheet), ("coupons.csv", coupons_sheet)]
  scenarios.run(main.main, autostart: false, settings: settings, files: files, story)
}

pub fn is_festive() -> Bool {
  Peers.items == festival_items and Peers.coupons == [midnight]
}

pub fn is_normal() -> Bool { Peers.items == normal_items and Peers.coupons == [member] }

// ## The shop with a cup and tea

pub const usual_cup = Item { sku: "cup", price: 40_00, sold: 20 }
pub const usual_tea = Item { sku: "tea", price: 100_00, sold: 9 }

// The cup's floor is 30.00 here. The tea's `sold` decides which of the two switches first.
fn with_cup_and(tea: Item, story: fn()) {
  with_shop(() => {
    Peers.items = [usual_cup, tea]
    Peers.floors["cup"] = 30_00
    story()
  })
}

// Lists x00000, x00001 and so on, and returns their rows.
pub fn list_more_items(count: Int) -> Text {
  var rows = ""
  for n in 0..count {
    sku = "x{n.zero_pad(5)}"
    Peers.items.push(Item { sku, price: 100_00 })
    Peers.floors[sku] = 60_00
    rows += "{sku},60,80,,\n"
  }

  rows
}

// ## Its festival of plain price cuts, where the tea outsells the cup

pub const popular_tea = Item { ..usual_tea, sold: 900 }

// Begins after a complete start. The festival has no coupons, and leaves no item out.
pub fn with_price_cuts_on(cup_price: Str, story: fn()) {
  with_cup_and(popular_tea, () => {
    write_sheets("tea,60,80,,\ncup,30,{cup_price},,")
    expect run_command(start_festival).exit_code == 0
    story()
  })
}

// ## Its festival with a doorbuster, where the cup outsells the tea

pub const doorbuster = Item { ..usual_cup, price: 30_00, coupons: false }
pub const cheap_tea = Item { ..usual_tea, price: 80_00 }
pub const big = fake_market.Coupon { id: "big", min_spend: 300_00, off: 50_00 }
pub const big_row = "big,300,50"
pub const doorbuster_rows = "cup,30,30,,no\ntea,60,80,,\n"

// Begins before a festival that sells the cup at its floor, and leaves it out of the coupons.
pub fn with_doorbuster(story: fn()) {
  with_cup_and(usual_tea, () => {
    write_sheets(doorbuster_rows, big_row)
    story()
  })
}

// Begins after the doorbuster's festival has started.
pub fn with_doorbuster_on(story: fn()) {
  with_doorbuster(() => {
    expect run_command(start_festival).exit_code == 0
    Peers.changed = []
    story()
  })
}

pub fn is_doorbuster_on() -> Bool {
  Peers.items == [doorbuster, cheap_tea] and Peers.coupons == [big]
}

pub fn is_doorbuster_over() -> Bool {
  Peers.items == [usual_cup, usual_tea] and Peers.coupons == [member]
}
