// These tests run the real main against the fake marketplace, on a simulated disk and clock.
import server/scenarios {
  Behavior, CommandResult, Peers, peer_address, run_command, set_peer, set_peer_behavior,
  checkpoint, write_file,
}
import ./fake_market { Item, Market, member, normal_items }

with scenarios, Peers = Market {}

// Tea's cut would break its floor under the member coupon. Pot's deeper discount would at its
// normal price, and so would the two coupons together.
const items_sheet = """
  sku,floor,price,discount
  tea,60,80,10%
  pot,150,260,30%
  cup,25,35,
  tray,30,,

  """
const coupons_sheet = "id,min_spend,off\nmidnight,300,45\n"

const festival_items: List<Item> = [
  Item { sku: "cup", price: 35_00, sold: 100 },
  Item { sku: "pot", price: 260_00, discount: :percent_off(30), sold: 500 },
  Item { sku: "tea", price: 80_00, discount: :percent_off(10), sold: 900 },
  Item { sku: "tray", price: 60_00, sold: 10 },
]

const midnight = fake_market.Coupon { id: "midnight", min_spend: 300_00, off: 45_00 }
const start_festival = "start items.csv coupons.csv"

fn is_festive() -> Bool {
  Peers.items == festival_items and Peers.coupons == [midnight]
}

fn is_normal() -> Bool { Peers.items == normal_items and Peers.coupons == [member] }

fn with_shop(story: fn()) {
  settings: [Str] = ["MARKET_URL={peer_address("market")}", "MARKET_TOKEN=placeholder-token"]
  files: [(Str, [u8])] = [("items.csv", items_sheet), ("coupons.csv", coupons_sheet)]
  scenarios.run(main, autostart: false, settings: settings, files: files, story)
}

// ## Reading the shop

test "status shows every page of the shop, best sellers first" {
  with_shop(() => {
    expected = """
      Coupons: member (20.00 off 100.00)
      sku    price  discount  lowest
      tea   100.00      none   80.00
      pot   200.00     15.00  165.00
      cup    40.00      none   32.00
      tray   60.00      none   48.00

      """
    expect run_command("status") == CommandResult { stdout: expected }
  })
}

test "a listing that can't be trusted is refused" {
  with_shop(() => {
    (body, problem) = each(
      (`{"items":[{"sku":"tea","price":1,"sold":0}]}`, "twice"),
      (`{"items":[{"sku":"tea","price":-1,"sold":0}]}`, "price"),
      (`{"items":[{"sku":"tea","price":1,"discount":{"two_for":1},"sold":0}]}`, "discount"),
    )
    set_peer_behavior("market", Behavior { path: "/items", body })
    run = run_command("status")
    expect run.exit_code == 2 and run.stdout == "" and run.stderr.contains(problem)
  })
}

test "a rejected token is reported" {
  with_shop(() => {
    set_peer("market", :status(401))
    run = run_command("status")
    expect run.exit_code == 2 and run.stderr.contains("401")
  })
}

// ## Planning

test "a plan shows the lowest prices after each call, and sends nothing" {
  with_shop(() => {
    since = checkpoint()
    expected = """
      Call 1:
        stop coupon member (20.00 off 100.00): cup is nearest its floor, lowest 40.00, floor 25.00
      Call 2:
        start coupon midnight (45.00 off 300.00): pot is nearest its floor, lowest 157.25, floor 150.00
      Call 3:
        tea's discount none -> 10%: lowest 76.50, floor 60.00
      Call 4:
        tea's price 100.00 -> 80.00: lowest 61.20, floor 60.00
        pot's price 200.00 -> 260.00: lowest 208.25, floor 150.00
        cup's price 40.00 -> 35.00: lowest 29.75, floor 25.00
      Call 5:
        pot's discount 15.00 -> 30%: lowest 154.70, floor 150.00
      That's 5 calls. Nothing was changed.

      """
    expect run_command("plan-start items.csv coupons.csv") == CommandResult { stdout: expected }
    expect since.outgoing_calls("POST").is_empty()
  })
}

test "a festival that would break a floor is refused, with every reason" {
  with_shop(() => {
    write_file("items.csv", "sku,floor,price,discount\ntea,60,78,10%\npot,170,300,\ncup,1,,\n")
    stderr = """
      price-switch: these prices aren't safe:
        at its normal price, pot could sell for 165.00, under its floor of 170.00
        at its festival price, tea could sell for 59.67, under its floor of 60.00
        tray has no row, so it has no floor

      """
    expect run_command("plan-start items.csv coupons.csv") == CommandResult { exit_code: 2, stderr }
  })
}

test "a mistake in a sheet is reported with its file and line" {
  with_shop(() => {
    write_file("coupons.csv", "id,min_spend,off\nmidnight,300,0\n")
    expect run_command("plan-start items.csv coupons.csv") == CommandResult {
      exit_code: 2,
      stderr: "price-switch: coupons.csv: line 2: off can't be 0\n",
    }
  })
}

// ## Starting

test "start switches the whole shop, best sellers first" {
  with_shop(() => {
    run = run_command("--batch 1 {start_festival}")
    expect run.exit_code == 0 and is_festive()
    expect Peers.changed == ["member", "midnight", "tea", "tea", "pot", "pot", "cup"]
    expect run.stdout == """
      Items at their festival prices: 4 of 4
      Coupons: midnight (45.00 off 300.00)
      The switch is complete.

      """
  })
}

test "what depends on a refused change is held back, until a later run" {
  with_shop(() => {
    Peers.locked = ["member", "pot"]
    run = run_command(start_festival)
    expect run.exit_code == 1 and run.stdout == """
      Failed: stop coupon member (20.00 off 100.00): it's locked
      Held back: start coupon midnight (45.00 off 300.00): pot could sell for 144.91, under its floor of 150.00
      Held back: tea's price 100.00 -> 80.00: tea could sell for 57.60, under its floor of 60.00
      Failed: pot's price 200.00 -> 260.00: it's locked
      Held back: pot's discount 15.00 -> 30%: it waits for pot's price 200.00 -> 260.00
      Items at their festival prices: 2 of 4
      Coupons: member (20.00 off 100.00)
      The switch isn't complete. Run this again to go on.

      """

    Peers.locked = []
    expect run_command(start_festival).exit_code == 0 and is_festive()
  })
}

test "a marketplace that confirms a change without making it is found out" {
  with_shop(() => {
    Peers.ignored = ["cup"]
    run = run_command(start_festival)
    expect run.exit_code == 1 and run.stdout.contains("Failed: cup's price 40.00 -> 35.00")
  })
}

test "nothing is sent if the saved prices are damaged, or are another shop's" {
  with_shop(() => {
    Peers.locked = ["member", "midnight", "tea", "pot", "cup"]
    _ = run_command(start_festival)
    Peers.locked = []
    if each(true, false) {
      write_file("price-switch-state/festival.json", "[")
    } else {
      Peers.shop_id = "cafe"
    }

    expect run_command(start_festival).exit_code == 2 and is_normal()
  })
}
