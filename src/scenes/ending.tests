// `plan-end` and `end`, for the whole shop.
import server/scenarios { CommandResult, Peers, checkpoint, write_file }
import ./fake_market { Item, Market, member, normal_items }
import ./shops {
  is_festive, is_normal, items_sheet, popular_tea, usual_cup, with_doorbuster_on,
  with_price_cuts_on, with_shop,
}
import ./steps {
  festival_line, lines_with, member_is_held, run_command, run_during, start_festival, write_sheets,
  yuan,
}

with scenarios, Peers = Market {}

test "the return is planned, and then restores the exact saved prices" {
  with_shop(() => {
    expect run_command(start_festival).exit_code == 0
    expected = """
      Call 1:
        stop coupon midnight (45.00 off 300.00): cup is nearest its floor, lowest 35.00, floor 25.00
      Call 2:
        tea's price 80.00 -> 100.00: lowest 90.00, floor 60.00
        cup's price 35.00 -> 40.00: lowest 40.00, floor 25.00
      Call 3:
        start coupon member (20.00 off 100.00): cup is nearest its floor, lowest 32.00, floor 25.00
      Call 4:
        tea's discount 10% -> none: lowest 80.00, floor 60.00
        pot's discount 30% -> 15.00: lowest 225.00, floor 150.00
      Call 5:
        pot's price 260.00 -> 200.00: lowest 165.00, floor 150.00
      That's 5 calls. Nothing was changed.

      """
    expect run_command("plan-end") == CommandResult { stdout: expected } and is_festive()
    expect run_command("end").exit_code == 0 and is_normal()
  })
}

test "a second start with other prices doesn't change what's restored" {
  with_shop(() => {
    expect run_command(start_festival).exit_code == 0
    write_file("items.csv", items_sheet.replace("tray,30,,", "tray,30,50,5"))
    write_file("coupons.csv", "id,min_spend,off\nmember,100,5\n")
    expect run_command(start_festival).exit_code == 0 and Peers.items[3].price == 50_00
    expect run_command("end").exit_code == 0 and is_normal()
  })
}

test "the end restores which items take coupons, even after a change by hand" {
  with_shop(() => {
    Peers.items[3].coupons = false
    expect run_command(start_festival).exit_code == 0 and not Peers.changed.has("tray")
    Peers.items[0].coupons = false
    Peers.items[3].coupons = true
    expect run_command("end").exit_code == 0
    expect Peers.items.map(item => item.coupons) == [true, true, true, false]
  })
}

test "once it's over, later prices are left alone, and the next festival saves them" {
  with_shop(() => {
    expect run_command(start_festival).exit_code == 0 and run_command("end").exit_code == 0
    Peers.items[0].price = 44_00
    expect run_command("end").stdout.contains("already ended") and Peers.items[0].price == 44_00
    expect run_command("plan-end").stdout.contains("already ended")
    expect scenarios.run_command("--state /elsewhere end").exit_code == 2

    expect run_command(start_festival).exit_code == 0 and run_command("end").exit_code == 0
    expect Peers.items[0].price == 44_00
  })
}

test "another shop's ended festival isn't taken for this one's" {
  with_shop(() => {
    expect run_command(start_festival).exit_code == 0 and run_command("end").exit_code == 0
    Peers.shop_id = "cafe"
    expect scenarios.run_command("--state /cafe {start_festival}").exit_code == 0

    expect run_command(each("end", "plan-end")) == CommandResult {
      exit_code: 2,
      stderr: "price-switch: the saved prices are for the shop teahouse, not cafe\n",
    }

    expect is_festive()
      and scenarios.run_command("--state /cafe end").exit_code == 0
      and is_normal()
  })
}

test "a coupon isn't restored onto a new item until that has a floor" {
  with_shop(() => {
    expect run_command(start_festival).exit_code == 0
    Peers.items.push(Item { sku: "whisk", price: 10_00 })
    run = run_command("end")
    expect run.exit_code == 1 and run.stdout.contains("whisk could sell for 8.00, and has no floor")

    Peers.floors["whisk"] = 8_00
    write_file("new.csv", "sku,floor,price,discount\nwhisk,8,1,\n")
    expect run_command("end --floors new.csv").exit_code == 0
    expect Peers.items.pop() == Item { sku: "whisk", price: 10_00 } and is_normal()
  })
}

test "a delisted item keeps the festival open, until it's back or is skipped" {
  with_shop(() => {
    expect run_command(start_festival).exit_code == 0
    cup = Peers.items.remove(0)
    run = run_command("end")
    expect run.exit_code == 1
      and run.stdout.contains("Not in the shop: cup, whose normal price is 40.00")

    if each(true, false) {
      Peers.items.insert(0, cup)
      expect run_command("end").exit_code == 0 and is_normal()
    } else {
      expect run_command("end --skip-missing").exit_code == 0 and Peers.items == normal_items[1..]
    }
  })
}

test "an item that's back before the end is over isn't skipped" {
  with_shop(() => {
    expect run_command(start_festival).exit_code == 0
    cup = Peers.items.remove(0)
    run = run_during("end --skip-missing", () => Peers.items.insert(0, cup))
    expect run.exit_code == 1 and run.stdout.contains("cup's price 35.00 -> 40.00")
    expect run.stdout.contains("Items at their normal prices: 3 of 4")

    expect run_command("end").exit_code == 0 and is_normal()
  })
}

test "a skipped row's floor doesn't override the one that end is given" {
  with_shop(() => {
    write_file("items.csv", items_sheet + "whisk,1,,\n")
    expect run_command(start_festival).stdout.starts_with("Skipped: whisk")

    Peers.items.push(Item { sku: "whisk", price: 10_00 })
    Peers.floors["whisk"] = 9_00
    write_file("new.csv", "sku,floor,price,discount\nwhisk,9,,\n")
    run = run_command("end --floors new.csv")
    expect run.exit_code == 1 and run.stdout.contains("whisk could sell for 8.00, under its floor")
  })
}

test "a skipped row's floor, which nobody checked, can't keep the saved prices from coming back" {
  with_shop(() => {
    expect run_command(start_festival).exit_code == 0
    cup = Peers.items.remove(0)
    write_file("items.csv", items_sheet.replace("cup,25,35,", "cup,50,70,"))
    run = run_command(start_festival)
    expect run.exit_code == 0 and run.stdout.starts_with("{festival_line()}\nSkipped: cup")

    Peers.items.insert(0, cup)
    expect run_command("end").exit_code == 0 and is_normal()
  })
}

// ## Free gifts

test "a free gift needs a floor like any other item, and goes back to a price of 0" {
  with_price_cuts_on("30", () => {
    gift = Item { sku: "gift", price: 0 }
    Peers.items.insert(1, gift)
    shown = run_command("status")
    expect shown.exit_code == 0 and shown.stdout.contains("gift   0.00")

    restored: List<Item> = [usual_cup, gift, popular_tea]
    run = run_command("end")
    expect run.exit_code == 1 and Peers.items == restored and Peers.coupons.is_empty()
    expect run.stdout.starts_with("{member_is_held}gift could sell for 0.00, and has no floor\n")

    Peers.floors["gift"] = 0
    write_sheets("gift,0,,,")
    expect run_command("end --floors items.csv").exit_code == 0 and Peers.coupons == [member]

    write_sheets("tea,60,80,,\ncup,30,30,,\ngift,0,5,,")
    expect run_command(start_festival).exit_code == 0 and Peers.items[1].price == 5_00
    expect run_command("end").exit_code == 0 and Peers.items == restored
  })
}

type ListedPrice = Int where 0 <= it <= 1_000_000_000  // The fake multiplies two of these.

test "every command takes any price that the marketplace has, and the end restores it" (
  prices: [ListedPrice; 2],
) {
  set_time_limit(120s)
  with_shop(() => {
    listed: List<Item> = [
      Item { ..usual_cup, price: prices[0] },
      Item { ..popular_tea, price: prices[1] },
    ]
    Peers.items = listed
    Peers.floors = Map.of_pairs([("cup", 0), ("tea", 0)])
    write_sheets("cup,0,5,,\ntea,0,,10%,")
    for command in ["plan-{start_festival}", start_festival, "status", "plan-end"] {
      expect run_command("--rate 1000 {command}").exit_code == 0
    }

    expect Peers.items.map(item => item.price) == [5_00, prices[1]]
    expect run_command("--rate 1000 end").exit_code == 0 and Peers.items == listed
  })
}

// ## Floors that are given to the end

test "end says that it kept a saved floor in place of a row's" {
  with_price_cuts_on("30", () => {
    write_sheets("tea,90,,,\ncup,30,,,")
    run = run_command("end --floors items.csv")
    expect run.exit_code == 0 and Peers.items == [usual_cup, popular_tea] and run.stdout == """
      Kept: tea's saved floor of 60.00, not 90.00
      Items at their normal prices: 2 of 2
      Coupons: member (20.00 off 100.00)
      The switch is complete.

      """
  })
}

test "the floors' sheet has to be there during a festival, and isn't read once that's over" {
  with_doorbuster_on(() => {
    since = checkpoint()
    run = run_command("end --floors nothing.csv")
    expect run.exit_code == 2 and run.stderr.contains("nothing.csv")
    expect since.outgoing_calls("POST").is_empty()

    expect run_command("end").exit_code == 0
    for command in ["end", "plan-end"] {
      expect run_command("{command} --floors nothing.csv")
        == CommandResult { stdout: "The festival has already ended. Nothing was changed.\n" }
    }
  })
}

type FloorChange = Int where -25_00 <= it <= 100_00  // The lowest saved floor is 25.00.

test "every row's floor is either the one in force, or is named as not" (
  changes: [FloorChange?; 4],
  is_cup_missing: Bool,
) {
  set_time_limit(120s)
  with_shop(() => {
    expect run_command("--rate 1000 {start_festival}").exit_code == 0
    if is_cup_missing { Peers.sell_out(["cup"]) }
    Peers.items.push(Item { sku: "whisk", price: 10_00 })
    Peers.floors["whisk"] = 8_00

    var rows = "whisk,8,,,\n", kept = List<Text>()
    for at, item in normal_items {
      saved = Peers.floors[item.sku]
      asked = saved + (changes[at] else continue)
      rows += "{item.sku},{yuan(asked)},,,\n"
      if asked != saved {
        kept.push("Kept: {item.sku}'s saved floor of {yuan(saved)}, not {yuan(asked)}")
      }
    }

    write_sheets(rows)
    for (command, exit_code) in [("plan-end", 0), ("end", if is_cup_missing { 1 } else { 0 })] {
      run = run_command("--rate 1000 {command} --floors items.csv")
      expect run.exit_code == exit_code and lines_with("Kept", run) == kept
    }

    expect Peers.coupons == [member]
  })
}
