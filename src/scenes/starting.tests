// `plan-start` and `start`.
import server/scenarios { Behavior, CommandResult, Peers, checkpoint, write_file }
import ./fake_market { Market }
import ./shops {
  big_row, is_festive, is_normal, items_sheet, usual_tea, with_doorbuster, with_doorbuster_on,
  with_shop,
}
import ./steps {
  festival_line, is_festival_on, kill_after, run_command, run_during, start_festival, write_sheets,
}

with scenarios, Peers = Market {}

// ## Planning

test "a plan shows the lowest prices after each call, and sends nothing" {
  with_shop(() => {
    since = checkpoint()
    expected = """
      Call 1:
        stop coupon member (20.00 off 100.00): cup is nearest its floor, lowest 40.00, floor 25.00
      Call 2:
        start coupon midnight (45.00 off 300.00): pot is nearest its floor, lowest 157.25, floor 150.00
      Call 3:
        tea's discount none -> 10%: lowest 76.50, floor 60.00
      Call 4:
        tea's price 100.00 -> 80.00: lowest 61.20, floor 60.00
        pot's price 200.00 -> 260.00: lowest 208.25, floor 150.00
        cup's price 40.00 -> 35.00: lowest 29.75, floor 25.00
      Call 5:
        pot's discount 15.00 -> 30%: lowest 154.70, floor 150.00
      That's 5 calls. Nothing was changed.

      """
    expect run_command("plan-start items.csv coupons.csv") == CommandResult { stdout: expected }
    expect since.outgoing_calls("POST").is_empty()
  })
}

test "a festival that would break a floor is refused, with every reason" {
  with_shop(() => {
    write_file("items.csv", "sku,floor,price,discount\ntea,60,78,10%\npot,170,300,\ncup,1,,\n")
    stderr = """
      price-switch: these prices aren't safe:
        at its normal price, pot could sell for 165.00, under its floor of 170.00
        at its festival price, tea could sell for 59.67, under its floor of 60.00
        tray has no row, so it has no floor

      """
    expect run_command("plan-start items.csv coupons.csv") == CommandResult { exit_code: 2, stderr }
  })
}

// ## Starting

test "start switches the whole shop, best sellers first" {
  with_shop(() => {
    run = run_command("--batch 1 {start_festival}")
    expect run.exit_code == 0 and is_festive()
    expect Peers.changed == ["member", "midnight", "tea", "tea", "pot", "pot", "cup"]
    expect run.stdout == """
      Items at their festival prices: 4 of 4
      Coupons: midnight (45.00 off 300.00)
      The switch is complete.

      """
  })
}

test "a row for an item that isn't in the shop is skipped, and named" {
  with_shop(() => {
    write_file("items.csv", items_sheet + "kettle,1,2,\n")
    run = run_command("{each("plan-start", "start")} items.csv coupons.csv")
    expect run.exit_code == 0 and run.stdout.starts_with("Skipped: kettle isn't in the shop\n")
  })
}

test "a start isn't complete if an item is listed while it runs, until a later run has switched it" {
  with_shop(() => {
    cup = Peers.items.remove(0)
    run = run_during(start_festival, () => Peers.items.insert(0, cup))
    expect run == CommandResult {
      exit_code: 1,
      stdout: """
        Skipped: cup isn't in the shop
        Listed during this run: cup, whose price wasn't checked or switched
        Items at their festival prices: 3 of 4
        Coupons: midnight (45.00 off 300.00)
        The switch isn't complete. Run this again to go on.

        """,
    }

    expect run_command(start_festival).exit_code == 0 and is_festive()
    expect run_command("end").exit_code == 0 and is_normal()
  })
}

test "what depends on a refused change is held back, until a later run" {
  with_shop(() => {
    Peers.locked = ["member", "pot"]
    run = run_command(start_festival)
    expect run.exit_code == 1 and run.stdout == """
      Failed: stop coupon member (20.00 off 100.00): it's locked
      Held back: start coupon midnight (45.00 off 300.00): it waits for stop coupon member (20.00 off 100.00)
      Held back: tea's price 100.00 -> 80.00: tea could sell for 57.60, under its floor of 60.00
      Failed: pot's price 200.00 -> 260.00: it's locked
      Held back: pot's discount 15.00 -> 30%: it waits for pot's price 200.00 -> 260.00
      Items at their festival prices: 2 of 4
      Coupons: member (20.00 off 100.00)
      The switch isn't complete. Run this again to go on.

      """

    Peers.locked = []
    expect run_command(start_festival).exit_code == 0 and is_festive()
  })
}

test "a marketplace that confirms a change without making it is found out" {
  with_shop(() => {
    Peers.ignored = ["cup"]
    run = run_command(start_festival)
    expect run.exit_code == 1 and run.stdout.contains("Failed: cup's price 40.00 -> 35.00")
  })
}

test "nothing is sent if the saved prices are damaged, or are another shop's" {
  with_shop(() => {
    Peers.locked = ["member", "midnight", "tea", "pot", "cup"]
    _ = run_command(start_festival)
    Peers.locked = []
    if each(true, false) {
      write_file("/teahouse/festival.json", "[")
    } else {
      Peers.shop_id = "cafe"
    }

    expect run_command(start_festival).exit_code == 2 and is_normal()
  })
}

// ## Starting while a festival is on

test "a start says that it keeps the prices of a festival that never ended" {
  with_doorbuster_on(() => {
    Peers.sell_out(["cup"])
    expect run_command("end").exit_code == 1 and is_festival_on()
    Peers.items[0].price = 120_00

    is_on = festival_line()
    kept = "Kept: tea's normal price of 100.00, not 120.00"
    skipped = "Skipped: cup isn't in the shop"
    for command in ["plan-{start_festival}", start_festival] {
      run = run_command(command)
      expect run.exit_code == 0 and run.stdout.starts_with("{is_on}\n{kept}\n{skipped}\n")
    }

    expect run_command(start_festival).stdout.starts_with("{is_on}\n{skipped}\n")
    expect run_command("end --skip-missing").exit_code == 0 and Peers.items == [usual_tea]
    expect run_command(start_festival).stdout.starts_with("{skipped}\nItems at")
  })
}

test "a start that's refused during a festival prints only its refusal" {
  with_doorbuster_on(() => {
    Peers.items[1].price = 120_00
    write_sheets("cup,30,30,,no", big_row)
    expect run_command(each(start_festival, "plan-{start_festival}")) == CommandResult {
      exit_code: 2,
      stderr: "price-switch: these prices aren't safe:\n  tea has no row, so it has no floor\n",
    }
  })
}

test "a start that has waited for a killed run's calls doesn't say that more may land" {
  with_doorbuster(() => {
    kill_after(3s, start_festival, Behavior { path: "/prices", response: :stall })

    expect run_command(start_festival).stdout.starts_with("{festival_line()}\nItems at")
  })
}
