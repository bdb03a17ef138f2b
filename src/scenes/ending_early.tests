// `end --only`, which restores some items while the festival stays on.
import server/scenarios { Behavior, CommandResult, Peers, checkpoint, set_peer_behavior }
import ./fake_market { Item, Market, member }
import ./shops {
  big_row, cheap_tea, doorbuster, is_doorbuster_on, is_doorbuster_over, usual_cup, usual_tea,
  with_doorbuster, with_doorbuster_on,
}
import ./steps {
  floors_are_all, is_festival_on, lines_with, risks, run_command, run_during, start_festival,
  status_row, write_sheets, yuan,
}

with scenarios, Peers = Market {}

test "--only restores one item, and leaves the rest of the festival on" {
  with_doorbuster_on(() => {
    plan = """
      Call 1:
        cup's price 30.00 -> 40.00: lowest 40.00, floor 30.00
      Call 2:
        cup's coupons no -> yes: lowest 33.33, floor 30.00
      That's 2 calls. Nothing was changed.

      """
    expect run_command("plan-end --only cup") == CommandResult { stdout: plan }
    expect is_doorbuster_on()

    since = checkpoint()
    for command in ["end --only cup", "end --only cup --only cup"] {
      run = run_command(command)
      expect run.exit_code == 0 and run.stdout == """
        Items at their normal prices: 1 of 1
        Coupons: big (50.00 off 300.00)
        The switch is complete.

        """
      expect since.outgoing_calls("POST").size == 2 and Peers.items == [usual_cup, cheap_tea]
      expect is_festival_on()
      expect status_row("cup").ends_with("normal") and status_row("tea").ends_with("festival")
    }
  })
}

test "the festival stays on even if --only names every item" {
  with_doorbuster_on(() => {
    since = checkpoint()
    run = run_command("end --only tea --only cup")
    expect run.exit_code == 0 and run.stdout.starts_with("Items at their normal prices: 2 of 2\n")
    expect since.outgoing_calls("POST").size == 2 and Peers.changed == ["cup", "tea", "cup"]
    expect is_festival_on()

    expect run_command("end").exit_code == 0 and is_doorbuster_over()
    expect Peers.changed[3..] == ["big", "member"]
  })
}

test "--only leaves changes by hand alone, and a later start applies its sheets to every item" {
  with_doorbuster_on(() => {
    Peers.items[1].price = 90_00
    Peers.coupons = []
    run = run_command("end --only cup")
    expect run.exit_code == 0 and lines_with("Coupons", run) == ["Coupons: none"]
    expect Peers.items == [usual_cup, Item { ..usual_tea, price: 90_00 }]

    expect run_command(start_festival).exit_code == 0 and is_doorbuster_on()
  })
}

test "--only refuses an item that wasn't saved, and misses just the items that it names" {
  with_doorbuster_on(() => {
    Peers.sell_out(["tea"])
    expect run_command("end --only cup --only pot")
      == CommandResult { exit_code: 2, stderr: "price-switch: pot has no saved price\n" }
    expect Peers.items == [doorbuster]

    run = run_command("end --only cup")
    expect run.exit_code == 0 and not run.stdout.contains("tea") and Peers.items == [usual_cup]

    expect run_command("end --only tea") == CommandResult {
      exit_code: 1,
      stdout: """
        Not in the shop: tea, whose normal price is 100.00, with discount none
        Items at their normal prices: 0 of 0
        Coupons: big (50.00 off 300.00)
        The switch isn't complete. Run this again to go on.

        """,
    }
  })
}

test "each SKU that wasn't saved is named once, even if it's in the shop, and nothing changes" {
  with_doorbuster_on(() => {
    Peers.items.push(Item { sku: "whisk", price: 10_00 })
    saved = scenarios.read_file("/teahouse/festival.json")
    command = each("end", "plan-end")
    expect run_command("{command} --only whisk --only cup --only Cup --only whisk")
      == CommandResult {
        exit_code: 2,
        stderr: "price-switch: whisk has no saved price\nCup has no saved price\n",
      }

    // An empty shell variable mustn't turn this into a plain end.
    expect run_command("{command} --only ''").exit_code == 2
    expect Peers.changed.is_empty() and scenarios.read_file("/teahouse/festival.json") == saved
  })
}

test "with nothing saved, or after the festival, --only answers as a plain end does" {
  with_doorbuster(() => {
    is_over = each(true, false)
    if is_over {
      expect run_command(start_festival).exit_code == 0 and run_command("end").exit_code == 0
    }

    Peers.items[0].price = 44_00
    for command in ["end", "plan-end"] {
      run = run_command("{command} --only cup --only pot")
      expect run == run_command(command) and run.exit_code == if is_over { 0 } else { 2 }
    }

    expect Peers.items[0].price == 44_00 and not is_festival_on()
  })
}

test "--only doesn't let an item in to coupons that its normal price can't bear" {
  with_doorbuster(() => {
    write_sheets("cup,30,30,,no\ntea,60,,,", "big,300,90")
    expect run_command(start_festival).exit_code == 0

    held = "Held back: cup's coupons no -> yes: cup could sell for 28.00, under its floor of 30.00"
    expect lines_with("Held back", run_command("plan-end --only cup")) == [held]
    run = run_command("end --only cup")
    expect Peers.items[0] == Item { ..usual_cup, coupons: false }
    expect run.exit_code == 1 and run.stdout == """
      {held}
      Items at their normal prices: 0 of 1
      Coupons: big (90.00 off 300.00)
      {floors_are_all}

      """

    expect run_command("end").exit_code == 0 and is_doorbuster_over()
  })
}

const marked_down_tea = Item { ..usual_tea, discount: :percent_off(30) }

// Begins during a festival, in a shop that normally has no coupon, and 30% off tea. Under the
// festival's coupon, that would sell for 58.33.
fn with_marked_down_tea(floor: Int, story: fn()) {
  with_doorbuster(() => {
    Peers.items[1] = marked_down_tea
    Peers.coupons = []
    Peers.floors["tea"] = floor
    write_sheets("cup,30,30,,no\ntea,{yuan(floor)},80,none,", big_row)
    expect run_command(start_festival).exit_code == 0
    story()
  })
}

const tea_is_held = """
  Held back: tea's price 80.00 -> 100.00: tea could sell for 58.33, under its floor of 60.00
  Held back: tea's discount none -> 30%: tea could sell for 58.33, under its floor of 60.00
  """

test "--only doesn't raise a price if a floor would hold the discount back" {
  with_marked_down_tea(60_00, () => {
    since = checkpoint()
    run = run_command("end --only tea --only cup")
    expect Peers.items == [usual_cup, cheap_tea] and since.outgoing_calls("POST").size == 2
    expect run.exit_code == 1 and run.stdout == """
      {tea_is_held}
      Items at their normal prices: 1 of 2
      Coupons: big (50.00 off 300.00)
      {floors_are_all}

      """

    expect run_command("plan-end --only tea")
      == CommandResult { stdout: "{tea_is_held}\nThat's 0 calls. Nothing was changed.\n" }
    expect run_command("end").exit_code == 0 and Peers.items == [usual_cup, marked_down_tea]
  })
}

test "--only restores a price and a discount that come to exactly the floor" {
  with_marked_down_tea(58_33, () => {
    expect run_command("end --only tea").exit_code == 0
    expect Peers.items == [doorbuster, marked_down_tea]
  })
}

test "--only still says to run it again if anything besides a floor is in the way" {
  with_marked_down_tea(60_00, () => {
    trouble = each("refused", "ignored", "sold out", "unreadable", "no coupon")
    run = run_during("end --only tea --only cup", path: "/prices", edit_shop: () => match trouble {
      "refused" => Peers.locked = ["cup"]
      "ignored" => Peers.ignored = ["cup"]
      "sold out" => Peers.sell_out(["cup"])
      "unreadable" =>
        set_peer_behavior("market", Behavior { path: "/shop", response: :status(403) })
      else => Peers.coupons = []
    })

    expect run.exit_code == 1 and run.stdout.ends_with("Run this again to go on.\n")
    expect run.stdout.contains(tea_is_held) == (trouble != "no coupon")
  })
}

test "--only still says that an item that it doesn't name is at risk" {
  with_doorbuster(() => {
    write_sheets("cup,30,30,,no\ntea,65,80,,", big_row)
    expect run_command(start_festival).exit_code == 0
    Peers.sell_out(["tea"])
    Peers.coupons.push(member)
    for command in ["plan-end", "end"] {
      run = run_command("{command} --only cup")
      expect run.exit_code == 0 and lines_with("Not in the shop", run).is_empty()
      expect risks(run) == ["At risk: tea could come back at 61.33, under its floor of 65.00"]
    }
  })
}

test "what changes while --only is running isn't undone, even by a second round" {
  with_doorbuster_on(() => {
    has_more_rounds = each(true, false)
    since = checkpoint()
    run = run_during("end --only cup", path: "/prices", edit_shop: () => {
      Peers.coupons = [member]
      Peers.items[1].price = 90_00
      Peers.items.push(Item { sku: "whisk", price: 10_00 })
      if has_more_rounds {
        set_peer_behavior("market", Behavior { path: "/eligibility", response: :status(403) })
      }
    })

    expect since.outgoing_calls("POST /eligibility").size == if has_more_rounds { 3 } else { 1 }
    expect run.exit_code == if has_more_rounds { 1 } else { 0 }
    expect Peers.changed.all(id => id == "cup")
    expect lines_with("Coupons", run) == ["Coupons: member (20.00 off 100.00)"]
  })
}
