// Saved items that are no longer in the shop, and the coupons that they hold back.
import server/scenarios { Peers }
import ./fake_market { Market, member }
import ./shops {
  big, big_row, popular_tea, usual_cup, usual_tea, with_doorbuster, with_price_cuts_on, with_shop,
}
import ./steps {
  lines_with, member_is_held, risks, run_command, run_during, start_festival, write_sheets,
}

with scenarios, Peers = Market {}

test "a sold-out item holds back a coupon that it couldn't bear, until it's back and restored" {
  with_price_cuts_on("30", () => {
    cup = Peers.items.remove(0)
    run = run_command("end")
    expect Peers.coupons.is_empty() and Peers.items == [popular_tea]
    expect run.exit_code == 1 and run.stdout == """
      {member_is_held}cup could sell for 24.00, under its floor of 30.00
      Not in the shop: cup, whose normal price is 40.00, with discount none
      Items at their normal prices: 1 of 1
      Coupons: none
      The switch isn't complete. Run this again to go on.

      """

    Peers.items.insert(0, cup)
    expect run_command("end").exit_code == 0 and Peers.items == [usual_cup, popular_tea]
    expect Peers.changed.last_items(2) == ["cup", "member"]
  })
}

test "an end that skips a sold-out item starts the coupon, and says that the item is at risk" {
  with_price_cuts_on("30", () => {
    _ = Peers.items.remove(0)
    expect run_command("end").exit_code == 1

    at_risk = "At risk: cup could come back at 24.00, under its floor of 30.00"
    expect risks(run_command("plan-end --skip-missing")) == [at_risk]
    run = run_command("end --skip-missing")
    expect run.exit_code == 0 and Peers.coupons == [member] and run.stdout == """
      {at_risk}
      Items at their normal prices: 1 of 1
      Coupons: member (20.00 off 100.00)
      The switch is complete.

      """
  })
}

test "a sold-out item may come back at its floor, but not a fen under it" {
  (price, can_bear) = each(("37.50", true), ("37.49", false))
  with_price_cuts_on(price, () => {
    Peers.sell_out(["cup"])
    held = "{member_is_held}cup could sell for 29.99, under its floor of 30.00\n"
    plan = run_command("plan-end")
    expect plan.exit_code == 0 and plan.stdout.contains(held) != can_bear

    run = run_command("end")
    expect run.exit_code == 1 and run.stdout.contains("Not in the shop: cup")
    expect run.stdout.contains(held) != can_bear and Peers.coupons.has(member) == can_bear
  })
}

test "a sold-out item holds back no other change, and no coupon that it can bear" {
  with_price_cuts_on("37.50", () => {
    Peers.sell_out(["cup"])
    write_sheets("tea,60,150,,", "large,100,25\nsmall,100,15\nstacked,100,10\nleast,100,5")
    run = run_command(start_festival)
    expect run.exit_code == 1 and Peers.items[0].price == 150_00
    expect Peers.coupons.map(each => each.id) == ["small", "least"]
  })
}

test "a sold-out item is judged at the cheapest of every start, and is skipped only when asked" {
  with_price_cuts_on("30", () => {
    Peers.locked = ["cup"]
    write_sheets("tea,60,80,,\ncup,30,38,,")
    expect run_command(start_festival).exit_code == 1

    _ = Peers.items.remove(0)
    write_sheets("tea,60,80,,\ncup,30,38,,", "late,200,20")
    held = "Held back: start coupon late (20.00 off 200.00): "
      + "cup could sell for 27.00, under its floor of 30.00\n"
    for (command, exit_code) in [("plan-start", 0), ("start", 1), ("start", 1)] {
      run = run_command("{command} items.csv coupons.csv")
      expect run.exit_code == exit_code and run.stdout.contains(held) and Peers.coupons.is_empty()
      expect risks(run).is_empty()
    }

    at_risk = "At risk: cup could come back at 27.00, under its floor of 30.00"
    for command in ["plan-start", "start"] {
      run = run_command("{command} --skip-missing items.csv coupons.csv")
      expect run.exit_code == 0 and not run.stdout.contains("Held back") and risks(run) == [at_risk]
    }

    // Now that it's running, it isn't stopped.
    again = run_command(start_festival)
    expect again.exit_code == 0 and risks(again) == [at_risk]
    expect Peers.coupons.map(each => each.id) == ["late"]

    run = run_command("end")
    expect run.exit_code == 1 and run.stdout.starts_with("{member_is_held}cup could sell for 24.00")
    expect Peers.coupons.is_empty() and Peers.items == [popular_tea]
  })
}

test "an item that sells out while the end is running holds its coupon back too" {
  with_shop(() => {
    expect run_command(start_festival).exit_code == 0
    run = run_during(each("end", "end --skip-missing"), () => Peers.sell_out(["tea"]))
    expect run.exit_code == 1 and Peers.coupons.is_empty()
    expect run.stdout.starts_with("{member_is_held}tea could sell for 57.60")
  })
}

// ## Sold-out doorbusters

test "a sold-out doorbuster doesn't keep the normal coupons from coming back" {
  with_doorbuster(() => {
    expect run_command(start_festival).exit_code == 0
    Peers.sell_out(["cup"])
    for _ in 0..each(0, 2) { expect run_command(start_festival).exit_code == 0 }

    run = run_command("end")
    expect run.exit_code == 1 and Peers.items == [usual_tea] and run.stdout == """
      Not in the shop: cup, whose normal price is 40.00, with discount none
      Items at their normal prices: 1 of 1
      Coupons: member (20.00 off 100.00)
      The switch isn't complete. Run this again to go on.

      """
  })
}

test "a sold-out doorbuster holds back a coupon that its normal offer couldn't bear" {
  with_doorbuster(() => {
    expect run_command(start_festival).exit_code == 0
    Peers.sell_out(["cup"])
    write_sheets("cup,30,30,,no\ntea,60,90,,", "big,300,50\nlate,200,30")
    run = run_command(start_festival)
    expect run.exit_code == 1 and Peers.items[0].price == 90_00 and Peers.coupons == [big]
    expect lines_with("Held back", run) == [
      "Held back: start coupon late (30.00 off 200.00): "
        + "cup could sell for 29.33, under its floor of 30.00",
    ]
  })
}

test "an earlier left-out offer that's under a later floor is a risk, and holds nothing back" {
  with_doorbuster(() => {
    expect run_command(start_festival).exit_code == 0
    write_sheets("cup,31,31,,no\ntea,60,80,,", big_row)
    for _ in 0..2 { expect run_command(start_festival).exit_code == 0 }

    Peers.sell_out(["cup"])
    expect risks(run_command("end"))
      == ["At risk: cup could come back at 30.00, under its floor of 31.00"]
    expect Peers.coupons == [member]
  })
}
