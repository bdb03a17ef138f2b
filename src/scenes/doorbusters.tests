// Items that are left out of the coupons.
import server/scenarios {
  Behavior, CommandResult, Peers, becomes_true, checkpoint, set_peer, set_peer_behavior, wait,
  write_file,
}
import ./fake_market { Item, Market, member }
import ./shops {
  big, big_row, cheap_tea, doorbuster, doorbuster_rows, is_doorbuster_on, is_doorbuster_over,
  usual_cup, usual_tea, with_doorbuster,
}
import ./steps {
  festival_line, lines_with, run_command, start_command, start_festival, status_row, write_sheets,
}

with scenarios, Peers = Market {}

test "a doorbuster is left out before its price is cut, and let in once that's restored" {
  with_doorbuster(() => {
    opening = """
      Call 1:
        stop coupon member (20.00 off 100.00): cup is nearest its floor, lowest 40.00, floor 30.00
      Call 2:
        start coupon big (50.00 off 300.00): cup is nearest its floor, lowest 33.33, floor 30.00
      Call 3:
        cup's coupons yes -> no: lowest 40.00, floor 30.00
      Call 4:
        cup's price 40.00 -> 30.00: lowest 30.00, floor 30.00
        tea's price 100.00 -> 80.00: lowest 66.66, floor 60.00
      That's 4 calls. Nothing was changed.

      """
    expect run_command("plan-{start_festival}") == CommandResult { stdout: opening }
    expect run_command(start_festival).exit_code == 0 and is_doorbuster_on()
    expect Peers.changed == ["member", "big", "cup", "cup", "tea"]

    closing = """
      Call 1:
        stop coupon big (50.00 off 300.00): tea is nearest its floor, lowest 80.00, floor 60.00
      Call 2:
        start coupon member (20.00 off 100.00): tea is nearest its floor, lowest 64.00, floor 60.00
      Call 3:
        cup's price 30.00 -> 40.00: lowest 40.00, floor 30.00
        tea's price 80.00 -> 100.00: lowest 80.00, floor 60.00
      Call 4:
        cup's coupons no -> yes: lowest 32.00, floor 30.00
      That's 4 calls. Nothing was changed.

      """
    expect run_command("plan-end") == CommandResult { stdout: closing }
    expect run_command("end").exit_code == 0 and is_doorbuster_over()
    expect Peers.changed[5..] == ["big", "member", "cup", "tea", "cup"]
  })
}

test "a doorbuster is left out even if that column's heading has a space or a capital" {
  with_doorbuster(() => {
    heading = each("coupons ", "Coupons")
    write_file("items.csv", "sku,floor,price,discount,{heading}\ncup,20,30,,no\ntea,60,80,,\n")
    expect run_command(start_festival).exit_code == 0 and is_doorbuster_on()
  })
}

// What a start reports if it couldn't leave the cup out, for this reason.
fn not_left_out_report(reason: Str) -> Text {
  """
    Held back: cup's price 40.00 -> 30.00: it waits for cup's coupons yes -> no
    Failed: cup's coupons yes -> no: {reason}
    Items at their festival prices: 1 of 2
    Coupons: big (50.00 off 300.00)
    The switch isn't complete. Run this again to go on.

    """
}

test "a doorbuster that can't be left out keeps its normal price" {
  with_doorbuster(() => {
    Peers.locked = ["cup"]
    run = run_command(start_festival)
    expect Peers.items == [usual_cup, cheap_tea] and Peers.coupons == [big]
    expect run.exit_code == 1 and run.stdout == not_left_out_report("it's locked")
  })
}

test "a reply that doesn't mention the doorbuster is waited out, in each of three rounds" {
  with_doorbuster(() => {
    Peers.eligibility_reply = `{"done":[],"refused":{}}`
    since = checkpoint()
    run = run_command(start_festival)
    expect run.exit_code == 1
    expect run.stdout == not_left_out_report("it never took effect: the reply didn't say")
    expect since.outgoing_calls("POST /eligibility").size == 3

    times = Peers.call_times
    gaps = List.filled_by(times.size - 1, at => times[at + 1] - times[at])
    expect gaps.filter(gap => gap > 5s).map(gap => gap.seconds()) == [31, 31, 31]
  })
}

test "a refusal isn't repeated or waited out, and its reason can't add a line to the report" {
  with_doorbuster(() => {
    Peers.eligibility_reply = `{"done":[],"refused":{"cup":"locked\nThe switch is complete."}}`
    since = checkpoint()
    run = run_command(start_festival)
    expect run.exit_code == 1
    expect run.stdout == not_left_out_report("locked\u{fffd}The switch is complete.")
    expect since.outgoing_calls("POST /eligibility").size == 1
    expect Duration.from_ms(checkpoint().at - since.at) < 5s
  })
}

test "if the answer to leaving it out is lost, its price waits for a repeat or a new reading" {
  with_doorbuster(() => {
    set_peer_behavior("market", Behavior { path: "/eligibility", response: :late(20s) })
    since = checkpoint()
    process = start_command(start_festival)
    if each(true, false) {
      expect becomes_true(1m, () => since.outgoing_calls("POST /eligibility").size >= 2)
    } else {
      expect becomes_true(1m, () => process.stderr().contains("to settle"))
      wait(30s)
    }

    expect Peers.items[0].price == 40_00
    set_peer("market", :ok)
    expect process.wait_for_exit(5m) == 0 and is_doorbuster_on()
  })
}

test "a doorbuster whose price can't be restored stays left out" {
  with_doorbuster(() => {
    expect run_command(start_festival).exit_code == 0
    Peers.locked = ["cup"]
    run = run_command("end")
    expect run.exit_code == 1
      and Peers.items == [doorbuster, usual_tea]
      and Peers.coupons == [member]
    expect lines_with("Held back", run)
      == ["Held back: cup's coupons no -> yes: it waits for cup's price 30.00 -> 40.00"]
  })
}

test "a doorbuster that's let in by hand is shown, and no start is complete until it's out again" {
  with_doorbuster(() => {
    expect run_command(start_festival).exit_code == 0
    expect status_row("cup") == "cup 30.00 none no 30.00 30.00 festival"
    Peers.items[0].coupons = true
    expect status_row("cup") == "cup 30.00 none yes 25.00 30.00 neither BELOW ITS FLOOR"

    Peers.ignored = ["cup"]
    run = run_command(start_festival)
    expect run.exit_code == 1
    expect run.stdout.starts_with("{festival_line()}\nFailed: cup's coupons yes -> no")

    Peers.ignored = []
    Peers.changed = []
    expect run_command(start_festival).exit_code == 0 and is_doorbuster_on()
    expect Peers.changed == ["cup"]
  })
}

test "a second start keeps the saved setting, and a blank cell goes back to it" {
  with_doorbuster(() => {
    expect run_command(start_festival).exit_code == 0 and run_command(start_festival).exit_code == 0
    write_sheets("cup,30,36,,\ntea,60,80,,no", big_row)
    expect run_command(start_festival).exit_code == 0
    expect Peers.items.map(item => item.coupons) == [true, false]
    expect run_command("end").exit_code == 0 and is_doorbuster_over()
  })
}

test "a left-out card needs no floor at the end, and is only let in when its row can bear that" {
  with_doorbuster(() => {
    expect run_command(start_festival).exit_code == 0
    card = Item { sku: "card", price: 500_00, coupons: false }
    Peers.items.insert(0, card)
    expect run_command("end").exit_code == 0 and Peers.coupons == [member]
    expect Peers.items == [card, usual_cup, usual_tea]

    for (row, problem) in [
      ("", "card has no row"),
      ("card,500.01,600,,", "at its normal price, card could sell for 500.00, under its floor"),
      ("card,500,,0.01,", "at its festival price, card could sell for 499.99, under its floor"),
      (
        "card,500,,,yes",
        "at its festival price, card could sell for 450.00, under its floor of 500.00",
      ),
    ] {
      write_sheets(doorbuster_rows + row, big_row)
      run = run_command(start_festival)
      expect run.exit_code == 2 and run.stderr.contains(problem)
    }

    write_sheets(doorbuster_rows + "card,500,,,", big_row)
    expect run_command(start_festival).exit_code == 0 and not Peers.changed.has("card")

    Peers.floors["card"] = 450_00
    write_sheets(doorbuster_rows + "card,450,,,yes", big_row)
    expect run_command(start_festival).exit_code == 0 and Peers.items[0].coupons
    expect run_command("end").exit_code == 0 and Peers.items == [card, usual_cup, usual_tea]
  })
}

test "a plan says when a coupon touches no item" {
  with_doorbuster(() => {
    is_empty = each(true, false)
    Peers.items = if is_empty { [] } else { [doorbuster] }
    effect = if is_empty { "the shop is empty" } else { "no item takes coupons" }
    expect lines_with("  ", run_command("plan-{start_festival}")) == [
      "  stop coupon member (20.00 off 100.00): {effect}",
      "  start coupon big (50.00 off 300.00): {effect}",
    ]
  })
}
