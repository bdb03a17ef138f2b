// Failed calls, the rate limit, crashes and runs that overlap. The fake checks the floors after
// every entry that it applies.
import tasks
import server/scenarios {
  Behavior, CommandResult, Peers, becomes_true, checkpoint, set_peer, set_peer_behavior, wait,
  write_file,
}
import ./fake_market { Item, Market, member }
import ./shops {
  big, big_row, cheap_tea, doorbuster, doorbuster_rows, is_doorbuster_on, is_doorbuster_over,
  is_festive, is_normal, items_sheet, list_more_items, midnight, usual_cup, usual_tea,
  with_doorbuster, with_doorbuster_on, with_shop,
}
import ./steps {
  is_festival_on, kill_after, run_command, start_command, start_festival, write_sheets,
}

with scenarios, Peers = Market {}

test "an unconfirmed removal is treated as a coupon that's still running" {
  with_shop(() => {
    set_peer_behavior("market", Behavior {
      path: "/coupons/stop",
      response: each(:stall, :drop, :status(500)),
    })

    run = run_command(start_festival)
    expect run.exit_code == 1 and Peers.coupons.has(member)
    expect run.stdout.contains("Held back: tea's price 100.00 -> 80.00: tea could sell for 57.60")
    expect run.stdout.contains("Items at their festival prices: 3 of 4")
  })
}

test "a removal whose replies were lost is found by reading back, and the switch goes on" {
  with_shop(() => {
    set_peer_behavior("market", Behavior { path: "/coupons/stop", response: :late(20s) })
    expect run_command(start_festival).exit_code == 0 and is_festive()
  })
}

test "if the shop can't be read back, the report says what may be live" {
  with_shop(() => {
    set_peer_behavior("market", Behavior { path: "/coupons/stop", response: :stall })
    process = start_command(start_festival)
    expect becomes_true(2m, () => process.stderr().contains("to settle"))
    set_peer("market", :down)

    expect process.wait_for_exit(5m) == 1
    expect process.stdout().contains("Unconfirmed: stop coupon member")
    expect process.stdout().contains("Coupons that may be running: member")
  })
}

test "a start whose report can't be printed still switches the shop, and exits with 3" {
  with_doorbuster(() => {
    Stdout.write_unbuffered.answer_next(:failed(:full))
    run = run_command(start_festival)
    expect run.exit_code == 3 and run.stderr.contains("the report was lost") and is_doorbuster_on()
    expect run_command("end").exit_code == 0 and is_doorbuster_over()
  })
}

test "a kind of call that keeps failing is given up, and the others go on" {
  with_shop(() => {
    var sheet: Text = items_sheet
    for n in 0..10 {
      Peers.items.push(Item { sku: "z{n}", price: 100_00 })
      Peers.floors["z{n}"] = 1_00
      sheet += "z{n},1,90,\n"
    }

    write_file("items.csv", sheet)
    set_peer_behavior("market", Behavior { path: "/prices", response: :status(403) })
    since = checkpoint()
    expect run_command("--batch 1 {start_festival}").exit_code == 1
    expect since.outgoing_calls("POST /prices").size == 3 * 3 and Peers.coupons == [midnight]
  })
}

// ## Retries and the rate limit

test "the end restores the shop even if every second request gets a 502" {
  with_doorbuster(() => {
    write_sheets(doorbuster_rows + list_more_items(300), big_row)
    expect run_command("--rate 1000 {start_festival}").exit_code == 0

    // It has as many pages as a real shop of 10,000 items.
    Peers.gets_502 = [true, false]
    run = run_command("end")
    expect run.exit_code == 0 and run.stdout.starts_with("Items at their normal prices: 302 of 302")
  })
}

// How many tries fail for each call in turn, over and over.
type FailedTries = Int where 0 <= it <= 4
type Flakiness = List<FailedTries> where 1 <= it.size <= 3

test "every call gets its five tries, at the rate, however many others have failed" (
  flakiness: Flakiness,
) {
  set_time_limit(120s)
  with_doorbuster(() => {
    write_sheets(doorbuster_rows + list_more_items(20), big_row)
    Peers.page_size = 1
    Peers.gets_502 = flakiness.flat_map(count => List.filled(count, true) + [false])
    process = start_command("--batch 2 {start_festival}")
    expect process.wait_for_exit(1h) == 0 and not process.stderr().contains(": 0 of")

    times = Peers.call_times
    for at in 5..times.size { expect times[at] - times[at - 5] >= 990ms }
  })
}

test "it keeps to the rate, and waits as long as a 429 asks" {
  with_shop(() => {
    Peers.pauses[0] = 20
    expect run_command("--rate 2 --batch 1 {start_festival}").exit_code == 0 and is_festive()

    times = Peers.call_times
    expect times[1] - times[0] >= 20s
    for at in 2..times.size { expect times[at] - times[at - 2] >= 990ms }
  })
}

test "a 429 that asks for over a minute doesn't keep the shop from being read" {
  with_shop(() => {
    Peers.pauses[1] = 61
    expect run_command(start_festival).exit_code == 0 and is_festive()
  })
}

type CallPosition = Int where 0 <= it < 32
type PauseSeconds = Int where 1 <= it <= 3600

// A call is tried five times, so it outlasts four of these.
type Pauses = List<(CallPosition, PauseSeconds)> where it.size <= 4

test "whichever calls are told to wait, and for however long, they wait and then go on" (
  pauses: Pauses,
) {
  set_time_limit(120s)
  with_shop(() => {
    for (at, seconds) in pauses { Peers.pauses[at] = seconds }
    for command in [start_festival, "end"] {
      process = start_command(command)
      expect process.wait_for_exit(5h) == 0 and not process.stderr().contains(": 0 of")
      expect if command == "end" { is_normal() } else { is_festive() }
    }

    times = Peers.call_times
    for at in 1..times.size {
      expect times[at] - times[at - 1] >= Duration.from_seconds(Peers.pauses.get(at - 1) else 0)
    }
  })
}

// ## Runs that are killed, or overlap

test "a call from a killed run can't land behind the next run's back" {
  with_shop(() => {
    kill_after(2s, start_festival, Behavior { path: "/coupons/start", response: :slow(25s) })

    expect run_command("end").exit_code == 0
    wait(1m)
    expect Peers.changed.has("midnight") and is_normal()
  })
}

test "after a killed run, status warns at once, and every other command waits before it reads" {
  with_shop(() => {
    kill_after(2s, start_festival, Behavior { path: "/coupons/start", response: :stall })

    killed_at = Peers.call_times.last() else panic("the run made no call")
    expect run_command("status").stdout.contains("more changes may land")
    expect Peers.call_times.all(time => time - killed_at < 5s)

    next_call = Peers.call_times.size
    command = each(start_festival, "plan-{start_festival}", "end", "plan-end", "end --only cup")
    expect run_command(command).exit_code == 0
    expect Peers.call_times[next_call] - Peers.call_times[next_call - 1] > 30s
  })
}

test "a killed run's call to let an item in can't land on the next run's doorbuster" {
  with_doorbuster(() => {
    expect run_command(start_festival).exit_code == 0
    kill_after(3s, "end", Behavior { path: "/eligibility", response: :slow(25s) })

    Peers.changed = []
    expect run_command(start_festival).exit_code == 0
    wait(1m)
    expect Peers.changed.first() == "cup" and is_doorbuster_on()
  })
}

test "the lock is held while calls are out, and while they're waited for" {
  with_shop(() => {
    first = each(start_festival, "end")
    if first == "end" { expect run_command(start_festival).exit_code == 0 }
    set_peer_behavior("market", Behavior { path: "/coupons/stop", response: :stall })
    process = start_command(first)
    if each(true, false) {
      wait(2s)
    } else {
      expect becomes_true(2m, () => process.stderr().contains("to settle"))
    }

    for second in [start_festival, "end", "end --only cup"] {
      expect run_command(second) == CommandResult {
        exit_code: 2,
        stderr: "price-switch: another run is switching this shop's prices\n",
      }
    }

    process.signal(:kill)
  })
}

test "a start and an end at once leave one or the other" {
  with_shop(() => {
    Peers.locked = ["tea"]
    _ = run_command(start_festival)
    Peers.locked = []

    runs =
      simulate(only: [], () => tasks.map([start_festival, "end"], command => run_command(command)))
    expect runs.any(run => run.exit_code == 0) and (is_festive() or is_normal())
    expect runs.all(run => run.exit_code == 0 or run.stderr.contains("another run"))
  })
}

// ## Simulated faults

test "whatever fails during the start, the end restores the saved prices" {
  set_time_limit(120s)
  with_shop(() => {
    is_complete = simulate(() => {
      run = run_command(start_festival)
      if run.exit_code == 0 { expect is_festive() }
      if run.exit_code == 2 { expect Peers.changed.is_empty() }
      ended = run_command("end")
      ended.exit_code == 0
    })

    if not is_complete and not is_normal() { expect run_command("end").exit_code == 0 }
    expect is_normal()
  })
}

test "whatever fails, starting again finishes the switch and keeps the saved prices" {
  set_time_limit(120s)
  with_shop(() => {
    _ = simulate(() => run_command(start_festival))
    expect run_command(start_festival).exit_code == 0 and is_festive()
    expect run_command("end").exit_code == 0 and is_normal()
  })
}

// The cup is left out for the festival, and the card is let in. Either would break its floor if it
// took the coupons at its lower price, and the card can't bear the normal coupon at any price.
const gift_card = Item { sku: "card", price: 50_00, coupons: false, sold: 30 }

fn with_swap(story: fn()) {
  with_doorbuster(() => {
    Peers.items.insert(0, gift_card)
    Peers.floors["card"] = 50_00
    write_sheets(doorbuster_rows + "card,50,60,,yes", big_row)
    story()
  })
}

fn is_swapped() -> Bool {
  Peers.items == [Item { ..gift_card, price: 60_00, coupons: true }, doorbuster, cheap_tea]
    and Peers.coupons == [big]
}

fn is_swapped_back() -> Bool {
  Peers.items == [gift_card, usual_cup, usual_tea] and Peers.coupons == [member]
}

test "whatever fails, no item gets coupons that it can't bear, and the end restores its setting" {
  set_time_limit(120s)
  with_swap(() => {
    is_complete = simulate(() => {
      if run_command(start_festival).exit_code == 0 { expect is_swapped() }
      run_command("end").exit_code == 0
    })

    if not is_complete and not is_swapped_back() { expect run_command("end").exit_code == 0 }
    expect is_swapped_back()
  })
}

// Starts and ends the festival twice while calls go wrong at random, and then ends it for good.
fn switch_while_flaky(options: Str, is_on: fn() -> Bool, is_over: fn() -> Bool) {
  set_peer("market", :flaky(each(30, 60)))
  simulate(
    only: [],
    () => for _ in 0..2 {
      if run_command("{options} {start_festival}").exit_code == 0 { expect is_on() }
      if run_command("{options} end").exit_code == 0 { expect is_over() }
    },
  )

  set_peer("market", :ok)
  if not is_over() { expect run_command("end").exit_code == 0 }
  wait(1m)
  expect is_over()
}

test "a flaky marketplace never gets a floor broken, or a false report" {
  set_time_limit(120s)
  with_shop(() => switch_while_flaky("--batch 1", is_festive, is_normal))
}

test "a flaky marketplace never gives an item coupons that it can't bear" {
  set_time_limit(120s)
  with_swap(() => switch_while_flaky("", is_swapped, is_swapped_back))
}

test "whatever fails, --only changes nothing else, and leaves the festival on" {
  set_time_limit(120s)
  with_doorbuster_on(() => {
    simulate(() => {
      run = run_command("end --only cup")
      if run.exit_code == 0 { expect Peers.items[0] == usual_cup }
      if run.exit_code == 2 { expect Peers.changed.is_empty() }
    })

    expect is_festival_on() and run_command("end --only cup").exit_code == 0
    expect Peers.items == [usual_cup, cheap_tea] and Peers.changed.all(id => id == "cup")
    expect run_command("end").exit_code == 0 and is_doorbuster_over()
  })
}
