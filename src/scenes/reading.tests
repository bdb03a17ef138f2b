// Reading the shop, and showing it with `status`.
import server/scenarios { Behavior, CommandResult, Peers, checkpoint, set_peer, set_peer_behavior }
import ./fake_market { Item, Market, member, normal_items }
import ./shops { big_row, doorbuster_rows, list_more_items, usual_cup, with_doorbuster, with_shop }
import ./steps { is_festival_on, lines_with, run_command, start_festival, status_row, write_sheets }

with scenarios, Peers = Market {}

test "status shows every page of the shop, best sellers first" {
  with_shop(() => {
    expected = """
      No festival is on.
      Coupons: member (20.00 off 100.00)
      sku    price  discount  coupons  lowest
      tea   100.00      none      yes   80.00
      pot   200.00     15.00      yes  165.00
      cup    40.00      none      yes   32.00
      tray   60.00      none      yes   48.00

      """
    expect run_command("status") == CommandResult { stdout: expected }
  })
}

test "during a festival, status shows how far each item has come, and any that's too cheap" {
  with_shop(() => {
    Peers.locked = ["pot"]
    _ = run_command(start_festival)
    Peers.items[0].price = 29_00
    expected = """
      Coupons: midnight (45.00 off 300.00)
      sku    price  discount  coupons  lowest   floor  offer
      tea    80.00       10%      yes   61.20   60.00  festival
      pot   200.00     15.00      yes  157.25  150.00  normal
      cup    29.00      none      yes   24.65   25.00  neither   BELOW ITS FLOOR
      tray   60.00      none      yes   51.00   30.00  both

      """
    stdout = run_command("status").stdout
    expect stdout.starts_with("A festival is on.") and stdout.cut('\n').1 == expected
  })
}

test "a left-out item's lowest price is its price after its own discount" {
  with_shop(() => {
    Peers.items[1].coupons = false
    expect status_row("pot") == "pot 200.00 15.00 no 185.00"
  })
}

test "a listing that can't be trusted is refused" {
  with_shop(() => {
    (body, problem) = each(
      (`{"items":[{"sku":"tea","price":1,"sold":0}]}`, "twice"),
      (`{"items":[]}`, "0 of 4"),
      (`{"items":[{"sku":"tea","price":-1,"sold":0}]}`, "price"),
      (`{"items":[{"sku":"tea","price":1,"discount":{"two_for":1},"sold":0}]}`, "discount"),
      (`{"items":[{"sku":"tea","price":1,"coupons":"no","sold":0}]}`, "coupons"),
    )
    set_peer_behavior("market", Behavior { path: "/items", body })
    run = run_command("status")
    expect run.exit_code == 2 and run.stdout == "" and run.stderr.contains(problem)
  })
}

test "a shop with two coupons of one id is refused, since a stop couldn't say which" {
  with_shop(() => {
    Peers.coupons.push(fake_market.Coupon { ..member, off: 1 })
    run = run_command(start_festival)
    expect run.exit_code == 2 and run.stderr.contains("a coupon twice") and Peers.changed.is_empty()
  })
}

test "a rejected token is reported" {
  with_shop(() => {
    set_peer("market", :status(401))
    run = run_command("status")
    expect run.exit_code == 2 and run.stderr.contains("401")
  })
}

// ## Items that come and go during a reading

const new_pot = Item { sku: "pot", price: 50_00 }
const pages_per_reading = 5  // The last is empty.

// Begins before the doorbuster's festival, with 300 more items, and a row for the pot.
fn with_long_listing(story: fn()) {
  with_doorbuster(() => {
    Peers.page_size = 100
    write_sheets(doorbuster_rows + list_more_items(300) + "pot,45,60,,no", big_row)
    story()
  })
}

test "a start isn't complete if an item is listed on a page that it has just read back" {
  with_long_listing(() => {
    Peers.after_page[pages_per_reading + 1] = :listed(new_pot)
    run = run_command(start_festival)
    expect run.exit_code == 1
    expect lines_with("Listed", run)
      == ["Listed during this run: pot, whose price wasn't checked or switched"]
  })
}

test "an item isn't skipped if it comes back on a page that the end has just read back" {
  with_long_listing(() => {
    expect run_command(start_festival).exit_code == 0
    cup = Peers.items.remove(0)
    Peers.pages_read = 0
    Peers.after_page[pages_per_reading + 1] = :listed(cup)
    expect run_command("end --skip-missing").exit_code == 1 and is_festival_on()
    expect run_command("end").exit_code == 0 and Peers.items[0] == usual_cup
  })
}

// Lists a pot just after the first page of each of these readings, of which the next is number 0.
fn list_pots_during(readings: [Int]) {
  Peers.pages_read = 0
  for n in readings {
    Peers.after_page[n * pages_per_reading + 1] = :listed(Item { ..new_pot, sku: "pot{n}" })
  }
}

test "a shop that grows during three readings in a row is refused" {
  with_long_listing(() => {
    expect run_command(start_festival).exit_code == 0
    list_pots_during(readings: [0, 1, 2, 3])
    since = checkpoint()
    run = run_command("end")
    expect run.exit_code == 2 and run.stderr.contains("can't read the shop")
    expect Peers.pages_read == 3 * pages_per_reading and since.outgoing_calls("POST").is_empty()
  })
}

test "an item is read whatever its SKU, and whichever page it's listed after" {
  with_shop(() => {
    // It may come before the first page, on the second or after the last.
    sku = each("bowl", "tin", "whisk")
    Peers.after_page[each(1..=3)] = :listed(Item { ..new_pot, sku })
    if each(true, false) {
      Peers.after_page[4] = :listed(Item { ..new_pot, sku: "jar" })
    }

    run = run_command("status")
    expect run.exit_code == 0 and Peers.items.size > normal_items.size
    for item in Peers.items { expect lines_with("{item.sku} ", run).size == 1 }
  })
}

test "the festival stays on if the shop keeps growing as the end reads it back" {
  with_long_listing(() => {
    expect run_command(start_festival).exit_code == 0
    list_pots_during(readings: [1, 2, 3])
    run = run_command("end")
    expect run.exit_code == 1 and run.stdout.starts_with("Interrupted: can't read the shop back")
    expect is_festival_on()
  })
}

test "an item that sells out once its page has been read causes no second reading" {
  with_long_listing(() => {
    Peers.after_page[1] = :delisted("tea")
    expect run_command("status").exit_code == 0 and Peers.pages_read == pages_per_reading
  })
}
