// Files that earlier versions saved still open.
import server/scenarios { Peers, write_file }
import ./fake_market { Market }
import ./shops { big_row, doorbuster_rows, popular_tea, usual_cup, with_price_cuts_on }
import ./steps { member_is_held, run_command, start_festival, status_row, write_sheets }

with scenarios, Peers = Market {}

// The festival of price cuts, as the program saved it before it kept `earlier_lows`.
const saved_before_lows: [u8] = embed "before_lows.json"

// The festival of price cuts after a second start raised the cup from 30.00, as the program saved
// it before any item could be left out.
const saved_before_eligibility: [u8] = embed "before_eligibility.json"

test "a file from before the lows were saved gives a sold-out item the offers that it has" {
  with_price_cuts_on("30", () => {
    write_file("/teahouse/festival.json", saved_before_lows)
    Peers.sell_out(["cup"])
    if each(true, false) { expect run_command(start_festival).exit_code == 0 }
    expect run_command("end").stdout.starts_with("{member_is_held}cup could sell for 24.00")

    Peers.sell_out([])
    expect run_command("end").exit_code == 0 and Peers.items == [usual_cup, popular_tea]
  })
}

test "in a file from before the setting was saved, every offer takes coupons" {
  with_price_cuts_on("30", () => {
    write_file("/teahouse/festival.json", saved_before_lows)
    Peers.items[0].coupons = false
    expect status_row("tea").ends_with("festival") and status_row("cup").ends_with("neither")
    expect run_command("end").exit_code == 0 and Peers.items == [usual_cup, popular_tea]
  })
}

test "the earlier offers in a file from before the setting was saved take coupons too" {
  with_price_cuts_on("38", () => {
    write_file("/teahouse/festival.json", saved_before_eligibility)
    write_sheets(doorbuster_rows, big_row)
    if each(true, false) { expect run_command(start_festival).exit_code == 0 }

    Peers.sell_out(["cup"])
    expect run_command("end").stdout.starts_with("{member_is_held}cup could sell for 24.00")

    Peers.sell_out([])
    expect run_command("end").exit_code == 0 and Peers.items == [usual_cup, popular_tea]
  })
}
