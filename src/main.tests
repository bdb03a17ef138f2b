// These tests run the real main against the fake marketplace, on a simulated disk and clock.
import server/scenarios {
  Behavior, CommandResult, Peers, peer_address, run_command, set_peer, set_peer_behavior,
}
import ./fake_market { Market }

with scenarios, Peers = Market {}

fn with_shop(story: fn()) {
  settings: [Str] = ["MARKET_URL={peer_address("market")}", "MARKET_TOKEN=placeholder-token"]
  scenarios.run(main, autostart: false, settings: settings, story)
}

// ## Reading the shop

test "status shows every page of the shop, best sellers first" {
  with_shop(() => {
    expected = """
      Coupons: member (20.00 off 100.00)
      sku    price  discount  lowest
      tea   100.00      none   80.00
      pot   200.00     15.00  165.00
      cup    40.00      none   32.00
      tray   60.00      none   48.00

      """
    expect run_command("status") == CommandResult { stdout: expected }
  })
}

test "a listing that can't be trusted is refused" {
  with_shop(() => {
    (body, problem) = each(
      (`{"items":[{"sku":"tea","price":1,"sold":0}]}`, "twice"),
      (`{"items":[{"sku":"tea","price":-1,"sold":0}]}`, "price"),
      (`{"items":[{"sku":"tea","price":1,"discount":{"two_for":1},"sold":0}]}`, "discount"),
    )
    set_peer_behavior("market", Behavior { path: "/items", body })
    run = run_command("status")
    expect run.exit_code == 2 and run.stdout == "" and run.stderr.contains(problem)
  })
}

test "a rejected token is reported" {
  with_shop(() => {
    set_peer("market", :status(401))
    run = run_command("status")
    expect run.exit_code == 2 and run.stderr.contains("401")
  })
}
