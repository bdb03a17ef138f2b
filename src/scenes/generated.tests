// Generated shops and festivals. The fake checks the floors after every entry that it applies.
import server/scenarios { Peers }
import ./fake_market { Item, Market, cheapest_checkout, normal_items }
import ./shops { with_shop }
import ./steps {
  festival_line, floors_are_all, is_festival_on, risks, run_command, start_festival, write_sheets,
  yuan,
}

with scenarios, Peers = Market {}

data Terms { price: u8, discount: Markdown, is_left_out: Bool }
type Markdown = full_price | percent(u8) | amount(u8)
type Spend = Int where 0 <= it <= 3  // in hundreds of yuan

// An offer for each of the four items, and terms for up to three coupons.
data Prices { offers: [Terms; 4], coupons: [(Spend, u8)?; 3] }

fn Prices.item_list(self) -> List<Item> {
  List.filled_by(4, at => {
    discount: fake_market.Discount? = match @offers[at].discount {
      :full_price => none
      :percent(n) => :percent_off(Int(n) % 50 + 1)
      :amount(n) => :amount_off(Int(n) * 7 + 1)
    }

    price = 70_00 + Int(@offers[at].price) * 37
    Item { ..normal_items[at], price, discount, coupons: not @offers[at].is_left_out }
  })
}

fn Prices.coupon_list(self) -> List<fake_market.Coupon> {
  var coupons = List<fake_market.Coupon>()
  for at, terms in @coupons {
    (spend, off) = terms else continue
    coupons.push(fake_market.Coupon {
      id: "c{at}",
      min_spend: spend * 100_00,
      off: 5_00 + Int(off),
    })
  }

  coupons
}

fn write_festival(wanted: Prices, floors: Map<Text, Int>) {
  rows = wanted.item_list().map(item => {
    discount: Text = match item.discount {
      none => "none"
      some(:percent_off(percent)) => "{percent}%"
      some(:amount_off(fen)) => yuan(fen)
    }

    setting: Str = if item.coupons { "yes" } else { "no" }
    "{item.sku},{yuan(floors[item.sku])},{yuan(item.price)},{discount},{setting}\n"
  })

  coupons = wanted.coupon_list().map(each => "{each.id},{yuan(each.min_spend)},{yuan(each.off)}\n")
  write_sheets(rows.join(""), coupons.join(""))
}

fn tightest_floors(normal: Prices, wanted: Prices) -> Map<Text, Int> {
  var floors = Map<Text, Int>()
  for at, item in normal.item_list() {
    floors[item.sku] = min(
      cheapest_checkout(item, normal.coupon_list()),
      cheapest_checkout(wanted.item_list()[at], wanted.coupon_list()),
    )
  }

  floors
}

// Runs a switch, and returns whether the shop reached `goal`, which it must if nothing is refused.
fn reaches(goal: Prices, command: Str, refused: Refused?) -> Bool {
  Peers.locked = if refused is some(one) { [one.name] } else { [] }
  run = run_command("--batch 2 --rate 1000 {command}")
  is_live = Peers.items == goal.item_list()
    and Peers.coupons.sorted_by(each => each.id[..]) == goal.coupon_list()
  expect is_live or refused is not none
  expect run.exit_code == if is_live { 0 } else { 1 }
  expect run.stdout.ends_with("The switch is complete.\n") == is_live
  is_live
}

type Refused = cup | tea | c0 | c1
data Attempt { wanted: Prices, refused: Refused?, is_ended: Bool, refused_at_end: Refused? }
type Attempts = List<Attempt> where 1 <= it.size <= 3

test "any festivals, finished or not, keep the tightest floors and give the first prices back" (
  normal: Prices,
  attempts: Attempts,
) {
  set_time_limit(120s)
  with_shop(() => {
    Peers.items = normal.item_list()
    Peers.coupons = normal.coupon_list()
    var is_over = false
    for attempt in attempts {
      Peers.floors = tightest_floors(normal, attempt.wanted)
      write_festival(attempt.wanted, Peers.floors)
      _ = reaches(attempt.wanted, start_festival, attempt.refused)
      is_over = attempt.is_ended and reaches(normal, "end", attempt.refused_at_end)
    }

    expect is_over or reaches(normal, "end", none)
  })
}

// A run that finds some of the four items delisted. With no `wanted`, it's an end.
data LaterRun { is_sold_out: [Bool; 4], wanted: Prices?, refused: Refused?, skips: Bool }
type LaterRuns = List<LaterRun> where 1 <= it.size <= 3

fn skus_of(is_chosen: [Bool; 4]) -> List<Text> {
  List.filled_by(4, at => at).filter(at => is_chosen[at]).map(at => normal_items[at].sku)
}

fn LaterRun.sold_out(self) -> List<Text> { skus_of(@is_sold_out) }

// The warnings that these coupons call for, if an item may have any of its offers in `meant`.
fn expected_risks(meant: [Item], coupons: [fake_market.Coupon]) -> List<Text> {
  var lines = List<Text>()
  for sku in Peers.sold_out.map(item => item.sku) {
    prices = meant.filter(item => item.sku == sku).map(item => cheapest_checkout(item, coupons))
    (lowest, floor) = (prices.min() else panic("it has a normal offer"), Peers.floors[sku])
    if lowest < floor {
      lines.push(
        "At risk: {sku} could come back at {yuan(lowest)}, under its floor of {yuan(floor)}"
      )
    }
  }

  lines
}

test "whatever sells out between runs, no coupon starts that it couldn't come back to" (
  normal: Prices,
  first: Prices,
  runs: LaterRuns,
) {
  set_time_limit(120s)
  with_shop(() => {
    Peers.items = normal.item_list()
    Peers.coupons = normal.coupon_list()
    Peers.floors = tightest_floors(normal, first)
    write_festival(first, Peers.floors)
    expect reaches(first, start_festival, none)

    var meant = normal.item_list() + first.item_list()
    for later in runs {
      Peers.skips_sold_out = later.skips
      Peers.sell_out(later.sold_out())
      Peers.locked = if later.refused is some(one) { [one.name] } else { [] }
      if later.wanted is some(wanted) {
        floors = tightest_floors(normal, wanted)
        write_festival(wanted, floors)
        for item in Peers.items { Peers.floors[item.sku] = floors[item.sku] }
        meant += wanted.item_list().filter(item => not later.sold_out().has(item.sku))
      }

      command = if later.wanted is none { "end" } else { start_festival }
      run = run_command("--rate 1000 {command}{if later.skips { " --skip-missing" } else { "" }}")
      expect run.exit_code == if run.stdout.ends_with("The switch is complete.\n") { 0 } else { 1 }
      expect risks(run) == expected_risks(meant, Peers.coupons)

      // A coupon is only held back for an offer that would take it.
      taking = meant.filter(item => item.coupons and later.sold_out().has(item.sku))
      for coupon in (later.wanted else normal).coupon_list() {
        if Peers.coupons.has(coupon) or later.refused is not none { continue }
        expect not later.skips and taking.any(item => {
          cheapest_checkout(item, Peers.coupons + [coupon]) < Peers.floors[item.sku]
        })
      }

      if later.wanted is none and run.exit_code == 0 { return }
    }

    Peers.sell_out([])
    expect reaches(normal, "end", none)
  })
}

type ByHand = untouched | back_to_normal | repriced(u8) | discounted

// What happens to each of the four items before a start, and what that start wants.
data Restart { is_sold_out: [Bool; 4], edits: [ByHand; 4], wanted: Prices }
type Restarts = List<Restart> where 2 <= it.size <= 3

test "a start names each price that the end would replace, unless the last start set it" (
  starts: Restarts,
) {
  set_time_limit(120s)
  with_shop(() => {
    Peers.floors = Map.of(normal_items, item => (item.sku, 0))
    var saved = Map<Text, Int>(), previous = Map<Text, Int>()
    for n, next in starts {
      Peers.sell_out(skus_of(next.is_sold_out))
      var notice = if n == 0 { "" } else { "{festival_line()}\n" }, meant = Map<Text, Int>()
      for at, wanted in next.wanted.item_list() {
        sku = wanted.sku
        place = Peers.items.find_where(item => item.sku == sku) else continue
        match next.edits[at] {
          :untouched => {}
          :back_to_normal => Peers.items[place].price = normal_items[at].price
          :repriced(fen) => Peers.items[place].price = 70_00 + Int(fen)
          :discounted => Peers.items[place].discount = :percent_off(5)
        }

        live = Peers.items[place].price
        usual = saved.get_or_insert(sku, live)
        if live != usual and live != previous.get(sku) {
          notice += "Kept: {sku}'s normal price of {yuan(usual)}, not {yuan(live)}\n"
        }

        meant[sku] = wanted.price
      }

      previous = meant
      write_festival(next.wanted, Peers.floors)
      for command in ["plan-{start_festival}", start_festival] {
        run = run_command("--rate 1000 {command}")
        expect run.exit_code == 0 and run.stdout.starts_with(notice)
        rest = run.stdout.trim_prefix(notice)
        expect not rest.contains("Kept") and not rest.contains("festival is on")
      }
    }

    Peers.sell_out([])
    _ = run_command("--rate 1000 end")
    for item in Peers.items { expect item.price == (saved.get(item.sku) else item.price) }
  })
}

test "in any festival, --only restores just the named items that can bear its coupons" (
  normal: Prices,
  wanted: Prices,
  is_named: [Bool; 4],
) {
  set_time_limit(120s)
  named = List.filled_by(4, at => at).filter(at => is_named[at])
  if named.is_empty() { return }

  with_shop(() => {
    (usual, special, coupons) = (normal.item_list(), wanted.item_list(), wanted.coupon_list())
    Peers.items = usual
    Peers.coupons = normal.coupon_list()
    Peers.floors = tightest_floors(normal, wanted)
    write_festival(wanted, Peers.floors)
    expect reaches(wanted, start_festival, none)

    Peers.changed = []
    skus = named.map(at => usual[at].sku)
    run = run_command("--batch 2 --rate 1000 end --only {skus.join(" --only ")}")
    expect Peers.changed.all(id => skus.has(id)) and is_festival_on()

    bearing =
      named.filter(at => cheapest_checkout(usual[at], coupons) >= Peers.floors[usual[at].sku])
    for at, item in Peers.items {
      expect if is_named[at] { (item == usual[at]) == bearing.has(at) } else { item == special[at] }
    }

    // No item is left with one offer's price and the other's discount.
    for at, item in Peers.items {
      expect [usual[at], special[at]].any(offer => item == Item { ..offer, coupons: item.coupons })
    }

    expect run.stdout.contains("Items at their normal prices: {bearing.size} of {named.size}\n")
    expect run.exit_code == if bearing == named { 0 } else { 1 }
    expect run.stdout.ends_with("{floors_are_all}\n") == (bearing != named)
    expect reaches(normal, "end", none)
  })
}
