// price-switch status | plan-start ITEMS COUPONS
//
// MARKET_URL says where the marketplace is, and MARKET_TOKEN is the shop's token.
import cli
import io
import ./festival { Festival }
import ./marketplace { CallsPerSecond, Marketplace }
import ./pricing { Coupon }
import ./report
import ./schedule { BatchSize }
import ./sheets { Wish }
import ./shop { Shop }
import ./switchover { Switchover }

// Switches a shop's prices and promotions for a festival, and never sells below a floor.
data Options {
  rate: CallsPerSecond = 5,  // make at most this many calls a second
  batch: BatchSize = 50,     // change at most this many items in a call
  command: Command,
}

type Command =
  | plan_start(items: cli.File, coupons: cli.File)  // show the calls that would start the festival
  | status                                          // show what's live

Options is cli.Cli { command as "COMMAND" }

// A reason not to go ahead, in one or more lines that are safe to print.
data Refusal { lines: Text }

fn refusal(message: Str) -> Refusal { Refusal { lines: report.line(message) } }

data Sheets { wishes: Map<Text, Wish>, coupons: List<Coupon> }

fn read_sheets(items: cli.File, coupons: cli.File) -> Sheets {
  (items_text, coupons_text) = (io.read_text(items.path()), io.read_text(coupons.path()))
  Sheets {
    wishes: sheets.read_items(items_text) catch e { fail refusal("{items.text()}: {e}") },
    coupons: sheets.read_coupons(coupons_text) catch e { fail refusal("{coupons.text()}: {e}") },
  }
}

fn read_shop(market: Marketplace) -> Shop {
  market.read_shop() catch e { fail refusal("can't read the shop: {e.operator_message()}") }
}

fn prepare(live: Shop, wanted: Sheets) -> Festival {
  Festival.new(live, Clock.now()).with_sheets(live, wanted.wishes, wanted.coupons) catch e {
    reasons = e.objections.map(objection => report.line("  {report.objection_text(objection)}"))
    fail Refusal { lines: "these prices aren't safe:\n{reasons.join("")}" }
  }
}

fn plan_start(market: Marketplace, options: Options, wanted: Sheets) -> Text {
  live = read_shop(market)
  planned = prepare(live, wanted)
  var switch = Switchover.new(live, planned.special, planned.floors)
  report.rehearse(edit switch, options.batch)
}

fn run(options: Options) -> Text {
  market = marketplace.connect(options.rate)
  match options.command {
    :plan_start(items, coupons) => plan_start(market, options, read_sheets(items, coupons))
    :status => report.status(read_shop(market))
  }
}

fn main() -> u8 {
  options = cli.read<Options>("price-switch") catch e { return cli.report(e) }
  text = run(options) catch e {
    Refusal(refused) = e else return io.report(2, "price-switch: {e}")
    io.print_error("price-switch: {refused.lines.trim_end()}")
    return 2
  }

  io.write_stdout(text) catch e {
    return io.report(3, "price-switch: the report was lost: {e}")
  }

  0
}
