// price-switch status | plan-start ITEMS COUPONS | start ITEMS COUPONS
//
// MARKET_URL says where the marketplace is, and MARKET_TOKEN is the shop's token.
import cli
import io
import ./festival { Festival }
import ./marketplace { CallsPerSecond }
import ./pricing { Coupon }
import ./report
import ./runner { Runner }
import ./schedule { BatchSize }
import ./sheets { Wish }
import ./shop { Shop }
import ./state { State }
import ./switchover { Switchover }

// Switches a shop's prices and promotions for a festival, and never sells below a floor.
data Options {
  state: cli.File?,  // keep the saved prices in this folder, and not in ./price-switch-state
  rate: CallsPerSecond = 5,  // make at most this many calls a second
  batch: BatchSize = 50,  // change at most this many items in a call
  command: Command,
}

type Command =
  | plan_start(items: cli.File, coupons: cli.File)  // show the calls that would start the festival
  // save the normal prices, and switch to the festival's
  | start(items: cli.File, coupons: cli.File)
  | status  // show what's live

Options is cli.Cli { state as "--state FOLDER", command as "COMMAND" }

// A reason not to go ahead, in one or more lines that are safe to print.
data Refusal { lines: Text }

fn refusal(message: Str) -> Refusal { Refusal { lines: report.line(message) } }

data Sheets { wishes: Map<Text, Wish>, coupons: List<Coupon> }

fn read_sheets(items: cli.File, coupons: cli.File) -> Sheets {
  (items_text, coupons_text) = (io.read_text(items.path()), io.read_text(coupons.path()))
  Sheets {
    wishes: sheets.read_items(items_text) catch e { fail refusal("{items.text()}: {e}") },
    coupons: sheets.read_coupons(coupons_text) catch e { fail refusal("{coupons.text()}: {e}") },
  }
}

fn lock(tool: Runner) -> io.Lock {
  state.lock(tool.folder) catch io.Error { reason: :busy, .. } {
    fail refusal("another run is switching this shop's prices")
  }
}

// Reads the shop, once any calls from a run that was cut off have landed.
fn read_shop(tool: Runner, saved: State?) -> Shop {
  if saved?.phase == :sending { runner.settle() }
  live = tool.market.read_shop() catch e {
    fail refusal("can't read the shop: {e.operator_message()}")
  }

  if saved is some(earlier) and earlier.festival.shop_id != live.id {
    fail refusal("the saved prices are for the shop {earlier.festival.shop_id}, not {live.id}")
  }

  live
}

fn prepare(saved: State?, live: Shop, wanted: Sheets) -> Festival {
  base = saved?.festival else Festival.new(live, Clock.now())
  base.with_sheets(live, wanted.wishes, wanted.coupons) catch e {
    reasons = e.objections.map(objection => report.line("  {report.objection_text(objection)}"))
    fail Refusal { lines: "these prices aren't safe:\n{reasons.join("")}" }
  }
}

data Finished { report: Text, is_complete: Bool = true }

fn plan_start(tool: Runner, wanted: Sheets) -> Finished {
  saved = state.load(tool.folder)
  live = read_shop(tool, saved)
  planned = prepare(saved, live, wanted)
  var switch = Switchover.new(live, planned.special, planned.floors)
  Finished { report: report.rehearse(edit switch, tool.batch_size) }
}

fn start(tool: Runner, wanted: Sheets) -> Finished {
  _lock = lock(tool)
  saved = state.load(tool.folder)
  live = read_shop(tool, saved)
  planned = prepare(saved, live, wanted)
  outcome = tool.switch(planned, live, planned.special)
  Finished { report: report.outcome(outcome, :festival), is_complete: outcome.is_complete() }
}

fn run(options: Options) -> Finished {
  tool = Runner {
    market: marketplace.connect(options.rate),
    folder: if options.state is some(named) { named.path() } else { "price-switch-state" },
    batch_size: options.batch,
  }

  match options.command {
    :plan_start(items, coupons) => plan_start(tool, read_sheets(items, coupons))
    :start(items, coupons) => start(tool, read_sheets(items, coupons))
    :status => Finished { report: report.status(read_shop(tool, none)) }
  }
}

fn main() -> u8 {
  options = cli.read<Options>("price-switch") catch e { return cli.report(e) }
  finished = run(options) catch e {
    Refusal(refused) = e else return io.report(2, "price-switch: {e}")
    io.print_error("price-switch: {refused.lines.trim_end()}")
    return 2
  }

  io.write_stdout(finished.report) catch e {
    return io.report(3, "price-switch: the report was lost: {e}")
  }

  if finished.is_complete { 0 } else { 1 }
}
