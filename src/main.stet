// price-switch status
//
// MARKET_URL says where the marketplace is, and MARKET_TOKEN is the shop's token.
import cli
import io
import ./marketplace { CallsPerSecond }
import ./report

// Switches a shop's prices and promotions for a festival, and never sells below a floor.
data Options {
  rate: CallsPerSecond = 5,  // make at most this many calls a second
  command: Command,
}

type Command =
  | status  // show what's live

Options is cli.Cli { command as "COMMAND" }

fn run(options: Options) -> u8 {
  market = marketplace.connect(options.rate)
  match options.command {
    :status => io.write_stdout(report.status(market.read_shop()))
  }

  0
}

fn main() -> u8 {
  options = cli.read<Options>("price-switch") catch e { return cli.report(e) }
  run(options) catch e { io.report(2, "price-switch: {e}") }
}
