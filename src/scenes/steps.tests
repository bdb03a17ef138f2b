// What the scenes share: writing the sheets, running a command, and reading what it printed.
import server/scenarios { Behavior, CommandResult, set_peer, set_peer_behavior, wait, write_file }

// Writes these rows under each sheet's heading.
pub fn write_sheets(items: Str, coupons: Str = "") {
  write_file("items.csv", "sku,floor,price,discount,coupons\n{items}")
  write_file("coupons.csv", "id,min_spend,off\n{coupons}")
}

// ## Running commands

pub const start_festival = "start items.csv coupons.csv"

pub fn run_command(command: Str) -> CommandResult {
  scenarios.run_command("--state /teahouse {command}")
}

pub fn start_command(command: Str) -> scenarios.HostProcess {
  scenarios.start_command("--state /teahouse {command}")
}

// Runs a switch, and edits the shop while its first change is on its way to `path`.
pub fn run_during(command: Str, edit_shop: fn(), path: Str = "/coupons/stop") -> CommandResult {
  set_peer_behavior("market", Behavior { path, response: :slow(5s) })
  process = start_command(command)
  wait(2s)
  edit_shop()
  exit_code = process.wait_for_exit(5m) else panic("the run didn't end")
  set_peer("market", :ok)
  CommandResult { exit_code, stdout: process.stdout() }
}

// Kills a switch that the marketplace is holding up, and then has the marketplace work again.
pub fn kill_after(time: Duration, command: Str, holdup: Behavior) {
  set_peer_behavior("market", holdup)
  process = start_command(command)
  wait(time)
  process.signal(:kill)
  set_peer("market", :ok)
}

// ## Reading what they print

pub const member_is_held = "Held back: start coupon member (20.00 off 100.00): "

pub const floors_are_all =
  "The switch isn't complete. The rest can't be done while these coupons run."

pub fn lines_with(label: Str, run: CommandResult) -> List<Text> {
  run.stdout.lines().filter(line => line.starts_with(label)).map(line => Text(line))
}

pub fn risks(run: CommandResult) -> List<Text> { lines_with("At risk", run) }

// The cells of an item's row in `status`, with one space between them.
pub fn status_row(sku: Str) -> Text {
  lines_with("{sku} ", run_command("status"))[0].words().list().join(" ")
}

// The first line of `status`, which says whether a festival is on, and since when.
pub fn festival_line() -> Text { run_command("status").stdout.cut('\n').0 }

pub fn is_festival_on() -> Bool {
  run_command("status").stdout.starts_with("A festival is on.")
}

// This doesn't call the program's `yuan`, or a slip there would change both sides of a test.
pub fn yuan(fen: Int) -> Text { "{fen / 100}.{(fen % 100).zero_pad(2)}" }
