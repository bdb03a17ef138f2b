// The command lines and sheets that main refuses. What each command does is tested in scenes/.
import server/scenarios { CommandResult, Peers, write_file }
import ./scenes/fake_market { Market }
import ./scenes/shops { with_shop }
import ./scenes/steps { run_command, start_festival }

with scenarios, Peers = Market {}

fn is_refusal(run: CommandResult, problem: Str) -> Bool {
  run.exit_code == 2 and run.stdout == "" and run.stderr.contains(problem)
}

// Expects a run that has these sheets, and no marketplace, to be refused. If nothing else is wrong,
// its problem is MARKET_URL.
fn check_refusal(
  command: Str,
  problem: Str,
  items: Str = "sku,floor,price,discount\ntea,60,80,\ncup,30,30,\n",
  coupons: Str = "id,min_spend,off\nbig,300,50\n",
  state_option: Str = "--state /teahouse",
) {
  files: [(Str, [u8])] = [("items.csv", items), ("coupons.csv", coupons)]
  scenarios.run(main, autostart: false, files: files, () => {
    expect is_refusal(scenarios.run_command("{state_option} {command}"), problem)
  })
}

// ## The options

test "a run with no full path for its state is refused before it looks for the marketplace" {
  (option, command) = each(
    ("", start_festival),
    ("--state price-switch-state", "end"),
    ("", "status"),
    ("--state ../state", "plan-start items.csv coupons.csv"),
  )
  check_refusal(command, "--state", state_option: option)
}

test "every command needs that full path, even when all else is in order" {
  with_shop(() => {
    expect run_command(start_festival).exit_code == 0
    call_count = Peers.call_times.size
    for option in ["", "--state teahouse", "--state ./teahouse", "--state '~/x'", "--state ''"] {
      for command in [start_festival, "plan-{start_festival}", "status", "plan-end", "end"] {
        expect is_refusal(scenarios.run_command("{option} {command}"), "--state")
      }
    }

    expect Peers.call_times.size == call_count
  })
}

test "a rate or a batch of 0 is refused" {
  (command, problem) =
    each(("--rate 0 status", "--rate must be"), ("--batch 0 end", "--batch must be at least 1"))
  check_refusal(command, problem)
}

test "--only is checked before the marketplace's settings are, and only the end takes it" {
  (command, problem) = each(
    ("end --only cup --only tea", "MARKET_URL"),
    ("end --only cup --skip-missing", "--only can't be used with --skip-missing"),
    ("plan-end --skip-missing --only cup", "--only can't be used with --skip-missing"),
    ("end --only cup --floors missing.csv", "--only can't be used with --floors"),
    ("plan-end --floors items.csv --only cup", "--only can't be used with --floors"),
    ("start items.csv coupons.csv --only cup", "--only"),
    ("plan-start items.csv coupons.csv --only cup", "--only"),
    ("status --only cup", "--only"),
    ("end --only", "--only"),
  )
  check_refusal(command, problem)
}

test "the help names --only" {
  scenarios.run(main, autostart: false, () => {
    run = run_command(each("--help", "end --help", "plan-end --help"))
    expect run.exit_code == 0 and run.stdout.contains("--only")
  })
}

// ## The sheets

test "a mistake in a sheet is reported with its file and line" {
  with_shop(() => {
    write_file("coupons.csv", "id,min_spend,off\nmidnight,300,0\n")
    expect run_command("plan-start items.csv coupons.csv") == CommandResult {
      exit_code: 2,
      stderr: "price-switch: coupons.csv: line 2: off can't be 0\n",
    }
  })
}

test "a bad sheet is reported before the marketplace's settings are missed" {
  command = each(start_festival, "plan-{start_festival}")
  (items, coupons, problem) = each(
    ("tea,60,0,", "", "items.csv: line 2"),
    ("tea,60,80,", "big,300,0", "coupons.csv: line 2"),
    ("tea,60,80,", "big,300,50", "MARKET_URL"),
  )
  check_refusal(
    command,
    problem,
    "sku,floor,price,discount\n{items}",
    "id,min_spend,off\n{coupons}",
  )
}

test "a repeated row or a missing column is reported with its file and line" {
  (command, items, coupons_heading, problem) = each(
    (
      "start",
      "tea,60,80,\n,,,\n tea ,60,70,\n",
      "id,min_spend,off",
      "items.csv: line 4: tea already has a row",
    ),
    (
      "plan-start",
      "tea,60,80,\n",
      "id,min spend,off",
      "coupons.csv: line 1: there's no column min_spend",
    ),
  )
  check_refusal(
    "{command} items.csv coupons.csv",
    problem,
    "sku,floor,price,discount\n{items}",
    "{coupons_heading}\nbig,300,50\n",
  )
}

test "the column coupons is checked before the marketplace's settings are" {
  (command, sheet, problem) = each(
    ("plan-start", "sku,floor,price,discount,coupons\ncup,30,30,,maybe\ntea,60,80,,\n", "coupons"),
    ("start", "sku,floor,price,discount,coupons\ncup,30,30,,no\ntea,60,80,,false\n", "line 3"),
    (
      "start",
      "sku,floor,price,discount,coupons,coupons\ncup,30,30,,no,yes\ntea,60,80,,,\n",
      "more than one column coupons",
    ),
    (
      "plan-start",
      "coupons,sku,floor,price,discount\n no ,cup,30,30,\n,tea,60,80,\nyes,card,450,,\n",
      "MARKET_URL",
    ),
  )
  check_refusal("{command} items.csv coupons.csv", problem, sheet)
}

test "a heading with spaces or capitals still names its column" {
  (command, sheet, problem) = each(
    (
      "start",
      "sku,floor,price,discount,coupons \ncup,20,30,,maybe\ntea,60,80,,\n",
      "line 2: coupons must be yes, no or blank",
    ),
    (
      "plan-start",
      "sku,floor,price,discount,Coupons\ncup,20,30,,no\ntea,60,80,,maybe\n",
      "line 3: coupons must be yes, no or blank",
    ),
    (
      "start",
      "sku,floor,price,discount,coupons, COUPONS\ncup,20,30,,no,yes\ntea,60,80,,,\n",
      "more than one column coupons",
    ),
    (
      "plan-start",
      " SKU , Floor,PRICE,Discount,Note,note\ncup,20,30,,a,b\ntea,60,80,,,\n",
      "MARKET_URL",
    ),
  )
  coupons = "{each("id,min_spend,off", "ID, Min_Spend ,Off")}\nbig,300,50\n"
  check_refusal("{command} items.csv coupons.csv", problem, sheet, coupons)
}
