// What each command does. A plan prepares the same switch as its command, and only rehearses it.
part of main

data Finished { report: Text, is_complete: Bool = true }

// A reason not to go ahead, in one or more lines that are safe to print.
data Refusal { lines: Text }

fn refusal(message: Str) -> Refusal { Refusal { lines: report.line(message) } }

const already_over = Finished { report: "The festival has already ended. Nothing was changed.\n" }

// ## The commands

fn plan_start(tool: Runner, wanted: Sheets, starting: Starting) -> Finished {
  claim Marketplace.send never called and state.save never called

  rehearse(tool, prepare_start(tool, wanted, starting))
}

fn start(tool: Runner, wanted: Sheets, starting: Starting) -> Finished {
  claim if fails { Marketplace.send never called }
  claim if succeeds and result.is_complete { has_started() }

  _lock = lock(tool)
  carry_out(tool, prepare_start(tool, wanted, starting))
}

fn status(tool: Runner) -> Finished {
  claim Marketplace.send never called and state.save never called

  saved = load_if_on(tool)
  Finished { report: report.status(read_shop(tool, saved), saved) }
}

fn plan_end(tool: Runner, ending: Ending) -> Finished {
  claim Marketplace.send never called and state.save never called

  prepared = prepare_end(tool, ending) else return already_over
  rehearse(tool, prepared)
}

fn end(tool: Runner, ending: Ending) -> Finished {
  claim if fails { Marketplace.send never called }
  claim if succeeds and result.is_complete { has_ended(ending) }

  _lock = lock(tool)
  prepared = prepare_end(tool, ending) else return already_over
  carry_out(tool, prepared)
}

// A switch that's ready to be rehearsed or carried out. `notice` is the report's opening lines.
data Prepared { festival: Festival, live: Shop, goal: Goal, notice: Text }

fn rehearse(tool: Runner, prepared: Prepared) -> Finished {
  calls = report.rehearse(prepared.live, prepared.goal, tool.batch_size)
  Finished { report: prepared.notice + calls }
}

fn carry_out(tool: Runner, prepared: Prepared) -> Finished {
  outcome = tool.carry_out(prepared.festival, prepared.live, prepared.goal)
  Finished {
    report: prepared.notice + report.outcome(outcome, prepared.goal),
    is_complete: outcome.is_complete(),
  }
}

// ## Preparing a switch

fn prepare_start(tool: Runner, wanted: Sheets, starting: Starting) -> Prepared {
  saved = load_if_on(tool)
  live = read_settled_shop(tool, saved)
  planned = festival_for(saved, live, wanted)
  goal = Goal.opening(planned, live, starting.skip_missing)
  notice = report.kept_prices(live, saved) + report.skipped_rows(wanted.wishes.keys(), goal)
  Prepared { festival: planned, live, goal, notice }
}

fn festival_for(saved: State?, live: Shop, wanted: Sheets) -> Festival {
  proved require live.has_no_repeats()
  proved require if saved is some(earlier) {
    earlier.phase is not :over and earlier.festival.shop_id == live.id
  }

  claim if succeeds {
    result.follows_sheets(live, wanted.wishes, wanted.coupons)
      and result.is_safe_at_both_ends(live)
      and keeps_normal_prices(result, saved, live)
  }

  claim if fails { Festival.with_sheets failed _ }

  base = saved?.festival else Festival.new(live, Clock.now())
  base.with_sheets(live, wanted.wishes, wanted.coupons) catch e {
    reasons = e.objections.map(objection => report.line("  {report.objection_text(objection)}"))
    fail Refusal { lines: "these prices aren't safe:\n{reasons.join("")}" }
  }
}

// Returns none if the festival is over. The shop is read even then, since that festival may have
// been another shop's.
fn prepare_end(tool: Runner, ending: Ending) -> Prepared? {
  saved = load_to_end(tool)
  live = read_settled_shop(tool, saved)
  if saved.is_on() { way_back(saved.festival, live, ending) } else { none }
}

fn way_back(take planned: Festival, take live: Shop, ending: Ending) -> Prepared {
  claim if succeeds { is_way_back(result.goal, planned, live, ending) }
  claim if succeeds {
    match ending.floors {
      none => every sku: Text { result.goal.floors.get(sku) == planned.floors.get(sku) }
      some(named) =>
        last read_wishes(named) returned rows and result.goal.adds_floors(planned, rows)
    }
  }

  if not ending.only.is_empty() {
    goal = Goal.closing_only(planned, ending.only) catch e {
      fail Refusal { lines: e.skus.map(sku => report.line("{sku} has no saved price")).join("") }
    }

    return Prepared { festival: planned, live, goal, notice: "" }
  }

  wishes = if ending.floors is some(file) { read_wishes(file) } else { Map<Text, Wish>() }
  goal = Goal.closing(planned, live, ending.skip_missing, wishes)
  notice = report.kept_floors(wishes, goal)
  Prepared { festival: planned, live, goal, notice }
}

// ## The saved state and the shop

fn lock(tool: Runner) -> io.Lock {
  state.lock(tool.folder) catch io.Error { reason: :busy, .. } {
    fail refusal("another run is switching this shop's prices")
  }
}

fn load_if_on(tool: Runner) -> State? {
  saved = try state.load(tool.folder)
  if saved.is_on() { saved } else { none }
}

// Finding no file is an error, since the prices may have been saved in another folder.
fn load_to_end(tool: Runner) -> State {
  state.load(tool.folder) else fail refusal("no prices were saved in the state folder")
}

// Reads the shop, once any calls from a run that was cut off have landed.
fn read_settled_shop(tool: Runner, saved: State?) -> Shop {
  if saved?.phase == :sending { runner.settle() }
  read_shop(tool, saved)
}

fn read_shop(tool: Runner, saved: State?) -> Shop {
  live = tool.market.read_shop() catch e {
    fail refusal("can't read the shop: {e.operator_message()}")
  }

  if saved is some(earlier) and earlier.festival.shop_id != live.id {
    fail refusal("the saved prices are for the shop {earlier.festival.shop_id}, not {live.id}")
  }

  live
}

// ## The sheets

data Sheets { wishes: Map<Text, Wish>, coupons: List<Coupon> }

fn read_sheet<T: Owned, E: Shown>(file: cli.File, parse: fn(Str) -> T fails E) -> T {
  text = io.read_text(file.path())
  parse(text) catch e { fail refusal("{file.text()}: {e}") }
}

fn read_wishes(file: cli.File) -> Map<Text, Wish> {
  claim if succeeds {
    last io.read_text(file.path()) returned text
      and last sheets.read_items(text) returned wishes
      and identical(result, wishes)
  }

  read_sheet(file, sheets.read_items)
}

fn read_sheets(items: cli.File, coupons: cli.File) -> Sheets {
  claim if succeeds {
    last read_wishes(items) returned wishes and identical(result.wishes, wishes)
  }

  claim if succeeds {
    last io.read_text(coupons.path()) returned text
      and last sheets.read_coupons(text) returned listed
      and result.coupons == listed
  }

  Sheets { wishes: read_wishes(items), coupons: read_sheet(coupons, sheets.read_coupons) }
}
