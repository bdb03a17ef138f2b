// price-switch --state /FOLDER
//   plan-start ITEMS COUPONS | start ITEMS COUPONS | status | plan-end | end
//
// MARKET_URL says where the marketplace is, and MARKET_TOKEN is the shop's token.
part commands

import cli
import io
import ./command_line { Command, Ending, Options, Starting }
import ./festival { Festival }
import ./goals { Goal }
import ./marketplace { Marketplace }
import ./pricing { Coupon }
import ./report
import ./runner { Runner }
import ./sheets { Wish }
import ./shop { Shop }
import ./state { State }

pub fn main() -> u8 {
  // `--help` counts as a failure of `cli.read`.
  claim if result == 0 {
    cli.read<Options> failed _
      or (last cli.read<Options>(_, _, _, _, _) returned options and has_done(options.command))
  }

  claim if result == 2 { Marketplace.send never called }

  options = cli.read<Options>("price-switch") catch e { return cli.report(e) }
  finished = run(options) catch e {
    Refusal(refused) = e else return io.report(2, "price-switch: {e}")
    io.print_error("price-switch: {refused.lines.trim_end()}")
    return 2
  }

  io.write_stdout(finished.report) catch e {
    return io.report(3, "price-switch: the report was lost: {e}")
  }

  if finished.is_complete { 0 } else { 1 }
}

fn run(options: Options) -> Finished {
  claim if fails { Marketplace.send never called }
  claim if succeeds and result.is_complete { has_done(options.command) }

  // A bad sheet is reported before the marketplace's settings are looked at.
  claim before marketplace.connect(_) {
    if options.command is :start(_, _, _) | :plan_start(_, _, _) { read_sheets returned _ }
  }

  match options.command {
    :plan_start(items, coupons, starting) => {
      wanted = read_sheets(items, coupons)
      plan_start(connect(options), wanted, starting)
    }
    :start(items, coupons, starting) => {
      wanted = read_sheets(items, coupons)
      start(connect(options), wanted, starting)
    }
    :status => status(connect(options))
    :plan_end(ending) => plan_end(connect(options), ending)
    :end(ending) => end(connect(options), ending)
  }
}

fn connect(options: Options) -> Runner {
  Runner {
    market: marketplace.connect(options.rate),
    folder: options.state.path(),
    batch_size: options.batch,
  }
}

// ## What's claimed of every run

// Every call that changes the shop, and every save, is made under `Runner.carry_out`'s claims.
claim never uses Marketplace.send except [Runner.carry_out]
claim never uses state.save except [Runner.carry_out]
claim never uses network except [Marketplace.read_shop, Marketplace.send]
claim never uses files except [files.read, state.lock, state.save]

// The state is only kept in the folder that `--state` names, whatever the working folder is. A run
// that has no such folder reads no sheet, and none of the marketplace's settings.
claim before state.lock(folder) { is_state_folder(folder) }
claim before state.load(folder) { is_state_folder(folder) }
claim before io.read_text(_, _) { has_state_folder() }
claim before marketplace.connect(_) { has_state_folder() }

spec fn has_state_folder() -> Bool {
  last cli.read<Options>(_, _, _, _, _) returned options and options.state.text().starts_with("/")
}

spec fn is_state_folder(folder: Path) -> Bool {
  has_state_folder()
    and last cli.read<Options>(_, _, _, _, _) returned options
    and folder == options.state.path()
}

// If the saved state shows that a run was cut off, only `status` reads the shop without waiting.
claim before Marketplace.read_shop(_) {
  (last cli.read<Options>(_, _, _, _, _) returned options and options.command is :status)
    or (state.load returned _ and after state.load(_) returned saved {
      saved?.phase != :sending or runner.settle returned _
    })
}

// A run switches at most once, from the shop that it read. It has locked the folder that it saves
// in, then loaded that folder's state, and only then read the shop.
claim before Runner.carry_out(tool, _, live, _) {
  Runner.carry_out never called
    and state.lock(tool.folder) returned _
    and (after state.lock(_) returned _ { state.load called })
    and last state.load(tool.folder) returned _
    and (after state.load(_) returned _ { Marketplace.read_shop called })
    and last Marketplace.read_shop(_) returned seen
    and identical(live, seen)
}

// `start` saves the festival that its sheets describe, built on any that's on, and switches to that
// festival's prices under its floors.
claim before Runner.carry_out(_, planned, live, goal) {
  last cli.read<Options>(_, _, _, _, _) returned options
    and if options.command is :start(items, coupons, starting) {
      last state.load(_) returned saved
        and last read_sheets(items, coupons) returned wanted
        and planned.follows_sheets(live, wanted.wishes, wanted.coupons)
        and planned.is_safe_at_both_ends(live)
        and keeps_normal_prices(planned, saved, live)
        and goal.opens(planned, live, starting.skip_missing)
    }
}

// The only other command that switches is `end`. It goes back to the prices that it loaded, which
// are this shop's, and saves them again as they were.
claim before Runner.carry_out(_, planned, live, goal) {
  last cli.read<Options>(_, _, _, _, _) returned options and match options.command {
    :start(_, _, _) => true
    :end(ending) => last state.load(_) returned some(saved)
      and saved.phase is not :over
      and saved.festival.shop_id == live.id
      and identical(planned, saved.festival)
      and is_way_back(goal, saved.festival, live, ending)
    :plan_start(_, _, _) | :plan_end(_) | :status => false
  }
}

spec fn is_way_back(goal: Goal, saved: Festival, live: Shop, ending: Ending) -> Bool {
  if ending.only.is_empty() {
    goal.restores(saved, live, ending.skip_missing)
  } else {
    goal.restores_only(saved, ending.only)
  }
}

// `--only` changes no coupon, and no item that it doesn't name.
claim before Marketplace.send(_, call) {
  last cli.read<Options>(_, _, _, _, _) returned options
    and if options.command is :end(ending) and not ending.only.is_empty() {
      call.changes_only(ending.only)
    }
}

// Only a plain `end` ends the festival, so `--only` never does.
claim before state.save(_, saved) {
  if saved.phase is :over {
    last cli.read<Options>(_, _, _, _, _) returned options
      and options.command is :end(ending)
      and ending.only.is_empty()
  }
}

// During a festival, the normal prices are those that it saved. Otherwise they're the live ones.
spec fn keeps_normal_prices(planned: Festival, saved: State?, live: Shop) -> Bool {
  planned.shop_id == live.id
    and if saved is some(earlier) and earlier.phase is not :over {
      planned.builds_on(earlier.festival, live)
        and (planned.allows_return() or not earlier.festival.allows_return())
    } else {
      shop.shows(live, planned.normal) and planned.allows_return()
    }
}

// ## What an exit code of 0 means

spec fn has_done(command: Command) -> Bool {
  match command {
    :start(_, _, _) => has_started()
    :end(ending) => has_ended(ending)
    :plan_start(_, _, _) | :plan_end(_) | :status => true
  }
}

spec fn has_reached_goal() -> Bool {
  last Runner.carry_out(_, _, _, goal) returned _
    and last Marketplace.read_shop(_) returned seen
    and goal.is_shown_by(seen)
}

// Every item that the shop showed was at its festival offer, and that clears its floor.
spec fn has_started() -> Bool {
  has_reached_goal()
    and last Runner.carry_out(_, planned, _, _) returned _
    and last Marketplace.read_shop(_) returned seen
    and planned.is_safe_at_both_ends(seen)
    and every listing in seen.listings { planned.special.offers.get(listing.sku) == listing.offer }
}

// The loaded file is this shop's. Unless its festival was already over, the shop was seen restored.
spec fn has_ended(ending: Ending) -> Bool {
  last state.load(_) returned some(saved)
    and (any Marketplace.read_shop(_) returned live { live.id == saved.festival.shop_id })
    and (saved.phase is :over
      or (has_reached_goal()
        and last Marketplace.read_shop(_) returned seen
        and is_restored(seen, saved.festival.normal, ending)))
}

// The shop's coupons and items are as they were saved, and no saved item is missing without
// `--skip-missing`. With `--only`, each named item is in the shop, at its saved offer.
spec fn is_restored(seen: Shop, normal: shop.PriceList, ending: Ending) -> Bool {
  if ending.only.is_empty() {
    shop.agrees(seen, normal) and (ending.skip_missing or shop.shows(seen, normal))
  } else {
    (every sku in ending.only { seen.lists(sku) }) and every listing in seen.listings {
      if ending.only.has(listing.sku) { normal.offers.get(listing.sku) == listing.offer }
    }
  }
}
