// Carries out a switch: makes the calls, and reads back what they did.
import tasks
import ./festival { Festival }
import ./marketplace { Call, Marketplace, NewDiscount, NewPrice }
import ./schedule { Batch, BatchSize }
import ./shop { PriceList, Shop }
import ./state { State }
import ./switchover { Switchover }

pub data Runner { market: Marketplace, folder: Path, batch_size: BatchSize }

// How a switch ended. `interruption` says what kept it from being checked or recorded.
pub data Outcome { switch: Switchover, interruption: Text? = none }

pub fn Outcome.is_complete(self) -> Bool { @interruption is none and @switch.is_complete() }

// Waits until no call that has been made can still take effect.
pub fn settle() {
  Log.line("waiting {marketplace.settle_time} for unconfirmed calls to settle")
  if tasks.sleep(marketplace.settle_time) is not :woke { panic("nothing cancels the main task") }
}

// Takes the shop from `live` to `goal`. It only fails if nothing has been sent.
pub fn Runner.switch(self, festival: Festival, live: Shop, goal: PriceList) -> Outcome {
  // Every run saves again, since what it loaded may not have reached the disk.
  state.save(@folder, State { phase: :sending, festival })

  var switch = Switchover.new(live, goal, festival.floors)
  if @send_all(edit switch).may_land_late { settle() }

  after = @market.read_shop() catch e {
    return Outcome { switch, interruption: "can't read the shop back: {e.operator_message()}" }
  }

  switch = found_after(switch, Switchover.new(after, goal, festival.floors))
  state.save(@folder, State { phase: :running, festival }) catch e {
    return Outcome { switch, interruption: "can't record the outcome: {e}" }
  }

  Outcome { switch }
}

data Round { may_land_late: Bool = false }

fn Runner.send_all(self, edit switch: Switchover) -> Round {
  var round = Round {}
  while schedule.begin_batch(edit switch, @batch_size) is some(batch) {
    answer = @market.send(call_for(switch, batch))
    if answer is :results(_, true) { round.may_land_late = true }

    for change in batch.changes {
      outcome = answer.outcome(switch.id_of(change))
      if outcome is :unconfirmed(_) { round.may_land_late = true }
      switch.record(change, outcome)
    }

    done = batch.changes.count(change => switch.progress(change) is :done)
    Log.line("{batch.kind.title}: {done} of {batch.changes.size} confirmed")
  }

  round
}

fn call_for(switch: Switchover, batch: Batch) -> Call {
  positions = batch.changes.map(change => change.position())
  match batch.kind {
    :stop_coupon => :stop_coupon(switch.coupons[positions[0]].coupon.id)
    :start_coupon => :start_coupon(switch.coupons[positions[0]].coupon)
    :set_prices => :set_prices(positions.map(at => {
      NewPrice { sku: switch.items[at].sku, price: switch.items[at].to.price }
    }))
    :set_discounts => :set_discounts(positions.map(at => {
      NewDiscount { sku: switch.items[at].sku, discount: switch.items[at].to.discount }
    }))
  }
}

// Returns `fresh`, which was made from a later reading, with the reason why each change that `sent`
// tried still isn't live.
fn found_after(sent: Switchover, take fresh: Switchover) -> Switchover {
  tried = Map.of(sent.changes(), change => {
    ((schedule.kind_of(sent, change), sent.id_of(change)), sent.progress(change))
  })

  for change in fresh.changes() {
    if fresh.progress(change) is :done { continue }
    reason = match tried.get((schedule.kind_of(fresh, change), fresh.id_of(change))) {
      some(:failed(why)) => why
      some(:unconfirmed(why)) => "it never took effect: {why}"
      some(:done) => "it was right earlier in this run, but isn't now"
      some(:waiting) | none => continue
    }

    fresh.record(change, :failed(reason))
  }

  fresh
}
