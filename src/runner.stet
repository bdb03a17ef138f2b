// Carries out a switch: makes the calls, and reads back what they did.
import ./festival { Festival }
import ./goals { Goal }
import ./marketplace { Answer, Call, Marketplace, NewDiscount, NewEligibility, NewPrice }
import ./schedule { Batch, BatchSize, Kind }
import ./shop { Shop }
import ./state { State }
import ./switchover { Switchover }

const max_rounds = 3

// After this many, a round makes no more calls of that kind. Otherwise a dead endpoint would cost a
// minute of timeouts for each of hundreds of batches.
const max_failures_in_a_row = 3

pub data Runner { market: Marketplace, folder: Path, batch_size: BatchSize }

// How a switch ended.
pub data Outcome {
  switch: Switchover,
  awaited: List<Text> = [],    // the missing items that the switch can't finish without
  unplanned: List<Text> = [],  // the shop's items that were listed too late to get a festival price
  interruption: Text? = none,  // what kept the switch from being checked or recorded
}

pub fn Outcome.is_complete(self) -> Bool { @is_all_accounted_for() and @switch.is_complete() }

fn Outcome.is_all_accounted_for(self) -> Bool {
  @interruption is none and @awaited.is_empty() and @unplanned.is_empty()
}

pub type Verdict =
  | complete
  | blocked  // Only floors are in the way, under coupons that this switch can't stop.
  | unfinished

pub fn Outcome.verdict(self, goal: Goal) -> Verdict {
  if @is_complete() { return :complete }
  is_blocked = goal.scope is :named_items
    and @is_all_accounted_for()
    and schedule.is_only_held_by_floors(@switch)
  if is_blocked { :blocked } else { :unfinished }
}

// How many of the shop's items a goal covers, and how many of those are at its offers.
pub data Tally { done: Int, total: Int }

pub fn Outcome.tally(self, goal: Goal) -> Tally {
  var tally = Tally { done: 0, total: 0 }
  for item in @switch.items {
    if not goal.covers(item.sku) { continue }
    tally.total += 1
    if item.is_done() and not goal.is_unplanned(item.sku) { tally.done += 1 }
  }

  tally
}

// Waits until no call that has been made can still take effect.
pub fn settle() {
  // The 30 s are the marketplace's promise.
  claim any Timer.sleep(time) returned :woke { time > 30s }

  Log.line("waiting {marketplace.settle_time} for unconfirmed calls to settle")
  if Timer.sleep(marketplace.settle_time) is not :woke { panic("nothing cancels the main task") }
}

// Whether each call so far had a final answer, or has been waited out since.
pub spec fn are_calls_settled() -> Bool {
  after Marketplace.send(_, call) returned answer { answer.is_final(call) or settle returned _ }
}

spec fn is_latest_reading(pictured: Shop, first: Shop) -> Bool {
  (Marketplace.send never called
      and Marketplace.read_shop never called
      and identical(pictured, first))
    or (last Marketplace.read_shop(_) returned seen
      and identical(pictured, seen)
      and after Marketplace.send(_, _) returned _ { Marketplace.read_shop returned _ })
}

// Takes the shop from `live` to `goal`. It only fails if nothing has been sent.
pub fn Runner.carry_out(self, festival: Festival, live: Shop, goal: Goal) -> Outcome {
  // No call is made until the normal prices are on the disk, with a mark that calls may be out.
  claim before Marketplace.send(_, _) {
    last state.save(_, saved) returned _ and saved.phase is :sending
  }

  claim before state.save(folder, saved) {
    folder == @folder and identical(saved.festival, festival)
  }

  claim if fails { Marketplace.send never called }

  // Every round is guarded by a new picture, made under the goal's floors from a reading that no
  // call has outdated.
  claim before Switchover.new(pictured, prices, floors, missing) {
    identical(prices, goal.prices_for(pictured))
      and identical(floors, goal.floors)
      and goal.has_missing(missing, pictured)
      and is_latest_reading(pictured, live)
  }

  claim before Runner.send_all(_, switch) {
    last Switchover.new(pictured, _, _, _) returned fresh
      and identical(switch, fresh)
      and is_latest_reading(pictured, live)
  }

  claim never uses Marketplace.send except [Runner.send_all]

  // A switch of named items sends nothing about a coupon, or about any other item.
  claim before Marketplace.send(_, call) {
    if goal.scope is :named_items { call.changes_only(goal.offers.keys()) }
  }

  // So its batches are chosen by the rule that no floor can leave an item halfway.
  claim before schedule.begin_batch(so_far, _) {
    if goal.scope is :named_items { switchover.changes_no_coupon(so_far.coupons) }
  }

  // While a call may still land, the shop isn't read, and that mark stays on the disk.
  claim before Marketplace.read_shop(_) { are_calls_settled() }
  claim before state.save(_, saved) { saved.phase is :sending or are_calls_settled() }

  // A switch only counts as complete, and a festival as over, once the shop shows the goal.
  claim if succeeds and result.is_complete() {
    last Marketplace.read_shop(_) returned seen
      and goal.is_shown_by(seen)
      and marketplace.is_fully_counted(seen.listings)
  }

  claim before state.save(_, saved) {
    saved.phase is not :over
      or (goal.season is :normal
        and goal.scope is :whole_shop(_)
        and last Marketplace.read_shop(_) returned seen
        and goal.is_shown_by(seen))
  }

  // Every run saves again, since what it loaded may not have reached the disk.
  state.save(@folder, State { phase: :sending, festival })

  var outcome = @run_rounds(live, goal)
  phase: state.Phase = if goal.ends_festival() and outcome.is_complete() { :over } else { :running }

  state.save(@folder, State { phase, festival }) catch e {
    outcome.interruption = "can't record the outcome: {e}"
  }

  outcome
}

// A round sends all that it safely can, and reads the shop back. That reading clears up whatever
// was unconfirmed, so the next round can send what was held back.
fn Runner.run_rounds(self, live: Shop, goal: Goal) -> Outcome {
  claim if result.is_complete() {
    last Marketplace.read_shop(_) returned seen and goal.is_shown_by(seen)
  }

  claim are_calls_settled()

  var switch = goal.switchover(live), unplanned = List<Text>(), rounds = 0
  loop {
    invariant identical(switch.target.offers, goal.offers)
    invariant if goal.scope is :named_items { switch.target.coupons == switch.live.coupons }

    rounds += 1
    round = @send_all(edit switch)
    if round.may_land_late { settle() }

    after = @market.read_shop() catch e {
      interruption = "can't read the shop back: {e.operator_message()}"
      return Outcome { switch, unplanned, interruption }
    }

    fresh = goal.switchover(after)
    awaited = goal.awaited_in(after)
    unplanned = goal.unplanned_in(after)
    if fresh.is_complete() { return Outcome { switch: fresh, awaited, unplanned } }
    if not round.had_trouble() or rounds == max_rounds {
      return Outcome { switch: found_after(switch, fresh), awaited, unplanned }
    }

    switch = fresh
  }
}

// How a round's calls have gone so far.
data Round {
  may_land_late: Bool = false,
  had_failed_call: Bool = false,
  failures_in_a_row: Map<Kind, Int> = Map(),
}

fn Round.had_trouble(self) -> Bool { @may_land_late or @had_failed_call }

fn Round.has_given_up(self, kind: Kind) -> Bool {
  @failures_in_a_row.get(kind) == max_failures_in_a_row
}

fn Round.count_call(edit self, kind: Kind, answer: Answer) {
  if answer is :results(_, _) {
    @failures_in_a_row[kind] = 0
  } else {
    @failures_in_a_row.increment(kind)
    @had_failed_call = true
  }
}

fn Runner.send_all(self, edit switch: Switchover) -> Round {
  // A call carries just the changes that have passed the guard, and no batch gets a second call.
  claim before Marketplace.send(_, call) {
    last schedule.begin_batch(begun, _) returned some(batch)
      and carries(call, batch, begun)
      and is_latest_batch_unsent()
  }

  // If the target's coupons are the live ones, only the target's items are changed.
  claim before Marketplace.send(_, call) {
    if (old switch).target.coupons == (old switch).live.coupons {
      call.changes_only((old switch).target.offers.keys())
    }
  }

  // A change is recorded as its own call's answer says, or as failed if that call was never made.
  claim before Switchover.record(so_far, change, outcome) {
    last schedule.begin_batch(_, _) returned some(batch)
      and batch.changes.has(change)
      and if is_latest_batch_unsent() {
        outcome is :failed(_)
      } else {
        last Marketplace.send(_, _) returned answer
          and outcome == answer.outcome(so_far.id_of(change))
      }
  }

  // The guard never forgets a change that has been begun.
  claim before schedule.begin_batch(so_far, _) { remembers_batches(so_far) }

  claim switch.has_same_plan(old switch)
  claim result.may_land_late
    or every Marketplace.send(_, call) returned answer { answer.is_final(call) }

  var round = Round {}
  while schedule.begin_batch(edit switch, @batch_size) is some(batch) {
    invariant switch.has_same_plan(old switch)
    invariant remembers_batches(switch)
    invariant round.may_land_late
      or every Marketplace.send(_, sent) returned reply { reply.is_final(sent) }

    if round.has_given_up(batch.kind) {
      record_given_up(edit switch, batch)
      continue
    }

    call = call_for(switch, batch)
    proof carries_only_the_target(call, batch, switch)
    answer = @market.send(call)
    record_answer(edit switch, batch, answer)
    log_progress(switch, batch)

    round.count_call(batch.kind, answer)
    if may_land_late(switch, batch, answer) { round.may_land_late = true }
  }

  round
}

fn record_given_up(edit switch: Switchover, batch: Batch) {
  claim switch.differs_only_in(batch.changes, old switch)
  claim every change in batch.changes {
    switch.has(change) and switch.progress(change) is :failed(_)
  }

  for change in batch.changes {
    switch.record(change, :failed("the calls before it kept failing"))
  }
}

fn record_answer(edit switch: Switchover, batch: Batch, answer: Answer) {
  claim switch.differs_only_in(batch.changes, old switch)
  claim every change in batch.changes {
    switch.has(change) and switch.progress(change) == answer.outcome((old switch).id_of(change))
  }

  for change in batch.changes { switch.record(change, answer.outcome(switch.id_of(change))) }
}

fn log_progress(switch: Switchover, batch: Batch) {
  done = batch.changes.count(change => switch.progress(change) is :done)
  Log.line("{batch.kind.title}: {done} of {batch.changes.size} confirmed")
}

// Whether the call whose answer was just recorded, or an earlier try of it, may still take effect.
fn may_land_late(switch: Switchover, batch: Batch, answer: Answer) -> Bool {
  (answer is :results(_, is_repeat) and is_repeat)
    or batch.changes.any(change => switch.progress(change) is :unconfirmed(_))
}

spec fn remembers_batches(switch: Switchover) -> Bool {
  every schedule.begin_batch(_, _) returned earlier {
    if earlier is some(batch) {
      every change in batch.changes {
        switch.has(change) and switch.progress(change) is not :waiting
      }
    }
  }
}

spec fn is_latest_batch_unsent() -> Bool {
  after Marketplace.send(_, _) returned _ { schedule.begin_batch called }
}

// Whether the call has an entry for each of the batch's changes, in order and with its new value,
// and no other.
spec fn carries(call: Call, batch: Batch, switch: Switchover) -> Bool {
  changes = batch.changes
  match call {
    :stop_coupon(id) => changes is [:coupon(at)]
      and switch.coupons.get(at) is some(each)
      and not each.should_run
      and each.coupon.id == id
    :start_coupon(coupon) => changes is [:coupon(at)]
      and switch.coupons.get(at) is some(each)
      and each.should_run
      and each.coupon == coupon
    :set_prices(entries) => entries.size == changes.size and every n, entry in entries {
      changes[n] is :price(at)
        and switch.items.get(at) is some(item)
        and entry.sku == item.sku
        and entry.price == item.to.price
    }
    :set_discounts(entries) => entries.size == changes.size and every n, entry in entries {
      changes[n] is :discount(at)
        and switch.items.get(at) is some(item)
        and entry.sku == item.sku
        and entry.discount == item.to.discount
    }
    :set_eligibility(entries) => entries.size == changes.size and every n, entry in entries {
      changes[n] is :eligibility(at)
        and switch.items.get(at) is some(item)
        and entry.sku == item.sku
        and entry.coupons == item.to.takes_coupons
    }
  }
}

proof fn carries_only_the_target(call: Call, batch: Batch, switch: Switchover) {
  require carries(call, batch, switch)
  require every change in batch.changes {
    switch.has(change) and switch.progress(change) is :unconfirmed(_)
  }

  claim if switch.target.coupons == switch.live.coupons {
    call.changes_only(switch.target.offers.keys())
  }
}

fn call_for(switch: Switchover, batch: Batch) -> Call {
  proved require schedule.fits_one_call(batch, switch)
  claim carries(result, batch, switch)

  positions = batch.changes.map(change => change.position())
  match batch.kind {
    :stop_coupon => :stop_coupon(switch.coupons[positions[0]].coupon.id)
    :start_coupon => :start_coupon(switch.coupons[positions[0]].coupon)
    :set_prices => :set_prices(positions.map(at => {
      NewPrice { sku: switch.items[at].sku, price: switch.items[at].to.price }
    }))
    :set_discounts => :set_discounts(positions.map(at => {
      NewDiscount { sku: switch.items[at].sku, discount: switch.items[at].to.discount }
    }))
    :set_eligibility => :set_eligibility(positions.map(at => {
      NewEligibility { sku: switch.items[at].sku, coupons: switch.items[at].to.takes_coupons }
    }))
  }
}

// Returns `fresh`, which was made from a later reading, with the reason why each change that `sent`
// tried still isn't live.
fn found_after(sent: Switchover, take fresh: Switchover) -> Switchover {
  claim if result.is_complete() { (old fresh).is_complete() }

  tried = Map.of(sent.changes(), change => {
    ((schedule.kind_of(sent, change), sent.id_of(change)), sent.progress(change))
  })

  for change in fresh.changes() {
    if fresh.progress(change) is :done { continue }
    reason = match tried.get((schedule.kind_of(fresh, change), fresh.id_of(change))) {
      some(:failed(why)) => why
      some(:unconfirmed(why)) => "it never took effect: {why}"
      some(:done) => "it was right earlier in this run, but isn't now"
      some(:waiting) | none => continue
    }

    fresh.record(change, :failed(reason))
  }

  fresh
}
