// Plans what's left to do, from what has really been weighed.
import ./easing { differs_only_in_sureness, eases }
import ./plan { Plan }
import ./promises { drawn }
import ./request { Bench, Request }
import ./routing
import ./sheet { Sheet, Source, Vial, has_same_facts, has_samples_of }
import ./sizing

// Readings that can't all be true.
pub type Conflict = overflows(vial: Size) | overdraws(Source)

// By the readings and losses alone, no vial has overflowed, and no source has parted with more than
// it held.
pub spec fn could_be_true(made: Sheet) -> Bool {
  begun = made.vials[..min(made.vials.size, (made.done + 1) / 2)]
  bench = made.request.bench
  drawn(begun, :stock) <= made.request.stock.weight and every index in 0..begun.size {
    poured = begun[index].dose + if 2 * index + 1 < made.done { begun[index].solvent } else { 0 }
    drawn(begun, :vial(index)) + begun[index].lost <= poured <= bench.vial_volume * bench.density
  }
}

pub proof fn a_plan_could_be_true(approved: Plan) {
  claim could_be_true(approved.sheet)

  spec vials = approved.sheet.vials
  spec count = (approved.sheet.done + 1) / 2
  prove every source: Source {
    drawn(vials[..count], source)
      <= vials.sum(vial => if vial.source == source { vial.dose } else { 0 })
  } by {
    first_vials_draw_no_more(vials, count, source)
  }

  prove if count > 0 { drawn(vials[..count], :vial(count - 1)) == 0 }
}

proof fn first_vials_draw_no_more(vials: [Vial], count: Size, source: Source) {
  require count <= vials.size
  claim drawn(vials[..count], source)
    <= vials.sum(vial => if vial.source == source { vial.dose } else { 0 })

  if count < vials.size {
    first_vials_draw_no_more(vials[..vials.size - 1], count, source)
  }
}

pub fn start(wanted: Request) -> Plan {
  require wanted.has_distinct_ids()
  claim identical(result.sheet.request, wanted) and result.sheet.done == 0

  routing.complete(plan.approve(Sheet { request: wanted }) else panic("no vials break no rules"))
}

// What has been weighed is kept, and the rest of the tree is chosen afresh, unless that would lose
// a sample needlessly.
pub fn change_request(current: Plan, wanted: Request) -> Plan {
  require wanted.has_distinct_ids()
  claim if succeeds {
    has_same_facts(Sheet { ..current.sheet, request: wanted }, result.sheet)
  }

  claim succeeds == could_be_true(Sheet { ..current.sheet, request: wanted })

  // More stock, or any other setting that her plan already meets, never costs her a sample.
  claim if succeeds
      and wanted.targets == current.sheet.request.targets
      and plan.approve(Sheet { ..current.sheet, request: wanted }) returns some(_) {
    has_samples_of(current.sheet, result.sheet)
  }

  // Her readings never cause the balance's error or the uncertainty limit to be refused.
  claim if differs_only_in_sureness(current.sheet.request, wanted) { succeeds }

  // Raising or clearing the limit, or lowering the error, never costs her a sample.
  claim if succeeds and eases(current.sheet.request, wanted) {
    has_samples_of(current.sheet, result.sheet)
  }

  proof a_plan_could_be_true(current)
  prove if eases(current.sheet.request, wanted)
      and plan.approve(Sheet { ..current.sheet, request: wanted }) returns found {
    found is not none
  } by {
    easing.eased_plan_stands(current, wanted)
  }

  fresh = rework(Sheet { ..current.sheet.started(), request: wanted })
  if changes_only_figures(current.sheet.request, wanted)
      and plan.approve(Sheet { ..current.sheet, request: wanted }) is some(untouched) {
    return untouched
  }

  if wanted.targets == current.sheet.request.targets
      and fresh.sheet.drops_a_sample_of(current.sheet)
      and plan.approve(Sheet { ..current.sheet, request: wanted }) is some(standing) {
    return routing.complete(standing)
  }

  fresh
}

// With no limit, the balance's error has no bearing on the weights.
fn changes_only_figures(before: Request, after: Request) -> Bool {
  before.limit is none
    and after != before
    and after == Request {
      ..before,
      bench: Bench { ..before.bench, stated_error: after.bench.stated_error },
    }
}

// The draft's tree is kept if that loses no sample, so that a small slip changes only the weights.
pub fn rework(draft: Sheet) -> Plan {
  claim if succeeds { has_same_facts(draft, result.sheet) }
  claim succeeds == could_be_true(draft)
  claim if succeeds and sizing.size(draft, :frugal) returns some(_) {
    has_samples_of(draft, result.sheet)
  }

  facts = draft.started()
  if find_conflict(facts) is some(conflict) { fail conflict }
  plan_sparing_samples(draft, judge(facts))
}

// A vial that was a spare for a target is that target's sample.
pub spec fn reinstates(before: Sheet, after: Sheet) -> Bool {
  any index in 0..min(before.vials.size, after.vials.size) {
    before.vials[index].purpose is :spare(id) and after.vials[index].purpose == :sample(id)
  }
}

// Reworks a draft that's `before` with one reading corrected. A spare that this puts right is its
// sample again, even if samples that she hasn't begun are then left out.
pub fn correct(before: Plan, draft: Sheet) -> Plan {
  claim if succeeds { has_same_facts(draft, result.sheet) }
  claim succeeds == could_be_true(draft)
  claim if succeeds and sizing.size(draft, :frugal) returns some(_) {
    has_samples_of(draft, result.sheet) or reinstates(before.sheet, result.sheet)
  }

  facts = draft.started()
  if find_conflict(facts) is some(conflict) { fail conflict }
  judged = judge(facts, keeps_under_way: true)
  uncorrected = judge(before.sheet.started(), keeps_under_way: true)
  for index, vial in before.sheet.started().vials {
    :spare(id) = vial.purpose else continue
    if judged.sheet.vials[index].purpose == :sample(id)
        and uncorrected.sheet.sample_of(id) != index {
      return plan_the_rest(draft, judged)
    }
  }

  plan_sparing_samples(draft, judged)
}

fn plan_sparing_samples(draft: Sheet, judged: Plan) -> Plan {
  reworked = plan_the_rest(draft, judged)

  // An intermediate that's taken for a sample may have too little left for those it was to supply.
  if reworked.sheet.drops_a_sample_of(draft) and sizing.size(draft, :frugal) is some(unjudged) {
    return routing.complete(unjudged)
  }

  reworked
}

fn plan_the_rest(draft: Sheet, judged: Plan) -> Plan {
  same_tree = Sheet { ..draft, vials: judged.sheet.vials + draft.vials[draft.started_count()..] }
  resized = sizing.size_roomy_if_possible(same_tree)
  kept = routing.complete(resized else return routing.complete(judged))
  if kept.sheet.missing().is_empty() { return kept }

  // A new tree may fit more samples in, but not at the cost of one that she's counting on.
  fresh = routing.complete(judged)
  if fresh.sheet.drops_a_sample_of(kept.sheet) { kept } else { routing.better(kept, fresh) }
}

fn find_conflict(take facts: Sheet) -> Conflict? {
  proved require facts.vials.size == facts.started_count()
  claim (result is none) == could_be_true(old facts)

  if facts.open_vial() is some(open) { facts.vials[open].solvent = 0 }
  spec begun = (old facts).vials[..facts.vials.size]
  prove every source: Source {
    facts.vials.sum(vial => if vial.source == source { vial.dose } else { 0 })
      == drawn(begun, source)
  }

  capacity = facts.request.bench.capacity()
  if facts.vials.find_where(it => it.total() > capacity) is some(vial) { return :overflows(vial) }
  :overdraws(try facts.sources().first_where(it => facts.left(it) < 0))
}

// Decides which of the started vials are samples. One that has missed its target becomes a spare,
// which can still be drawn from, and its target is left to be planned again. If it
// `keeps_under_way`, a sample that awaits its solvent doesn't give way to an earlier try.
pub fn judge(take facts: Sheet, keeps_under_way: Bool = false) -> Plan {
  claim has_same_facts(old facts, result.sheet)

  has_first_call = keeps_under_way and facts.vials.last()?.purpose is some(:sample(_))
  for index in 0..facts.vials.size { demote_if_unfit(edit facts, index) }
  if has_first_call { resume_if_possible(edit facts) }
  for index in reverse 0..facts.vials.size { reinstate_if_fit(edit facts, index) }
  resume_if_possible(edit facts)

  // Only now may a vial take over a target that it wasn't begun for.
  for index in reverse 0..facts.closed_count() { promote_if_fit(edit facts, index) }

  sizing.size(facts, :frugal) else panic("readings that don't conflict keep the rules")
}

// A vial that awaits its solvent isn't fit yet. `judge` sees afterward whether it can become so.
fn demote_if_unfit(edit facts: Sheet, index: Size) {
  :sample(id) = facts.vials[index].purpose else return
  is_fit = index < facts.closed_count()
    and facts.request.target(id) is some(target)
    and plan.suits(facts, index, target)
  if not is_fit { facts.vials[index].purpose = :spare(id) }
}

// A spare that has only its dose is the sample, if some solvent would make it so.
fn resume_if_possible(edit facts: Sheet) {
  if facts.open_vial() is some(open) and facts.vials[open].purpose is :spare(id) {
    var hopeful = facts
    hopeful.vials[open].purpose = :sample(id)
    if sizing.size(hopeful, :frugal) is not none { facts = hopeful }
  }
}

// The latest try at a target has first call on it, so that a vial she accepts is the one that's
// used.
fn reinstate_if_fit(edit facts: Sheet, index: Size) {
  :spare(id) = facts.vials[index].purpose else return
  awaits_solvent = facts.open_vial() == index and facts.vials[index].solvent > 0
  if awaits_solvent or facts.sample_of(id) is not none { return }

  target = facts.request.target(id) else return
  if plan.suits(facts, index, target) { facts.vials[index].purpose = :sample(id) }
}

fn promote_if_fit(edit facts: Sheet, index: Size) {
  if facts.vials[index].purpose is :sample(_) { return }
  target = facts.missing().first_where(it => plan.suits(facts, index, it)) else return
  facts.vials[index].purpose = :sample(target.id)
}
