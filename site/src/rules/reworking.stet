// Plans what's left to do, from what has really been weighed.
import ./conflicts { could_be_true }
import ./easing { differs_only_in_sureness, eases }
import ./judging
import ./plan { Plan }
import ./request { Bench, Request }
import ./routing
import ./sheet { Sheet, has_same_facts, has_samples_of }
import ./sizing

pub fn start(wanted: Request) -> Plan {
  require wanted.has_distinct_ids()
  claim identical(result.sheet.request, wanted) and result.sheet.done == 0

  routing.complete(plan.approve(Sheet { request: wanted }) else panic("no vials break no rules"))
}

// What has been weighed is kept, and the rest of the tree is chosen afresh, unless that would lose
// a sample needlessly.
pub fn change_request(current: Plan, wanted: Request) -> Plan {
  require wanted.has_distinct_ids()
  claim if succeeds {
    has_same_facts(Sheet { ..current.sheet, request: wanted }, result.sheet)
  }

  claim succeeds == could_be_true(Sheet { ..current.sheet, request: wanted })

  // More stock, or any other setting that her plan already meets, never costs her a sample.
  claim if succeeds
      and wanted.targets == current.sheet.request.targets
      and plan.approve(Sheet { ..current.sheet, request: wanted }) returns some(_) {
    has_samples_of(current.sheet, result.sheet)
  }

  // Her readings never cause the balance's error or the uncertainty limit to be refused.
  claim if differs_only_in_sureness(current.sheet.request, wanted) { succeeds }

  // Raising or clearing the limit, or lowering the error, never costs her a sample.
  claim if succeeds and eases(current.sheet.request, wanted) {
    has_samples_of(current.sheet, result.sheet)
  }

  proof conflicts.a_plan_could_be_true(current)
  prove if eases(current.sheet.request, wanted)
      and plan.approve(Sheet { ..current.sheet, request: wanted }) returns found {
    found is not none
  } by {
    easing.eased_plan_stands(current, wanted)
  }

  fresh = rework(Sheet { ..current.sheet.started(), request: wanted })
  if changes_only_figures(current.sheet.request, wanted)
      and plan.approve(Sheet { ..current.sheet, request: wanted }) is some(untouched) {
    return untouched
  }

  if wanted.targets == current.sheet.request.targets
      and fresh.sheet.drops_a_sample_of(current.sheet)
      and plan.approve(Sheet { ..current.sheet, request: wanted }) is some(standing) {
    return routing.complete(standing)
  }

  fresh
}

// With no limit, the balance's error has no bearing on the weights.
fn changes_only_figures(before: Request, after: Request) -> Bool {
  before.limit is none
    and after != before
    and after == Request {
      ..before,
      bench: Bench { ..before.bench, stated_error: after.bench.stated_error },
    }
}

// The draft's tree is kept if that loses no sample, so that a small slip changes only the weights.
pub fn rework(draft: Sheet) -> Plan {
  claim if succeeds { has_same_facts(draft, result.sheet) }
  claim succeeds == could_be_true(draft)
  claim if succeeds and sizing.size(draft, :frugal) returns some(_) {
    has_samples_of(draft, result.sheet)
  }

  plan_sparing_samples(draft, judging.judge(conflicts.checked_facts(draft)))
}

// A vial that was a spare for a target is that target's sample.
pub spec fn reinstates(before: Sheet, after: Sheet) -> Bool {
  any index in 0..min(before.vials.size, after.vials.size) {
    before.vials[index].purpose is :spare(id) and after.vials[index].purpose == :sample(id)
  }
}

// Reworks a draft that's `before` with one reading corrected. A spare that this puts right is its
// sample again, even if samples that she hasn't begun are then left out.
pub fn correct(before: Plan, draft: Sheet) -> Plan {
  claim if succeeds { has_same_facts(draft, result.sheet) }
  claim succeeds == could_be_true(draft)
  claim if succeeds and sizing.size(draft, :frugal) returns some(_) {
    has_samples_of(draft, result.sheet) or reinstates(before.sheet, result.sheet)
  }

  judged = judging.judge_correction(conflicts.checked_facts(draft))
  if judging.puts_a_spare_right(before.sheet, judged.sheet) {
    plan_the_rest(draft, judged)
  } else {
    plan_sparing_samples(draft, judged)
  }
}

fn plan_sparing_samples(draft: Sheet, judged: Plan) -> Plan {
  reworked = plan_the_rest(draft, judged)

  // An intermediate that's taken for a sample may have too little left for those it was to supply.
  if reworked.sheet.drops_a_sample_of(draft) and sizing.size(draft, :frugal) is some(unjudged) {
    return routing.complete(unjudged)
  }

  reworked
}

fn plan_the_rest(draft: Sheet, judged: Plan) -> Plan {
  same_tree = Sheet { ..draft, vials: judged.sheet.vials + draft.vials[draft.started_count()..] }
  resized = sizing.size_roomy_if_possible(same_tree)
  kept = routing.complete(resized else return routing.complete(judged))
  if kept.sheet.missing().is_empty() { return kept }

  // A new tree may fit more samples in, but not at the cost of one that she's counting on.
  fresh = routing.complete(judged)
  if fresh.sheet.drops_a_sample_of(kept.sheet) { kept } else { routing.better(kept, fresh) }
}
