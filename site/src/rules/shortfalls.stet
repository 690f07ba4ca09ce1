// Explains why samples are missing from a plan.
import ./plan { Plan }
import ./request { Limit, Request, Stock, Target }
import ./reworking
import ./routing
import ./sheet { Sheet, has_sample }
import ./weights { SomeWeight, max_weight }

pub type Reason =
  | too_strong
  | too_large
  | short_of_stock(needed: SomeWeight)
  | too_uncertain
  | out_of_reach

spec fn would_do(current: Plan, weight: SomeWeight, target: Target) -> Bool {
  wanted = current.sheet.request
  richer = Request { ..wanted, stock: Stock { ..wanted.stock, weight } }
  reworking.change_request(current, richer) returns restocked
    and has_sample(restocked.sheet, target)
}

spec fn would_do_unlimited(current: Plan, weight: SomeWeight, target: Target) -> Bool {
  wanted = current.sheet.request
  eased = Request { ..wanted, stock: Stock { ..wanted.stock, weight }, limit: none }
  reworking.change_request(current, eased) returns replanned and has_sample(replanned.sheet, target)
}

// The missing targets, grouped by what stands in their way.
pub fn explain(current: Plan) -> Map<Reason, List<Target>> {
  // Every target is either in the plan or named here, and never both.
  spec wanted = current.sheet.request
  claim every target in wanted.targets {
    has_sample(current.sheet, target) or any _, group in result { group.has(target) }
  }

  claim every _, group in result {
    every target in group {
      wanted.targets.has(target) and not has_sample(current.sheet, target)
    }
  }

  // If she types the stock that's said to do, those samples come into the plan.
  claim every reason, group in result {
    if reason is :short_of_stock(needed) {
      needed > wanted.stock.weight and every target in group { would_do(current, needed, target) }
    }
  }

  // She's never sent to change her vials or her samples where more stock would have done.
  claim every reason, group in result {
    if reason is not :short_of_stock(_) and wanted.stock.weight < max_weight {
      every target in group { not would_do(current, max_weight, target) }
    }
  }

  // If clearing the limit would bring a sample in, she's told of the limit or of the stock.
  claim every reason, group in result {
    if wanted.limit is not none and reason is not :short_of_stock(_) {
      every target in group {
        (reason == :too_uncertain)
          == (would_do_unlimited(current, wanted.stock.weight, target)
            or would_do_unlimited(current, max_weight, target))
      }
    }
  }

  claim if wanted.limit is none { not result.has(:too_uncertain) }

  var groups = Map<Reason, List<Target>>()
  made = current.sheet
  missing = made.missing()
  if missing.is_empty() { return groups }

  restocked = with_enough_stock(current)
  unlimited = without_limit(current)
  for at, target in missing {
    invariant every named in missing[..at] {
      groups.get(reason_for(made, named, restocked, unlimited)) is some(group) and group.has(named)
    }

    groups.get_or_insert(reason_for(made, target, restocked, unlimited), []).push(target)
  }

  groups
}

fn reason_for(made: Sheet, target: Target, restocked: Sheet?, unlimited: [Sheet]) -> Reason {
  (stock, bench) = (made.request.stock, made.request.bench)
  if restocked is some(richer) and richer.sample_of(target.id) is not none {
    return :short_of_stock(richer.request.stock.weight)
  }

  if unlimited.any(it => it.sample_of(target.id) is not none) { return :too_uncertain }
  if target.strength > stock.strength { return :too_strong }
  if weights.round_up(target.amount, bench.step) > bench.capacity() { return :too_large }
  :out_of_reach
}

// The plans that she'd get by clearing her limit, with her own stock and with an endless one. If a
// sample needs both, the limit is what she has to change first.
fn without_limit(current: Plan) -> List<Sheet> {
  wanted = current.sheet.request
  if wanted.limit is none { return [] }

  [plan_with(current, wanted.stock.weight, none), plan_with(current, max_weight, none)]
}

// A plan with more stock, which has every sample that an endless stock would give her. It's planned
// from the figure that she'll be given, so that the figure works when she types it.
fn with_enough_stock(current: Plan) -> Sheet? {
  spec wanted = current.sheet.request
  claim if result is some(richer) {
    richer.request.stock.weight > wanted.stock.weight and every target in wanted.targets {
      if has_sample(richer, target) { would_do(current, richer.request.stock.weight, target) }
    }
  }

  claim every target in wanted.targets {
    if wanted.stock.weight < max_weight and would_do(current, max_weight, target) {
      has_sample(current.sheet, target) or (result is some(richer) and has_sample(richer, target))
    }
  }

  (on_hand, step) = (current.sheet.request.stock.weight, current.sheet.request.bench.step)
  if on_hand == max_weight { return none }

  limit = current.sheet.request.limit
  endless = plan_with(current, max_weight, limit)
  if not current.sheet.drops_a_sample_of(endless) { return none }

  // The search is greedy, so a plan can fail on just the stock that it ought to use.
  var weight = max(frugal_use(current.sheet), on_hand + step)
  while weight < max_weight {
    restocked = plan_with(current, weight, limit)
    if not restocked.drops_a_sample_of(endless) { return restocked }
    weight = if weight < endless.given(:stock) { endless.given(:stock) } else { 2 * weight }
  }

  endless
}

// The plan that she'd get by entering this stock and this limit.
fn plan_with(current: Plan, weight: SomeWeight, limit: Limit?) -> Sheet {
  require weight >= current.sheet.request.stock.weight

  spec before = current.sheet.request
  claim result.request.stock.weight == weight and result.request.targets == before.targets
  claim if limit == before.limit {
    every target in before.targets {
      has_sample(result, target) == would_do(current, weight, target)
    }
  }

  claim if limit is none {
    every target in before.targets {
      has_sample(result, target) == would_do_unlimited(current, weight, target)
    }
  }

  var wanted = copy current.sheet.request
  wanted.stock.weight = weight
  wanted.limit = limit
  changed = reworking.change_request(current, wanted) catch _ {
    panic("neither more stock nor a limit can conflict")
  }

  changed.sheet
}

// How much a frugal plan would take from an endless stock.
fn frugal_use(made: Sheet) -> Int {
  var facts = made.started()
  facts.request.stock.weight = max_weight
  endless = plan.approve(facts) else panic("more stock breaks no rule")
  routing.complete_in(:frugal, endless).sheet.given(:stock)
}
