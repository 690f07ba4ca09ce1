// Explains why samples are missing from a plan.
import ./plan { Plan }
import ./request { Request, Stock, Target }
import ./reworking
import ./routing { Style }
import ./sheet { Sheet, has_sample }
import ./weights { SomeWeight, max_weight }

pub type Reason = too_strong | too_large | short_of_stock(needed: SomeWeight) | out_of_reach

spec fn would_do(current: Plan, weight: SomeWeight, target: Target) -> Bool {
  wanted = current.sheet.request
  richer = Request { ..wanted, stock: Stock { ..wanted.stock, weight } }
  reworking.change_request(current, richer) returns restocked
    and has_sample(restocked.sheet, target)
}

// The missing targets, grouped by what stands in their way.
pub fn explain(current: Plan) -> Map<Reason, List<Target>> {
  // Every target is either in the plan or named here, and never both.
  spec wanted = current.sheet.request
  claim every target in wanted.targets {
    has_sample(current.sheet, target) or any _, group in result { group.has(target) }
  }

  claim every _, group in result {
    every target in group {
      wanted.targets.has(target) and not has_sample(current.sheet, target)
    }
  }

  // If she types the stock that's said to do, those samples come into the plan.
  claim every reason, group in result {
    if reason is :short_of_stock(needed) {
      needed > wanted.stock.weight and every target in group { would_do(current, needed, target) }
    }
  }

  // She's never sent to change her vials or her samples where more stock would have done.
  claim every reason, group in result {
    if reason is not :short_of_stock(_) and wanted.stock.weight < max_weight {
      every target in group { not would_do(current, max_weight, target) }
    }
  }

  var groups = Map<Reason, List<Target>>()
  made = current.sheet
  missing = made.missing()
  if missing.is_empty() { return groups }

  restocked = with_enough_stock(current, :frugal) else with_enough_stock(current, :roomy)
  for at, target in missing {
    invariant every named in missing[..at] {
      groups.get(reason_for(made, named, restocked)) is some(group) and group.has(named)
    }

    groups.get_or_insert(reason_for(made, target, restocked), []).push(target)
  }

  groups
}

fn reason_for(made: Sheet, target: Target, restocked: Sheet?) -> Reason {
  (stock, bench) = (made.request.stock, made.request.bench)
  if restocked is some(richer) and richer.sample_of(target.id) is not none {
    return :short_of_stock(richer.request.stock.weight)
  }

  if target.strength > stock.strength { return :too_strong }
  if weights.round_up(target.amount, bench.step) > bench.capacity() { return :too_large }
  :out_of_reach
}

// Sees how much a plan would use of an endless stock, and then plans with just that much, so that
// the figure she's given is one that works when she types it.
fn with_enough_stock(current: Plan, style: Style) -> Sheet? {
  var endless = current.sheet.started()
  endless.request.stock.weight = max_weight
  ideal = routing.complete_in(style, try plan.approve(endless)).sheet

  var wanted = copy current.sheet.request
  if ideal.given(:stock) <= wanted.stock.weight { return none }
  wanted.stock.weight = ideal.given(:stock)
  restocked = reworking.change_request(current, wanted) catch _ {
    panic("more stock can't conflict")
  }

  if restocked.sheet.drops_a_sample_of(ideal) { none } else { restocked.sheet }
}
