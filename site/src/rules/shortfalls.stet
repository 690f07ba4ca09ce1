// Explains why samples are missing from a plan.
import ./plan { Plan }
import ./request { Target }
import ./reworking
import ./routing { Style }
import ./sheet { Sheet }
import ./weights { SomeWeight, max_weight }

pub type Reason = too_strong | too_large | short_of_stock(needed: SomeWeight) | out_of_reach

// The missing targets, grouped by what stands in their way.
pub fn explain(current: Plan) -> Map<Reason, List<Target>> {
  var groups = Map<Reason, List<Target>>()
  made = current.sheet
  if made.missing().is_empty() { return groups }

  restocked = with_enough_stock(current, :frugal) else with_enough_stock(current, :roomy)
  for target in made.missing() {
    groups.get_or_insert(reason_for(made, target, restocked), []).push(target)
  }

  groups
}

fn reason_for(made: Sheet, target: Target, restocked: Sheet?) -> Reason {
  (stock, bench) = (made.request.stock, made.request.bench)
  if restocked is some(richer) and richer.sample_of(target.id) is not none {
    return :short_of_stock(richer.request.stock.weight)
  }

  if target.strength > stock.strength { return :too_strong }
  if weights.round_up(target.amount, bench.step) > bench.capacity() { return :too_large }
  :out_of_reach
}

// Sees how much a plan would use of an endless stock, and then plans with just that much, so that
// the figure she's given is one that works when she types it.
fn with_enough_stock(current: Plan, style: Style) -> Sheet? {
  var endless = current.sheet.started()
  endless.request.stock.weight = max_weight
  ideal = routing.complete_in(style, try plan.approve(endless)).sheet

  var wanted = copy current.sheet.request
  if ideal.given(:stock) <= wanted.stock.weight { return none }
  wanted.stock.weight = ideal.given(:stock)
  restocked = reworking.change_request(current, wanted) catch _ {
    panic("more stock can't conflict")
  }

  if restocked.sheet.drops_a_sample_of(ideal) { none } else { restocked.sheet }
}
