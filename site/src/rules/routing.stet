// Chooses the tree: which source each sample is drawn from, and through which intermediates.
// The search is greedy. It adds the samples from the strongest down, each by the best route that
// can be sized, so it isn't sure to find the smallest tree.
import ./budget { Outlook }
import ./ladders
import ./plan { Plan }
import ./request { Bench, Target }
import ./sheet { Sheet, Source, Vial, extends_tree, has_same_facts }
import ./sizing { Style }

// Transfers that dilute by less than this add more uncertainty by their number than they save.
const gentlest_pace = 2.718

// `ladder` has the strengths of the intermediates between the source and the sample.
data Route { source: Source, ladder: List<F64> }

// Adds a sample for each target that has none, as far as that can be done.
pub fn complete(start: Plan) -> Plan {
  claim has_same_facts(start.sheet, result.sheet)
  claim extends_tree(start.sheet, result.sheet)

  roomy = complete_in(:roomy, start)
  if roomy.sheet.missing().is_empty() { return roomy }
  better(roomy, complete_in(:frugal, start))
}

// The plan that makes more samples, or else the first.
pub fn better(take first: Plan, take second: Plan) -> Plan {
  if second.sheet.missing().size < first.sheet.missing().size { second } else { first }
}

pub fn complete_in(style: Style, start: Plan) -> Plan {
  claim has_same_facts(start.sheet, result.sheet)
  claim extends_tree(start.sheet, result.sheet)

  var grown = start
  targets = start.sheet.missing().sorted_by(it => -it.strength)
  reserves = reserves_for(start.sheet, targets, style)
  for index, target in targets {
    var larger = add_sample(grown.sheet, target, style, reserves[index])
    if larger is none and reserves[index] > 0.0 {
      larger = add_sample(grown.sheet, target, style, 0.0)
    }

    if larger is some(found) { grown = found }
  }

  grown
}

// A strong sample that used up the uncertainty limit could supply no weaker ones. So each holds
// back what it would cost to go on to the weakest that's in reach, at the pace of that one's own
// route.
fn reserves_for(base: Sheet, targets: [Target], style: Style) -> List<F64> {
  if outlook_for(base, style) is some(outlook) {
    for weakest in reverse targets {
      route = routes_to(base, weakest, style, 0.0).first() else continue
      ratio = base.strength(route.source) / weakest.strength
      pace = max(gentlest_pace, ratio.pow(1.0 / F64(route.ladder.size + 1)))
      return targets.map(it => outlook.cost_at_pace(max(1.0, it.strength / weakest.strength), pace))
    }
  }

  targets.map(_ => 0.0)
}

// A route that crowds a vial is passed over, unless the others need more intermediates. One that
// leaves a dose no slack is passed over even then.
fn add_sample(base: Sheet, target: Target, style: Style, reserve: F64) -> Plan? {
  claim if result is some(larger) { has_same_facts(base, larger.sheet) }
  claim if result is some(larger) { extends_tree(base, larger.sheet) }

  var crowded: Plan? = none
  var tight: Plan? = none
  for route in routes_to(base, target, style, reserve) {
    draft = with_route(base, route, target)
    if crowded is some(found) and draft.vials.size > found.sheet.vials.size { break }

    sized = sizing.size(draft, style) else continue
    if style == :frugal { return sized }
    if uses_up_slack(base, sized.sheet) {
      if tight is none { tight = sized }
      continue
    }

    if not crowds_a_vial(base, sized.sheet) { return sized }
    if crowded is none { crowded = sized }
  }

  crowded else tight
}

fn uses_up_slack(before: Sheet, after: Sheet) -> Bool {
  before.request.limit is not none
    and budget.count_without_slack(after) > budget.count_without_slack(before)
}

// Whether a vial has had to grow past four fifths full.
fn crowds_a_vial(before: Sheet, after: Sheet) -> Bool {
  limit = before.request.bench.capacity() * 4 / 5
  for index, vial in before.vials {
    if after.vials[index].total() > max(limit, vial.total()) { return true }
  }

  false
}

// The routes that are worth trying, best first. Each leaves `reserve` of the uncertainty limit.
fn routes_to(base: Sheet, target: Target, style: Style, reserve: F64) -> List<Route> {
  bench = base.request.bench
  if target.amount > bench.capacity() { return [] }

  reach = reach_for(bench, target, style)
  outlook = outlook_for(base, style)
  var routes = List<Route>()
  for source in base.sources().sorted_by(it => base.strength(it)) {
    strength = base.strength(source)
    if strength < target.strength and not base.request.is_near(strength, target.strength) {
      continue
    }

    found = ladders.between(strength, target.strength, reach, ladder => {
      ahead = outlook else return true
      ahead.left_after(source, strength, ladder, target) >= reserve
    })

    for ladder in found { routes.push(Route { source, ladder }) }
  }

  // The weakest source wastes the least stock, so a frugal plan keeps that order.
  if style == :roomy {
    routes.sort_by(route => (route.ladder.size, base.depth(route.source)))
  }

  routes
}

// A roomy plan lets the lightest dose fill two thirds of a vial, so that a stray drop still fits.
fn fill_for(bench: Bench, style: Style) -> Int {
  if style == :roomy { bench.capacity() * 2 / 3 } else { bench.capacity() }
}

fn outlook_for(base: Sheet, style: Style) -> Outlook? {
  bench = base.request.bench
  budget.outlook(base, fill_for(bench, style), if style == :roomy { bench.step } else { 0 })
}

fn reach_for(bench: Bench, target: Target, style: Style) -> ladders.Reach {
  fill = fill_for(bench, style)
  ladders.Reach {
    into_intermediate: F64(fill) / F64(bench.lightest()),
    into_sample: F64(max(fill, target.amount)) / F64(bench.lightest()),
  }
}

fn with_route(base: Sheet, route: Route, target: Target) -> Sheet {
  var draft = base, source = route.source
  for strength in route.ladder {
    draft.vials.push(Vial { source, purpose: :intermediate(strength) })
    source = :vial(draft.vials.size - 1)
  }

  draft.vials.push(Vial { source, purpose: :sample(target.id) })
  draft
}
