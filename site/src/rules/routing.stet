// Chooses the tree: which source each sample is drawn from, and through which intermediates.
// The search is greedy. It adds the samples from the strongest down, each by the best route that
// can be sized, so it isn't sure to find the smallest tree.
import ./ladders
import ./plan { Plan }
import ./request { Bench, Target }
import ./sheet { Sheet, Source, Vial, extends_tree, has_same_facts }
import ./sizing

// A roomy plan leaves room for slips, and has few vials and transfers. A frugal one gives that up
// to save stock, or to fit small vials.
pub type Style = roomy | frugal

// `ladder` has the strengths of the intermediates between the source and the sample.
data Route { source: Source, ladder: List<F64> }

// Adds a sample for each target that has none, as far as that can be done.
pub fn complete(start: Plan) -> Plan {
  claim has_same_facts(start.sheet, result.sheet)
  claim extends_tree(start.sheet, result.sheet)

  roomy = complete_in(:roomy, start)
  if roomy.sheet.missing().is_empty() { return roomy }
  better(roomy, complete_in(:frugal, start))
}

// The plan that makes more samples, or else the first.
pub fn better(take first: Plan, take second: Plan) -> Plan {
  if second.sheet.missing().size < first.sheet.missing().size { second } else { first }
}

pub fn complete_in(style: Style, start: Plan) -> Plan {
  claim has_same_facts(start.sheet, result.sheet)
  claim extends_tree(start.sheet, result.sheet)

  var grown = start
  for target in start.sheet.missing().sorted_by(it => -it.strength) {
    if add_sample(grown.sheet, target, style) is some(larger) { grown = larger }
  }

  grown
}

// A route that crowds a vial is passed over, unless the others need more intermediates.
fn add_sample(base: Sheet, target: Target, style: Style) -> Plan? {
  claim if result is some(larger) { has_same_facts(base, larger.sheet) }
  claim if result is some(larger) { extends_tree(base, larger.sheet) }

  var crowded: Plan? = none
  for route in routes_to(base, target, style) {
    draft = with_route(base, route, target)
    if crowded is some(found) and draft.vials.size > found.sheet.vials.size { break }

    sized = sizing.size(draft, style == :roomy) else continue
    if style == :frugal or not crowds_a_vial(base, sized.sheet) { return sized }
    if crowded is none { crowded = sized }
  }

  crowded
}

// Whether a vial has had to grow past four fifths full.
fn crowds_a_vial(before: Sheet, after: Sheet) -> Bool {
  limit = before.request.bench.capacity() * 4 / 5
  for index, vial in before.vials {
    if after.vials[index].total() > max(limit, vial.total()) { return true }
  }

  false
}

// The routes that are worth trying, best first.
fn routes_to(base: Sheet, target: Target, style: Style) -> List<Route> {
  bench = base.request.bench
  if target.amount > bench.capacity() { return [] }

  reach = reach_for(bench, target, style)
  var routes = List<Route>()
  for source in base.sources().sorted_by(it => base.strength(it)) {
    strength = base.strength(source)
    if strength < target.strength and not base.request.is_near(strength, target.strength) {
      continue
    }

    for ladder in ladders.between(strength, target.strength, reach) {
      routes.push(Route { source, ladder })
    }
  }

  // The weakest source wastes the least stock, so a frugal plan keeps that order.
  if style == :roomy {
    routes.sort_by(route => (route.ladder.size, base.depth(route.source)))
  }

  routes
}

// A roomy plan lets the lightest dose fill two thirds of a vial, so that a stray drop still fits.
fn reach_for(bench: Bench, target: Target, style: Style) -> ladders.Reach {
  fill = if style == :roomy { bench.capacity() * 2 / 3 } else { bench.capacity() }
  ladders.Reach {
    into_intermediate: F64(fill) / F64(bench.lightest()),
    into_sample: F64(max(fill, target.amount)) / F64(bench.lightest()),
  }
}

fn with_route(base: Sheet, route: Route, target: Target) -> Sheet {
  var draft = base, source = route.source
  for strength in route.ladder {
    draft.vials.push(Vial { source, purpose: :intermediate(strength) })
    source = :vial(draft.vials.size - 1)
  }

  draft.vials.push(Vial { source, purpose: :sample(target.id) })
  draft
}
