// Fills in the weights of a sheet whose tree is already chosen.
import ./budget
import ./dosing { Order }
import ./plan { Plan }
import ./sheet { Purpose, Sheet, dose_position, extends_tree, has_same_facts }
import ./weights { Weight }

// An intermediate needn't hit its strength, since what's drawn from it goes by what it really is.
const intermediate_slack = 0.1

// A sample's surplus is a twentieth, so that a dose which is a little light still makes enough.
const sample_surplus_divisor = 20

// A roomy plan leaves room for slips: each vial has a surplus, and there are few vials and
// transfers. A frugal one gives that up to save stock, to fit small vials or to meet the limit.
pub type Style = roomy | frugal

data Terms {
  has_surplus: Bool,
  // How much too light each dose may be weighed, where there's room to allow for that.
  slip: Int = 0,
  // A sample whose source is near enough gets no solvent, which adds no uncertainty.
  prefers_neat: Bool = false,
  // There's one for each vial, or else none.
  least_doses: List<Int> = [],
}

// Returns none if it finds no weights that keep the rules. Readings are left as they are.
pub fn size(take draft: Sheet, style: Style) -> Plan? {
  claim if result is some(sized) { has_same_facts(old draft, sized.sheet) }
  claim if result is some(sized) { extends_tree(old draft, sized.sheet) }

  terms = Terms { has_surplus: style == :roomy }
  if draft.request.limit is none { return plan.approve(try fill(draft, terms)) }

  with_slack = size_for_limit(draft, Terms { ..terms, slip: draft.request.bench.step })
  if with_slack is not none or style == :roomy { return with_slack }
  size_for_limit(draft, Terms { ..terms, prefers_neat: true })
}

pub fn size_roomy_if_possible(draft: Sheet) -> Plan? {
  size(draft, :roomy) else size(draft, :frugal)
}

// The weights that would do with no limit show how much room and stock is left for heavier doses.
fn size_for_limit(take draft: Sheet, terms: Terms) -> Plan? {
  claim if result is some(sized) { has_same_facts(old draft, sized.sheet) }
  claim if result is some(sized) { extends_tree(old draft, sized.sheet) }

  light = try fill(draft, terms)
  least_doses = budget.doses_for_limit(light, terms.slip)
  if least_doses == light.vials.map(it => Int(it.dose)) { return plan.approve(light) }
  plan.approve(try fill(light, Terms { ..terms, least_doses }))
}

fn fill(take draft: Sheet, terms: Terms) -> Sheet? {
  claim if result is some(filled) { has_same_facts(old draft, filled) }
  claim if result is some(filled) { extends_tree(old draft, filled) }

  // A vial's dose depends on its source's true strength, and the source's weight depends on that
  // dose. So the needs are raised until they cover the doses. They never fall, so this ends.
  var needs = draft.vials.map(vial => amount_to_keep(draft, vial.purpose))
  loop {
    for index in draft.closed_count()..draft.vials.size {
      if not size_vial(edit draft, index, needs[index], terms) { return none }
    }

    if not raise_needs(draft, edit needs) { return draft }
  }
}

fn amount_to_keep(draft: Sheet, purpose: Purpose) -> Int {
  :sample(id) = purpose else return 0
  draft.request.target(id)?.amount else 0
}

// Returns false if they were high enough already.
fn raise_needs(draft: Sheet, edit needs: List<Int>) -> Bool {
  var found = draft.vials.map(vial => amount_to_keep(draft, vial.purpose))
  for vial in draft.vials {
    if vial.source is :vial(source) { found[source] += vial.dose }
  }

  var has_risen = false
  for index, need in found {
    if need > needs[index] {
      needs[index] = need
      has_risen = true
    }
  }

  has_risen
}

fn size_vial(edit draft: Sheet, index: Size, need: Int, terms: Terms) -> Bool {
  require index >= draft.closed_count()
  claim has_same_facts(old draft, draft) and extends_tree(old draft, draft)

  if dose_position(index) < draft.done {
    draft.vials[index].solvent = solvent_after_reading(draft, index, need, terms) else return false
    return true
  }

  bench = draft.request.bench
  order = order_for(draft, index, need, terms) else return false
  surplus = if terms.has_surplus { surplus_for(draft, index, need) } else { 0 }
  (dose, solvent) = dosing.recipe_for(bench, order, surplus) else return false
  draft.vials[index].dose = dose
  draft.vials[index].solvent = solvent
  true
}

// The dose is already in the vial. A spare is left as it is, and so is a dose that's no longer all
// there. An intermediate will do at any strength.
fn solvent_after_reading(draft: Sheet, index: Size, need: Int, terms: Terms) -> Weight? {
  vial = draft.vials[index]
  if vial.purpose is :spare(_) or vial.lost > 0 { return 0 }

  var order = try order_for(draft, index, need, terms)
  if vial.purpose is :intermediate(_) { order.slack = F64.infinity() }
  dosing.solvent_for(draft.request.bench, order, vial.dose)
}

fn order_for(draft: Sheet, index: Size, need: Int, terms: Terms) -> Order? {
  vial = draft.vials[index]
  (aim, slack) = match vial.purpose {
    :sample(id) => (F64((try draft.request.target(id)).strength), draft.request.slack())
    :intermediate(strength) => (strength, intermediate_slack)
    :spare(_) => return none
  }

  from = draft.strength(vial.source)
  is_neat = terms.prefers_neat and vial.purpose is :sample(_) and draft.request.is_near(from, aim)
  Order {
    ratio: if is_neat { 1.0 } else { from / aim },
    slack,
    need,
    least_dose: terms.least_doses.get(index) else 0,
    slip: terms.slip,
  }
}

// An intermediate is doubled, since a pipette can't drain a vial. No surplus takes more than half
// of the room that's left, which is needed for a dose that's a little heavy.
fn surplus_for(draft: Sheet, index: Size, need: Int) -> Int {
  wanted = if draft.vials[index].purpose is :sample(_) {
    need / sample_surplus_divisor
  } else {
    need
  }

  min(wanted, max(0, draft.request.bench.capacity() - need) / 2)
}
