// Fills in the weights of a sheet whose tree is already chosen.
import ./dosing { Order }
import ./plan { Plan }
import ./sheet { Purpose, Sheet, dose_position, extends_tree, has_same_facts }
import ./weights { Weight }

// An intermediate needn't hit its strength, since what's drawn from it goes by what it really is.
const intermediate_slack = 0.1

// A sample's surplus is a twentieth, so that a dose which is a little light still makes enough.
const sample_surplus_divisor = 20

// Returns none if it finds no weights that keep the rules. Readings are left as they are.
pub fn size(take draft: Sheet, has_surplus: Bool) -> Plan? {
  claim if result is some(sized) { has_same_facts(old draft, sized.sheet) }
  claim if result is some(sized) { extends_tree(old draft, sized.sheet) }

  if draft.request.limit is none { return plan.approve(try fill(draft, has_surplus)) }

  // A neat sample may be within the limit only for as long as it's given no solvent.
  plan.approve(try fill(draft, has_surplus)) else plan.approve(draft)
}

fn fill(take draft: Sheet, has_surplus: Bool) -> Sheet? {
  claim if result is some(filled) { has_same_facts(old draft, filled) }
  claim if result is some(filled) { extends_tree(old draft, filled) }

  // A vial's dose depends on its source's true strength, and the source's weight depends on that
  // dose. So the needs are raised until they cover the doses. They never fall, so this ends.
  var needs = draft.vials.map(vial => amount_to_keep(draft, vial.purpose))
  loop {
    for index in draft.done / 2..draft.vials.size {
      if not size_vial(edit draft, index, needs[index], has_surplus) { return none }
    }

    if not raise_needs(draft, edit needs) { return draft }
  }
}

fn amount_to_keep(draft: Sheet, purpose: Purpose) -> Int {
  :sample(id) = purpose else return 0
  draft.request.target(id)?.amount else 0
}

// Returns false if they were high enough already.
fn raise_needs(draft: Sheet, edit needs: List<Int>) -> Bool {
  var found = draft.vials.map(vial => amount_to_keep(draft, vial.purpose))
  for vial in draft.vials {
    if vial.source is :vial(source) { found[source] += vial.dose }
  }

  var has_risen = false
  for index, need in found {
    if need > needs[index] {
      needs[index] = need
      has_risen = true
    }
  }

  has_risen
}

fn size_vial(edit draft: Sheet, index: Size, need: Int, has_surplus: Bool) -> Bool {
  require index >= draft.done / 2
  claim has_same_facts(old draft, draft) and extends_tree(old draft, draft)

  if dose_position(index) < draft.done {
    draft.vials[index].solvent = solvent_after_reading(draft, index, need) else return false
    return true
  }

  bench = draft.request.bench
  order = order_for(draft, index, need) else return false
  surplus = if has_surplus { surplus_for(draft, index, need) } else { 0 }
  (dose, solvent) = dosing.recipe_for(bench, order, surplus) else return false
  draft.vials[index].dose = dose
  draft.vials[index].solvent = solvent
  true
}

// The dose is already in the vial. A spare is left as it is, and an intermediate will do at any
// strength.
fn solvent_after_reading(draft: Sheet, index: Size, need: Int) -> Weight? {
  vial = draft.vials[index]
  if vial.purpose is :spare(_) { return 0 }

  var order = try order_for(draft, index, need)
  if vial.purpose is :intermediate(_) { order.slack = F64.infinity() }
  dosing.solvent_for(draft.request.bench, order, vial.dose)
}

fn order_for(draft: Sheet, index: Size, need: Int) -> Order? {
  vial = draft.vials[index]
  (aim, slack) = match vial.purpose {
    :sample(id) => (F64((try draft.request.target(id)).strength), draft.request.slack())
    :intermediate(strength) => (strength, intermediate_slack)
    :spare(_) => return none
  }

  Order { ratio: draft.strength(vial.source) / aim, slack, need }
}

// An intermediate is doubled, since a pipette can't drain a vial. No surplus takes more than half
// of the room that's left, which is needed for a dose that's a little heavy.
fn surplus_for(draft: Sheet, index: Size, need: Int) -> Int {
  wanted = if draft.vials[index].purpose is :sample(_) {
    need / sample_surplus_divisor
  } else {
    need
  }

  min(wanted, max(0, draft.request.bench.capacity() - need) / 2)
}
