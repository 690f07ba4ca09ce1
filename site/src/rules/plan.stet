// The rules of SPEC.md. The page shows nothing but Plans, and every Plan keeps them, so a
// mistake in the search for a plan can't reach the bench.
import ./request { Target }
import ./sheet { Sheet, Source, dose_position, solvent_position }
import ./uncertainties

pub type Plan { pub readonly sheet: Sheet }
  claim keeps_rules(@sheet)

pub fn approve(take draft: Sheet) -> Plan? {
  claim (result is none) == not keeps_rules(draft)
  claim if result is some(plan) { identical(plan.sheet, draft) }

  if keeps_rules(draft) { Plan { sheet: draft } } else { none }
}

// The same plan with a different `done`, if it still keeps the rules.
pub fn Plan.with_done(self, done: Size) -> Plan? {
  claim if result is some(moved) { identical(moved.sheet, Sheet { ..@sheet, done }) }

  approve(Sheet { ..@sheet, done })
}

fn keeps_rules(draft: Sheet) -> Bool {
  indexes = List.filled_by(draft.vials.size, index => index)
  draft.request.has_distinct_ids()
    and draft.done <= draft.position_count()
    and draft.left(:stock) >= 0
    and indexes.all(index => is_after_its_source(draft, index))
    and indexes.all(index => is_weighable(draft, index))
    and indexes.all(index => is_possible(draft, index))
    and indexes.all(index => draft.vials[index].lost == 0 or is_finished(draft, index))
    and indexes.all(index => serves_purpose(draft, index))
}

fn is_after_its_source(draft: Sheet, index: Size) -> Bool {
  match draft.vials[index].source {
    :stock => true
    :vial(source) => source < index
  }
}

// A reading is a fact, and stays one even if the balance is changed afterward.
fn is_weighable(draft: Sheet, index: Size) -> Bool {
  vial = draft.vials[index]
  bench = draft.request.bench
  vial.dose > 0
    and (dose_position(index) < draft.done or bench.can_weigh(vial.dose))
    and (solvent_position(index) < draft.done or vial.solvent == 0 or bench.can_weigh(vial.solvent))
}

fn is_possible(draft: Sheet, index: Size) -> Bool {
  draft.vials[index].total() <= draft.request.bench.capacity() and draft.left(:vial(index)) >= 0
}

fn is_finished(draft: Sheet, index: Size) -> Bool {
  dose_position(index) < draft.done
    and (solvent_position(index) < draft.done or draft.vials[index].solvent == 0)
}

fn serves_purpose(draft: Sheet, index: Size) -> Bool {
  :sample(id) = draft.vials[index].purpose else return true
  target = draft.request.target(id) else return false
  draft.sample_of(id) == index and suits(draft, index, target)
}

// Whether a vial ends up as what a target asks for.
pub fn suits(draft: Sheet, index: Size, target: Target) -> Bool {
  draft.left(:vial(index)) >= target.amount
    and draft.request.is_near(draft.strength(:vial(index)), target.strength)
    and uncertainties.meets_limit(draft, index)
}
