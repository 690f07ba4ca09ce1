// Decides which of the started vials are samples. One that has missed its target becomes a spare,
// which can still be drawn from, and its target is left to be planned again.
import ./plan { Plan }
import ./sheet { Sheet, has_same_facts }
import ./sizing

// `facts` has only the vials that are started, and no conflict.
pub fn judge(take facts: Sheet) -> Plan {
  claim has_same_facts(old facts, result.sheet)

  demote_unfit(edit facts)
  reinstate_fit(edit facts)
  resume_open_vial(edit facts)
  conclude(facts)
}

// This is `judge` for a correction, which may put an earlier try right while its replacement is
// under way. So an open vial that's a sample has first call on its target.
pub fn judge_correction(take facts: Sheet) -> Plan {
  claim has_same_facts(old facts, result.sheet)

  is_under_way = facts.open_vial() is some(open) and facts.vials[open].purpose is :sample(_)
  if not is_under_way { return judge(facts) }

  demote_unfit(edit facts)
  resume_open_vial(edit facts)
  reinstate_fit(edit facts)
  conclude(facts)
}

// Whether a spare in `before` is its sample in `judged`, and wouldn't be without the correction.
pub fn puts_a_spare_right(before: Sheet, judged: Sheet) -> Bool {
  facts = before.started()
  uncorrected = judge_correction(facts).sheet
  for index, vial in facts.vials {
    :spare(id) = vial.purpose else continue
    if judged.vials[index].purpose == :sample(id) and uncorrected.sample_of(id) != index {
      return true
    }
  }

  false
}

// The open vial isn't fit yet. `resume_open_vial` sees whether it can become so.
fn demote_unfit(edit facts: Sheet) {
  for index in 0..facts.vials.size {
    :sample(id) = facts.vials[index].purpose else continue
    is_fit = index < facts.closed_count()
      and facts.request.target(id) is some(target)
      and plan.suits(facts, index, target)
    if not is_fit { facts.vials[index].purpose = :spare(id) }
  }
}

// The latest try at a target has first call on it, so that a vial she accepts is the one that's
// used.
fn reinstate_fit(edit facts: Sheet) {
  for index in reverse 0..facts.vials.size {
    :spare(id) = facts.vials[index].purpose else continue
    awaits_solvent = facts.open_vial() == index and facts.vials[index].solvent > 0
    if awaits_solvent or facts.sample_of(id) is not none { continue }

    target = facts.request.target(id) else continue
    if plan.suits(facts, index, target) { facts.vials[index].purpose = :sample(id) }
  }
}

// A spare that has only its dose is the sample, if some solvent would make it so.
fn resume_open_vial(edit facts: Sheet) {
  if facts.open_vial() is some(open) and facts.vials[open].purpose is :spare(id) {
    var hopeful = facts
    hopeful.vials[open].purpose = :sample(id)
    if sizing.size(hopeful, :frugal) is not none { facts = hopeful }
  }
}

// Only now may a vial take over a target that it wasn't begun for.
fn conclude(take facts: Sheet) -> Plan {
  for index in reverse 0..facts.closed_count() {
    if facts.vials[index].purpose is :sample(_) { continue }
    target = facts.missing().first_where(it => plan.suits(facts, index, it)) else continue
    facts.vials[index].purpose = :sample(target.id)
  }

  sizing.size(facts, :frugal) else panic("readings that don't conflict keep the rules")
}
