// Takes in what a finished vial has lost.
import ./conflicts { could_be_true }
import ./plan { Plan }
import ./promises { drawn, strength_by_weight }
import ./reworking
import ./routing
import ./sheet { Sheet, Source, has_same_facts, has_samples_of }
import ./sureness { product }
import ./weights { Weight }

// The first `count` vials are made of the same weights, from the same sources.
spec fn has_same_recipes(before: Sheet, after: Sheet, count: Int) -> Bool {
  count <= min(before.vials.size, after.vials.size) and every index in 0..count {
    after.vials[index].source == before.vials[index].source
      and after.vials[index].dose == before.vials[index].dose
      and after.vials[index].solvent == before.vials[index].solvent
  }
}

// How many vials have had all of their weighings. The last may have needed no solvent.
spec fn finished(made: Sheet) -> Int {
  is_neat = made.vials.get(made.done / 2) is some(vial) and vial.solvent == 0
  if made.done % 2 == 1 and is_neat { made.done / 2 + 1 } else { made.done / 2 }
}

// Like `note`, but if the figure puts back just what has changed since the plan `before_change`,
// that plan comes back. Planning afresh might not find it again.
pub fn enter(current: Plan, before_change: Plan?, index: Size, lost: Weight) -> Plan {
  require index < current.sheet.finished_count()

  // Either way it's recorded as given, and every reading, setting and other loss stays.
  claim if succeeds {
    has_same_facts(current.sheet.with_loss(index, lost), result.sheet)
  }

  spec is_put_back = lost != current.sheet.vials[index].lost
    and before_change is some(earlier)
    and has_same_facts(current.sheet.with_loss(index, lost), earlier.sheet)
  claim if is_put_back { succeeds and identical(some(result), before_change) }
  claim if not is_put_back and note(current, index, lost) returns noted {
    succeeds and identical(result, noted)
  }

  if lost != current.sheet.vials[index].lost
      and before_change is some(earlier)
      and agree(current.sheet.with_loss(index, lost), earlier.sheet) {
    return earlier
  }

  note(current, index, lost)
}

// Whether two sheets have the same request, readings and losses.
fn agree(first: Sheet, second: Sheet) -> Bool {
  require first.done <= first.position_count() and second.done <= second.position_count()
  claim result == has_same_facts(first, second)

  if first.request != second.request or first.done != second.done { return false }
  for index in 0..first.started_count() {
    (one, other) = (first.vials[index], second.vials[index])
    if (one.source, one.dose, one.lost) != (other.source, other.dose, other.lost) { return false }
    if index < first.closed_count() and one.solvent != other.solvent { return false }
  }

  true
}

// A loss that's put straight back leaves the very plan from before.
pub proof fn putting_back_restores(before: Plan, index: Size, lost: Weight) {
  require index < before.sheet.finished_count() and lost != before.sheet.vials[index].lost

  claim if note(before, index, lost) returns noted
      and enter(noted, before, index, before.sheet.vials[index].lost) returns restored {
    identical(restored, before)
  }
}

// The figure replaces the vial's old one. If the plan can't spare it, the rest is reworked.
pub fn note(current: Plan, index: Size, lost: Weight) -> Plan {
  require index < current.sheet.finished_count()

  // She's refused only a loss of more than her readings left in the vial.
  spec before = current.sheet
  spec given = drawn(before.vials[..(before.done + 1) / 2], :vial(index))
  claim succeeds == (lost + given <= before.vials[index].dose + before.vials[index].solvent)

  // It's recorded as given, and leaves every reading, other loss and finished vial as it was.
  claim if succeeds { result.sheet.vials[index].lost == lost }
  claim if succeeds { has_same_facts(before.with_loss(index, lost), result.sheet) }
  claim if succeeds {
    has_same_recipes(before, result.sheet, before.finished_count())
  }

  // If the plan can spare it, nothing else changes.
  claim if succeeds
      and lost >= before.vials[index].lost
      and plan.approve(before.with_loss(index, lost)) returns some(spared) {
    identical(result, spared)
  }

  // Lowering or clearing it never costs her a sample.
  claim if succeeds and lost <= before.vials[index].lost { has_samples_of(before, result.sheet) }

  proof finished_vials_are_counted(current)
  proof what_could_be_lost(current, index, lost)

  made = current.sheet
  is_lower = lost < made.vials[index].lost
  if not is_lower and plan.approve(made.with_loss(index, lost)) is some(spared) {
    proof conflicts.a_plan_could_be_true(spared)
    return spared
  }

  // A neat vial is finished while it's still open, and solvent would change its strength.
  closed = plan.approve(made.keeping_neat(made)) else panic("closing a neat vial breaks no rule")
  replan(closed, index, lost).with_done(made.done) else panic("a neat vial needs no second reading")
}

fn replan(current: Plan, index: Size, lost: Weight) -> Plan {
  proved require index < current.sheet.closed_count()

  spec before = current.sheet
  spec given = drawn(before.vials[..(before.done + 1) / 2], :vial(index))
  claim succeeds == (lost + given <= before.vials[index].dose + before.vials[index].solvent)
  claim if succeeds { has_same_facts(before.with_loss(index, lost), result.sheet) }
  claim if succeeds and lost <= before.vials[index].lost { has_samples_of(before, result.sheet) }

  proof conflicts.a_plan_could_be_true(current)
  proof what_could_be_lost(current, index, lost)

  made = current.sheet
  draft = made.with_loss(index, lost)
  if lost > made.vials[index].lost { return reworking.rework(draft) }

  // A mistyped figure mustn't leave her with a detour that only it called for.
  prove could_be_true(made.started())
  prove could_be_true(draft.started()) == could_be_true(draft)
  fresh = reworking.rework(draft.started())
  was_in_the_way = reworking.rework(made.started()).sheet.with_loss(index, lost) != fresh.sheet
  if was_in_the_way and not fresh.sheet.drops_a_sample_of(made) {
    prove has_samples_of(made, fresh.sheet)  // Without this, the proof needs the longer search.
    return fresh
  }

  routing.complete(plan.approve(draft) else panic("a lower loss breaks no rule"))
}

// A loss never changes the strength or the uncertainty of a finished vial. An uncertainty is one
// `product` divided by another.
pub proof fn finished_vials_stay_as_made(
  current: Plan,
  index: Size,
  lost: Weight,
  vial: Size,
  error: Int,
) {
  require index < current.sheet.finished_count() and vial < current.sheet.finished_count()

  claim if note(current, index, lost) returns noted {
    identical(noted.sheet.request, current.sheet.request)
      and identical(strength_by_weight(noted.sheet, vial), strength_by_weight(current.sheet, vial))
      and product(noted.sheet, vial, error) == product(current.sheet, vial, error)
  }

  if note(current, index, lost) returns noted {
    same_recipes_make_the_same(current.sheet, noted.sheet, vial, error)
  }
}

proof fn same_recipes_make_the_same(before: Sheet, after: Sheet, vial: Size, error: Int) {
  require identical(after.request, before.request) and has_same_recipes(before, after, vial + 1)
  claim identical(strength_by_weight(after, vial), strength_by_weight(before, vial))
  claim product(after, vial, error) == product(before, vial, error)

  decreases vial

  if before.vials[vial].source is :vial(source) and source < vial {
    same_recipes_make_the_same(before, after, source, error)
  }
}

proof fn finished_vials_are_counted(current: Plan) {
  claim if current.sheet.finished_count() returns count { count == finished(current.sheet) }

  spec made = current.sheet
  spec first = finished(made)
  if first < made.vials.size {
    promises.every_vial_has_a_dose(current, first)
    spec next = max(made.done, 2 * first)
    prove next / 2 == first and made.weight_at(next) > 0
  }
}

proof fn what_could_be_lost(current: Plan, index: Size, lost: Weight) {
  require index < finished(current.sheet)

  spec made = current.sheet
  spec given = drawn(made.vials[..(made.done + 1) / 2], :vial(index))
  claim could_be_true(made.with_loss(index, lost))
    == (lost + given <= made.vials[index].dose + made.vials[index].solvent)

  conflicts.a_plan_could_be_true(current)
  spec count = (made.done + 1) / 2
  prove every source: Source {
    drawn(made.with_loss(index, lost).vials[..count], source) == drawn(made.vials[..count], source)
  }
}
