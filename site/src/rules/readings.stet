// Takes in what the balance really showed.
import ./conflicts
import ./plan { Plan }
import ./promises
import ./reworking
import ./sheet { Purpose, Sheet, Source, has_samples_of, is_dose, vial_at }
import ./sizing
import ./weights { Weight }

// A light reading is refused because it can be mended, by adding a little more.
pub type Unweighable = too_light | between_steps

// Both sheets have this weighing, with the same weight, in a vial that's drawn from the same
// source.
spec fn is_same_weighing(before: Sheet, after: Sheet, position: Int) -> Bool {
  is_same_vial(before, after, position / 2)
    and weighed(before, position) == weighed(after, position)
}

spec fn is_same_vial(before: Sheet, after: Sheet, index: Int) -> Bool {
  0 <= index < min(before.vials.size, after.vials.size)
    and after.vials[index].source == before.vials[index].source
}

spec fn weighed(made: Sheet, position: Int) -> Int {
  vial = made.vials.get(position / 2) else return 0
  if position % 2 == 0 { vial.dose } else { vial.solvent }
}

// Records the next weighing, or corrects an earlier one, and reworks those that follow.
pub fn record(current: Plan, position: Size, reading: Weight) -> Plan {
  require position < current.sheet.done or current.sheet.next_weighing() == position

  // She's refused only what the balance can't weigh, or what can't have happened.
  spec balance = current.sheet.request.bench
  spec is_weighable = reading >= balance.minimum and reading % balance.step == 0
  claim if succeeds { is_weighable }
  claim if fails {
    not is_weighable or not conflicts.could_be_true(current.sheet.with_reading(position, reading))
  }

  claim if succeeds { result.sheet.done == max(current.sheet.done, position + 1) }
  claim if succeeds { weighed(result.sheet, position) == reading }
  claim if succeeds { is_same_vial(current.sheet, result.sheet, position / 2) }
  claim if succeeds { identical(result.sheet.request, current.sheet.request) }

  // Reworking never rewrites what she has already weighed, or what she drew it from.
  claim if succeeds {
    every other in 0..result.sheet.done {
      other == position or is_same_weighing(current.sheet, result.sheet, other)
    }
  }

  // Nor does it rewrite a loss.
  claim if succeeds {
    every index in 0..(current.sheet.done + 1) / 2 {
      result.sheet.vials[index].lost == current.sheet.vials[index].lost
    }
  }

  // No weighing that was only planned is passed off as a reading.
  claim if succeeds {
    every skipped in current.sheet.done..position { weighed(result.sheet, skipped) == 0 }
  }

  // No sample is lost while weights can still be found for the same tree, unless a correction has
  // put a spare right.
  claim if succeeds
      and sizing.size(current.sheet.with_reading(position, reading), :frugal) returns some(_) {
    has_samples_of(current.sheet, result.sheet)
      or (position < current.sheet.done and reworking.reinstates(current.sheet, result.sheet))
  }

  bench = current.sheet.request.bench
  if reading < bench.minimum { fail Unweighable.too_light }
  if reading % bench.step != 0 { fail Unweighable.between_steps }

  draft = current.sheet.with_reading(position, reading)
  if reading == current.sheet.weight_at(position) and plan.approve(draft) is some(unchanged) {
    return unchanged
  }

  if position < current.sheet.done {
    reworking.correct(current, draft)
  } else {
    reworking.rework(draft)
  }
}

// Forgets the latest reading, and that vial's loss with it.
pub fn forget_latest(current: Plan) -> Plan {
  claim identical(result.sheet.request, current.sheet.request)
  claim result.sheet.done <= current.sheet.done
  claim every kept in 0..result.sheet.done { is_same_weighing(current.sheet, result.sheet, kept) }

  // Just one reading goes. Any other position that's given up is a neat vial's solvent.
  claim if current.sheet.done > 0 {
    any dropped in result.sheet.done..current.sheet.done {
      every other in result.sheet.done..current.sheet.done {
        (weighed(current.sheet, other) > 0) == (other == dropped)
      }
    }
  }

  // That reading's vial has no loss afterward, and every earlier vial keeps its own.
  claim if current.sheet.last_reading() is some(taken) {
    every index, vial in result.sheet.vials {
      vial.lost == if index < taken / 2 { current.sheet.vials[index].lost } else { 0 }
    }
  }

  var draft = current.sheet
  latest = draft.last_reading() else return current
  proof promises.every_vial_has_a_dose(current, max(0, latest - 1) / 2)
  draft.vials[vial_at(latest)].lost = 0

  prove draft.weight_at(max(0, latest - 1) / 2 * 2) > 0

  // A neat vial before this one is open again, and can have solvent unless it has a loss.
  draft.done = draft.done_before(latest)
  prove every other in draft.done..current.sheet.done {
    (weighed(current.sheet, other) > 0) == (other == latest)
  }

  prove (draft.done + 1) / 2 == (latest + 1) / 2
  reworking.rework(draft) catch _ { panic("fewer readings can't conflict") }
}

// What a reading does to the rest of the plan, from the worst to the best.
pub type Effect = loses_sample | spoils(vial: Size) | changes_tree | keeps_tree

// A vial that's been begun, and was a target's sample, is no longer that.
spec fn is_spoiled(before: Sheet, after: Sheet, index: Int) -> Bool {
  0 <= index < min(min(before.vials.size, after.vials.size), (after.done + 1) / 2)
    and before.vials[index].purpose is :sample(id)
    and after.vials[index].purpose != :sample(id)
}

pub fn effect(before: Sheet, after: Sheet) -> Effect {
  require after.request.targets == before.request.targets

  // She's warned of every sample that's lost and every vial that's spoiled, and never falsely.
  claim (result == :loses_sample) == not has_samples_of(before, after)
  claim if result is :spoils(vial) { is_spoiled(before, after, vial) }
  claim if result is :changes_tree | :keeps_tree {
    every index, _ in after.vials { not is_spoiled(before, after, index) }
  }

  claim if result == :keeps_tree {
    after.vials.size == before.vials.size and every index, vial in before.vials {
      after.vials[index].source == vial.source and after.vials[index].purpose == vial.purpose
    }
  }

  if after.drops_a_sample_of(before) { return :loses_sample }
  for index in 0..after.started_count() {
    purpose = before.vials[index].purpose
    if purpose is :sample(_) and after.vials[index].purpose != purpose { return :spoils(index) }
  }

  if tree_of(before) == tree_of(after) { :keeps_tree } else { :changes_tree }
}

fn tree_of(made: Sheet) -> List<(Source, Purpose)> { made.vials.map(it => (it.source, it.purpose)) }

// Whether it's the uncertainty limit that keeps the tree from taking this reading.
pub fn breaks_limit(before: Sheet, position: Size, reading: Weight) -> Bool {
  if before.request.limit is none { return false }

  var draft = before.with_reading(position, reading)
  if sizing.size(draft, :frugal) is not none { return false }
  draft.request.limit = none
  sizing.size(draft, :frugal) is not none
}
