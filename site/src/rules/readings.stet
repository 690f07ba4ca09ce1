// Takes in what the balance really showed.
import ./plan { Plan }
import ./reworking
import ./sheet { Purpose, Sheet, Source, is_dose }
import ./weights { Weight }

// A light reading is refused because it can be mended, by adding a little more.
pub type Unweighable = too_light | between_steps

// Records the next weighing, or corrects an earlier one, and reworks those that follow.
pub fn record(current: Plan, position: Size, reading: Weight) -> Plan {
  require position < current.sheet.done or current.sheet.next_weighing() == position
  claim if succeeds { result.sheet.done == max(current.sheet.done, position + 1) }
  claim if succeeds { result.sheet.weight_at(position) == reading }
  claim if succeeds { identical(result.sheet.request, current.sheet.request) }

  // Reworking never rewrites what she has already weighed.
  claim if succeeds {
    every other in 0..current.sheet.done {
      other == position or result.sheet.weight_at(other) == current.sheet.weight_at(other)
    }
  }

  bench = current.sheet.request.bench
  if reading < bench.minimum { fail Unweighable.too_light }
  if reading % bench.step != 0 { fail Unweighable.between_steps }

  draft = current.sheet.with_reading(position, reading)
  if reading == current.sheet.weight_at(position) and plan.approve(draft) is some(unchanged) {
    return unchanged
  }

  reworking.rework(draft)
}

// Forgets the latest reading.
pub fn take_back(current: Plan) -> Plan {
  var draft = current.sheet
  draft.done = draft.last_reading() else return current

  // A vial before this one that was left neat can have solvent again.
  draft.done = if draft.last_reading() is some(earlier) { earlier + 1 } else { 0 }
  reworking.rework(draft) catch _ { panic("fewer readings can't conflict") }
}

// What a reading does to the rest of the plan, from the worst to the best.
pub type Effect = loses_sample | spoils(vial: Size) | changes_tree | keeps_tree

pub fn effect(before: Sheet, after: Sheet) -> Effect {
  if after.drops_a_sample_of(before) { return :loses_sample }
  for index in 0..after.started_count() {
    if before.vials[index].purpose is :sample(_) and after.vials[index].purpose is :spare(_) {
      return :spoils(index)
    }
  }

  if tree_of(before) == tree_of(after) { :keeps_tree } else { :changes_tree }
}

fn tree_of(made: Sheet) -> List<(Source, Purpose)> { made.vials.map(it => (it.source, it.purpose)) }
