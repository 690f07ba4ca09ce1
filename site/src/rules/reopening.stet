// Plans so that readings which she has taken back are asked for again. They may be in their vials
// already, and only have been mistyped.
import ./judging
import ./plan { Plan }
import ./reworking
import ./routing
import ./sheet {
  Purpose, Sheet, Source, Vial, diluted, dose_position, extends_tree, has_same_facts, vial_at,
}
import ./sizing

// Where a weighing's vial is drawn from, if the sheet has that weighing.
pub fn source_at(made: Sheet, position: Size) -> Source? {
  vial = try made.vials.get(vial_at(position))
  if made.weight_at(position) > 0 { vial.source } else { none }
}

// The first position before `end` at which what's left to weigh isn't what was poured.
pub fn first_difference(made: Sheet, poured: Sheet, end: Size) -> Size? {
  claim if result is some(found) {
    made.done <= found < end and source_at(made, found) != source_at(poured, found)
  }

  claim every position in made.done..(result else end) {
    source_at(made, position) == source_at(poured, position)
  }

  for position in made.done..end {
    if source_at(made, position) != source_at(poured, position) { return position }
  }

  none
}

// Returns a plan like `proposed` that asks for the rest of the readings in `poured`, if one is
// found. `previous` is the plan that she last saw.
pub fn reopen(proposed: Plan, previous: Sheet, poured: Sheet) -> Plan? {
  require proposed.sheet.done < poured.done <= poured.position_count()
  require proposed.sheet.done <= previous.position_count()
  claim if result is some(reopened) { has_same_facts(proposed.sheet, reopened.sheet) }

  made = proposed.sheet
  var best = if_it_asks(proposed, poured)

  // A source that's taken for a sample may have too little left for the vials that drew on it.
  for is_judged in [true, false] {
    if best is some(found) and count_strays(found.sheet, poured) == 0 { break }

    grown = regrow(made, if is_judged { none } else { previous }, poured) else continue
    if best is some(found)
        and count_strays(found.sheet, poured) <= count_strays(grown.sheet, poured) {
      continue
    }

    best = grown
  }

  best else as_recorded(made, poured)
}

// Finds weights for the same tree, which still ask for any readings that she has taken back.
pub fn resize(take draft: Sheet, poured: read Sheet?) -> Plan? {
  claim if result is some(sized) { has_same_facts(old draft, sized.sheet) }
  claim if result is some(sized) { extends_tree(old draft, sized.sheet) }

  sized = try sizing.size(draft, :frugal)
  if_it_asks(sized, poured else return sized)
}

fn if_it_asks(candidate: Plan, poured: Sheet) -> Plan? {
  if first_difference(candidate.sheet, poured, poured.done) is none { candidate } else { none }
}

// What a vial was poured for, unless it has since been begun as a sample.
fn aim_of(made: Sheet, poured: Sheet, index: Size) -> Purpose {
  purpose = made.vials[index].purpose
  is_under_way = index < made.started_count() and purpose is :sample(_)
  if is_under_way { purpose } else { poured.vials[index].purpose.aim() }
}

// How many of those vials are meant for something other than they were, though that's still wanted.
fn count_strays(made: Sheet, poured: Sheet) -> Int {
  var count = 0
  for index in made.closed_count()..poured.started_count() {
    aim = aim_of(made, poured, index)
    is_unwanted = aim is :sample(id)
      and (made.request.target(id) is none or (made.sample_of(id) is some(other) and other < index))
    if made.vials[index].purpose != aim and not is_unwanted { count += 1 }
  }

  count
}

// Adds those vials one by one, each for the best use that weights can be found for, and then plans
// the rest. The earlier vials keep the purposes that they have in `previous`, or else are judged.
fn regrow(made: Sheet, previous: read Sheet?, poured: Sheet) -> Plan? {
  require made.done < poured.done <= poured.position_count()
  claim if result is some(grown) { has_same_facts(made, grown.sheet) }

  // A vial that she went past without solvent mustn't get any.
  var stem = made.started().keeping_neat(poured)
  first = stem.closed_count()
  purposes = (previous else judging.judge(stem).sheet).vials[..first].map(it => it.purpose)
  for index, purpose in purposes { stem.vials[index].purpose = purpose }
  for index in first..poured.started_count() { stem = try with_vial(stem, poured, index) }

  grown = routing.complete(try plan.approve(stem))
  if_it_asks(try grown.with_done(made.done), poured)
}

fn with_vial(take stem: Sheet, poured: Sheet, index: Size) -> Sheet? {
  require stem.closed_count() <= index < poured.vials.size
  claim if result is some(longer) { has_same_facts(old stem, longer) }

  if index == stem.vials.size { stem.vials.push(Vial { ..poured.vials[index], lost: 0 }) }
  for purpose in uses_for(stem, poured, index) {
    stem.vials[index].purpose = purpose
    sized = sizing.size_roomy_if_possible(stem) else continue
    if first_difference(sized.sheet, poured, min(poured.done, dose_position(index + 1))) is none {
      return sized.sheet
    }
  }

  none
}

// A vial whose target has gone, been taken over or is out of its reach can still be an
// intermediate.
fn uses_for(stem: Sheet, poured: Sheet, index: Size) -> List<Purpose> {
  vial = stem.vials[index]
  aim = aim_of(stem, poured, index)
  as_mixed = Purpose.intermediate(
    diluted(stem.strength(vial.source), vial.dose, vial.dose + poured.vials[index].solvent)
  )

  :sample(id) = aim else return [aim, as_mixed]
  target = stem.request.target(id) else return [as_mixed]
  [aim, :intermediate(target.strength), as_mixed]
}

// The last resort is to ask for the very weights that she had recorded.
fn as_recorded(made: Sheet, poured: Sheet) -> Plan? {
  require made.done < poured.done <= poured.position_count()
  claim if result is some(found) { has_same_facts(made, found.sheet) }

  var draft = made.started()
  if made.open_vial() is some(open) { draft.vials[open].solvent = poured.vials[open].solvent }

  for vial in poured.vials[made.started_count()..poured.started_count()] {
    purpose = if vial.purpose is :sample(id) { Purpose.spare(id) } else { vial.purpose }
    draft.vials.push(Vial { ..vial, purpose, lost: 0 })
  }

  var whole =
    copy (reworking.rework(Sheet { ..draft, done: poured.done }) catch _ { return none }).sheet

  // Weights are never planned for a spare.
  for index in made.closed_count()..poured.started_count() {
    if whole.vials[index].purpose is :spare(_) {
      whole.vials[index].purpose = :intermediate(whole.strength(:vial(index)))
    }
  }

  if_it_asks(try plan.approve(Sheet { ..whole, done: made.done }), poured)
}
