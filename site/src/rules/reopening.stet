// Plans so that readings which she has taken back are asked for again. They may be in their vials
// already, and only have been mistyped.
import ./judging
import ./plan { Plan }
import ./reworking
import ./routing
import ./sheet { Purpose, Sheet, Vial, diluted, extends_tree, has_same_facts, vial_at }
import ./sizing
import ./taken_back { TakenBack }

// Returns a plan like `proposed` that asks for the rest of the readings in `taken`, if one is
// found. `previous` is the plan that she last saw.
pub fn reopen(proposed: Plan, previous: Sheet, taken: TakenBack) -> Plan? {
  require proposed.sheet.done < taken.end <= taken.before.sheet.position_count()
  require proposed.sheet.done <= previous.position_count()
  claim if result is some(reopened) { has_same_facts(proposed.sheet, reopened.sheet) }

  made = proposed.sheet
  var best = if_it_asks(proposed, taken)

  // A source that's taken for a sample may have too little left for the vials that drew on it.
  for is_judged in [true, false] {
    if best is some(found) and count_strays(found.sheet, taken) == 0 { break }

    grown = regrow(made, if is_judged { none } else { previous }, taken) else continue
    if best is some(found)
        and count_strays(found.sheet, taken) <= count_strays(grown.sheet, taken) {
      continue
    }

    best = grown
  }

  best else as_recorded(made, taken)
}

// Finds weights for the same tree, which still ask for any readings that she has taken back.
pub fn resize(take draft: Sheet, taken: read TakenBack?) -> Plan? {
  claim if result is some(sized) { has_same_facts(old draft, sized.sheet) }
  claim if result is some(sized) { extends_tree(old draft, sized.sheet) }

  sized = try sizing.size(draft, :frugal)
  if_it_asks(sized, taken else return sized)
}

fn if_it_asks(candidate: Plan, taken: TakenBack) -> Plan? {
  if taken.first_difference(candidate.sheet) is none { candidate } else { none }
}

// What a vial was poured for, unless it has since been begun as a sample.
fn aim_of(made: Sheet, taken: TakenBack, index: Size) -> Purpose {
  purpose = made.vials[index].purpose
  is_under_way = index < made.started_count() and purpose is :sample(_)
  if is_under_way { purpose } else { taken.before.sheet.vials[index].purpose.aim() }
}

// How many of those vials are meant for something other than they were, though that's still wanted.
fn count_strays(made: Sheet, taken: TakenBack) -> Int {
  var count = 0
  for index in made.closed_count()..=taken.last_vial() {
    aim = aim_of(made, taken, index)
    is_unwanted = aim is :sample(id)
      and (made.request.target(id) is none or (made.sample_of(id) is some(other) and other < index))
    if made.vials[index].purpose != aim and not is_unwanted { count += 1 }
  }

  count
}

// Adds those vials one by one, each for the best use that weights can be found for, and then plans
// the rest. The earlier vials keep the purposes that they have in `previous`, or else are judged.
fn regrow(made: Sheet, previous: read Sheet?, taken: TakenBack) -> Plan? {
  require made.done < taken.end <= taken.before.sheet.position_count()
  claim if result is some(grown) { has_same_facts(made, grown.sheet) }

  // A vial that she went past without solvent mustn't get any.
  var stem = made.started().keeping_neat(taken.before.sheet)
  first = stem.closed_count()
  purposes = (previous else judging.judge(stem).sheet).vials[..first].map(it => it.purpose)
  for index, purpose in purposes { stem.vials[index].purpose = purpose }
  for index in first..=taken.last_vial() { stem = try with_vial(stem, taken, index) }

  grown = routing.complete(try plan.approve(stem))
  if_it_asks(try grown.with_done(made.done), taken)
}

fn with_vial(take stem: Sheet, taken: TakenBack, index: Size) -> Sheet? {
  require stem.closed_count() <= index < taken.before.sheet.vials.size
  claim if result is some(longer) { has_same_facts(old stem, longer) }

  if index == stem.vials.size {
    stem.vials.push(Vial { ..taken.before.sheet.vials[index], lost: 0 })
  }

  for purpose in uses_for(stem, taken, index) {
    stem.vials[index].purpose = purpose
    sized = sizing.size_roomy_if_possible(stem) else continue
    difference = taken.first_difference(sized.sheet) else return sized.sheet
    if vial_at(difference) > index { return sized.sheet }
  }

  none
}

// A vial whose target has gone, been taken over or is out of its reach can still be an
// intermediate.
fn uses_for(stem: Sheet, taken: TakenBack, index: Size) -> List<Purpose> {
  vial = stem.vials[index]
  aim = aim_of(stem, taken, index)
  as_mixed = Purpose.intermediate(
    diluted(
      stem.strength(vial.source),
      vial.dose,
      vial.dose + taken.before.sheet.vials[index].solvent,
    )
  )

  :sample(id) = aim else return [aim, as_mixed]
  target = stem.request.target(id) else return [as_mixed]
  [aim, :intermediate(target.strength), as_mixed]
}

// The last resort is to ask for the very weights that she had recorded.
fn as_recorded(made: Sheet, taken: TakenBack) -> Plan? {
  require made.done < taken.end <= taken.before.sheet.position_count()
  claim if result is some(found) { has_same_facts(made, found.sheet) }

  var draft = made.started()
  if made.open_vial() is some(open) {
    draft.vials[open].solvent = taken.before.sheet.vials[open].solvent
  }

  for vial in taken.before.sheet.vials[made.started_count()..taken.last_vial() + 1] {
    purpose = if vial.purpose is :sample(id) { Purpose.spare(id) } else { vial.purpose }
    draft.vials.push(Vial { ..vial, purpose, lost: 0 })
  }

  var whole =
    copy (reworking.rework(Sheet { ..draft, done: taken.end }) catch _ { return none }).sheet

  // Weights are never planned for a spare.
  for index in made.closed_count()..=taken.last_vial() {
    if whole.vials[index].purpose is :spare(_) {
      whole.vials[index].purpose = :intermediate(whole.strength(:vial(index)))
    }
  }

  if_it_asks(try plan.approve(Sheet { ..whole, done: made.done }), taken)
}
