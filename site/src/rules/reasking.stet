// Finds a plan that asks again for the readings that she has taken back.
import ./judging
import ./plan { Plan }
import ./reworking
import ./routing
import ./sheet { Purpose, Sheet, Vial, diluted, extends_tree, has_same_facts, vial_at }
import ./sizing
import ./taken_back { TakenBack }

// `proposed` was planned as if nothing had been taken back, and `last_seen` is the plan that she
// was looking at. These are tried in turn:
//
// 1. `proposed` itself.
// 2. `rebuild`, with the closed vials judged afresh.
// 3. `rebuild`, with the closed vials as she last saw them. A source that's judged to be a sample
//    may have too little left for the vials that drew on it.
// 4. `with_recorded_weights`, only if none of those asks for the readings.
//
// Of the first three, the one with the fewest strays wins, and the earlier one wins a tie.
pub fn find_plan(proposed: Plan, last_seen: Sheet, taken: TakenBack) -> Plan? {
  require proposed.sheet.done < taken.end <= taken.before.sheet.position_count()
  require proposed.sheet.done <= last_seen.position_count()
  claim if result is some(found) { has_same_facts(proposed.sheet, found.sheet) }

  made = proposed.sheet
  var best = if_it_asks(proposed, taken)
  if has_no_strays(best, taken) { return best }

  judged = judging.judge(stem_of(made, taken))
  best = with_fewer_strays(best, rebuild(made, judged.sheet, taken), taken)
  if has_no_strays(best, taken) { return best }

  best = with_fewer_strays(best, rebuild(made, last_seen, taken), taken)
  best else with_recorded_weights(made, taken)
}

// Finds weights for the same tree, which still ask for any readings that she has taken back.
pub fn resize(take draft: Sheet, taken: read TakenBack?) -> Plan? {
  claim if result is some(sized) { has_same_facts(old draft, sized.sheet) }
  claim if result is some(sized) { extends_tree(old draft, sized.sheet) }

  sized = try sizing.size(draft, :frugal)
  if_it_asks(sized, taken else return sized)
}

fn if_it_asks(candidate: Plan, taken: TakenBack) -> Plan? {
  if taken.first_difference(candidate.sheet) is none { candidate } else { none }
}

// What a vial was poured for, unless it has since been begun as a sample.
fn aim_of(made: Sheet, taken: TakenBack, index: Size) -> Purpose {
  purpose = made.vials[index].purpose
  is_under_way = index < made.started_count() and purpose is :sample(_)
  if is_under_way { purpose } else { taken.before.sheet.vials[index].purpose.aim() }
}

// A *stray* is a vial that's asked for again, but for something other than its aim, though that's
// still wanted.
fn count_strays(made: Sheet, taken: TakenBack) -> Int {
  var count = 0
  for index in made.closed_count()..=taken.last_vial() {
    aim = aim_of(made, taken, index)
    is_unwanted = aim is :sample(id)
      and (made.request.target(id) is none or (made.sample_of(id) is some(other) and other < index))
    if made.vials[index].purpose != aim and not is_unwanted { count += 1 }
  }

  count
}

fn has_no_strays(candidate: read Plan?, taken: TakenBack) -> Bool {
  candidate is some(found) and count_strays(found.sheet, taken) == 0
}

fn with_fewer_strays(take first: Plan?, take second: Plan?, taken: TakenBack) -> Plan? {
  one = first else return second
  other = second else return one
  if count_strays(other.sheet, taken) < count_strays(one.sheet, taken) { other } else { one }
}

// The vials that are started. One that she went past without solvent mustn't get any.
fn stem_of(made: Sheet, taken: TakenBack) -> Sheet {
  made.started().keeping_neat(taken.before.sheet)
}

// Adds the vials that she had poured one by one, each for the best use that weights can be found
// for, and then plans the rest. The closed vials get the purposes that they have in `model`.
fn rebuild(made: Sheet, model: Sheet, taken: TakenBack) -> Plan? {
  require made.done < taken.end <= taken.before.sheet.position_count()
  claim if result is some(grown) { has_same_facts(made, grown.sheet) }

  var stem = stem_of(made, taken)
  first = stem.closed_count()
  for index in 0..first { stem.vials[index].purpose = model.vials[index].purpose }
  for index in first..=taken.last_vial() { stem = try with_vial(stem, taken, index) }

  grown = routing.complete(try plan.approve(stem))
  if_it_asks(try grown.with_done(made.done), taken)
}

fn with_vial(take stem: Sheet, taken: TakenBack, index: Size) -> Sheet? {
  require stem.closed_count() <= index < taken.before.sheet.vials.size
  claim if result is some(longer) { has_same_facts(old stem, longer) }

  poured = taken.before.sheet.vials[index]
  if index == stem.vials.size { stem.vials.push(Vial { ..poured, lost: 0 }) }
  for purpose in uses_for(stem, taken, index) {
    stem.vials[index].purpose = purpose
    sized = sizing.size_roomy_if_possible(stem) else continue

    // The vials after this one have yet to be added.
    difference = taken.first_difference(sized.sheet) else return sized.sheet
    if vial_at(difference) > index { return sized.sheet }
  }

  none
}

// A vial whose target has gone, been taken over or is out of its reach can still be an
// intermediate.
fn uses_for(stem: Sheet, taken: TakenBack, index: Size) -> List<Purpose> {
  vial = stem.vials[index]
  aim = aim_of(stem, taken, index)
  total = vial.dose + taken.before.sheet.vials[index].solvent
  as_mixed = Purpose.intermediate(diluted(stem.strength(vial.source), vial.dose, total))

  :sample(id) = aim else return [aim, as_mixed]
  target = stem.request.target(id) else return [as_mixed]
  [aim, :intermediate(target.strength), as_mixed]
}

// Asks for the very weights that she had recorded.
fn with_recorded_weights(made: Sheet, taken: TakenBack) -> Plan? {
  require made.done < taken.end <= taken.before.sheet.position_count()
  claim if result is some(found) { has_same_facts(made, found.sheet) }

  poured = taken.before.sheet.vials[..taken.last_vial() + 1]
  var draft = made.started()
  if made.open_vial() is some(open) { draft.vials[open].solvent = poured[open].solvent }
  for vial in poured[made.started_count()..] {
    purpose = if vial.purpose is :sample(id) { Purpose.spare(id) } else { vial.purpose }
    draft.vials.push(Vial { ..vial, purpose, lost: 0 })
  }

  var whole =
    copy (reworking.rework(Sheet { ..draft, done: taken.end }) catch _ { return none }).sheet

  // Weights are never planned for a spare.
  for index in made.closed_count()..poured.size {
    if whole.vials[index].purpose is :spare(_) {
      whole.vials[index].purpose = :intermediate(whole.strength(:vial(index)))
    }
  }

  if_it_asks(try plan.approve(Sheet { ..whole, done: made.done }), taken)
}
