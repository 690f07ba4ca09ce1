// Keeps the readings that she has taken back in mind, until she has typed them again.
//
// Whatever she does, the rest is first planned as if nothing had been taken back. Then
// `reasking.find_plan` looks for a plan that asks for those readings.
//
// - `take_back` always uses that plan.
// - `retype` uses it too. But if there's none, or it costs a sample, `resize` may keep the
//   tree that she last saw.
// - `correct` and `changed_to` use it only if it's harmless.
//
// If the plan still doesn't ask for one, `unasked` names it, and swaps.stet raises the question.
import ./plan { Plan }
import ./readings
import ./reasking { resize }
import ./reworking
import ./sheet { Sheet, has_same_facts, has_samples_of, vial_at }
import ./taken_back { TakenBack }
import ./weights { Weight }

// A plan, and the readings that it still owes her a turn to retype.
pub type Progress { pub readonly plan: Plan, pub readonly taken_back: TakenBack? }
  claim if @taken_back is some(taken) {
    @plan.sheet.done < taken.end <= taken.before.sheet.done
      and taken.before.sheet.weight_at(taken.end - 1) > 0
  }

// No reading that was taken back is forgotten, unless the plan has it again.
spec fn remembers(earlier: TakenBack?, after: Progress) -> Bool {
  if earlier is some(taken) {
    every position in after.plan.sheet.done..min(taken.end, taken.before.sheet.done) {
      if taken.before.sheet.weight_at(position) > 0 {
        after.taken_back is some(kept)
          and identical(kept.before, taken.before)
          and position < kept.end
      }
    }
  } else {
    after.taken_back is none
  }
}

// Readings that the plan already has are no longer owed.
pub fn Progress.new(take plan: Plan, take taken_back: TakenBack? = none) -> Progress {
  claim identical(result.plan, old plan) and remembers(old taken_back, result)

  if taken_back is some(taken) {
    end = taken.before.sheet.done_before(min(taken.end, taken.before.sheet.done))
    if end > plan.sheet.done {
      return Progress { plan, taken_back: TakenBack { ..taken, end } }
    }
  }

  Progress { plan, taken_back: none }
}

// The first reading that she took back, and that the plan won't ask for again in its turn.
pub fn Progress.unasked(self) -> Size? {
  taken = try @taken_back
  position = try taken.first_difference(@plan.sheet)

  // The plan may differ by giving solvent to a neat vial, which gets in the way of the next dose.
  taken.before.sheet.first_weighing_from(position)
}

// She hadn't poured this one, and so none after it either.
pub fn Progress.without(take self, position: Size) -> Progress {
  Progress { plan, taken_back } = take self
  Progress(plan, taken_back.map(it => TakenBack { ..it, end: min(it.end, position) }))
}

pub fn Progress.take_back(self) -> Progress {
  claim if readings.forget_latest(@plan) returns fewer {
    has_same_facts(fewer.sheet, result.plan.sheet)
  }

  // However many she takes back, the plan that's kept is the one from before the first.
  claim remembers(@taken_back else TakenBack { before: @plan, end: @plan.sheet.done }, result)

  taken = @taken_back else TakenBack { before: @plan, end: @plan.sheet.done }
  Progress(readings.forget_latest(@plan), taken).reasked(@plan.sheet)
}

// Records the next weighing, or corrects an earlier one.
pub fn Progress.record(self, position: Size, reading: Weight) -> Progress {
  require position < @plan.sheet.done or @plan.sheet.next_weighing() == position
  claim if succeeds { remembers(@taken_back, result) }

  // What she took back changes neither what's refused nor what's recorded.
  claim if readings.record(@plan, position, reading) returns recorded {
    succeeds and has_same_facts(recorded.sheet, result.plan.sheet)
  }

  // No weight that the same tree can take loses a sample.
  claim if succeeds
      and position >= @plan.sheet.done
      and resize(@plan.sheet.with_reading(position, reading), @taken_back) returns some(_) {
    has_samples_of(@plan.sheet, result.plan.sheet)
  }

  if position < @plan.sheet.done { return @correct(position, reading) }
  taken = @taken_back else return Progress(readings.record(@plan, position, reading))
  @retype(taken, position, reading)
}

fn Progress.correct(self, position: Size, reading: Weight) -> Progress {
  Progress(readings.record(@plan, position, reading), @taken_back).reasked_if_harmless()
}

fn Progress.retype(self, taken: TakenBack, position: Size, reading: Weight) -> Progress {
  recorded = readings.record(@plan, position, reading)
  judged = judge_as_begun(recorded, taken.before.sheet, vial_at(position))
  retyped = Progress(judged, taken).reasked(@plan.sheet)
  if retyped.unasked() is none and not retyped.plan.sheet.drops_a_sample_of(@plan.sheet) {
    return retyped
  }

  // The leeway has promised that a weight which the same tree can take does no harm.
  same_tree = resize(@plan.sheet.with_reading(position, reading), @taken_back)
  Progress(same_tree else return retyped, taken)
}

// A vial that was begun as a sample may be an intermediate only so as to be asked for. Once it has
// a reading, it's judged as that sample again.
fn judge_as_begun(current: Plan, before: Sheet, index: Size) -> Plan {
  claim has_same_facts(current.sheet, result.sheet)

  :sample(id) = before.vials[index].purpose.aim() else return current
  if current.sheet.vials[index].purpose is not :intermediate(_) { return current }

  var draft = copy current.sheet
  draft.vials[index].purpose = :spare(id)
  reworking.rework(draft) catch _ { panic("a plan's readings don't conflict") }
}

// Takes in a change to a setting, the samples or a loss.
pub fn Progress.changed_to(self, proposed: Plan) -> Progress {
  claim remembers(@taken_back, result)
  claim has_same_facts(proposed.sheet, result.plan.sheet)
  claim has_samples_of(proposed.sheet, result.plan.sheet)

  changed = Progress(proposed, @taken_back)
  if changed.unasked() is none { changed } else { changed.reasked_if_harmless() }
}

// If a change means that asking again would cost a sample, or end with a vial that's of no use,
// she's better asked whether she had poured it.
fn Progress.reasked_if_harmless(self) -> Progress {
  claim identical(result.taken_back, @taken_back)
  claim has_same_facts(@plan.sheet, result.plan.sheet)
  claim has_samples_of(@plan.sheet, result.plan.sheet)

  taken = @taken_back else return self
  reasked = @reasked(@plan.sheet)
  made = reasked.plan.sheet
  last = taken.last_vial()
  is_idle = last >= made.started_count()
    and made.vials.get(last)?.purpose is some(:intermediate(_))
    and made.given(:vial(last)) == 0
  keeps_samples = readings.effect(@plan.sheet, made) is :keeps_tree | :changes_tree
  if keeps_samples and not is_idle { reasked } else { self }
}

// If no plan is found that asks for the readings, this one is kept.
fn Progress.reasked(self, last_seen: Sheet) -> Progress {
  claim identical(result.taken_back, @taken_back)
  claim has_same_facts(@plan.sheet, result.plan.sheet)

  taken = @taken_back else return self
  Progress { ..self, plan: reasking.find_plan(@plan, last_seen, taken) else return self }
}
