// A change may swap the next weighing for another, when she has already poured it, or rule out one
// that she has taken back. The page can't know whether she has poured it, so it keeps the earlier
// plan until she says.
import ./plan { Plan }
import ./retakes { Progress }
import ./sheet { Pour, Sheet, Source }

// `interrupted` is the plan whose next weighing she has yet to answer for.
pub type Watch { pub readonly latest: Progress, pub readonly interrupted: Plan? }
  // Going back to it neither adds a reading nor drops one, and gives none another source.
  claim if @interrupted is some(earlier) { is_as_far_on(earlier.sheet, @latest.plan.sheet) }

  // The question is about a real weighing, which is no longer the next.
  claim if @interrupted is some(earlier) {
    next_pour(earlier.sheet) is not none
      and next_pour(earlier.sheet) != next_pour(@latest.plan.sheet)
  }

  claim if @interrupted is not none {
    @latest.plan.sheet.done > 0 or next_pour(@latest.plan.sheet) is not none
  }

// Picks up where a saved one left off.
pub fn Watch.new(latest: Progress, interrupted: Plan?) -> Watch {
  var watch = Watch { latest: Progress(interrupted else latest.plan), interrupted: none }
  watch.follow(latest)
  watch
}

// Any question that stands comes through being saved and read.
pub proof fn outlasts_a_reload(watch: Watch) {
  claim if Watch.new(watch.latest, watch.interrupted) returns reloaded {
    identical(reloaded, watch)
  }
}

// Takes note of a new plan, however it came about.
pub fn Watch.follow(edit self, take next: Progress) {
  spec after = (old next).plan.sheet
  claim identical(@latest, old next)

  // She was told of no weighing if a question about a reading stood in its place.
  spec was_told = (old @interrupted) is not none or (old @latest).unasked() is none
  spec told = ((old @interrupted) else (old @latest).plan).sheet

  // She's never left free to record from another source, or into another vial, than she was told.
  claim if @interrupted is none
      and was_told
      and is_as_far_on(told, after)
      and told.next_weighing() is some(asked)
      and after.next_weighing() is some(offered) {
    offered == asked and after.vials[offered / 2].source == told.vials[asked / 2].source
  }

  // However many changes there are, the question is about the very plan from before the first.
  claim if @interrupted is some(earlier) { identical(earlier.sheet, told) }

  // Once she has a reading, a weighing that she was told to make never just vanishes.
  claim if after.done > 0 and after.next_weighing() is none {
    (@interrupted is not none)
      == (was_told and is_as_far_on(told, after) and told.next_weighing() is not none)
  }

  // With no reading, nothing to weigh raises no question.
  claim if after.done == 0 and after.next_weighing() is none { @interrupted is none }

  earlier = @interrupted else @latest.plan
  is_swapped = (@interrupted is not none or @latest.unasked() is none)
    and is_as_far_on(earlier.sheet, next.plan.sheet)
    and next_pour(earlier.sheet) is not none
    and next_pour(earlier.sheet) != next_pour(next.plan.sheet)
    and (next.plan.sheet.done > 0 or next_pour(next.plan.sheet) is not none)
  @interrupted = if is_swapped { earlier } else { none }
  @latest = next
}

// Had she poured the weighing at this position of the earlier plan?
pub data Question { earlier: Plan, position: Size, is_taken_back: Bool }

pub fn Watch.question(self) -> Question? {
  claim (result is none) == (@interrupted is none and @latest.unasked() is none)

  if @latest.taken_back is some(taken) and @latest.unasked() is some(position) {
    return Question { earlier: taken.before, position, is_taken_back: true }
  }

  earlier = try @interrupted
  Question { earlier, position: try earlier.sheet.next_weighing(), is_taken_back: false }
}

// With no question, what's left to weigh begins with just the readings that she took back: in their
// order, from their sources and into their vials.
pub proof fn taken_back_is_asked_for_or_about(watch: Watch, position: Size) {
  spec made = watch.latest.plan.sheet
  claim if watch.question() returns none
      and watch.latest.taken_back is some(taken)
      and made.done <= position < taken.end {
    poured = taken.before.sheet
    if poured.weight_at(position) > 0 {
      position / 2 < made.vials.size
        and made.weight_at(position) > 0
        and made.vials[position / 2].source == poured.vials[position / 2].source
    } else {
      position / 2 >= made.vials.size or made.weight_at(position) == 0
    }
  }
}

// She hadn't poured it. If both kinds of question stand, and are about the same weighing, that
// answers both.
pub fn Watch.dismiss(edit self) {
  claim identical(@latest.plan, old @latest.plan)
  claim @latest.unasked() is none
  claim if (old @latest).unasked() is none {
    @interrupted is none and identical(@latest, old @latest)
  }

  asked = @question() else return
  if @interrupted is some(earlier)
      and next_pour(earlier.sheet) == asked.earlier.sheet.pour_at(asked.position) {
    @interrupted = none
  }

  if asked.is_taken_back { @latest = @latest.without(asked.position) }
}

// The same weighings have been read in both, though one may have been corrected.
fn is_as_far_on(first: Sheet, second: Sheet) -> Bool {
  require first.done <= first.position_count() and second.done <= second.position_count()
  claim result
    == (first.done == second.done and every index in 0..(first.done + 1) / 2 {
      first.vials[index].source == second.vials[index].source
    })

  first.done == second.done and sources_begun(first) == sources_begun(second)
}

fn sources_begun(made: Sheet) -> List<Source> { made.started().vials.map(it => it.source) }

fn next_pour(made: Sheet) -> Pour? { made.pour_at(try made.next_weighing()) }
