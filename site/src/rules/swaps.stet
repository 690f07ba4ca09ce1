// A change may swap the next weighing for another, when she has already poured it. The page can't
// know whether she has, so it keeps the plan from before the change until she says.
import ./plan { Plan }
import ./sheet { Sheet, Source }

// `interrupted` is the plan whose next weighing she has yet to answer for.
pub type Watch { pub readonly latest: Plan, pub readonly interrupted: Plan? }
  // Going back to it neither adds a reading nor drops one, and gives none another source.
  claim if @interrupted is some(earlier) { is_as_far_on(earlier.sheet, @latest.sheet) }

  // The question is about a real weighing, which is no longer the next.
  claim if @interrupted is some(earlier) {
    next_pour(earlier.sheet) is not none and next_pour(earlier.sheet) != next_pour(@latest.sheet)
  }

  claim if @interrupted is not none {
    @latest.sheet.done > 0 or next_pour(@latest.sheet) is not none
  }

// Picks up where a saved one left off.
pub fn Watch.new(latest: Plan, interrupted: Plan?) -> Watch {
  var watch = Watch { latest: interrupted else latest, interrupted: none }
  watch.follow(latest)
  watch
}

// Any question that stands comes through being saved and read.
pub proof fn outlasts_a_reload(watch: Watch) {
  claim if Watch.new(watch.latest, watch.interrupted) returns reloaded {
    identical(reloaded, watch)
  }
}

// Takes note of a new plan, however it came about.
pub fn Watch.follow(edit self, take next: Plan) {
  spec after = (old next).sheet
  claim identical(@latest, old next)

  // She's never left free to record from another source, or into another vial, than she was told.
  spec told = ((old @interrupted) else (old @latest)).sheet
  claim if @interrupted is none
      and is_as_far_on(told, after)
      and told.next_weighing() is some(asked)
      and after.next_weighing() is some(offered) {
    offered == asked and after.vials[offered / 2].source == told.vials[asked / 2].source
  }

  // However many changes there are, the question is about the very plan from before the first.
  claim if @interrupted is some(earlier) { identical(earlier.sheet, told) }

  // Once she has a reading, a weighing that she was told to make never just vanishes.
  claim if after.done > 0 and after.next_weighing() is none {
    (@interrupted is not none) == (is_as_far_on(told, after) and told.next_weighing() is not none)
  }

  // With no reading, nothing to weigh raises no question.
  claim if after.done == 0 and after.next_weighing() is none { @interrupted is none }

  earlier = @interrupted else @latest
  is_swapped = is_as_far_on(earlier.sheet, next.sheet)
    and next_pour(earlier.sheet) is not none
    and next_pour(earlier.sheet) != next_pour(next.sheet)
    and (next.sheet.done > 0 or next_pour(next.sheet) is not none)
  @interrupted = if is_swapped { earlier } else { none }
  @latest = next
}

// She hadn't poured it.
pub fn Watch.dismiss(edit self) {
  claim @interrupted is none and identical(@latest, old @latest)

  @interrupted = none
}

// The same weighings have been read in both, though one may have been corrected.
fn is_as_far_on(first: Sheet, second: Sheet) -> Bool {
  require first.done <= 2 * first.vials.size and second.done <= 2 * second.vials.size
  claim result
    == (first.done == second.done and every index in 0..(first.done + 1) / 2 {
      first.vials[index].source == second.vials[index].source
    })

  first.done == second.done and sources_begun(first) == sources_begun(second)
}

fn sources_begun(made: Sheet) -> List<Source> { made.started().vials.map(it => it.source) }

// What goes into which vial next, whatever its weight. The position tells solvent from a dose.
fn next_pour(made: Sheet) -> (Size, Source)? {
  position = try made.next_weighing()
  (position, made.vials[position / 2].source)
}
