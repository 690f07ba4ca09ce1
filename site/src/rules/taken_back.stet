// Readings that she has taken back. They may be in their vials already, and only have been
// mistyped, so a plan should ask for the same pours again.
import ./plan { Plan }
import ./sheet { Sheet, vial_at }

// `before` is the plan from before she took any back. She hasn't poured what it has from `end` on,
// and those that she has yet to retype run from the current plan's `done` up to there.
pub data TakenBack { before: Plan, end: Size }

// The vial that the last of them went into.
pub fn TakenBack.last_vial(self) -> Size { vial_at(@end - 1) }

// The first position at which what's left to weigh isn't what she had poured.
pub fn TakenBack.first_difference(self, made: Sheet) -> Size? {
  claim if result is some(found) {
    made.done <= found < @end and made.pour_at(found) != @before.sheet.pour_at(found)
  }

  claim every position in made.done..(result else @end) {
    made.pour_at(position) == @before.sheet.pour_at(position)
  }

  for position in made.done..@end {
    if made.pour_at(position) != @before.sheet.pour_at(position) { return position }
  }

  none
}
