// Ways to extend the row of targets.
import ./request { Target }
import ./sheet { Sheet }
import ./strengths { Strength }
import ./weights { gram }

pub const usual_amount = 5 * gram

// Vials remember the ids of targets that have been removed, so those aren't used again.
fn unused_id(made: Sheet) -> Int {
  var highest = made.request.targets.map(it => it.id).max() else 0
  for vial in made.vials {
    if vial.purpose is :spare(id) { highest = max(highest, id) }
  }

  highest + 1
}

// A target that carries on the pattern of the last two, or else is ten times weaker.
pub fn next_target(made: Sheet) -> Target {
  targets = made.request.targets
  last = targets.last()?.strength else made.request.stock.strength
  before = targets.get(targets.size - 2)?.strength else last
  factor = if before > last { before / last } else { 10.0 }
  Target {
    id: unused_id(made),
    strength: Strength.of(last / factor) else last,
    amount: targets.last()?.amount else usual_amount,
  }
}
