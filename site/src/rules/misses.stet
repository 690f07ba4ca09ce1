// Vials that were meant as samples, and didn't come out as asked.
import ./plan
import ./request { Target }
import ./sheet { Sheet }
import ./strengths { Strength }
import ./weights { SomeWeight }

// `as_made` is the target changed to fit the vial, in case she'd rather keep it than start again.
pub data Miss { key vial: Size, target: Target, as_made: Target? }

// A miss stops mattering once its target has gone, or another vial has been begun for it.
pub fn find(made: Sheet) -> List<Miss> {
  facts = made.started()
  facts.missing().filter_map(target => {
    vial = try facts.vials.find_last_where(it => it.purpose == :spare(target.id))

    // One that would now do is still a spare if other samples need what's in it.
    if plan.suits(facts, vial, target) { return none }
    Miss { vial, target, as_made: as_made(facts, vial, target) }
  })
}

fn as_made(facts: Sheet, vial: Size, target: Target) -> Target? {
  strength = facts.strength(:vial(vial))
  is_near = facts.request.is_near(strength, target.strength)

  // A dose that never got its solvent is nothing like the sample.
  if facts.vials[vial].solvent == 0 and not is_near { return none }

  Target {
    id: target.id,
    strength: if is_near { target.strength } else { try Strength.of(strengths.rounded(strength)) },
    amount: try SomeWeight.of(min(target.amount, facts.left(:vial(vial)))),
  }
}
