// Vials that were meant as samples, and didn't come out as asked.
import ./plan
import ./request { Target }
import ./sheet { Sheet, Vial, solvent_position }
import ./sizing
import ./strengths { Strength }
import ./uncertainties { Uncertainty }
import ./weights { SomeWeight }

// `as_made` is the target changed to fit the vial, in case she'd rather keep it than start again.
// `over_limit` is its uncertainty as that sample, if that's too much.
pub data Miss { key vial: Size, target: Target, as_made: Target?, over_limit: Uncertainty? }

// A miss stops mattering once its target has gone, or another vial has been begun for it.
pub fn find(made: Sheet) -> List<Miss> {
  facts = made.started()
  facts.missing().filter_map(target => {
    vial = try facts.vials.find_last_where(it => it.purpose == :spare(target.id))

    // One that would now do is still a spare if other samples need what's in it.
    if plan.suits(facts, vial, target) { return none }
    over_limit = excess(facts, vial, target)
    Miss {
      vial,
      target,
      as_made: if over_limit is none { as_made(facts, vial, target) } else { none },
      over_limit,
    }
  })
}

// A dose that's too light is left neat, so what counts is how it would be with its solvent.
fn excess(facts: Sheet, vial: Size, target: Target) -> Uncertainty? {
  limit = try facts.request.limit
  found = if facts.request.is_near(facts.strength(:vial(vial)), target.strength) {
    uncertainties.of(facts, :vial(vial))
  } else {
    uncertainties.once_diluted(facts, vial)
  }

  if found.is_within(limit) { none } else { found }
}

// Whether some weight of solvent would now make a sample of a dose that was passed over, if it were
// all still there.
pub fn could_have_been_diluted(made: Sheet, miss: Miss) -> Bool {
  retried = Vial { ..made.vials[miss.vial], purpose: :sample(miss.target.id), lost: 0 }
  earlier = made.vials[..miss.vial].map(it => Vial { ..it, purpose: :spare(miss.target.id) })
  stem = Sheet { ..made, vials: earlier + [retried], done: solvent_position(miss.vial) }
  sizing.size(stem, :frugal) is not none
}

fn as_made(facts: Sheet, vial: Size, target: Target) -> Target? {
  strength = facts.strength(:vial(vial))
  is_near = facts.request.is_near(strength, target.strength)

  // A dose that never got its solvent is nothing like the sample.
  if facts.vials[vial].solvent == 0 and not is_near { return none }

  Target {
    id: target.id,
    strength: if is_near { target.strength } else { try Strength.of(strengths.rounded(strength)) },
    amount: try SomeWeight.of(min(target.amount, facts.left(:vial(vial)))),
  }
}
