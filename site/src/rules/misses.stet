// Vials that were meant as samples, and didn't come out as asked.
import ./plan
import ./request { Target }
import ./sheet { Sheet, Vial, solvent_position }
import ./sizing
import ./strengths { Strength }
import ./uncertainties { Uncertainty }
import ./weights { SomeWeight }

// Why a vial isn't its sample. An Uncertainty here is over the limit.
pub type Fault =
  | wrong_strength
  | too_little(left: Int)
  | too_uncertain(Uncertainty)
  | wrong_strength_and_too_uncertain(Uncertainty)
  // The rest say why it got no solvent.
  | too_uncertain_if_diluted(Uncertainty)
  | no_solvent_fits
  | dose_partly_lost
  | passed_over

// `as_made` is the target changed to fit the vial, in case she'd rather keep it than start again.
pub data Miss { key vial: Size, target: Target, fault: Fault, as_made: Target? }

// A miss stops mattering once its target has gone, or another vial has been begun for it.
pub fn find(made: Sheet) -> List<Miss> {
  facts = made.started()
  facts.missing().filter_map(target => {
    vial = try facts.vials.find_last_where(it => it.purpose == :spare(target.id))

    // One that would now do is still a spare if other samples need what's in it.
    if plan.suits(facts, vial, target) { return none }
    fault = fault_of(facts, vial, target)
    Miss { vial, target, fault, as_made: as_made(facts, vial, target, fault) }
  })
}

fn fault_of(facts: Sheet, index: Size, target: Target) -> Fault {
  vial = facts.vials[index]
  is_near = facts.request.is_near(facts.strength(:vial(index)), target.strength)
  if vial.solvent == 0 and not is_near { return why_undiluted(facts, index, target) }

  if facts.request.limit is some(limit) {
    found = uncertainties.of(facts, :vial(index))
    if not found.is_within(limit) {
      return if is_near { :too_uncertain(found) } else { :wrong_strength_and_too_uncertain(found) }
    }
  }

  if not is_near { return :wrong_strength }
  left = facts.left(:vial(index))
  is_dose_all_drawn = vial.solvent == 0 and vial.lost == 0 and left == 0
  if is_dose_all_drawn { :no_solvent_fits } else { :too_little(left) }
}

fn why_undiluted(facts: Sheet, index: Size, target: Target) -> Fault {
  if facts.request.limit is some(limit) {
    found = uncertainties.once_diluted(facts, index)
    if not found.is_within(limit) { return :too_uncertain_if_diluted(found) }
  }

  if not could_have_been_diluted(facts, index, target) { return :no_solvent_fits }
  if facts.vials[index].lost > 0 { :dose_partly_lost } else { :passed_over }
}

// Whether some weight of solvent would now make the sample of this dose, if it were all still
// there.
fn could_have_been_diluted(facts: Sheet, index: Size, target: Target) -> Bool {
  retried = Vial { ..facts.vials[index], purpose: :sample(target.id), lost: 0 }
  earlier = facts.vials[..index].map(it => Vial { ..it, purpose: :spare(target.id) })
  stem = Sheet { ..facts, vials: earlier + [retried], done: solvent_position(index) }
  sizing.size(stem, :frugal) is not none
}

// No change of target mends an uncertainty, and a dose that never got its solvent is nothing like
// the sample.
fn as_made(facts: Sheet, index: Size, target: Target, fault: Fault) -> Target? {
  strength = match fault {
    :wrong_strength => try Strength.of(strengths.rounded(facts.strength(:vial(index))))
    :too_little(_) => target.strength
    else => return none
  }

  amount = try SomeWeight.of(min(target.amount, facts.left(:vial(index))))
  Target { id: target.id, strength, amount }
}
