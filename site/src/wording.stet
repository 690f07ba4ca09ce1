// The sentences that explain the rules' answers.
import ./rules/conflicts { Conflict }
import ./rules/misses { Miss }
import ./rules/names
import ./rules/numbers
import ./rules/readings { Effect, Unweighable }
import ./rules/request { Bench, Request, Target, error_places }
import ./rules/settings
import ./rules/sheet { Sheet, is_dose, vial_at }
import ./rules/shortfalls { Reason }
import ./rules/strengths
import ./rules/uncertainties { Uncertainty }
import ./rules/weights

pub fn conflict(made: Sheet, found: Conflict) -> Text {
  match found {
    :overflows(vial) => "By your readings, vial {names.letter(vial)} would overflow."
    :overdraws(:stock) => "By your readings, the stock would give more than it holds."
    :overdraws(:vial(vial)) if made.vials[vial].lost > 0 => "By your readings, vial {names.letter(vial)} would give and lose more than it holds. It has lost {loss(made, vial)} g."
    :overdraws(source) =>
      "By your readings, {names.of_source(source)} would give more than it holds."
  }
}

pub const loss_advice =
  "Type a weight of 0 or more in grams, with up to six decimals, or leave it empty."

// The grams that a vial has lost, which is empty if it has lost nothing.
pub fn loss(made: Sheet, index: Size) -> Text {
  lost = made.vials[index].lost
  if lost == 0 { "" } else { weights.digits(lost, step: made.request.bench.step) }
}

pub fn excessive_loss(made: Sheet, index: Size) -> Text {
  most = made.started().with_loss(index, 0).left(:vial(index))
  "By your readings, vial {names.letter(index)} had only {made.request.bench.show(most)} to lose."
}

pub fn unweighable(reason: Unweighable, bench: Bench) -> Text {
  match reason {
    :too_light =>
      "That's under your reliable minimum of {bench.show(bench.minimum)}. Add a little more."
    :between_steps =>
      "Your balance reads in steps of {bench.show(bench.step)}, so it can't show that."
  }
}

// What goes on the balance, such as "stock" or "solvent".
pub fn ingredient(made: Sheet, position: Size) -> Text {
  if is_dose(position) { names.of_source(made.vials[vial_at(position)].source) } else { "solvent" }
}

pub fn instruction(made: Sheet, position: Size) -> Text {
  weight = made.request.bench.show(made.weight_at(position))
  "{weight} of {ingredient(made, position)} into vial {names.letter(vial_at(position))}"
}

// What would come of a reading, for her to see before she records it.
pub fn forecast(effect: Effect, after: Sheet) -> Text {
  next = after.next_weighing().map(it => "Next comes {instruction(after, it)}.")
    else "That's the last weighing."
  match effect {
    :keeps_tree => next
    :changes_tree => "That changes the tree. {next}"
    :spoils(vial) =>
      "With that, vial {names.letter(vial)} misses its target, and the sample is made again."
    :loses_sample => "With that, a sample drops out of the plan."
  }
}

pub fn limit_warning(wanted: Request) -> Text {
  "That would take a sample over your limit of {limit(wanted)}."
}

// Such as "2 (1 ppm)", by its place in the row.
pub fn sample_name(wanted: Request, target: Target) -> Text {
  "{wanted.number_of(target)} ({strengths.show(target.strength)})"
}

pub fn shortfall(wanted: Request, reason: Reason) -> Text {
  bench = wanted.bench
  match reason {
    :too_strong => "A dilution can't be stronger than its stock, which is {strengths.show(wanted.stock.strength)}."
    :too_large => "A vial takes only {bench.show(weights.round_down(bench.capacity(), bench.step))}. Ask for less, or use larger vials."
    :short_of_stock(needed) => "There's too little stock. You have {bench.show(wanted.stock.weight)}, and {bench.show(needed)} would do."
    :too_uncertain => "No way was found to keep within your uncertainty limit of {limit(wanted)}. Try a higher limit, larger vials or a finer balance."
    :out_of_reach =>
      "No way was found with this balance and these vials. Try larger vials or a wider tolerance."
  }
}

// What went wrong with a vial.
pub fn fault(made: Sheet, miss: Miss) -> Text {
  (strength, wanted) = (made.strength(:vial(miss.vial)), made.request)
  off = "It's {strengths.show(strength)}, which is {strengths.show_error(strength, miss.target.strength)}."
  match miss.fault {
    :wrong_strength => off
    :too_little(left) => "It has only {wanted.bench.show(left)} left."
    :too_uncertain(found) => "Its uncertainty is {over_limit(wanted, found)}."
    :wrong_strength_and_too_uncertain(found) =>
      "{off} Its uncertainty is {over_limit(wanted, found)}."
    :too_uncertain_if_diluted(found) =>
      "With solvent, its uncertainty would be {over_limit(wanted, found)}."
    :no_solvent_fits =>
      "No weight of solvent that fits would bring its dose to both the strength and the amount."
    :dose_partly_lost => "It can't have its solvent, since some of its dose is lost."
    :passed_over => "It was passed over before it got its solvent."
  }
}

fn over_limit(wanted: Request, found: Uncertainty) -> Text {
  "{found.show()}, over your limit of {limit(wanted)}"
}

fn limit(wanted: Request) -> Text { "{settings.text_of(wanted, :limit)} %" }

// Such as "Sample 2" or "Intermediate".
pub fn purpose(made: Sheet, index: Size) -> Text {
  kind = names.of_purpose(made.vials[index].purpose)
  if made.target_of(index) is some(target) {
    "{kind} {made.request.number_of(target)}"
  } else {
    kind
  }
}

// What the uncertainties go by, which a printout has no other way to show.
pub fn basis(wanted: Request) -> Text {
  error = numbers.show_scaled(wanted.bench.error(), error_places)
  sentence = "Each ± is a worst case, as a share of the strength, for a balance error of {error} g."
  if wanted.limit is none { sentence } else { "{sentence} Your limit is {limit(wanted)}." }
}
