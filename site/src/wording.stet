// The sentences that explain the rules' answers.
import ./rules/names
import ./rules/reworking { Conflict }

pub fn conflict(found: Conflict) -> Text {
  match found {
    :overflows(vial) => "By your readings, vial {names.letter(vial)} would overflow."
    :overdraws(:stock) => "By your readings, the stock would give more than it holds."
    :overdraws(source) =>
      "By your readings, {names.of_source(source)} would give more than it holds."
  }
}
