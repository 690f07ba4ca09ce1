// Weights are whole micrograms, so that sums of them are exact.
import ./numbers

const gram_places = 6
pub const milligram = 1000
pub const gram = 1_000_000
pub const max_weight = 100_000 * gram

pub type Weight = Int where 0 <= it <= max_weight
pub type SomeWeight = Int where 1 <= it <= max_weight

pub fn round_down(weight: Int, step: SomeWeight) -> Int {
  require weight >= 0
  claim result % step == 0 and weight - step < result <= weight and result >= 0

  weight / step * step
}

pub fn round_up(weight: Int, step: SomeWeight) -> Int {
  require weight >= 0
  claim result % step == 0 and weight <= result < weight + step

  round_down(weight + step - 1, step)
}

pub fn to_weight(micrograms: F64) -> Weight { micrograms.to_int_clamped(low: 0, high: max_weight) }

// Reads a number of grams, with or without its unit.
pub fn parse(text: Str) -> SomeWeight? { SomeWeight.of(try parse_from_zero(text)) }

pub fn parse_from_zero(text: Str) -> Weight? {
  trimmed = text.trim()
  Weight.of(try numbers.parse_scaled(trimmed.strip_suffix("g") else trimmed, gram_places))
}

// Writes a number of grams with at least the decimals that a balance with this step shows.
pub fn digits(weight: Int, step: SomeWeight = gram) -> Text {
  step_text = numbers.show_scaled(step, gram_places)
  (_, decimals) = step_text.cut('.')
  numbers.show_scaled(weight, gram_places, least_places: decimals?.size else 0)
}

pub fn show(weight: Int, step: SomeWeight = gram) -> Text { "{digits(weight, step: step)} g" }
