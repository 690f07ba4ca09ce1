// The parts of a request that are typed, and how each is read and written.
import ./numbers
import ./request {
  BalanceError, Density, Limit, Microliters, Request, Tolerance, error_places, limit_places,
}
import ./strengths
import ./weights

pub type Setting =
  | stock_strength
  | stock_weight
  | step
  | minimum
  | balance_error
  | vial_volume
  | density
  | tolerance
  | limit
  | target_strength(id: Int)
  | target_amount(id: Int)

pub table unit(setting: Setting) -> Str {
  :stock_strength or :target_strength(_) => ""
  :vial_volume                           => "mL"
  :density                               => "g/mL"
  :tolerance or :limit                   => "%"
  else                                   => "g"
}

pub const strength_advice =
  "Type a strength up to 100 % with its unit, such as 0.1 %, 5 ppm or 2 ppb."

pub const weight_advice = "Type a weight in grams, such as 0.25."

// What to say when a setting can't be read.
pub table advice(setting: Setting) -> Str {
  :stock_strength or :target_strength(_) => strength_advice
  :balance_error                         => "Type an error above 0 and up to 1 g, with up to nine decimals, or leave it empty."
  :vial_volume                           => "Type a volume from 0.001 to 5000 mL."
  :density                               => "Type a density from 0.5 to 2, with up to three decimals."
  :tolerance                             => "Type a tolerance from 0.1 to 20 %, with up to two decimals."
  :limit                                 => "Type a limit above 0 and up to 100 %, with up to nine decimals, or leave it empty."
  else                                   => weight_advice
}

pub fn text_of(wanted: Request, setting: Setting) -> Text {
  match setting {
    :stock_strength => strengths.show(wanted.stock.strength)
    :stock_weight => weights.digits(wanted.stock.weight)
    :step => weights.digits(wanted.bench.step)
    :minimum => weights.digits(wanted.bench.minimum, step: wanted.bench.step)
    :balance_error =>
      wanted.bench.stated_error.map(it => numbers.show_scaled(it, error_places)) else ""
    :vial_volume => numbers.show_scaled(wanted.bench.vial_volume, 3)
    :density => numbers.show_scaled(wanted.bench.density, 3)
    :tolerance => numbers.show_scaled(wanted.tolerance, 2)
    :limit => wanted.limit.map(it => numbers.show_scaled(it, limit_places)) else ""
    :target_strength(id) => wanted.target(id).map(it => strengths.show(it.strength)) else ""
    :target_amount(id) => wanted.target(id).map(it => weights.digits(it.amount)) else ""
  }
}

// What an empty field means, if it's allowed.
pub table when_empty(setting: Setting) -> Str? {
  :balance_error => "half a step"
  :limit         => "no limit"
  else           => none
}

// Returns none if the text isn't a value that the setting can have.
pub fn with_text(take wanted: Request, setting: Setting, text: Str) -> Request? {
  number = text.trim().strip_suffix(unit(setting)) else text
  match setting {
    :stock_strength => wanted.stock.strength = try strengths.parse(text)
    :stock_weight => wanted.stock.weight = try weights.parse(text)
    :step => wanted.bench.step = try weights.parse(text)
    :minimum => wanted.bench.minimum = try weights.parse(text)
    :balance_error if text.is_blank() => wanted.bench.stated_error = none
    :balance_error => wanted.bench.stated_error =
      try BalanceError.of(try numbers.parse_scaled(number, error_places))
    :vial_volume =>
      wanted.bench.vial_volume = try Microliters.of(try numbers.parse_scaled(number, 3))
    :density => wanted.bench.density = try Density.of(try numbers.parse_scaled(number, 3))
    :tolerance => wanted.tolerance = try Tolerance.of(try numbers.parse_scaled(number, 2))
    :limit if text.is_blank() => wanted.limit = none
    :limit => wanted.limit = try Limit.of(try numbers.parse_scaled(number, limit_places))
    :target_strength(id) =>
      wanted.targets[try row_of(wanted, id)].strength = try strengths.parse(text)
    :target_amount(id) => wanted.targets[try row_of(wanted, id)].amount = try weights.parse(text)
  }

  wanted
}

fn row_of(wanted: Request, id: Int) -> Size? { wanted.targets.find_where(it => it.id == id) }
