// A strength is the share of a mixture's weight that is odorant, so 1.0 is the neat material.
import unicode
import ./numbers

pub const faintest = 1e-18

pub type Strength = F64 where faintest <= it <= 1.0

// One of a unit is 10 ^ -places. It's used for strengths down to `lowest`.
table Unit | symbol: Str | places: Int | lowest: F64 {
  percent  | "%"         | 2           | 1e-3
  ppm      | "ppm"       | 6           | 1e-6
  ppb      | "ppb"       | 9           | 1e-9
  ppt      | "ppt"       | 12          | 0.0
}

// Reads "0.1 %" or "5 ppm". A bare number isn't read, since a guess at its unit could be wrong by
// a factor of ten thousand.
pub fn parse(text: Str) -> Strength? {
  lowered = unicode.trim(text).lower_ascii()
  for unit in Unit.all {
    number = unicode.trim(lowered.strip_suffix(unit.symbol) else continue)
    if unit != :percent and could_be_thousands(number) { return none }
    typed = try numbers.parse(number)
    return Strength.of(F64.from_decimal(typed.digits, -typed.places - unit.places))
  }

  none
}

// "1,000 ppm" is one in Grasse and a thousand in London.
fn could_be_thousands(number: Str) -> Bool {
  (whole, rest) = number.cut(',')
  rest?.size == 3 and whole is not "" | "0"
}

// Rounds to a number of significant figures.
pub fn rounded(strength: F64, figures: Int = 4) -> F64 {
  places = figures - 1 - strength.log10().floor().to_int_clamped(low: -99, high: 99)
  F64.from_decimal((strength * 10.0.powi(places)).round().to_int_clamped(), -places)
}

// Writes four significant figures, in the unit that suits the strength.
pub fn show(strength: F64) -> Text {
  shown = rounded(strength)
  unit = Unit.all.first_where(it => shown >= it.lowest) else Unit.ppt
  number = rounded(shown * 10.0.powi(unit.places)).without_exponent()
  "{number.strip_suffix(".0") else number} {unit.symbol}"
}

// How far a strength is from the one that was wanted, as a share of that. Too weak is negative.
pub fn error(strength: F64, wanted: F64) -> F64 { strength / wanted - 1.0 }

pub fn show_error(strength: F64, wanted: F64) -> Text {
  percent = (error(strength, wanted).abs() * 100.0).to_fixed(2)
  if percent == "0.00" { return "on target" }
  "{percent} % {if strength < wanted { "weak" } else { "strong" }}"
}
