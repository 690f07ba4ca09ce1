// Reads and writes decimal numbers exactly, as whole counts of their last place.

const max_digits = 15

// The number `digits` × 10 ^ -`places`.
pub data Typed { digits: Int, places: Size }

// Reads a number with no sign. Its decimal mark may be a point or, as in France, a comma.
pub fn parse(text: Str) -> Typed? {
  with_point = text.trim().replace(",", ".")
  if not with_point.bytes.any(byte => byte.is_digit()) { return none }

  (whole, after_point) = with_point.cut('.')
  fraction = without_trailing_zeros(after_point else "")
  digits = try "0{whole}{fraction}".parse_digits(10)
  if digits >= 10.pow(max_digits) { return none }
  Typed { digits, places: fraction.size }
}

// Reads "1.5" as 1500 if `places` is 3. A number that would have to be rounded isn't read.
pub fn parse_scaled(text: Str, places: Size) -> Int? {
  typed = try parse(text)
  if typed.places > places { return none }
  typed.digits.checked_mul(10.pow(places - typed.places))
}

// Writes 1500 as "1.5" if `places` is 3. Zeros are added to reach `least_places`, and nothing is
// ever rounded away.
pub fn show_scaled(count: Int, places: Size, least_places: Size = 0) -> Text {
  require count >= 0

  one = 10.pow(places)
  fraction = without_trailing_zeros((count % one).zero_pad(places)).pad_end(least_places, fill: '0')
  if fraction.is_empty() { "{count / one}" } else { "{count / one}.{fraction}" }
}

fn without_trailing_zeros(digits: Str) -> Text {
  var rest = digits
  while rest.strip_suffix("0") is some(shorter) { rest = shorter }
  rest
}
