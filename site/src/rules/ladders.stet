// A ladder is the strengths of the intermediates that lead down from a source to a sample.
import ./strengths

const max_rungs = 12

// A longer ladder than the balance needs takes less from its source, which may have little to give.
const spare_rungs = 1

// The most that one transfer can dilute by.
pub data Reach { into_intermediate: F64, into_sample: F64 }

// The ladders that are worth trying, shortest first, and of those the roundest first.
pub fn between(
  from: F64,
  to: F64,
  reach: Reach,
  is_sure_enough: fn([F64]) -> Bool,
) -> List<List<F64>> {
  var found = List<List<F64>>()
  for count in 0..=max_rungs {
    if found.first() is some(shortest) and count > shortest.size + spare_rungs { break }

    even = List.filled_by(count, rung => from * (to / from).pow(F64(rung + 1) / F64(count + 1)))
    if not is_sure_enough(even) { continue }
    for ladder in roundings(even) {
      if is_within(reach, from, ladder, to) and is_sure_enough(ladder) and not found.has(ladder) {
        found.push(ladder)
      }
    }
  }

  found
}

// A round strength is easier to write on a vial, and to check in one's head.
fn roundings(ladder: [F64]) -> List<List<F64>> {
  [
    ladder.map(rung => F64.from_decimal(1, rung.log10().round().to_int_clamped())),
    ladder.map(rung => strengths.rounded(rung, figures: 1)),
    ladder.map(rung => strengths.rounded(rung)),
  ]
}

fn is_within(reach: Reach, from: F64, ladder: [F64], to: F64) -> Bool {
  var above = from
  for rung in ladder {
    if not (to < rung < above) or exceeds(above / rung, reach.into_intermediate) { return false }
    above = rung
  }

  not exceeds(above / to, reach.into_sample)
}

// This overlooks the rounding of floats, so that a ratio right on its limit is allowed.
fn exceeds(ratio: F64, limit: F64) -> Bool { ratio > limit * (1.0 + 1e-9) }
