// Works out the two weighings of one vial.
import ./request { Bench }
import ./strengths
import ./weights { Weight, round_down, round_up, to_weight }

// On a coarse balance the first dose may round to the wrong strength, so its neighbors are tried.
const neighbors_to_try = 100

pub data Order {
  // How many times weaker than its source the mixture should be.
  ratio: F64,
  // The share by which its strength may miss.
  slack: F64,
  // The least weight of it that will do.
  need: Int,
  // The lightest dose that's sure enough.
  least_dose: Int = 0,
  // How much too light the dose may be weighed, and still make the mixture.
  slip: Int = 0,
}

// The solvent that brings a dose nearest to the order's strength, if that's near enough.
pub fn solvent_for(bench: Bench, order: Order, dose: Weight) -> Weight? {
  claim if result is some(solvent) { solvent == 0 or bench.can_weigh(solvent) }
  claim if result is some(solvent) { order.need <= dose + solvent <= bench.capacity() }

  if dose > bench.capacity() { return none }
  ideal = F64(dose) * (order.ratio - 1.0)
  least = round_up(max(bench.minimum, order.need - dose), bench.step)
  most = round_down(bench.capacity() - dose, bench.step)
  is_best_neat = dose >= order.need and (least > most or ideal < F64(least) / 2.0)
  if least > most and not is_best_neat { return none }

  nearest = round_down(to_weight(ideal + F64(bench.step) / 2.0), bench.step)
  best = if is_best_neat { 0 } else { nearest.clamp(least, most) }
  miss = strengths.error(F64(dose) * order.ratio, F64(dose + best))
  if miss.abs() <= order.slack { best } else { none }
}

// A dose and its solvent that fill the order, with about `surplus` to spare if there's room.
pub fn recipe_for(bench: Bench, order: Order, surplus: Int) -> (Weight, Weight)? {
  // No dose outside these bounds is near enough in strength at a weight that will do.
  for_need = to_weight(F64(order.need) / order.ratio * (1.0 - order.slack))
  lowest = max(max(bench.lightest(), order.least_dose), for_need)
  highest = to_weight(F64(bench.capacity()) / order.ratio * (1.0 + order.slack))

  first = max(preferred_dose(bench, order, surplus), order.least_dose)
  for direction in [1, -1] {
    for distance in 0..=neighbors_to_try {
      dose = first + direction * distance * bench.step
      if not (lowest <= dose <= highest) {
        if distance == 0 { continue } else { break }
      }

      solvent = solvent_for(bench, order, dose) else continue
      if forgives_slip(bench, order, dose) { return (dose, solvent) }
    }
  }

  if order.slip > 0 { recipe_for(bench, Order { ..order, slip: 0 }, surplus) } else { none }
}

// A reading under the minimum spoils nothing, since she's told to add a little more.
fn forgives_slip(bench: Bench, order: Order, dose: Weight) -> Bool {
  light = dose - order.slip
  order.slip == 0 or light < bench.minimum or solvent_for(bench, order, light) is not none
}

// The lightest dose that makes enough, and whose solvent is heavy enough to weigh too.
fn preferred_dose(bench: Bench, order: Order, surplus: Int) -> Int {
  for_amount = to_weight(F64(order.need + surplus) / order.ratio + 0.5)
  needs_solvent = order.ratio - 1.0 > order.slack
  for_solvent = if needs_solvent {
    to_weight(F64(bench.lightest()) / (order.ratio - 1.0))
  } else {
    0
  }

  brimful = round_down(to_weight(F64(bench.capacity()) / max(order.ratio, 1.0) + 0.5), bench.step)
  max(bench.lightest(), min(round_up(max(for_amount, for_solvent), bench.step), brimful))
}
