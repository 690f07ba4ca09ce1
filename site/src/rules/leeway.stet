// How far a weighing can miss, and still leave the same tree with every sample in it.
import ./plan { Plan }
import ./promises
import ./readings
import ./sheet { Sheet, has_samples_of }
import ./sizing
import ./weights { Weight }

// Weights that round badly lie among good ones, so those that she's likeliest to hit are all tried.
const steps_tried_singly = 20

pub data Leeway { lightest: Int, heaviest: Int }

// After this reading, weights can still be found for the same tree.
spec fn fits(made: Sheet, position: Size, reading: Int) -> Bool {
  Weight.of(reading) is some(weight)
    and sizing.size(made.with_reading(position, weight), false) is not none
}

// No slip inside the leeway loses a sample.
pub proof fn keeps_every_sample(current: Plan, position: Size, steps: Int, reading: Weight) {
  require current.sheet.next_weighing() == position
  require steps != 0
  require reading == current.sheet.weight_at(position) + steps * current.sheet.request.bench.step

  claim if around(current.sheet, position) returns room
      and room.lightest <= reading <= room.heaviest
      and readings.record(current, position, reading) returns reworked {
    has_samples_of(current.sheet, reworked.sheet)
  }

  spec step = current.sheet.request.bench.step
  spec planned = current.sheet.weight_at(position)
  promises.planned_weighings_suit_the_balance(current, position / 2)
  prove planned % step == 0
  prove reading / step == planned / step + steps and reading == reading / step * step
  prove if around(current.sheet, position) returns room
      and room.lightest <= reading <= room.heaviest {
    room.lightest / step <= reading / step <= room.heaviest / step
  }

  prove if around(current.sheet, position) returns room
      and room.lightest <= reading <= room.heaviest
      and -20 <= steps <= 20 {
    fits(current.sheet, position, reading / step * step)
  }
}

// Both ends are known to work, and so are the weights near the planned one. The rest are too many
// to try, and one of them may still round badly.
pub fn around(made: Sheet, position: Size) -> Leeway {
  bench = made.request.bench
  brim = weights.round_down(bench.capacity(), bench.step)
  Leeway {
    lightest: furthest(made, position, bench.lightest() - bench.step),
    heaviest: furthest(made, position, brim + bench.step),
  }
}

// Steps away from the planned weight, and then bisects toward one that's known to be too far.
fn furthest(made: Sheet, position: Size, too_far: Int) -> Int {
  spec unit = made.request.bench.step
  spec from = made.weight_at(position) / unit
  claim result == from * unit or fits(made, position, result)
  claim every count in min(from, result / unit)..=max(from, result / unit) {
    count == from or (count - from).abs() > steps_tried_singly or fits(made, position, count * unit)
  }

  claim result % unit == 0
    and min(from, too_far / unit) <= result / unit <= max(from, too_far / unit)

  step = made.request.bench.step
  planned = made.weight_at(position) / step
  var good = planned, bad = too_far / step
  while (good - bad).abs() > 1 {
    invariant planned <= good <= bad <= too_far / step or too_far / step <= bad <= good <= planned

    // Every step so far that's near the planned weight has been tried, and fits.
    invariant every count in min(planned, good)..=max(planned, good) {
      count == planned
        or (count - planned).abs() > steps_tried_singly
        or fits(made, position, count * step)
    }

    is_near = (good - planned).abs() < steps_tried_singly
    next = if is_near { good + (bad - good).clamp(-1, 1) } else { (good + bad) / 2 }
    resized = sizing.size(made.with_reading(position, next * step), false)
    if resized is none { bad = next } else { good = next }
  }

  good * step
}
