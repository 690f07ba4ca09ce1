// How far a weighing can miss, and still leave the same tree with every sample in it.
import ./plan { Plan }
import ./readings
import ./sheet { Sheet, has_samples_of }
import ./sizing
import ./weights { Weight }

// Each try sizes every vial, and the page has to stay quick. So a leeway stops after this many
// vials have been sized each way.
const max_vials_sized = 30_000

// If it's cut short, weights beyond it may work too, but weren't tried.
pub data Leeway { lightest: Int, heaviest: Int, is_cut_short: Bool = false }

// After this reading, weights can still be found for the same tree.
spec fn fits(made: Sheet, position: Size, reading: Int) -> Bool {
  Weight.of(reading) is some(weight)
    and sizing.size(made.with_reading(position, weight), false) is not none
}

// No slip inside the leeway loses a sample.
pub proof fn keeps_every_sample(current: Plan, position: Size, steps: Int, reading: Weight) {
  require current.sheet.next_weighing() == position
  require steps != 0
  require reading == current.sheet.weight_at(position) + steps * current.sheet.request.bench.step

  claim if around(current.sheet, position) returns room
      and room.lightest <= reading <= room.heaviest
      and readings.record(current, position, reading) returns reworked {
    has_samples_of(current.sheet, reworked.sheet)
  }

  spec step = current.sheet.request.bench.step
  prove if around(current.sheet, position) returns room
      and room.lightest <= reading <= room.heaviest {
    fits(current.sheet, position, reading / step * step)
  }
}

// Weights that round badly lie among good ones, so every weight in it is tried.
pub fn around(made: Sheet, position: Size) -> Leeway {
  bench = made.request.bench
  planned = made.weight_at(position) / bench.step
  reach = max_vials_sized / made.vials.size
  lightest = furthest(made, position, max(planned - reach, bench.lightest() / bench.step))
  heaviest = furthest(made, position, min(planned + reach, bench.capacity() / bench.step))
  Leeway {
    lightest: lightest * bench.step,
    heaviest: heaviest * bench.step,
    is_cut_short: max(planned - lightest, heaviest - planned) == reach,
  }
}

// Goes from the planned weight toward `limit` for as long as the tree fits. This counts in steps.
fn furthest(made: Sheet, position: Size, limit: Int) -> Int {
  spec unit = made.request.bench.step
  spec from = made.weight_at(position) / unit
  claim every count in min(from, result)..=max(from, result) {
    count == from or fits(made, position, count * unit)
  }

  step = made.request.bench.step
  planned = made.weight_at(position) / step
  var good = planned
  while good != limit {
    next = if good < limit { good + 1 } else { good - 1 }
    if sizing.size(made.with_reading(position, next * step), false) is none { break }
    good = next
  }

  good
}
