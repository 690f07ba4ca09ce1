// How far a weighing can miss, and still leave the same tree with every sample in it.
import ./promises
import ./reasking
import ./retakes { Progress }
import ./sheet { Sheet, has_samples_of }
import ./taken_back { TakenBack }
import ./weights { Weight }

// Each try sizes every vial, and the page has to stay quick. So a leeway stops after this many
// vials have been sized each way.
const max_vials_sized = 30_000

// If it's cut short, weights beyond it may work too, but weren't tried.
pub data Leeway { lightest: Int, heaviest: Int, is_cut_short: Bool = false }

// After this reading, weights can still be found for the same tree.
spec fn fits(made: Sheet, position: Size, reading: Int, taken_back: TakenBack?) -> Bool {
  Weight.of(reading) is some(weight)
    and reasking.resize(made.with_reading(position, weight), taken_back) is not none
}

// No slip inside the leeway loses a sample.
pub proof fn keeps_every_sample(current: Progress, position: Size, steps: Int, reading: Weight) {
  require current.plan.sheet.next_weighing() == position
  require steps != 0
  require reading
    == current.plan.sheet.weight_at(position) + steps * current.plan.sheet.request.bench.step

  claim if around(current.plan.sheet, position, taken_back: current.taken_back) returns room
      and room.lightest <= reading <= room.heaviest
      and current.record(position, reading) returns reworked {
    has_samples_of(current.plan.sheet, reworked.plan.sheet)
  }

  // The planned weight is a whole number of steps, and so the reading is one of those that's tried.
  spec step = current.plan.sheet.request.bench.step
  promises.planned_weighings_suit_the_balance(current.plan, position / 2)
  prove current.plan.sheet.weight_at(position) % step == 0
  prove if around(current.plan.sheet, position, taken_back: current.taken_back) returns room
      and room.lightest <= reading <= room.heaviest {
    fits(current.plan.sheet, position, reading / step * step, current.taken_back)
  }
}

// Weights that round badly lie among good ones, so every weight in it is tried.
pub fn around(made: Sheet, position: Size, taken_back: TakenBack? = none) -> Leeway {
  bench = made.request.bench
  planned = made.weight_at(position) / bench.step
  reach = max_vials_sized / made.vials.size
  lightest =
    furthest(made, position, max(planned - reach, bench.lightest() / bench.step), taken_back)
  heaviest =
    furthest(made, position, min(planned + reach, bench.capacity() / bench.step), taken_back)
  Leeway {
    lightest: lightest * bench.step,
    heaviest: heaviest * bench.step,
    is_cut_short: max(planned - lightest, heaviest - planned) == reach,
  }
}

// Goes from the planned weight toward `limit` for as long as the tree fits. This counts in steps.
fn furthest(made: Sheet, position: Size, limit: Int, taken_back: TakenBack?) -> Int {
  spec unit = made.request.bench.step
  spec from = made.weight_at(position) / unit
  claim every count in min(from, result)..=max(from, result) {
    count == from or fits(made, position, count * unit, taken_back)
  }

  step = made.request.bench.step
  planned = made.weight_at(position) / step
  var good = planned
  while good != limit {
    next = if good < limit { good + 1 } else { good - 1 }
    if reasking.resize(made.with_reading(position, next * step), taken_back) is none { break }
    good = next
  }

  good
}
