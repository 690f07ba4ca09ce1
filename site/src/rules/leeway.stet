// How far a weighing can miss, and still leave the same tree with every sample in it.
import ./sheet { Sheet }
import ./sizing
import ./weights

pub data Leeway { lightest: Int, heaviest: Int }

// Both ends are known to work. On a coarse balance, a weight between them may still round badly.
pub fn around(made: Sheet, position: Size) -> Leeway {
  bench = made.request.bench
  brim = weights.round_down(bench.capacity(), bench.step)
  Leeway {
    lightest: furthest(made, position, bench.lightest() - bench.step),
    heaviest: furthest(made, position, brim + bench.step),
  }
}

// Bisects between the planned weight and one that's known to be too far.
fn furthest(made: Sheet, position: Size, too_far: Int) -> Int {
  step = made.request.bench.step
  var good = made.weight_at(position) / step, bad = too_far / step
  while (good - bad).abs() > 1 {
    middle = (good + bad) / 2
    resized = sizing.size(made.with_reading(position, middle * step), false)
    if resized is none { bad = middle } else { good = middle }
  }

  good * step
}
