// How far a weighing can miss, and still leave the same tree with every sample in it.
import ./sheet { Sheet }
import ./sizing
import ./weights

// Weights that round badly lie among good ones, so those that she's likeliest to hit are all tried.
const steps_tried_singly = 20

pub data Leeway { lightest: Int, heaviest: Int }

// Both ends are known to work, and so are the weights near the planned one. The rest are too many
// to try, and one of them may still round badly.
pub fn around(made: Sheet, position: Size) -> Leeway {
  bench = made.request.bench
  brim = weights.round_down(bench.capacity(), bench.step)
  Leeway {
    lightest: furthest(made, position, bench.lightest() - bench.step),
    heaviest: furthest(made, position, brim + bench.step),
  }
}

// Steps away from the planned weight, and then bisects toward one that's known to be too far.
fn furthest(made: Sheet, position: Size, too_far: Int) -> Int {
  step = made.request.bench.step
  planned = made.weight_at(position) / step
  var good = planned, bad = too_far / step
  while (good - bad).abs() > 1 {
    is_near = (good - planned).abs() < steps_tried_singly
    next = if is_near { good + (bad - good).clamp(-1, 1) } else { (good + bad) / 2 }
    resized = sizing.size(made.with_reading(position, next * step), false)
    if resized is none { bad = next } else { good = next }
  }

  good * step
}
