// Ways to extend the row of targets.
import ./numbers
import ./request { Target, max_targets }
import ./sheet { Sheet }
import ./strengths { Strength }
import ./weights { gram }

pub const usual_amount = 5 * gram

// Vials remember the ids of targets that have been removed, so those aren't used again.
spec fn is_new(made: Sheet, id: Int) -> Bool {
  (every target in made.request.targets { target.id < id }) and every vial in made.vials {
    if vial.purpose is :spare(former) { former < id }
  }
}

fn unused_id(made: Sheet) -> Int {
  claim is_new(made, result)

  var highest = made.request.targets.map(it => it.id).max() else 0
  for vial in made.vials {
    if vial.purpose is :spare(id) { highest = max(highest, id) }
  }

  highest + 1
}

// A target that carries on the pattern of the last two, or else is ten times weaker.
pub fn next_target(made: Sheet) -> Target {
  claim is_new(made, result.id)

  targets = made.request.targets
  last = targets.last()?.strength else made.request.stock.strength
  before = targets.get(targets.size - 2)?.strength else last
  factor = if before > last { before / last } else { 10.0 }
  Target {
    id: unused_id(made),
    strength: Strength.of(last / factor) else last,
    amount: targets.last()?.amount else usual_amount,
  }
}

// A row in which each sample is `factor` times weaker than the last, as she has typed it.
pub data Series { strongest: Text, factor: Text, count: Text, amount: Text }

pub type SeriesError = strongest | factor | count | amount | too_faint

pub fn Series.targets(self, made: Sheet) -> List<Target> {
  claim if succeeds {
    every index, target in result {
      is_new(made, target.id) and target.id == result[0].id + index
    }
  }

  strongest = strengths.parse(@strongest) else fail SeriesError.strongest
  typed = numbers.parse(@factor) else fail SeriesError.factor
  factor = F64.from_decimal(typed.digits, -typed.places)
  if factor <= 1.0 { fail SeriesError.factor }
  count = @count.trim().to_int() else fail SeriesError.count
  if not (1 <= count <= max_targets) { fail SeriesError.count }
  amount = weights.parse(@amount) else fail SeriesError.amount

  List.filled_by(count, index => Target {
    id: unused_id(made) + index,
    strength: Strength.of(strongest / factor.powi(index)) else fail SeriesError.too_faint,
    amount,
  })
}
