// Typos in the readings of samples, which she mends at once or a few weighings later.
import random
import ./afternoons
import ./audit
import ./plan
import ./readings

test "a vial that a correction puts right is its sample, unless its replacement is begun" (
  seed: u32,
) {
  set_time_limit(120s)
  var rng = random.new(seed)
  for current in afternoons.plans(seed, each(false, true)) {
    position = current.sheet.next_weighing() else continue
    index = position / 2
    target = current.sheet.target_of(index) else continue
    (right, step) = (current.sheet.weight_at(position), current.sheet.request.bench.step)
    typo = right * [50, 80, 94, 106, 130][rng.below(5)] / 100 / step * step
    var mistyped = readings.record(current, position, typo) catch _ { continue }
    for _ in 0..rng.below(4) {
      next = mistyped.sheet.next_weighing() else break
      mistyped = readings.record(mistyped, next, mistyped.sheet.weight_at(next))
    }

    before = mistyped.sheet.started()
    if before.vials[index].purpose != :spare(target.id) { continue }

    after = (readings.record(mistyped, position, right) catch _ { continue }).sheet
    audit.carry_out(after)
    if before.sample_of(target.id) is some(replacement) {
      // One that isn't drawn from the corrected vial is just as good as it was.
      if before.given(:vial(index)) == 0 { expect after.sample_of(target.id) == replacement }
    } else if not before.vials[index + 1..].any(it => it.purpose == :spare(target.id)) {
      is_just_as_planned = before.done == position + 1
      if is_just_as_planned or plan.suits(before.with_reading(position, right), index, target) {
        expect after.sample_of(target.id) == index
      }
    }
  }
}
