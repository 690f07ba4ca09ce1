import random
import ./afternoons
import ./audit
import ./plan { Plan }
import ./readings
import ./reworking
import ./sheet { Sheet }

fn readings_of(made: Sheet) -> List<Size> { made.weighings().filter(it => it < made.done) }

fn could_have_happened(made: Sheet) -> Bool {
  _ = reworking.rework(made) catch _ { return false }
  true
}

test "however many readings she takes back, each is asked for again as it was poured" (seed: u32) {
  set_time_limit(120s)
  var rng = random.new(seed)
  for before in afternoons.plans(seed, each(false, true)) {
    all = readings_of(before.sheet)
    if all.is_empty() { continue }
    taken = all[rng.below(all.size)..]

    // The first of them may have been a typo. This is what's really in the vials.
    bench = before.sheet.request.bench
    typed = before.sheet.weight_at(taken[0]) * [100, 100, 70, 97, 130][rng.below(5)] / 100
    poured =
      before.sheet.with_reading(taken[0], max(bench.lightest(), typed / bench.step * bench.step))
    if not could_have_happened(poured) { continue }

    var current = copy before
    for position in reverse taken {
      current = readings.take_back(current)
      expect current.sheet.next_weighing() == position
    }

    for position in taken {
      audit.carry_out(current.sheet)
      expect current.sheet.next_weighing() == position
      expect current.sheet.vials[position / 2].source == poured.vials[position / 2].source
      current = readings.record(current, position, poured.weight_at(position))
    }
  }
}
