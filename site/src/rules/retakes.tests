import random
import ./afternoons
import ./audit

fn readings_of(made: Sheet) -> List<Size> { made.weighings().filter(it => it < made.done) }

fn could_have_happened(made: Sheet) -> Bool {
  _ = reworking.rework(made) catch _ { return false }
  true
}

fn take_back_and_retype(seed: u32, has_limit: Bool) {
  var rng = random.new(seed)
  for before in afternoons.plans(seed, has_limit) {
    all = readings_of(before.sheet)
    if all.is_empty() { continue }
    taken = all[rng.below(all.size)..]

    // The first of them may have been a typo. This is what's really in the vials.
    bench = before.sheet.request.bench
    typed = before.sheet.weight_at(taken[0]) * [100, 100, 70, 97, 130][rng.below(5)] / 100
    poured =
      before.sheet.with_reading(taken[0], max(bench.lightest(), typed / bench.step * bench.step))
    if not could_have_happened(poured) { continue }

    var current = Progress(before)
    for position in reverse taken {
      current = current.take_back()
      expect current.plan.sheet.next_weighing() == position
    }

    for position in taken {
      audit.carry_out(current.plan.sheet)
      expect current.plan.sheet.next_weighing() == position
      expect current.plan.sheet.vials[position / 2].source == poured.vials[position / 2].source
      current = current.record(position, poured.weight_at(position))
    }

    expect current.taken_back is none
  }
}

test "however many readings she takes back, each is asked for again as it was poured" (seed: u32) {
  set_time_limit(120s)
  take_back_and_retype(seed, each(false, true))
}

test "a vial that she left neat isn't given solvent to save a sample" {
  take_back_and_retype(2_135_464_715, true)
}
