import random { Rng }
import ./afternoons { Move, play, positions_read }
import ./audit
import ./leeway

fn could_have_happened(made: Sheet) -> Bool {
  _ = reworking.rework(made) catch _ { return false }
  true
}

fn take_back_and_retype(seed: u32, has_limit: Bool) {
  var rng = random.new(seed)
  for before in afternoons.plans(seed, has_limit) {
    all = positions_read(before.sheet)
    if all.is_empty() { continue }
    taken = all[rng.below(all.size)..]

    // The first of them may have been a typo. This is what's really in the vials.
    bench = before.sheet.request.bench
    typed = before.sheet.weight_at(taken[0]) * [100, 100, 70, 97, 130][rng.below(5)] / 100
    poured =
      before.sheet.with_reading(taken[0], max(bench.lightest(), typed / bench.step * bench.step))
    if not could_have_happened(poured) { continue }

    var current = Progress(before)
    for position in reverse taken {
      current = current.take_back()
      expect current.plan.sheet.next_weighing() == position
    }

    for position in taken {
      audit.carry_out(current.plan.sheet)
      expect current.plan.sheet.next_weighing() == position
      expect current.plan.sheet.vials[position / 2].source == poured.vials[position / 2].source
      current = current.record(position, poured.weight_at(position))
    }

    expect current.taken_back is none
  }
}

test "however many readings she takes back, each is asked for again as it was poured" (seed: u32) {
  set_time_limit(120s)
  take_back_and_retype(seed, each(false, true))
}

test "a vial that she left neat isn't given solvent to save a sample" {
  take_back_and_retype(2_135_464_715, true)
}

fn change_while_retyping(seed: u32, has_limit: Bool) {
  var rng = random.new(seed)
  seen = afternoons.plans(seed, has_limit)
  var current = Progress(seen.max_by(it => it.sheet.done) else panic("there's always a plan"))
  for _ in 0..1 + rng.below(6) { current = current.take_back() }

  for _ in 0..12 {
    made = copy current.plan.sheet
    audit.carry_out(made)
    if current.unasked() is some(position) and rng.below(2) == 0 {
      current = current.without(position)
    }

    if current.unasked() is none and current.taken_back is some(taken) {
      position = made.next_weighing() else panic("she has a reading to retype")
      room = leeway.around(made, position, taken_back: taken)
      for reading in [room.lightest, made.weight_at(position), room.heaviest] {
        after = current.record(position, reading)
        expect readings.effect(made, after.plan.sheet) is :keeps_tree | :changes_tree
        expect after.unasked() is none
      }
    }

    move = any_move_while_retyping(current, edit rng) else continue
    current = play(current, move) catch _ { continue }
  }
}

test "whatever she changes while she retypes, the leeway is harmless" (seed: u32) {
  set_time_limit(120s)
  change_while_retyping(seed, each(false, true))
}

test "a vial that has become a sample stays one as it's retyped" { change_while_retyping(20, true) }

test "a weight in the leeway raises no question" { change_while_retyping(102, true) }

// While a question stands, she can correct a reading, but can't record the next.
fn any_move_while_retyping(current: Progress, edit rng: Rng) -> Move? {
  move = afternoons.any_move(edit rng)
  if move is :back | :add | :remove(_) { return move }
  if rng.below(4) == 0 {
    other = afternoons.any_request(edit rng)
    return if rng.below(2) == 0 { :use_bench(other.bench) } else { :use_stock(other.stock) }
  }

  (made, percents) = (current.plan.sheet, [60, 97, 100, 103, 150])
  if move is :correct(_, _) or current.unasked() is not none {
    which = rng.below(4)
    if which < positions_read(made).size { return :correct(u8(which), percents[rng.below(5)]) }
  } else if made.next_weighing() is not none {
    return :blunder(percents[rng.below(5)])
  }

  none
}
