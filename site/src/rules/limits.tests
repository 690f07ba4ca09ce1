// What the uncertainty limit promises, tried on drawn afternoons.
import random
import ./afternoons { any_limit, any_request, with_error, with_limit }
import ./audit
import ./leeway
import ./readings
import ./request { Limit, Request }
import ./reworking
import ./sheet { Sheet, is_dose }
import ./shortfalls
import ./weights { gram }

fn sample_ids(made: Sheet) -> List<Int> {
  made.vials.filter_map(it => if it.purpose is :sample(id) { id } else { none })
}

fn weights_read(made: Sheet) -> List<Int> {
  List.filled_by(made.done, it => Int(made.weight_at(it)))
}

test "easing either setting costs no sample, and changes no reading" (seed: u32) {
  set_time_limit(120s)
  current = afternoons.one_plan(seed, true)
  made = current.sheet
  limit = made.request.limit else panic("it has one")
  error = made.request.bench.error()
  for eased in [
    with_limit(current, none),
    with_limit(current, limit + 1),
    with_limit(current, limit * 3 / 2),
    with_error(current, error - 1),
    with_error(current, error / 2),
  ] {
    expect sample_ids(made).all(it => sample_ids(eased.sheet).has(it))
    expect weights_read(eased.sheet) == weights_read(made)
  }
}

test "with room and stock, every sample is made though each dose is a step light" (seed: u32) {
  set_time_limit(120s)
  var rng = random.new(seed)
  var wanted = any_request(edit rng)
  wanted.limit = max(any_limit(edit rng), 1_000_000_000)
  wanted.stock.weight = 1000 * gram
  wanted.bench.vial_volume = 100_000
  wanted.targets.retain(target => target.strength <= wanted.stock.strength / 2.0)

  var current = reworking.start(wanted)
  while current.sheet.next_weighing() is some(position) {
    asked = current.sheet.weight_at(position)
    light = max(asked - wanted.bench.step, wanted.bench.lightest())
    current = readings.record(current, position, if is_dose(position) { light } else { asked })
  }

  audit.carry_out(current.sheet)
  expect current.sheet.missing() == []
  expect not current.sheet.vials.any(it => it.purpose is :spare(_))
}

test "a dose that would take its sample over the limit is outside the leeway, and warned of" (
  seed: u32,
) {
  set_time_limit(120s)
  current = afternoons.one_plan(seed, true)
  made = current.sheet
  position = made.next_weighing() else return
  if not is_dose(position) or made.target_of(position / 2) is none { return }

  bench = made.request.bench
  limit = F64(made.request.limit else panic("it has one")) / 1e11
  room = leeway.around(made, position)
  for dose in bench.lightest()..made.weight_at(position) by bench.step {
    if audit.uncertainty_of(made.with_reading(position, dose), position / 2) <= limit + 1e-13 {
      break
    }

    after = readings.record(current, position, dose).sheet
    if after.vials[position / 2].solvent == 0
        and after.target_of(position / 2) == made.target_of(position / 2) {
      continue
    }

    expect dose < room.lightest
    expect readings.effect(made, after) is :spoils(_) | :loses_sample
  }
}

test "any error and limit, on any bench, give a plan that can be explained and begun" (
  generated: Request,
  limit: Limit,
) {
  set_time_limit(120s)
  var wanted = Request { ..generated, limit }
  wanted.targets.truncate(4)
  for index in 0..wanted.targets.size { wanted.targets[index].id = index + 1 }
  var current = reworking.start(wanted)
  expect shortfalls.explain(current).values().sum(it => it.size) == current.sheet.missing().size

  if current.sheet.next_weighing() is some(position) {
    current = readings.record(current, position, wanted.bench.lightest())
  }

  audit.carry_out(current.sheet)
}
