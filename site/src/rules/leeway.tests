import ./afternoons
import ./examples
import ./fixtures { LikelyRequest, coarse_request, mg, request_for }
import ./plan { Plan }
import ./readings
import ./request { Bench, Stock }
import ./reworking

test "a dose must make enough and fit the vial, and its solvent must be within the tolerance" {
  // Within 1 %, 495 mg stretches to the 5 g that's wanted, and 808 mg fits in 8 g.
  planned = reworking.start(request_for([0.01]))
  expect around(planned.sheet, 0) == Leeway { lightest: mg(495), heaviest: mg(808) }

  dosed = readings.record(planned, 0, mg(600))
  expect around(dosed.sheet, 1) == Leeway { lightest: mg(5341), heaviest: mg(5460) }
}

test "readings at the ends of the leeway spoil nothing" (
  likely: LikelyRequest,
  are_heavy: List<Bool>,
) {
  set_time_limit(120s)
  var current = reworking.start(likely.request())
  for is_heavy in are_heavy {
    position = current.sheet.next_weighing() else break
    room = around(current.sheet, position)
    reworked =
      readings.record(current, position, if is_heavy { room.heaviest } else { room.lightest })
    expect readings.effect(current.sheet, reworked.sheet) is :keeps_tree | :changes_tree
    current = reworked
  }
}

// These two go by the plan that she'd get, and not by `readings.effect`.
fn spoils_a_vial(current: Plan, position: Size, reading: Int) -> Bool {
  after = readings.record(current, position, reading).sheet
  for index, vial in current.sheet.vials[..position / 2 + 1] {
    if vial.purpose is :sample(_) and after.vials[index].purpose != vial.purpose { return true }
  }

  false
}

fn loses_a_sample(current: Plan, position: Size, reading: Int) -> Bool {
  after = readings.record(current, position, reading).sheet
  current.sheet.vials.any(vial => {
    vial.purpose is :sample(_) and not after.vials.any(it => it.purpose == vial.purpose)
  })
}

fn is_harmless(current: Plan, position: Size, reading: Int) -> Bool {
  not spoils_a_vial(current, position, reading) and not loses_a_sample(current, position, reading)
}

test "the leeway stops short of a weight that a coarse balance rounds badly" {
  planned = reworking.start(coarse_request())
  expect spoils_a_vial(planned, 0, mg(410)) and is_harmless(planned, 0, mg(420))
  expect around(planned.sheet, 0) == Leeway { lightest: mg(420), heaviest: mg(420) }
}

test "the leeway stops short of a weight that would leave too little to share out" {
  // The stock is used up, and the 300 mg of intermediate is just enough for three samples. With a
  // milligram more of solvent, their doses round up to 302 mg.
  var wanted = request_for([0.002, 0.002, 0.001], amount: mg(7000))
  wanted.targets[2].amount = mg(2000)
  wanted.stock = Stock { strength: 1.0, weight: mg(30) }
  wanted.bench.density = 789
  dosed = readings.record(reworking.start(wanted), 0, mg(30))
  expect loses_a_sample(dosed, 1, mg(271))
  expect around(dosed.sheet, 1) == Leeway { lightest: mg(270), heaviest: mg(270) }
}

test "the leeway stops short of a weight that loses a sample, however far out that is" {
  // The intermediate is to get 1.80 g of solvent. With 2.02 g, no dose of it gives the sample.
  var wanted = request_for([0.01], amount: mg(500))
  wanted.stock = Stock { strength: 1.0, weight: mg(250) }
  wanted.bench = Bench { step: mg(10), minimum: mg(200), vial_volume: 4000, density: 789 }
  wanted.tolerance = 10
  dosed = readings.record(reworking.start(wanted), 0, mg(200))
  expect loses_a_sample(dosed, 1, mg(2020))
  expect around(dosed.sheet, 1).heaviest == mg(2010)
}

test "on any balance, the leeway's ends and the twenty steps each way are harmless" (seed: u32) {
  set_time_limit(120s)
  current = afternoons.one_plan(seed, each(false, true))
  position = current.sheet.next_weighing() else return
  (planned, step) = (current.sheet.weight_at(position), current.sheet.request.bench.step)
  room = around(current.sheet, position)
  expect is_harmless(current, position, room.lightest)
  expect is_harmless(current, position, room.heaviest)
  for steps in -20..=20 {
    reading = planned + steps * step
    if room.lightest <= reading <= room.heaviest { expect is_harmless(current, position, reading) }
  }
}

test "on any balance, nothing in the leeway spoils a vial" (seed: u32) {
  set_time_limit(120s)
  current = afternoons.one_plan(seed, each(false, true))
  position = current.sheet.next_weighing() else return

  // A leeway of over a hundred steps is tried at odd strides, since bad steps tend to alternate.
  room = around(current.sheet, position)
  step = current.sheet.request.bench.step
  last = (room.heaviest - room.lightest) / step
  for steps in 0..=last by last / 100 * 2 + 1 {
    expect not spoils_a_vial(current, position, room.lightest + steps * step)
    expect not spoils_a_vial(current, position, room.heaviest - steps * step)
  }
}

test "every step in every leeway of the first example keeps the tree" {
  set_time_limit(120s)
  var current = reworking.start(examples.threshold_row)
  while current.sheet.next_weighing() is some(position) {
    room = around(current.sheet, position)
    for reading in room.lightest..=room.heaviest by mg(1) {
      after = readings.record(current, position, reading).sheet
      expect readings.effect(current.sheet, after) == :keeps_tree
    }

    current = readings.record(current, position, current.sheet.weight_at(position))
  }
}
