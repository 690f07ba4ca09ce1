import ./afternoons { Move, play, take_back }
import ./audit
import ./conflicts { Conflict }
import ./fixtures { LikelyRequest, mg, request_for }
import ./request { Bench, Target }
import ./retakes { Progress }
import ./sheet { Vial }

// The plan is 528 mg of stock and 4752 mg of solvent for 1 %, then 20 mg and 1980 mg for an
// intermediate, and then 53 mg and 5247 mg for 1 ppm.
fn row(milligrams: [Int]) -> Plan { afternoons.weighed(request_for([0.01, 1e-6]), milligrams) }

fn weights_of(current: Plan) -> List<Int> {
  current.sheet.weighings().map(it => current.sheet.weight_at(it) / mg(1))
}

test "a reading that's as planned changes nothing" {
  expect weights_of(row([528, 4752, 20])) == [528, 4752, 20, 1980, 53, 5247]
}

test "a heavy dose gets more solvent" {
  expect weights_of(row([600])) == [600, 5400, 20, 1980, 53, 5247]
}

test "a weak intermediate is made up for by a larger dose of it" {
  expect weights_of(row([528, 4752, 20, 3980])) == [528, 4752, 20, 3980, 105, 5145]
}

test "a sample that comes out too weak is kept as a spare, and made again" {
  made = row([528, 5000]).sheet
  expect made.vials.map(it => it.purpose)
    == [:spare(1), :intermediate(1e-4), :sample(2), :sample(1)]
}

test "a dose that no solvent can mend is left neat, and the sample is made again" {
  made = row([each(400, 900)]).sheet
  expect made.vials[0].purpose == :spare(1) and made.next_weighing() == 2
  expect made.missing().is_empty()
}

test "stock that went into a spoiled vial is used again" {
  made = row([2000]).sheet
  expect made.missing().is_empty() and made.vials[1..].all(it => it.source != :stock)
}

test "a sample that has given too much away is made again" {
  expect row([528, 4752, 280]).sheet.sample_of(1) == 0
  expect row([528, 4752, 281]).sheet.sample_of(1) == 3
}

test "an intermediate with a heavy dose is filled only to the brim" {
  expect row([528, 4752, 100]).sheet.vials[1].solvent == mg(7900)
}

test "a reading that can't be right is refused" {
  expect row([19]) fails Unweighable.too_light
  expect record(row([]), 0, 528_500) fails Unweighable.between_steps
  expect row([2001]) fails Conflict.overdraws(:stock)
  expect row([528, 7473]) fails Conflict.overflows(0)
  expect row([528, 4752, 20, 1980, 2001]) fails Conflict.overdraws(:vial(1))
}

test "a mistyped reading can be corrected later" {
  corrected = record(row([528, 5752, 21]), 1, mg(4752))
  expect corrected.sheet.done == 3
  expect weights_of(corrected) == [528, 4752, 21, 2079, 53, 5247]
}

test "taking a reading back restores the plan" {
  expect take_back(row([900])) == row([])
  expect take_back(row([528, 5000])) == row([528])
  expect take_back(row([])) == row([])
}

test "a dose that's taken back is asked for again, though its sample has been removed" {
  removed = afternoons.with_targets(row([528]), [])
  expect take_back(removed).sheet.vials.map(it => it.source) == [:stock]
}

test "any reading that's taken back is asked for again, from the same source" (seed: u32) {
  set_time_limit(120s)
  for current in afternoons.plans(seed, each(false, true)) {
    position = current.sheet.next_weighing() else continue
    (begun, step) = (current.sheet.vials[position / 2], current.sheet.request.bench.step)
    for percent in [60, 103, 1000] {
      mistyped = current.sheet.weight_at(position) * percent / 100 / step * step
      again = take_back(record(current, position, mistyped) catch _ { continue }).sheet
      expect again.next_weighing() == position
      expect again.vials[position / 2].source == begun.source

      // A vial that has only its dose is still meant for its target, unless that has been made.
      if is_dose(position) and begun.purpose is :sample(id) {
        expect again.sample_of(id) is some(sample) and sample <= position / 2
      }
    }
  }
}

test "a new request keeps the readings, unless it contradicts them" {
  var wanted = request_for([0.01, 0.001])
  changed = reworking.change_request(row([600, 5400]), wanted)
  expect weights_of(changed) == [600, 5400, 53, 5247]

  wanted.stock.weight = mg(599)
  expect reworking.change_request(changed, wanted) fails Conflict.overdraws(:stock)
}

test "a spare becomes the sample once the tolerance allows it" {
  spoiled = row([528, 4852])
  var wanted = copy spoiled.sheet.request
  wanted.tolerance = 200
  expect spoiled.sheet.sample_of(1) == 3
  expect reworking.change_request(spoiled, wanted).sheet.sample_of(1) == 0
}

test "with the stock short, a slip doesn't trade a planned sample for others" {
  wanted = request_for([0.1, 0.09, 0.02, 0.02], amount: mg(1000))
  reworked = record(reworking.start(wanted), 0, mg(1100))
  expect reworked.sheet.missing().map(it => it.id) == [3, 4]
}

test "the rules hold through any afternoon" (likely: LikelyRequest, moves: List<Move>) {
  set_time_limit(120s)
  var current = Progress(reworking.start(likely.request()))
  for move in moves {
    current = play(current, move) catch _ { continue }
    audit.carry_out(current.plan.sheet)
  }
}

test "the rules hold for short and awkward rows too" (seed: u32) {
  for current in afternoons.plans(seed, each(false, true)) { audit.carry_out(current.sheet) }
}

test "a vial that's under way keeps its target, though an unwanted one would suit it too" {
  // The first vial is left with 3 g of neat stock when its target is replaced.
  var wanted = request_for([0.09], amount: mg(3000))
  wanted.stock.weight = mg(9000)
  dosed = record(reworking.start(wanted), 0, mg(3000))
  wanted.targets = [Target { id: 2, strength: 0.1, amount: mg(2000) }]
  changed = reworking.change_request(dosed, wanted)
  expect changed.sheet.sample_of(2) == 1
  expect record(changed, 2, mg(2101)).sheet.sample_of(2) == 1
}

test "an intermediate isn't made a sample at the cost of those that it was to supply" {
  var wanted = request_for([0.02, 0.0098, 0.000_98, 0.000_98], amount: mg(2000))
  wanted.targets[0].amount = mg(500)
  wanted.stock.weight = mg(250)
  wanted.bench = Bench { step: mg(10), minimum: mg(200), vial_volume: 4000, density: 789 }
  wanted.tolerance = 500
  draft = Sheet {
    request: wanted,
    vials: [
      Vial { source: :stock, purpose: :spare(1), dose: mg(200), solvent: mg(920) },
      Vial { source: :vial(0), purpose: :intermediate(0.01), dose: mg(1110), solvent: mg(870) },
      Vial { source: :vial(1), purpose: :sample(3), dose: mg(210), solvent: mg(1940) },
      Vial { source: :vial(1), purpose: :sample(4), dose: mg(210), solvent: mg(1940) },
    ],
    done: 3,
  }

  // With this much solvent it would do as the second sample, if it gave nothing away.
  reworked = record(plan.approve(draft) else panic("it keeps the rules"), 3, mg(910))
  expect reworked.sheet.missing().map(it => it.id) == [1, 2]
}

test "a vial that misses is said to, even if it will do for another target" {
  // The first vial is meant to be 1 %, and comes out at 0.8 %.
  dosed = record(reworking.start(request_for([0.01, 0.008])), 0, mg(528))
  after = record(dosed, 1, mg(6072)).sheet
  expect after.sample_of(2) == 0 and effect(dosed.sheet, after) == :spoils(0)
}
