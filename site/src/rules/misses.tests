import ./afternoons { weighed, with_targets }
import ./fixtures { mg, request_for }
import ./plan { Plan }
import ./request { Request }
import ./reworking

fn with_ample_stock(row: [Strength]) -> Request {
  var wanted = request_for(row)
  wanted.stock.weight = mg(20_000)
  wanted
}

fn accept(current: Plan, miss: Miss) -> Sheet {
  as_made = miss.as_made else panic("it wasn't offered")
  targets = current.sheet.request.targets.map(it => if it.id == as_made.id { as_made } else { it })
  with_targets(current, targets).sheet
}

test "a vial that she accepts is the sample, though a later spare would suit it too" {
  // Both vials are meant to be 1 %, and both come out at 0.9 %.
  current = weighed(with_ample_stock([0.01, 0.01]), [540, 5460, 540, 5460])
  miss = find(current.sheet)[each(0, 1)]
  expect accept(current, miss).sample_of(miss.target.id) == miss.vial
}

test "a neat vial that she accepts is the sample, though an earlier try would suit it too" {
  current = weighed(with_ample_stock([0.1]), [4000, 3000])
  [miss] = find(current.sheet) else panic("there should be one miss")
  expect miss.vial == 1 and accept(current, miss).sample_of(1) == 1
}

test "a spare that a wider tolerance would let in isn't said to have missed" {
  // It's meant to be 1 %, and comes out 2 % weak.
  var made = copy weighed(with_ample_stock([0.01]), [528, 4860]).sheet
  expect find(made).map(it => it.vial) == [0]
  made.request.tolerance = 300
  expect find(made) == []
}

test "any vial that she accepts becomes the sample, and spoils no other" (seed: u32) {
  set_time_limit(120s)
  for current in afternoons.plans(seed, each(false, true)) {
    for miss in find(current.sheet).filter(it => it.as_made is not none) {
      after = accept(current, miss)
      expect after.sample_of(miss.target.id) == miss.vial
      for index, vial in current.sheet.started().vials {
        if vial.purpose is :sample(_) { expect after.vials[index].purpose == vial.purpose }
      }
    }
  }
}

test "a neat vial that's within the limit is the sample again, though solvent would take it over" {
  // The dose is 0.8 % too strong, which 20 mg of solvent would mend, at ±0.03 %.
  made = Sheet {
    request: Request { ..request_for([0.0992], amount: mg(1000)), limit: 5_000_000 },
    vials: [Vial { source: :stock, purpose: :spare(1), dose: mg(2000) }],
    done: 1,
  }

  expect reworking.rework(made).sheet.vials == [Vial { ..made.vials[0], purpose: :sample(1) }]
}

test "a neat vial that has given all of its dose away isn't offered, and no loss is blamed" {
  made = Sheet {
    request: request_for([0.1, 0.01], amount: mg(200)),
    vials: [
      Vial { source: :stock, purpose: :spare(1), dose: mg(210) },
      Vial { source: :vial(0), purpose: :sample(2), dose: mg(210), solvent: mg(1890) },
    ],
    done: 3,
  }

  expect find(made).map(it => (it.fault, it.as_made)) == [(:no_solvent_fits, none)]
}
