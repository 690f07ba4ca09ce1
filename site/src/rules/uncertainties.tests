import random
import ./afternoons
import ./audit
import ./fixtures { mg, request_for }
import ./request { BalanceError }
import ./sheet { Vial }

// The figure for the last of a chain of vials, each with these milligrams of dose and solvent.
fn after(recipes: [(Int, Int)], error: BalanceError? = none) -> Text {
  var made = Sheet { request: request_for([]) }
  made.request.bench.stated_error = error
  var source = Source.stock
  for index, (dose, solvent) in recipes {
    made.vials.push(Vial { source, purpose: :spare(1), dose: mg(dose), solvent: mg(solvent) })
    source = :vial(index)
  }

  of(made, source).digits()
}

expect after([]) == "0.00"

test "the errors of a chain multiply, and a dose with no solvent adds none" {
  // 1.025 × 1.005 is 1.030125.
  expect after([(20, 1980), (100, 900)]) == "3.02"
  expect after([(20, 1980), (30, 0), (100, 900)]) == "3.02"
}

test "a figure is rounded up, but not one that's exact" {
  // 61/60 × 123/122 is just 1.025, though neither is a round number.
  expect after([(30, 970), (61, 939)]) == "2.50"
  expect after([(30, 970), (61, 939)], error: 500_001) == "2.51"
  expect after([(7000, 20)], error: 1) == "0.01"
}

test "a figure may be of any size" {
  expect after(List.filled(30, (1, 9)), error: 9_000_000) == "{"9".repeat(30)}00.00"
}

test "half of the finest step isn't rounded away" {
  var made = Sheet { request: request_for([]) }
  made.request.bench.step = 1
  made.vials.push(Vial { source: :stock, purpose: :spare(1), dose: 10, solvent: 90 })
  expect of(made, :vial(0)).digits() == "5.00"
}

test "the least certain sample goes by the exact figures, and isn't a spare" {
  // Both samples show 0.06 %.
  (dose, id) = each((899, 2), (900, 1), (901, 1))
  made = Sheet {
    request: request_for([0.01, 0.01, 0.01]),
    vials: [
      Vial { source: :stock, purpose: :spare(3), dose: mg(20), solvent: mg(180) },
      Vial { source: :stock, purpose: :sample(2), dose: mg(dose), solvent: mg(7000) },
      Vial { source: :stock, purpose: :sample(1), dose: mg(900), solvent: mg(7000) },
    ],
  }

  expect least_certain(made).map(it => it.0.id) == id
}

expect least_certain(Sheet { request: request_for([0.01]) }) is none

test "however the weighings are off, a vial's true strength is within the figure shown" (
  seed: u32,
) {
  made = afternoons.one_plan(seed, each(false, true)).sheet
  error = F64(made.request.bench.error()) / 1000.0
  var rng = random.new(seed)

  // Every dose is heavy and every solvent light, or the reverse, or each is off by chance.
  for lean in [1.0, -1.0, 0.0] {
    var truths = List<F64>()
    for index, vial in made.vials {
      (dose_off, solvent_off) = if lean == 0.0 {
        (2.0 * rng.float() - 1.0, 2.0 * rng.float() - 1.0)
      } else {
        (lean, -lean)
      }

      dose = F64(vial.dose) + dose_off * error
      solvent = if vial.solvent == 0 { 0.0 } else { F64(vial.solvent) + solvent_off * error }
      from: F64 = if vial.source is :vial(source) {
        truths[source]
      } else {
        made.request.stock.strength
      }

      truths.push(from * dose / (dose + solvent))

      shown = (of(made, :vial(index)).digits().to_float() else panic("it's a number")) / 100.0
      expect (truths[index] / made.strength(:vial(index)) - 1.0).abs() <= shown + 1e-12
      expect shown - audit.uncertainty_of(made, index) < 0.0001 + 1e-12
    }
  }
}
