import ./fixtures { mg, request_for }
import ./sheet { Vial }

// The stock goes into 1 %, that into an intermediate of 100 ppm, and that into 1 ppm.
fn chain() -> Sheet {
  Sheet {
    request: request_for([0.01, 1e-6]),
    vials: [
      Vial { source: :stock, purpose: :sample(1) },
      Vial { source: :vial(0), purpose: :intermediate(1e-4) },
      Vial { source: :vial(1), purpose: :sample(2) },
    ],
  }
}

fn milligrams(sized: Plan?) -> List<(Int, Int)> {
  (sized else return []).sheet.vials.map(vial => (vial.dose / mg(1), vial.solvent / mg(1)))
}

test "a sample is made larger by what it gives away" {
  expect milligrams(size(chain(), :frugal)) == [(502, 4518), (20, 1980), (50, 4950)]
}

test "a surplus adds a twentieth to each sample" {
  expect milligrams(size(chain(), :roomy)) == [(528, 4752), (20, 1980), (53, 5247)]
}

test "there's no plan if the stock is a step short" {
  var draft = chain()
  draft.request.stock.weight = mg(501)
  expect size(draft, :frugal) is none
}

fn limited(percent: F64) -> Sheet {
  var draft = chain()
  draft.request.limit = (percent * 1e9).round().to_int_clamped()
  draft
}

test "a limit that's met even by doses a step light changes no weight" {
  // Those would cost 0.09 %, 2.50 % and 0.96 %, or 3.584 % together.
  expect milligrams(size(limited(3.59), :roomy)) == milligrams(size(chain(), :roomy))
  expect milligrams(size(limited(3.58), :roomy)) != milligrams(size(chain(), :roomy))
}

test "a tighter limit makes the doses heavier, with a step to spare" {
  // A step light, these cost 0.09 %, 0.94 % and 0.94 %, or 1.99 % together.
  expect milligrams(size(limited(2.0), :roomy)) == [(536, 4824), (54, 5346), (54, 5346)]
}

test "the slack is given up before the sample is" {
  // Brimful, the vials cost 0.0625 %, 0.625 % and 0.625 %, or 1.3172 % together.
  expect milligrams(size(limited(1.3172), :frugal)) == [(800, 7200), (80, 7920), (80, 7920)]
  expect size(limited(1.3171), :frugal) is none
}

test "later doses make up for one that the stock is too short for" {
  var draft = limited(1.4)
  expect milligrams(size(draft, :frugal)) == [(763, 6867), (77, 7623), (76, 7524)]
  draft.request.stock.weight = mg(540)
  expect milligrams(size(draft, :frugal)) == [(527, 4743), (78, 7722), (78, 7722)]
}

test "a sample that's nearly as strong as its source is left neat, if only that meets the limit" {
  var draft = Sheet {
    request: request_for([0.0992], amount: mg(1000)),
    vials: [Vial { source: :stock, purpose: :sample(1) }],
  }

  draft.request.bench.minimum = mg(5)
  expect milligrams(size(draft, :frugal)) == [(992, 8)]
  draft.request.limit = 1
  expect milligrams(size(draft, :frugal)) == [(1000, 0)]
}
