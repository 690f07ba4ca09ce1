import ./fixtures { mg, request_for }
import ./sheet { Vial }

// The stock goes into 1 %, that into an intermediate of 100 ppm, and that into 1 ppm.
fn chain() -> Sheet {
  Sheet {
    request: request_for([0.01, 1e-6]),
    vials: [
      Vial { source: :stock, purpose: :sample(1) },
      Vial { source: :vial(0), purpose: :intermediate(1e-4) },
      Vial { source: :vial(1), purpose: :sample(2) },
    ],
  }
}

fn milligrams(sized: Plan?) -> List<(Int, Int)> {
  (sized else return []).sheet.vials.map(vial => (vial.dose / mg(1), vial.solvent / mg(1)))
}

test "a sample is made larger by what it gives away" {
  expect milligrams(size(chain(), false)) == [(502, 4518), (20, 1980), (50, 4950)]
}

test "a surplus adds a twentieth to each sample" {
  expect milligrams(size(chain(), true)) == [(528, 4752), (20, 1980), (53, 5247)]
}

test "there's no plan if the stock is a step short" {
  var draft = chain()
  draft.request.stock.weight = mg(501)
  expect size(draft, false) is none
}
