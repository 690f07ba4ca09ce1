import ./fixtures { mg, request_for }
import ./sheet { Purpose, Vial }

// This sits on every limit. It uses all of the stock, the first sample keeps just 5 g, and the
// second has the lightest dose in a brimful vial, and is 1 % weak.
fn tight_sheet() -> Sheet {
  var wanted = request_for([0.01, 25e-6 / 0.99])
  wanted.stock.weight = mg(502)
  Sheet {
    request: wanted,
    vials: [
      Vial { source: :stock, purpose: :sample(1), dose: mg(502), solvent: mg(4518) },
      Vial { source: :vial(0), purpose: :sample(2), dose: mg(20), solvent: mg(7980) },
    ],
  }
}

fn is_approved_after(change: fn(edit Sheet)) -> Bool {
  var draft = tight_sheet()
  change(edit draft)
  approve(draft) is not none
}

expect approve(tight_sheet()) is not none

test "a sheet that's just past a limit is refused" {
  expect not is_approved_after(it => it.request.stock.weight -= 1)
  expect not is_approved_after(it => it.request.bench.minimum += 1)
  expect not is_approved_after(it => it.request.bench.vial_volume -= 1)
  expect not is_approved_after(it => it.request.targets[0].amount += 1)
  expect not is_approved_after(it => it.request.tolerance -= 1)
  expect not is_approved_after(it => it.vials[0].solvent += 1)
}

test "a sample may be right on the uncertainty limit, and a spare may be over it" {
  // The second vial's uncertainty is 1.001 × 1.0251 - 1, or 2.61251 %.
  (limit, purpose, is_approved) = each(
    (2_612_510_000, Purpose.sample(2), true),
    (2_612_509_999, Purpose.sample(2), false),
    (2_612_509_999, Purpose.spare(2), true),
  )
  expect is_approved == is_approved_after(it => {
    it.request.bench.stated_error = 502_000
    it.request.limit = limit
    it.vials[1].purpose = purpose
  })
}

test "a sheet that makes no sense is refused" {
  expect not is_approved_after(it => it.vials[1].source = :vial(1))
  expect not is_approved_after(it => it.vials[1].source = :vial(7))
  expect not is_approved_after(it => it.vials[1].purpose = :sample(9))
  expect not is_approved_after(it => it.done = 5)
}

test "two targets can't share an id, even if one sample would suit both" {
  id = each(2, 3)
  expect (id == 3) == is_approved_after(it => {
    it.request.targets.push(Target { ..it.request.targets[1], id })
  })
}

test "a target can't have two samples" {
  purpose = each(Purpose.sample(1), Purpose.spare(1))
  expect (purpose is :spare(_)) == is_approved_after(it => {
    it.request.stock.weight *= 2
    it.vials.push(Vial { ..it.vials[0], purpose })
  })
}

test "a reading needn't suit the balance, but a planned weighing must" {
  done = each(2, 3)
  expect (done == 3) == is_approved_after(it => {
    it.request.bench.minimum = mg(21)
    it.done = done
  })
}

test "what a vial has lost can't be drawn, and doesn't count toward its amount" {
  (purpose, lost, is_approved) = each(
    (Purpose.sample(1), 0, true),
    (Purpose.sample(1), 1, false),
    (Purpose.spare(1), mg(5000), true),
    (Purpose.spare(1), mg(5000) + 1, false),
  )
  expect is_approved == is_approved_after(it => {
    it.done = 2
    it.vials[0].purpose = purpose
    it.vials[0].lost = lost
  })
}

test "only a finished vial can have a loss" {
  (done, is_neat) = (each(0..=2), each(false, true))
  expect (done == 2 or (done == 1 and is_neat)) == is_approved_after(it => {
    it.done = done
    it.vials = [Vial { ..it.vials[0], purpose: :spare(1), lost: 1 }]
    if is_neat { it.vials[0].solvent = 0 }
  })
}
