import ./fixtures { mg, request_for }

const bench = request_for([]).bench

fn order(ratio: F64, need: Int = mg(5000)) -> Order { Order { ratio, slack: 0.01, need } }

expect recipe_for(bench, order(10.0), 0) == (mg(500), mg(4500))
expect recipe_for(bench, order(10.0), mg(250)) == (mg(525), mg(4725))
expect recipe_for(bench, order(3.0), 0) == (mg(1667), mg(3334))

test "more is made where the dose would be too light, as far as the vial allows" {
  expect recipe_for(bench, order(400.0), 0) == (mg(20), mg(7980))
  expect recipe_for(bench, order(405.0), 0) is none
}

test "more is made where the solvent would be too light" {
  expect recipe_for(bench, order(1.05, need: mg(100)), 0) == (mg(400), mg(20))
}

test "a mixture as strong as its source gets no solvent, and a stronger one can't be made" {
  expect recipe_for(bench, order(1.0), 0) == (mg(5000), 0)
  expect recipe_for(bench, order(0.9), 0) is none
}

test "a vial can be filled to the brim, and no further" {
  expect recipe_for(bench, order(7.0, need: mg(8000)), 0) == (mg(1142), mg(6858))
  expect recipe_for(bench, order(7.0, need: mg(8000) + 1), 0) is none
}

test "a coarse balance gets a dose whose solvent rounds well" {
  // Doses of 0.3 g and 0.4 g need 0.45 g and 0.6 g of solvent.
  coarse = Bench { ..bench, step: mg(100), minimum: mg(300) }
  expect recipe_for(coarse, order(2.5, need: mg(700)), 0) == (mg(400), mg(600))
}

test "the solvent makes up for a slip in the dose, while it can" {
  expect solvent_for(bench, order(10.0), mg(540)) == mg(4860)
  expect solvent_for(bench, order(10.0), mg(496)) == mg(4504)
  expect solvent_for(bench, order(10.0), mg(494)) is none
  expect solvent_for(bench, order(10.0), mg(807)) == mg(7193)
  expect solvent_for(bench, order(10.0), mg(809)) is none
}

test "a dose is no lighter than it's told to be" {
  expect recipe_for(bench, Order { ..order(10.0), least_dose: mg(700) }, 0) == (mg(700), mg(6300))
  expect recipe_for(bench, Order { ..order(10.0), least_dose: mg(809) }, 0) is none
}

test "a dose that may slip is heavy enough to make the amount anyway, if there's room" {
  expect recipe_for(bench, Order { ..order(200.0), slip: mg(1) }, 0) == (mg(26), mg(5174))
  brimful = order(200.0, need: mg(8000))
  expect recipe_for(bench, Order { ..brimful, slip: mg(1) }, 0) == (mg(40), mg(7960))
}
