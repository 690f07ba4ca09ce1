import ./audit
import ./fixtures { mg, request_for }
import ./request { Request }
import ./reworking
import ./weights { gram }

fn planned(wanted: Request) -> Sheet { reworking.start(wanted).sheet }

fn sources(made: Sheet) -> List<Source> { made.vials.map(vial => vial.source) }

expect planned(request_for([])).vials.is_empty()

test "samples are made from the strongest down, each in as few transfers as it can be" {
  made = planned(request_for([1e-5, 1e-3, 1e-2, 1e-4]))
  expect made.vials.map(vial => vial.purpose) == [:sample(3), :sample(2), :sample(4), :sample(1)]
  expect sources(made) == [:stock, :stock, :vial(1), :vial(1)]
}

test "an intermediate is added only where the direct dose is too light" {
  // These would take 20 mg and 0.5 mg of the stock.
  expect planned(request_for([2.5e-4], amount: 8 * gram)).vials.size == 1
  expect planned(request_for([1e-5])).vials == [
    Vial { source: :stock, purpose: :intermediate(1e-3), dose: mg(20), solvent: mg(1980) },
    Vial { source: :vial(0), purpose: :sample(1), dose: mg(53), solvent: mg(5247) },
  ]
}

test "one part in a trillion takes a chain of intermediates" {
  expect sources(planned(request_for([1e-12]))) == [:stock, :vial(0), :vial(1), :vial(2), :vial(3)]
}

test "a brimful sample supplies nothing" {
  made = planned(request_for([1e-3, 1e-5], amount: 8 * gram))
  expect sources(made) == [:stock, :stock, :vial(1)]
}

test "the surplus is given up before a sample is" {
  var wanted = request_for([0.01, 0.001])
  wanted.stock.weight = mg(550)
  made = planned(wanted)
  expect made.missing().is_empty() and made.left(:stock) == 0
}

test "a sample that can't be made doesn't hold up the others" {
  expect planned(request_for([0.2, 0.05, 0.01])).missing().map(it => it.id) == [1, 2]
}

test "two samples may have the same strength" {
  made = planned(request_for([1e-5, 1e-5]))
  expect sources(made) == [:stock, :vial(0), :vial(0)]
}

test "any request gets a plan that can be carried out" (generated: Request) {
  // The page numbers the targets itself, and `approve` refuses an id that's repeated.
  var wanted = generated
  for index in 0..wanted.targets.size { wanted.targets[index].id = index + 1 }
  audit.carry_out(planned(wanted))
}

test "a likely request gets a plan that can be carried out" (likely: fixtures.LikelyRequest) {
  audit.carry_out(planned(likely.request()))
}

test "every sample is made if there's stock and room to spare" (likely: fixtures.LikelyRequest) {
  var wanted = likely.request()
  wanted.stock.weight = 1000 * gram
  wanted.bench.vial_volume = 50_000
  wanted.targets.retain(target => target.strength <= wanted.stock.strength / 2.0)
  expect planned(wanted).missing() == []
}

fn within(hundredths: Int, wanted: Request) -> Sheet {
  planned(Request { ..wanted, limit: hundredths * 10_000_000 })
}

test "a tighter limit takes more intermediates" {
  // Two transfers cost at least 1.25 %, three 0.40 %, and four 0.25 %.
  expect [300, 100, 50].map(it => within(it, request_for([1e-5])).vials.size) == [2, 3, 4]
}

test "a strong sample leaves enough of the limit to supply the weak ones" {
  // Alone, the first would use nearly all of the limit, in two transfers.
  expect within(200, request_for([1e-5])).vials.size == 2
  made = within(200, request_for([1e-5, 1e-6, 1e-7, 1e-8, 1e-9, 1e-10]))
  expect made.missing() == [] and made.vials.size == 8
}

test "a sample that's beyond the limit doesn't hold up the others" {
  expect within(30, request_for([1e-5, 1e-6, 1e-17])).missing().map(it => it.id) == [3]
}

test "a dose that the stock keeps light is made up for by gentler steps" {
  // The first dose alone costs 1.67 %.
  var wanted = request_for([1e-5])
  wanted.stock.weight = mg(30)
  expect within(200, wanted).missing() == []
}
