import ./afternoons
import ./fixtures { LikelyRequest, mg, request_for }
import ./readings
import ./request { Bench }
import ./settings

expect explain(reworking.start(request_for([0.01]))).size == 0

test "each missing sample has its own reason" {
  var wanted = request_for([0.2, 0.01, 0.05, 0.001])
  wanted.targets[1].amount = mg(8001)
  groups = explain(reworking.start(wanted))
  expect groups.keys() == [:too_strong, :too_large, :short_of_stock(mg(2550))]
  expect groups.values().map(group => group.map(it => it.id)) == [[1], [2], [3]]
}

test "a vial that holds less than two weighings can dilute nothing" {
  var wanted = request_for([0.01])
  wanted.bench.minimum = mg(4001)
  expect explain(reworking.start(wanted)).keys() == [:out_of_reach]
}

test "the vials aren't blamed where more stock would do" {
  var wanted = request_for([0.007, 1e-5], amount: mg(1000))
  wanted.stock.weight = mg(250)
  wanted.bench = Bench { step: mg(100), minimum: mg(500), vial_volume: 2000, density: 800 }
  short = reworking.start(wanted)
  expect explain(short).keys() == [:short_of_stock(mg(800))]
  expect with_stock(short, "0.8").sheet.missing() == []
}

test "the stock that's said to be needed is enough" (likely: LikelyRequest) {
  set_time_limit(120s)
  var wanted = likely.request()
  for reason, targets in explain(reworking.start(likely.request())) {
    :short_of_stock(needed) = reason else continue
    wanted.stock.weight = needed
    restocked = reworking.start(wanted).sheet
    expect targets.all(it => restocked.sample_of(it.id) is not none)
  }
}

fn with_stock(current: Plan, typed: Str) -> Plan {
  wanted =
    settings.with_text(current.sheet.request, :stock_weight, typed) else panic("it's a weight")
  reworking.change_request(current, wanted)
}

test "the stock that would do counts what a spoiled vial has used" {
  var wanted = request_for([0.01])
  wanted.stock.weight = mg(600)

  // The 528 mg in the first vial is too weak to use, and a second try takes at least 500 mg.
  spoiled = readings.record(readings.record(reworking.start(wanted), 0, mg(528)), 1, mg(7000))
  expect explain(spoiled).keys() == [:short_of_stock(mg(1028))]
  expect with_stock(spoiled, "1.028").sheet.sample_of(1) == 1
  expect with_stock(spoiled, "1.027").sheet.sample_of(1) is none
}

test "every target is planned or named just once, before and after readings" (seed: u32) {
  set_time_limit(120s)
  for current in afternoons.plans(seed, each(false, true)) {
    planned =
      current.sheet.vials.filter_map(it => if it.purpose is :sample(id) { id } else { none })
    named = explain(current).values().flat_map(group => group.map(it => it.id))
    expect (planned + named).sorted() == current.sheet.request.targets.map(it => it.id).sorted()
  }
}

test "the stock that would do for one sample is enough to keep the others" {
  var wanted = request_for([0.1, 1e-4, 3e-9], amount: mg(250))
  wanted.targets[1].amount = mg(1000)
  wanted.targets[2].amount = mg(500)
  wanted.stock.weight = mg(250)
  wanted.bench = Bench { step: mg(10), minimum: mg(200), vial_volume: 1500, density: 789 }
  wanted.tolerance = 10
  short = reworking.start(wanted)
  expect explain(short).get(:short_of_stock(mg(450))) == [wanted.targets[0]]
  expect with_stock(short, "0.45").sheet.missing() == []
}

test "more stock doesn't cost her the samples that she has" {
  // The first sample would take all of 4 g, and fill its vial with nothing over for the others.
  var wanted = request_for([0.05, 5e-4, 1e-5])
  wanted.targets[0].amount = mg(8000)
  short = reworking.start(wanted)
  expect short.sheet.missing().map(it => it.id) == [1]
  expect with_stock(short, "4").sheet.missing().map(it => it.id) == [1]
}

test "the stock that's said to do pushes no sample out, though a new tree would" {
  var wanted = request_for([0.01, 2e-4], amount: mg(1000))
  wanted.stock.weight = mg(500)
  wanted.bench = Bench { step: mg(100), minimum: mg(500), vial_volume: 2000, density: 800 }
  short = reworking.start(wanted)
  [:short_of_stock(needed)] = explain(short).keys() else panic("only the stock should be short")
  expect with_stock(short, wanted.bench.show(needed)).sheet.missing() == []
}

test "the reason is true after readings too, and the stock that would do covers the rest" (
  seed: u32,
) {
  set_time_limit(120s)
  for current in afternoons.plans(seed, each(false, true)) {
    (stock, bench) = (current.sheet.request.stock, current.sheet.request.bench)
    brim = bench.vial_volume * bench.density / bench.step * bench.step
    for reason, targets in explain(current) {
      match reason {
        :too_strong => expect targets.all(it => it.strength > stock.strength)
        :too_large => expect targets.all(it => it.amount > brim)
        :too_uncertain | :out_of_reach => {
          endless = with_stock(current, "100000").sheet
          expect targets.all(it => endless.sample_of(it.id) is none)

          unlimited = afternoons.with_limit(current, none).sheet
          if reason == :out_of_reach {
            expect targets.all(it => unlimited.sample_of(it.id) is none)
          }

          if reason == :too_uncertain { expect current.sheet.request.limit is not none }
        }
        :short_of_stock(needed) => {
          restocked = with_stock(current, bench.show(needed)).sheet
          expect targets.all(it => restocked.sample_of(it.id) is not none)
          lost = restocked.missing().filter(it => current.sheet.sample_of(it.id) is not none)
          expect lost == []
        }
      }
    }
  }
}

test "the limit is named only where it's in the way, and more stock wouldn't do" {
  // The last sample would be short of stock even with no limit, and costs at least 0.03 %.
  var wanted = request_for([0.2, 0.01, 1e-6, 0.02])
  wanted.targets[1].amount = mg(8001)
  wanted.stock.weight = mg(500)
  wanted.limit = 20_000_000
  groups = explain(reworking.start(wanted))
  expect groups.keys() == [:too_strong, :too_large, :too_uncertain]
  expect groups.values().map(group => group.map(it => it.id)) == [[1], [2], [3, 4]]

  wanted.bench.minimum = mg(4001)
  expect not explain(reworking.start(wanted)).has(:too_uncertain)
}
