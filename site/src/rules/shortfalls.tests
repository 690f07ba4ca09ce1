import ./fixtures { LikelyRequest, mg, request_for }

expect explain(reworking.start(request_for([0.01]))).size == 0

test "each missing sample has its own reason" {
  var wanted = request_for([0.2, 0.01, 0.05, 0.001])
  wanted.targets[1].amount = mg(8001)
  groups = explain(reworking.start(wanted))
  expect groups.keys() == [:too_strong, :too_large, :short_of_stock(mg(2550))]
  expect groups.values().map(group => group.map(it => it.id)) == [[1], [2], [3]]
}

test "a vial that holds less than two weighings can dilute nothing" {
  var wanted = request_for([0.01])
  wanted.bench.minimum = mg(4001)
  expect explain(reworking.start(wanted)).keys() == [:out_of_reach]
}

test "the stock that's said to be needed is enough" (likely: LikelyRequest) {
  set_time_limit(120s)
  var wanted = likely.request()
  for reason, targets in explain(reworking.start(likely.request())) {
    :short_of_stock(needed) = reason else continue
    wanted.stock.weight = needed
    restocked = reworking.start(wanted).sheet
    expect targets.all(it => restocked.sample_of(it.id) is not none)
  }
}
