import ./fixtures { LikelyRequest, mg, request_for }
import ./readings
import ./reworking

test "a dose must make enough and fit the vial, and its solvent must be within the tolerance" {
  // Within 1 %, 495 mg stretches to the 5 g that's wanted, and 808 mg fits in 8 g.
  planned = reworking.start(request_for([0.01]))
  expect around(planned.sheet, 0) == Leeway { lightest: mg(495), heaviest: mg(808) }

  dosed = readings.record(planned, 0, mg(600))
  expect around(dosed.sheet, 1) == Leeway { lightest: mg(5341), heaviest: mg(5460) }
}

test "readings at the ends of the leeway spoil nothing" (
  likely: LikelyRequest,
  are_heavy: List<Bool>,
) {
  set_time_limit(120s)
  var current = reworking.start(likely.request())
  for is_heavy in are_heavy {
    position = current.sheet.next_weighing() else break
    room = around(current.sheet, position)
    reworked =
      readings.record(current, position, if is_heavy { room.heaviest } else { room.lightest })
    expect readings.effect(current.sheet, reworked.sheet) is :keeps_tree | :changes_tree
    current = reworked
  }
}
