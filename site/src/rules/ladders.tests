const reach = Reach { into_intermediate: 400.0, into_sample: 400.0 }

expect between(0.1, 0.000_25, reach, _ => true)[0].is_empty()
expect between(0.1, 1e-5, reach, _ => true)[0] == [1e-3]

test "a rung is only as round as the reach allows" {
  expect between(0.1, 1e-6, reach, _ => true)[0] == [3e-4]
  expect between(0.1, 6.25e-7, reach, _ => true)[0] == [2.5e-4]
}

expect between(1.0, 1e-9, Reach { into_intermediate: 2.0, into_sample: 2.0 }, _ => true).is_empty()

test "a ladder that isn't sure enough gives way to a longer one" {
  expect between(0.1, 1e-5, reach, it => it.size >= 3)[0] == [1e-2, 1e-3, 1e-4]
}
