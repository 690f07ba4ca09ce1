const reach = Reach { into_intermediate: 400.0, into_sample: 400.0 }

expect between(0.1, 0.000_25, reach)[0].is_empty()
expect between(0.1, 1e-5, reach)[0] == [1e-3]

test "a rung is only as round as the reach allows" {
  expect between(0.1, 1e-6, reach)[0] == [3e-4]
  expect between(0.1, 6.25e-7, reach)[0] == [2.5e-4]
}

expect between(1.0, 1e-9, Reach { into_intermediate: 2.0, into_sample: 2.0 }).is_empty()
