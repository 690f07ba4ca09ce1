import ./fixtures { request_for }
import ./sheet { Vial }

fn next_after(wanted: [Strength]) -> Text {
  strengths.show(next_target(Sheet { request: request_for(wanted) }).strength)
}

expect next_after([]) == "1 %"
expect next_after([8e-6, 4e-6]) == "2 ppm"
expect next_after([4e-6, 8e-6]) == "800 ppb"
expect next_after([strengths.faintest]) == "0.000001 ppt"

test "a new target isn't mistaken for one that was removed" {
  spare = Vial { source: :stock, purpose: :spare(2) }
  expect next_target(Sheet { request: request_for([0.01]), vials: [spare] }).id == 3
}
