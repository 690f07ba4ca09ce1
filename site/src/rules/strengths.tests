expect parse("10 %") == 0.1
expect parse("100%") == 1.0
expect parse("0,125 PPM") == 1.25e-7
expect parse("3,125\u{202f}%") == 0.03125
expect parse("2.5ppb") == 2.5e-9
expect parse("0.000001 ppt") == faintest

test "what isn't a strength, or could be two different ones, is refused" {
  text = each("", "%", "10", "0 %", "101 %", "-1 ppm", "1,000 ppm", "0.0000001 ppt", "1 ppx")
  expect parse(text) is none
}

expect show(1.0) == "100 %"
expect show(0.001) == "0.1 %"
expect show(0.000_999_4) == "999.4 ppm"
expect show(0.000_000_999_99) == "1 ppm"
expect show(1.0 / 3e7) == "33.33 ppb"
expect show(faintest) == "0.000001 ppt"

expect show_error(0.099, 0.1) == "1.00 % weak"
expect show_error(0.1005, 0.1) == "0.50 % strong"
expect show_error(0.099_999_9, 0.1) == "on target"

test "a strength reads back to four figures" (strength: Strength) {
  expect parse(show(strength)) == rounded(strength)
  expect error(rounded(strength), strength).abs() <= 0.0005
}
