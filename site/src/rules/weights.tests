expect parse("0.02") == 20 * milligram
expect parse(" 1,002 g") == 1002 * milligram
expect parse(".5") == 500 * milligram
expect parse("5.") == 5 * gram
expect parse("0.000001000") == 1

test "what isn't a weight is refused" {
  text = each("", ".", "g", "0", "-1", "+1", "1.2.3", "1 2", "1e3", "20 mg", "0.0000001", "100001")
  expect parse(text) is none
}

expect parse("9".repeat(15)) is none
expect parse("9".repeat(40)) is none

expect show(5 * gram) == "5 g"
expect show(5 * gram, step: milligram) == "5.000 g"
expect show(20 * milligram, step: 5 * milligram) == "0.020 g"
expect show(20_500, step: 10 * milligram) == "0.0205 g"

test "a weight reads back as it was written" (weight: SomeWeight, step: SomeWeight) {
  expect parse(show(weight, step: step)) == weight
}
