import test_tabs { css, open_tab }
import ../steps { enter }

with test_tabs

test "she's told how much stock would do, and it does" {
  tab = open_tab("/")
  for _ in 0..5 { tab.click("Remove sample 2") }
  enter(tab, "Strength of sample 1", "2 %")
  expect tab.texts(css(".shortfall")) == [
    "Left out of the plan: sample 1 (2 %). There's too little stock. You have 0.500 g, and 1.000 g would do.",
  ]

  enter(tab, "Stock on hand", "1.000")
  expect tab.count(css(".shortfall")) == 0
}

test "the other reasons for leaving a sample out are given" {
  (label, text, notice) = each(
    (
      "Stock strength",
      "500 ppb",
      "samples 1 (10 ppm), 2 (1 ppm). A dilution can't be stronger than its stock, which is 500 ppb.",
    ),
    (
      "Amount of sample 3",
      "8",
      "sample 3 (100 ppb). A vial takes only 7.900 g. Ask for less, or use larger vials.",
    ),
  )
  tab = open_tab("/")
  enter(tab, label, text)
  expect tab.texts(css(".shortfall"))[0] == "Left out of the plan: {notice}"
}
