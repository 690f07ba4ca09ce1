import test_tabs { css, open_tab }
import ../steps { enter, titles, weigh }

with test_tabs

test "she's told how much stock would do, and it does" {
  tab = open_tab("/")
  for _ in 0..5 { tab.click("Remove sample 2") }
  enter(tab, "Strength of sample 1", "2 %")
  expect tab.texts(css(".shortfall")) == [
    "Left out of the plan: sample 1 (2 %). There's too little stock. You have 0.500 g, and 1.000 g would do.",
  ]

  enter(tab, "Stock on hand", "1.000")
  expect tab.count(css(".shortfall")) == 0
}

test "a sample that a slip leaves no stock for is named, with the stock that would do in all" {
  tab = open_tab("/")
  for _ in 0..5 { tab.click("Remove sample 2") }
  enter(tab, "Strength of sample 1", "0.8 %")

  // Vial A takes 0.420 g and comes out too weak to use. A second try takes 0.400 g.
  weigh(tab, ["0.420", "7.000"])
  expect tab.texts(css(".shortfall")) == [
    "Left out of the plan: sample 1 (0.8 %). There's too little stock. You have 0.500 g, and 0.820 g would do.",
  ]

  enter(tab, "Stock on hand", "0.820")
  expect tab.count(css(".shortfall")) == 0 and tab.value("Dose in vial A") == "0.420"
  expect titles(tab)[2] == "0.8 % Sample"
}

test "every sample is either in the tree or named as left out, whatever the reasons" {
  tab = open_tab("/")
  weigh(tab, ["0.020", "1.980"])
  enter(tab, "Strength of sample 1", "20 %")
  enter(tab, "Strength of sample 2", "5 %")
  enter(tab, "Amount of sample 3", "8")
  enter(tab, "Amount of sample 5", "9")
  expect titles(tab).filter(it => it.ends_with("Sample")) == ["10 ppb Sample", "100 ppt Sample"]
  expect tab.texts(css(".shortfall strong")) == [
    "Left out of the plan: sample 1 (20 %).",
    "Left out of the plan: sample 2 (5 %).",
    "Left out of the plan: samples 3 (100 ppb), 5 (1 ppb).",
  ]
}

test "the other reasons for leaving a sample out are given" {
  (label, text, notice) = each(
    (
      "Stock strength",
      "500 ppb",
      "samples 1 (10 ppm), 2 (1 ppm). A dilution can't be stronger than its stock, which is 500 ppb.",
    ),
    (
      "Amount of sample 3",
      "8",
      "sample 3 (100 ppb). A vial takes only 7.900 g. Ask for less, or use larger vials.",
    ),
  )
  tab = open_tab("/")
  enter(tab, label, text)
  expect tab.texts(css(".shortfall"))[0] == "Left out of the plan: {notice}"
}

test "a sample that comes out weak is made again, unless she accepts it" {
  tab = open_tab("/")
  weigh(tab, ["0.020", "1.980", "0.060", "6.190"])
  expect tab.texts(css(".miss")) == [
    "Vial B missed sample 1 (10 ppm). It's 9.6 ppm, which is 4.00 % weak. Keep it as a spare. The sample is made again in vial H.",
  ]
  expect titles(tab)[2] == "9.6 ppm Spare" and titles(tab)[8] == "10 ppm Sample"

  tab.click("Accept vial B as it is")
  expect tab.count(css(".miss")) == 0 and tab.value("Strength of sample 1") == "9.6 ppm"
  expect titles(tab)[2..4] == ["9.6 ppm Sample", "1 ppm Sample"] and titles(tab).size == 8
}

test "a sample that gave too much away can be accepted with what it has left" {
  tab = open_tab("/")
  weigh(tab, ["0.020", "1.980", "0.056", "5.544", "0.700"])
  expect tab.has_text(css(".miss"), "It has only 4.900 g left.")
  tab.click("Accept vial B as it is")
  expect tab.value("Amount of sample 1") == "4.9" and titles(tab)[2] == "10 ppm Sample"
}

test "a dose that can't be diluted enough isn't offered as the sample" {
  tab = open_tab("/")
  weigh(tab, ["0.020", "1.980", "0.090"])
  expect tab.has_text(css(".miss"), "No weight of solvent that fits")
  expect not tab.is_visible("Accept vial B as it is")
}

test "a wider tolerance takes in a vial that missed" {
  tab = open_tab("/")
  weigh(tab, ["0.020", "1.980", "0.060", "6.190"])
  enter(tab, "Tolerance on strength", "3,99")
  expect titles(tab)[2] == "9.6 ppm Spare"
  enter(tab, "Tolerance on strength", "4 %")
  expect titles(tab)[2] == "10 ppm Sample, 4.00 % weak"
    and tab.value("Tolerance on strength") == "4"
}

test "a short stock may go to a weaker sample, and removing that one frees it" {
  tab = open_tab("/")
  for _ in 0..4 { tab.click("Remove sample 3") }
  enter(tab, "Stock on hand", "0.52")
  enter(tab, "Strength of sample 1", "1 %")
  enter(tab, "Strength of sample 2", "0.5 %")
  expect titles(tab) == ["10 % Stock", "0.5 % Sample"]
  expect tab.texts(css(".shortfall strong")) == ["Left out of the plan: sample 1 (1 %)."]

  tab.click("Remove sample 2")
  expect titles(tab) == ["10 % Stock", "1 % Sample"] and tab.count(css(".shortfall")) == 0
}
