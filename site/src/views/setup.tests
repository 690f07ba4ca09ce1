import test_tabs { open_tab, wait }
import ../steps { enter, problems, recipes, titles }

with test_tabs

test "each field of the stock and the bench reaches the plan" {
  tab = open_tab("/")
  enter(tab, "Stock strength", "20%")
  enter(tab, "Stock on hand", "1,5")
  expect recipes(tab)[..2] == ["gives 0.020 g of its 1.500 g", "0.020 g of stock + 3.980 g solvent"]

  enter(tab, "Balance step", "0.01")
  enter(tab, "Reliable minimum", "0.025 g")
  enter(tab, "Vial size", "15")
  enter(tab, "Density", "1.02")
  expect tab.is_visible("A vial holds 15.3 g.")
  expect recipes(tab)[1] == "0.03 g of stock + 5.97 g solvent"
}

test "samples can be added, changed and removed" {
  tab = open_tab("/")
  tab.click("Add a sample")
  expect tab.value("Strength of sample 7") == "10 ppt"
  for _ in 0..6 { tab.click("Remove sample 1") }

  enter(tab, "Strength of sample 1", "0,5 %")
  enter(tab, "Amount of sample 1", "2")
  expect titles(tab) == ["10 % Stock", "0.5 % Sample"]
  expect recipes(tab)[1] == "0.105 g of stock + 1.995 g solvent"
}

test "text that can't be read stays to be mended, and the plan is left alone" {
  tab = open_tab("/")
  enter(tab, "Stock strength", "20")
  expect tab.value("Stock strength") == "20" and titles(tab)[0] == "10 % Stock"
  expect problems(tab) == ["{settings.strength_advice} The plan still uses 10 %."]

  tab.press("escape")
  expect tab.value("Stock strength") == "10 %" and problems(tab).is_empty()
}

test "leaving a mistyped field doesn't make a click miss its button" {
  tab = open_tab("/")
  tab.type("Density", "0")
  tab.click("Remove sample 5")
  wait(1s)
  expect tab.value("Strength of sample 5") == "100 ppt" and problems(tab).size == 1
}

test "the row stops growing at its limit" {
  tab = open_tab("/")
  enter(tab, "Strength of sample 6", "0.5 ppb")
  for _ in 6..max_targets { tab.click("Add a sample") }
  expect tab.is_disabled("Add a sample")
  expect titles(tab).count(it => it.ends_with("Sample")) == max_targets
}
