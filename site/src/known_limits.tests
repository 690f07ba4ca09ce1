// Limits that README.md owns up to. If one of them is lifted, take it out of there too.
import test_tabs { css, open_tab }
import ./steps {
  enter, instruction, problems, question, start_again, start_example, take_back, titles, weigh,
}

with test_tabs

test "taking back a reading ends the question about a swap, and the new source stands" {
  tab = open_tab("/")
  weigh(tab, ["0.020", "1.980", "0.059", "5.841"])
  enter(tab, "Strength of sample 6", "100 ppm")
  expect question(tab) == "Had you already poured 0.525 g of vial B into vial C?"

  take_back(tab, 1)
  weigh(tab, ["5.841"])
  expect question(tab) == "" and instruction(tab) == "Weigh 0.525 g of vial A into vial C."
}

test "a strength whose comma could mark thousands is refused" {
  tab = open_tab("/")
  enter(tab, "Strength of sample 1", "1,250 ppm")
  expect problems(tab).size == 1 and problems(tab)[0].ends_with("The plan still uses 10 ppm.")
  expect titles(tab)[2] == "10 ppm Sample"

  (typed, taken) =
    each(("1.250 ppm", "1.25 ppm"), ("1,25 ppm", "1.25 ppm"), ("0,125 ppm", "125 ppb"))
  enter(tab, "Strength of sample 1", typed)
  expect problems(tab).is_empty() and tab.value("Strength of sample 1") == taken
}

test "a short stock may leave out many samples that would fit" {
  tab = open_tab("/")
  start_example(tab, "Sixteen twofold steps from 4 %")
  enter(tab, "Stock on hand", "0.3")
  expect tab.texts(css(".totals"))[0].starts_with("7 samples")
  expect tab.has_text(css(".shortfall"), "You have 0.300 g, and 0.336 g would do.")

  tab.click("Remove sample 4")
  expect tab.texts(css(".totals"))[0].starts_with("15 samples from 16 vials")
}

test "a finer balance step makes a finished vial look surer" {
  tab = open_tab("/")
  enter(tab, "Balance step", "0.01")
  weigh(tab, ["0.02", "1.98"])
  expect tab.texts(css(".cell-strength"))[0] == "0.1 % ±25.00 %"

  enter(tab, "Balance step", "0.001")
  expect tab.texts(css(".cell-strength"))[0] == "0.1 % ±2.50 %"
  expect tab.value("Dose in vial A") == "0.020" and tab.value("Solvent in vial A") == "1.980"
}

test "the target of a vial that she accepts carries over to Start again" {
  tab = open_tab("/")
  weigh(tab, ["0.020", "1.980", "0.059", "5.000"])
  tab.click("Accept vial B as it is")
  expect tab.value("Strength of sample 1") == "11.66 ppm"

  start_again(tab)
  expect tab.value("Strength of sample 1") == "11.66 ppm" and tab.is_visible("0 of 14 weighed")
}
