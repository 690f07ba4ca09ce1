// Readings that she takes back to type again, though they're in their vials already.
import test_tabs { BrowserTab, css, open_tab }
import ./steps {
  can_record, enter, fill_series, instruction, question, recipes, start_example, take_back, weigh,
  weigh_as_planned,
}

with test_tabs

fn finish(tab: BrowserTab) {
  while can_record(tab) { tab.click("Exactly as planned") }
}

fn with_first_of_two_made() -> BrowserTab {
  tab = open_tab("/")
  fill_series(tab, "1 %", "10", "2", "4.5")
  weigh(tab, ["0.495", "4.455"])
  tab
}

test "a solvent is asked for again, though its sample has been removed" {
  tab = with_first_of_two_made()
  tab.click("Remove sample 1")
  take_back(tab, 1)
  expect instruction(tab) == "Weigh 4.455 g of solvent into vial A."

  weigh(tab, ["4.455"])
  finish(tab)
  expect tab.texts(css(".cell-vial")) == ["A Spare", "B Sample 1"]
  expect tab.texts(css(".strength")) == ["1 %", "0.1 %"]
  expect recipes(tab)[2] == "0.473 g of vial A + 4.257 g solvent"
}

test "a solvent is asked for again, though the samples have been replaced" {
  tab = with_first_of_two_made()
  fill_series(tab, "0.1 %", "10", "2", "4")
  take_back(tab, 1)
  expect instruction(tab) == "Weigh 4.455 g of solvent into vial A."
}

test "a dose keeps its source when the typo before it is mended, after a reload too" {
  set_time_limit(120s)
  tab = open_tab("/")
  enter(tab, "Uncertainty limit", "3.5")
  weigh_as_planned(tab, 11)
  weigh(tab, ["3.725", "0.059"])
  take_back(tab, 2)
  if each(false, true) { tab.reload() }
  expect instruction(tab) == "Weigh 4.725 g of solvent into vial F."
  weigh(tab, ["4.725"])
  expect instruction(tab).ends_with("of vial E into vial G.")

  weigh(tab, ["0.059"])
  finish(tab)
  expect tab.is_visible("Every sample is made. Cap the last vial, and mix it well.")
  expect tab.texts(css(".cell-source"))[6] == "vial E"
}

test "a dose keeps its source with no limit too" {
  tab = open_tab("/")
  start_example(tab, "Sixteen twofold steps from 4 %")
  weigh_as_planned(tab, 7)
  weigh(tab, ["5.169", "1.050"])
  take_back(tab, 2)
  weigh(tab, ["6.169"])
  expect instruction(tab).ends_with("of vial C into vial E.")
  weigh(tab, ["1.050"])
  expect tab.texts(css(".totals"))[0].starts_with("16 samples")
}

const b_into_c = "Had you already poured 0.525 g of vial B into vial C?"

// Vial C's dose is taken back, and then every sample that it could serve is removed.
fn with_dose_ruled_out() -> BrowserTab {
  tab = open_tab("/")
  weigh_as_planned(tab, 5)
  take_back(tab, 3)
  for _ in 0..5 { tab.click("Remove sample 2") }
  tab
}

test "a change that rules a reading out asks, and having poured it brings them all back" {
  tab = with_dose_ruled_out()
  if each(false, true) { tab.reload() }
  expect question(tab) == b_into_c and not can_record(tab)

  tab.click("I had poured it")
  expect tab.is_visible("5 of 14 weighed") and tab.value("Strength of sample 2") == "1 ppm"
  expect instruction(tab) == "Weigh 4.725 g of solvent into vial C."
}

test "having poured it brings back a loss that went with the readings, after a reload" {
  tab = open_tab("/")
  weigh_as_planned(tab, 6)
  enter(tab, "Lost from vial C", "0.1")
  take_back(tab, 4)
  for _ in 0..5 { tab.click("Remove sample 2") }
  expect question(tab) == b_into_c

  tab.reload()
  tab.click("I had poured it")
  expect tab.texts(css(".totals"))[0].starts_with("6 samples") and tab.is_visible("6 of 14 weighed")
  expect tab.value("Lost from vial C") == "0.100" and tab.texts(css(".cell-left"))[2] == "5.150 g"
  expect instruction(tab) == "Weigh 0.059 g of vial B into vial D."
}

test "if she hadn't poured it, the readings before it are still asked for" {
  tab = with_dose_ruled_out()
  tab.click("I hadn't poured it")
  tab.reload()
  expect question(tab) == "" and instruction(tab).ends_with("of vial A into vial B.")

  tab.click("Remove sample 1")
  expect question(tab) == "Had you already poured 0.059 g of vial A into vial B?"
  tab.click("I hadn't poured it")
  expect question(tab) == "" and not can_record(tab)
}

test "a change that needn't rule a reading out doesn't" {
  tab = open_tab("/")
  weigh_as_planned(tab, 5)
  take_back(tab, 1)
  enter(tab, "Strength of sample 6", "100 ppm")
  expect question(tab) == "" and instruction(tab) == "Weigh 0.525 g of vial B into vial C."
}

test "a retyped figure that rules a reading out asks, until it's mended" {
  tab = open_tab("/")
  enter(tab, "Stock on hand", "10")
  weigh(tab, ["0.020", "1.980"])
  take_back(tab, 2)
  weigh(tab, ["7.890"])
  expect question(tab) == "Had you already poured 1.980 g of solvent into vial A?"
  expect not can_record(tab)

  if each(false, true) {
    enter(tab, "Dose in vial A", "0.020")
  } else {
    tab.click("Undo")
    weigh(tab, ["0.020"])
  }

  expect question(tab) == "" and instruction(tab) == "Weigh 1.980 g of solvent into vial A."
}

test "a retyped dose that spoils its sample still gets the solvent that she had poured" {
  tab = open_tab("/")
  weigh_as_planned(tab, 4)
  take_back(tab, 2)
  weigh(tab, ["0.090"])
  expect instruction(tab).ends_with("of solvent into vial B.")
  weigh(tab, ["5.841"])
  expect tab.has_text(css(".miss"), "Vial B missed sample 1 (10 ppm). It's 15.17 ppm")
}

test "another tab knows what was taken back, and Start again forgets it" {
  (first, second) = (open_tab("/"), open_tab("/"))
  weigh_as_planned(first, 1)
  take_back(first, 1)
  for _ in 0..6 { second.click("Remove sample 1") }
  expect question(first) == "Had you already poured 0.020 g of stock into vial A?"
  expect question(second) == question(first)

  second.click("Start again")
  second.click("With the same samples")
  expect question(first) == "" and question(second) == ""
}
