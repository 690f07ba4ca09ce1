// Readings that she takes back to type again, though they're in their vials already.
import test_tabs { BrowserTab, css, open_tab }
import ./steps {
  can_record, enter, fill_series, instruction, question, recipes, start_example, take_back, weigh,
  weigh_as_planned,
}

with test_tabs

fn finish(tab: BrowserTab) {
  while can_record(tab) { tab.click("Exactly as planned") }
}

fn with_first_of_two_made() -> BrowserTab {
  tab = open_tab("/")
  fill_series(tab, "1 %", "10", "2", "4.5")
  weigh(tab, ["0.495", "4.455"])
  tab
}

test "a solvent is asked for again, though its sample has been removed" {
  tab = with_first_of_two_made()
  tab.click("Remove sample 1")
  take_back(tab, 1)
  expect instruction(tab) == "Weigh 4.455 g of solvent into vial A."

  weigh(tab, ["4.455"])
  finish(tab)
  expect tab.texts(css(".cell-vial")) == ["A Spare", "B Sample 1"]
  expect tab.texts(css(".strength")) == ["1 %", "0.1 %"]
  expect recipes(tab)[2] == "0.473 g of vial A + 4.257 g solvent"
}

test "a solvent is asked for again, though the samples have been replaced" {
  tab = with_first_of_two_made()
  fill_series(tab, "0.1 %", "10", "2", "4")
  take_back(tab, 1)
  expect instruction(tab) == "Weigh 4.455 g of solvent into vial A."
}

test "a dose keeps its source when the typo before it is mended, after a reload too" {
  set_time_limit(120s)
  tab = open_tab("/")
  enter(tab, "Uncertainty limit", "3.5")
  weigh_as_planned(tab, 11)
  weigh(tab, ["3.725", "0.059"])
  take_back(tab, 2)
  if each(false, true) { tab.reload() }
  expect instruction(tab) == "Weigh 4.725 g of solvent into vial F."
  weigh(tab, ["4.725"])
  expect instruction(tab).ends_with("of vial E into vial G.")

  weigh(tab, ["0.059"])
  finish(tab)
  expect tab.is_visible("Every sample is made. Cap the last vial, and mix it well.")
  expect tab.texts(css(".cell-source"))[6] == "vial E"
}

test "a dose keeps its source with no limit too" {
  tab = open_tab("/")
  start_example(tab, "Sixteen twofold steps from 4 %")
  weigh_as_planned(tab, 7)
  weigh(tab, ["5.169", "1.050"])
  take_back(tab, 2)
  weigh(tab, ["6.169"])
  expect instruction(tab).ends_with("of vial C into vial E.")
  weigh(tab, ["1.050"])
  expect tab.texts(css(".totals"))[0].starts_with("16 samples")
}
