// The question that's asked when a change swaps the weighing that she may have poured already.
import test_tabs { BrowserTab, css, open_tab }
import ./steps { can_record, enter, instruction, question, recipes, weigh }

with test_tabs

const b_into_c = "Had you already poured 0.525 g of vial B into vial C?"

// Vial C was to be drawn from vial B, and is now to be drawn from vial A.
fn swap_source(tab: BrowserTab) {
  weigh(tab, ["0.020", "1.980", "0.059", "5.841"])
  enter(tab, "Strength of sample 6", "100 ppm")
}

test "a dose that she had poured is recorded from the vial that she drew it from" {
  tab = open_tab("/")
  planned = recipes(tab)
  swap_source(tab)
  expect question(tab) == b_into_c and not can_record(tab)

  tab.click("I had poured it")
  expect tab.value("Strength of sample 6") == "100 ppt" and recipes(tab) == planned
  expect question(tab) == "" and instruction(tab) == "Weigh 0.525 g of vial B into vial C."
  weigh(tab, ["0.525"])
  expect tab.value("Dose in vial C") == "0.525" and tab.texts(css(".cell-source"))[2] == "vial B"
}

test "if she hadn't poured it, the change is kept and work goes on" {
  tab = open_tab("/")
  swap_source(tab)
  expect question(tab) == b_into_c

  tab.click("I hadn't poured it")
  expect tab.value("Strength of sample 6") == "100 ppm"
  expect question(tab) == "" and instruction(tab) == "Weigh 0.525 g of vial A into vial C."
  weigh(tab, ["0.525"])
  expect tab.value("Dose in vial C") == "0.525" and tab.texts(css(".cell-source"))[2] == "vial A"
}

test "through more changes it names the first weighing, and goes back to before them all" {
  tab = open_tab("/")
  swap_source(tab)
  enter(tab, "Tolerance on strength", "2")
  expect question(tab) == b_into_c

  tab.click("I had poured it")
  expect tab.value("Strength of sample 6") == "100 ppt"
  expect tab.value("Tolerance on strength") == "1"
}

test "the question goes if Undo makes that weighing the next again" {
  tab = open_tab("/")
  weigh(tab, ["0.020", "1.980", "0.059", "5.841", "0.525", "4.725"])
  tab.click("Remove sample 3")
  expect question(tab) == "Had you already poured 0.059 g of vial B into vial D?"
  expect tab.texts(css(".cell-source"))[3] == "vial C"

  tab.click("Undo")
  expect question(tab) == "" and instruction(tab) == "Weigh 0.059 g of vial B into vial D."
  weigh(tab, ["0.059"])
  expect tab.value("Dose in vial D") == "0.059"
}

test "a change in the weight alone doesn't ask" {
  tab = open_tab("/")
  weigh(tab, ["0.020", "1.980"])
  enter(tab, "Solvent in vial A", "1.890")
  expect question(tab) == "" and can_record(tab)
  expect instruction(tab) == "Weigh 0.057 g of vial A into vial B."
}
