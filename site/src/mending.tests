// Typos that she mends in the worksheet.
import test_tabs { css, open_tab }
import ./steps { enter, fill_series, instruction, question, recipes, weigh }

with test_tabs

test "a vial that a correction puts right is its sample, though another is then left out" {
  tab = open_tab("/")
  fill_series(tab, "1 %", "2", "2", "4")
  weigh(tab, ["0.420", "3.880"])
  enter(tab, "Solvent in vial A", "3.780")
  expect question(tab) == "Had you already poured 2.150 g of vial A into vial B?"

  tab.click("I hadn't poured it")
  expect tab.texts(css(".cell-vial")) == ["A Sample 1"]
  expect tab.texts(css(".cell-strength")) == ["1 % ±0.12 % on target"]
  expect tab.texts(css(".cell-left")) == ["4.200 g"]
  expect tab.has_text(
    css(".shortfall"),
    "Left out of the plan: sample 2 (0.5 %). There's too little stock.",
  )
}

test "a mistyped dose that's corrected gets its solvent, as if it had been typed right" {
  tab = open_tab("/")
  fill_series(tab, "1 %", "2", "2", "4")
  planned = recipes(tab)
  weigh(tab, ["0.320"])
  enter(tab, "Dose in vial A", "0.420")
  tab.click("I hadn't poured it")
  expect recipes(tab) == planned and instruction(tab) == "Weigh 3.780 g of solvent into vial A."
}

test "a replacement that has been begun stays the sample" {
  tab = open_tab("/")
  enter(tab, "Stock on hand", "2")
  fill_series(tab, "1 %", "2", "1", "4")
  weigh(tab, ["0.420", "3.880", "0.420"])
  enter(tab, "Solvent in vial A", "3.780")
  expect question(tab) == "" and instruction(tab) == "Weigh 3.780 g of solvent into vial B."
  expect tab.texts(css(".cell-vial")) == ["A Spare", "B Sample 1"]
}
