import json
import test_tabs { css, open_tab }
import ./steps { enter, instruction, question, recipes, weigh }

with test_tabs

test "the plan and its readings outlast a reload" {
  tab = open_tab("/")
  enter(tab, "Stock strength", "20 %")
  weigh(tab, ["0.025"])
  before = recipes(tab)
  tab.reload()
  expect recipes(tab) == before and instruction(tab) == "Weigh 4.975 g of solvent into vial A."
}

test "a change can be undone and redone" {
  tab = open_tab("/")
  weigh(tab, ["0.025"])
  tab.click("Remove sample 1")
  tab.click("Undo")
  expect tab.value("Strength of sample 1") == "10 ppm"
  tab.click("Undo")
  expect instruction(tab) == "Weigh 0.020 g of stock into vial A." and tab.is_disabled("Undo")
  tab.click("Redo")
  expect instruction(tab) == "Weigh 2.475 g of solvent into vial A."
}

test "two tabs share one plan, and neither can undo the other's reading" {
  (first, second) = (open_tab("/"), open_tab("/"))
  weigh(first, ["0.025"])
  first.type("Actual weight", "2.4")
  weigh(second, ["2.475"])
  expect instruction(first) == "Weigh 0.059 g of vial A into vial B."
  expect first.is_disabled("Undo") and first.value("Actual weight") == ""
}

test "the page goes on working when nothing can be saved" {
  tab = open_tab("/")
  tab.set_storage_full(true)
  weigh(tab, ["0.025", "2.475"])
  expect instruction(tab) == "Weigh 0.059 g of vial A into vial B."
}

test "a saved plan that breaks a rule isn't shown" {
  (right, wrong) = each(
    (`"dose":20000`, `"dose":19000`),
    (`"vial":0`, `"vial":40`),
    (`{"id":6,`, `{"id":6,"strength":1e-10,"amount":5000000},{"id":6,`),
  )
  tab = open_tab("/")
  tab.store(:unsent, "plan", json.encode(first_plan.sheet).replace(right, wrong))
  tab.reload()
  expect tab.is_visible("The saved plan couldn't be read, so this is the example.")
  expect instruction(tab) == "Weigh 0.020 g of stock into vial A."
}

test "a plan that was saved before there were uncertainties opens as it was" {
  tab = open_tab("/")
  saved_then = `{"request":{"stock":{"strength":0.1,"weight":500000},`
    + `"bench":{"step":1000,"minimum":20000,"vial_volume":10000,"density":790},"tolerance":100,`
    + `"targets":[{"id":1,"strength":0.001,"amount":5000000}]},`
    + `"vials":[{"source":"stock","purpose":{"sample":1},"dose":60000,"solvent":5940000}],"done":1}`
  tab.store(:unsent, "plan", saved_then)
  tab.reload()
  expect recipes(tab) == ["gives 0.060 g of its 0.500 g", "0.060 g of stock + 5.940 g solvent"]
  expect instruction(tab) == "Weigh 5.940 g of solvent into vial A."
  expect tab.value("Balance error") == "" and tab.value("Uncertainty limit") == ""
}

test "a plan that was saved before there were losses opens as it was" {
  tab = open_tab("/")
  saved_then = `{"request":{"stock":{"strength":0.1,"weight":500000},`
    + `"bench":{"step":1000,"minimum":20000,"vial_volume":10000,"density":790},"tolerance":100,`
    + `"targets":[{"id":1,"strength":0.001,"amount":5000000}],"limit":2000000000},`
    + `"vials":[{"source":"stock","purpose":{"sample":1},"dose":60000,"solvent":5940000}],"done":2}`
  tab.store(:unsent, "plan", saved_then)
  tab.reload()
  expect recipes(tab) == ["gives 0.060 g of its 0.500 g", "0.060 g of stock + 5.940 g solvent"]
  expect tab.texts(css(".cell-left")) == ["6.000 g"] and tab.value("Lost from vial A") == ""
}

// The page saved these two before its code for the questions was reshaped.
const saved_with_swap: Str = embed "old_saves/swapped.json"
const saved_with_taken_back: Str = embed "old_saves/taken_back.json"

test "a plan that was saved with a question about a swap opens with it" {
  tab = open_tab("/")
  tab.store(:unsent, "plan", saved_with_swap)
  tab.reload()
  expect question(tab) == "Had you already poured 0.525 g of vial B into vial C?"
  expect tab.is_visible("4 of 4 weighed")

  tab.click("I had poured it")
  expect instruction(tab) == "Weigh 0.525 g of vial B into vial C."
}

test "a plan that was saved with readings taken back opens with them, and with its question" {
  tab = open_tab("/")
  tab.store(:unsent, "plan", saved_with_taken_back)
  tab.reload()
  expect question(tab) == "Had you already poured 0.525 g of vial B into vial C?"
  expect tab.is_visible("3 of 4 weighed")

  tab.click("I had poured it")
  expect tab.is_visible("5 of 6 weighed") and tab.value("Dose in vial C") == "0.525"
}

test "a tab that hears of readings and a swap all at once takes up the saved question" {
  tab = open_tab("/")
  tab.store(:unsent, "plan", saved_with_swap)
  expect question(tab) == "Had you already poured 0.525 g of vial B into vial C?"
}
