// How sure each strength is, and the settings that bear on that.
import test_tabs { BrowserTab, css, open_tab }
import ./rules/weights
import ./steps { can_record, enter, instruction, problems, question, recipes, uncertainties, weigh }

with test_tabs

const first_figures: List<Text> = [
  "±2.50 %", "±3.37 %", "±3.47 %", "±4.25 %", "±4.35 %", "±5.13 %", "±5.23 %",
]

test "the first screen says how sure each strength is" {
  tab = open_tab("/")
  expect tab.value("Balance error") == "" and uncertainties(tab) == first_figures
  expect tab.texts(css(".least-certain"))
    == ["The least certain is sample 6 (100 ppt), at ±5.23 %."]
}

test "the balance error changes the uncertainties, and no weight" {
  tab = open_tab("/")
  planned = recipes(tab)
  enter(tab, "Balance error", "0.002")
  expect recipes(tab) == planned
  expect [0, 1, 6].map(it => uncertainties(tab)[it]) == ["±10.00 %", "±13.73 %", "±22.04 %"]

  enter(tab, "Balance error", "0")
  expect problems(tab).size == 1 and uncertainties(tab)[0] == "±10.00 %"
  enter(tab, "Balance error", "")
  expect problems(tab).is_empty() and uncertainties(tab)[0] == "±2.50 %"
  weigh(tab, ["0.025"])
  expect uncertainties(tab)[0] == "±2.00 %"
}

test "an empty balance error follows the step, and a stated one doesn't" {
  tab = open_tab("/")
  enter(tab, "Balance step", "0.0001")
  expect tab.value("Balance error") == "" and uncertainties(tab)[0] == "±0.25 %"
  enter(tab, "Balance error", "0,00015 g")
  enter(tab, "Balance step", "0.001")
  expect tab.value("Balance error") == "0.00015" and uncertainties(tab)[0] == "±0.75 %"
}

test "the balance error is above 0 and at most 1 g" {
  tab = open_tab("/")
  enter(tab, "Balance error", each("0", "-0.001", "1.000001", "g"))
  expect problems(tab) == [
    "Type an error above 0 and up to 1 g, with up to nine decimals, or leave it empty. The plan still uses half a step.",
  ]

  enter(tab, "Balance error", "1")
  expect problems(tab).is_empty() and uncertainties(tab)[0] == "±5000.00 %"
}

test "with no limit, the balance error leaves alone a tree that a slip has shaped" {
  tab = open_tab("/")
  for _ in 0..4 { tab.click("Remove sample 3") }
  weigh(tab, ["0.020", "1.980", "0.060", "6.190"])
  planned = recipes(tab)
  enter(tab, "Balance error", "0.002")
  expect recipes(tab) == planned and question(tab) == ""
}

test "a vial with no solvent is as sure as its stock" {
  tab = open_tab("/")
  enter(tab, "Amount of sample 1", "0.2")
  enter(tab, "Strength of sample 1", "10 %")
  expect tab.texts(css(".cell-source"))[0] == "stock"
    and tab.texts(css(".cell-solvent"))[0] == "none"
  expect uncertainties(tab)[0] == "±0.00 %"
}

test "the uncertainty limit is above 0 and at most 100 %" {
  tab = open_tab("/")
  planned = recipes(tab)
  for text in ["0", "100.01", "%"] {
    enter(tab, "Uncertainty limit", text)
    expect problems(tab) == [
      "Type a limit above 0 and up to 100 %, with up to nine decimals, or leave it empty. The plan still uses no limit.",
    ]
  }

  enter(tab, "Uncertainty limit", "100 %")
  expect problems(tab).is_empty() and recipes(tab) == planned
  expect tab.texts(css(".basis")) == [
    "Each ± is a worst case, as a share of the strength, for a balance error of 0.0005 g. Your limit is 100 %.",
  ]
  tab.click("Undo")
  expect tab.value("Uncertainty limit") == ""
}

fn count_of(tab: BrowserTab, purpose: Str) -> Int {
  tab.texts(css(".cell-vial")).count(it => it.contains(purpose))
}

fn has_six_within(tab: BrowserTab, percent: F64) -> Bool {
  purposes = tab.texts(css(".cell-vial"))
  var count = 0
  for index, shown in uncertainties(tab) {
    figure = shown.replace("±", "").replace(" %", "").to_float() else panic("it's a number")
    if purposes[index].contains("Sample") and figure <= percent { count += 1 }
  }

  count == 6
}

test "with a limit, every dose may be weighed a step light" {
  set_time_limit(120s)
  tab = open_tab("/")
  enter(tab, "Uncertainty limit", "2")
  expect has_six_within(tab, 2.0) and uncertainties(tab).size <= 9

  while can_record(tab) {
    asked = weights.parse(tab.texts(css(".digits"))[0]) else panic("it's a weight")
    slip = if instruction(tab).contains("solvent") { 0 } else { weights.milligram }
    weigh(tab, [weights.digits(asked - slip)])
    expect problems(tab).is_empty()
  }

  expect has_six_within(tab, 2.0) and count_of(tab, "Spare") == 0
}

test "a vial that a setting takes over the limit is a spare until it fits again" {
  tab = open_tab("/")
  weigh(tab, ["0.020", "1.980", "0.059", "5.841"])
  enter(tab, "Uncertainty limit", "3")
  expect question(tab) == "Had you already poured 0.525 g of vial B into vial C?"
  tab.click("I hadn't poured it")
  expect tab.texts(css(".cell-vial"))[..2] == ["A Intermediate", "B Spare"]
  expect has_six_within(tab, 3.0)
  expect tab.texts(css(".miss"))[0].starts_with(
    "Vial B missed sample 1 (10 ppm). Its uncertainty is ±3.37 %, over your limit of 3 %."
  )
  expect not tab.is_visible("Accept vial B as it is")
  expect ["Dose in vial A", "Solvent in vial A", "Dose in vial B", "Solvent in vial B"].map(
    it => tab.value(it)
  ) == ["0.020", "1.980", "0.059", "5.841"]

  enter(tab, "Uncertainty limit", "")
  expect tab.texts(css(".cell-vial"))[1] == "B Sample 1" and tab.count(css(".miss")) == 0
}

test "a vial that's both weak and over the limit can be accepted only once it's within it" {
  tab = open_tab("/")
  weigh(tab, ["0.020", "1.980", "0.060", "6.190"])
  enter(tab, "Uncertainty limit", "3")
  expect tab.has_text(
    css(".miss"),
    "It's 9.6 ppm, which is 4.00 % weak. Its uncertainty is ±3.36 %, over your limit of 3 %.",
  )
  expect not tab.is_visible("Accept vial B as it is")
  enter(tab, "Balance error", "0.0004")
  tab.click("Accept vial B as it is")
  expect tab.texts(css(".cell-vial"))[1] == "B Sample 1"
}

test "a dose that's too light is left neat, and gets its solvent if it fits before she goes on" {
  goes_on = each(false, true)
  tab = open_tab("/")
  for _ in 0..4 { tab.click("Remove sample 3") }
  enter(tab, "Uncertainty limit", "3.4")
  weigh(tab, ["0.020", "1.980", "0.056"])
  expect tab.has_text(
    css(".miss"),
    "With solvent, its uncertainty would be ±3.42 %, over your limit of 3.4 %.",
  )
  expect tab.texts(css(".cell-solvent"))[1] == "none"
    and not tab.is_visible("Accept vial B as it is")

  if goes_on { tab.click("Exactly as planned") }
  enter(tab, "Uncertainty limit", "")
  expect tab.texts(css(".cell-vial"))[1] == if goes_on { "B Spare" } else { "B Sample 1" }
}

test "both settings outlast a reload, with the reading and every uncertainty" {
  tab = open_tab("/")
  enter(tab, "Balance error", "0.001")
  enter(tab, "Uncertainty limit", "4")
  tab.click("Exactly as planned")
  (reading, figures) = (tab.value("Dose in vial A"), uncertainties(tab))
  tab.reload()
  expect tab.value("Balance error") == "0.001" and tab.value("Uncertainty limit") == "4"
  expect tab.value("Dose in vial A") == reading and uncertainties(tab) == figures
}

test "a limit that no stock could meet is given as the reason, and clearing it undoes all" {
  tab = open_tab("/")
  planned = recipes(tab)
  enter(tab, "Uncertainty limit", "1")
  expect has_six_within(tab, 1.0)

  enter(tab, "Uncertainty limit", "0.1")
  expect tab.texts(css(".shortfall")) == [
    "Left out of the plan: samples 1 (10 ppm), 2 (1 ppm), 3 (100 ppb), 4 (10 ppb), 5 (1 ppb), 6 (100 ppt). No way was found to keep within your uncertainty limit of 0.1 %. Try a higher limit, larger vials or a finer balance.",
  ]
  expect tab.count(css(".least-certain")) == 0

  enter(tab, "Uncertainty limit", "")
  expect recipes(tab) == planned and uncertainties(tab) == first_figures
}

test "a sample may be right on the limit, and past that she's told how much stock would do" {
  tab = open_tab("/")
  for _ in 0..5 { tab.click("Remove sample 2") }
  enter(tab, "Amount of sample 1", "1")
  enter(tab, "Strength of sample 1", "0.1 %")
  enter(tab, "Stock on hand", "0.02")
  enter(tab, "Uncertainty limit", "2.5")
  expect recipes(tab)[1..] == ["0.020 g of stock + 1.980 g solvent"]
  expect uncertainties(tab) == ["±2.50 %"]

  enter(tab, "Uncertainty limit", "2.49")
  expect tab.texts(css(".shortfall")) == [
    "Left out of the plan: sample 1 (0.1 %). There's too little stock. You have 0.020 g, and 0.022 g would do.",
  ]

  enter(tab, "Stock on hand", "0.022")
  expect tab.count(css(".shortfall")) == 0 and uncertainties(tab) == ["±2.28 %"]
}

test "the leeway stops at the limit, and she's warned of a dose past it" {
  tab = open_tab("/")
  for _ in 0..5 { tab.click("Remove sample 2") }
  enter(tab, "Amount of sample 1", "1")
  enter(tab, "Uncertainty limit", "2")

  // With the most that vial B can take of it, which costs 0.633 %, vial A needs 0.0368 g.
  expect tab.texts(css(".leeway"))[0].starts_with("leeway 0.037 g to")
  tab.type("Actual weight", "0.037")
  expect tab.count(css(".forecast.warning")) == 0
  tab.type("Actual weight", "0.036")
  expect tab.has_text(
    css(".forecast.warning"),
    "That would take a sample over your limit of 2 %. That changes the tree.",
  )

  // Vial A then costs 1 %, so vial B needs 0.0505 g.
  weigh(tab, ["0.050", "4.950"])
  expect tab.texts(css(".leeway"))[0].starts_with("leeway 0.051 g to")
  tab.type("Actual weight", "0.050")
  expect tab.texts(css(".forecast.warning")) == [
    "That would take a sample over your limit of 2 %. With that, vial B misses its target, and the sample is made again.",
  ]
}

test "a correction that takes a vial over the limit makes it a spare" {
  tab = open_tab("/")
  for _ in 0..5 { tab.click("Remove sample 2") }
  enter(tab, "Uncertainty limit", "2")
  weigh(tab, ["0.050", "4.950", "0.055", "5.445"])
  enter(tab, "Dose in vial A", "0.040")
  enter(tab, "Solvent in vial A", "3.960")
  expect tab.has_text(css(".miss"), "Its uncertainty is ±2.18 %, over your limit of 2 %.")
  expect tab.texts(css(".cell-vial"))[1] == "B Spare" and count_of(tab, "Sample") == 1
}

test "an error that swaps the weighing is asked about, and having poured it undoes the change" {
  tab = open_tab("/")
  enter(tab, "Uncertainty limit", "6")
  weigh(tab, ["0.020", "1.980", "0.059", "5.841"])
  enter(tab, "Balance error", "0.001")
  expect question(tab) == "Had you already poured 0.525 g of vial B into vial C?"
  tab.click("I had poured it")
  expect tab.value("Balance error") == "" and uncertainties(tab) == first_figures
}

test "a light dose that she has gone past isn't blamed on its solvent once the limit is cleared" {
  tab = open_tab("/")
  for _ in 0..5 { tab.click("Remove sample 2") }
  enter(tab, "Uncertainty limit", "3.38")
  weigh(tab, ["0.020", "1.980", "0.055"])
  expect tab.texts(css(".cell-vial"))[1..3] == ["B Spare", "C Intermediate"]
  tab.click("Exactly as planned")
  enter(tab, "Uncertainty limit", "")
  expect tab.has_text(css(".miss"), "It was passed over before it got its solvent.")
}
