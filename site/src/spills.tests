// The worksheet's field for what a vial has lost.
import test_tabs { BrowserTab, css, open_tab }
import ./steps {
  can_record, enter, instruction, problems, question, recipes, start_again, start_example, weigh,
  weigh_as_planned,
}

with test_tabs

const from_a = "Lost from vial A"
const from_b = "Lost from vial B"

fn left(tab: BrowserTab) -> List<Text> { tab.texts(css(".cell-left")) }
fn misses(tab: BrowserTab) -> Text { tab.texts(css(".miss")).join(" ") }
fn field_count(tab: BrowserTab) -> Int { tab.count(css(".cell-lost input")) }

fn with_half_a_gram_lost() -> BrowserTab {
  tab = open_tab("/")
  weigh(tab, ["0.020", "1.980"])
  enter(tab, from_a, "0.5")
  tab
}

fn with_neat_vial() -> BrowserTab {
  tab = open_tab("/")
  enter(tab, "Amount of sample 1", "0.2")
  enter(tab, "Strength of sample 1", "10 %")
  weigh(tab, ["0.210"])
  tab
}

test "a vial gets the field once it's finished" {
  tab = open_tab("/")
  expect field_count(tab) == 0
  weigh(tab, ["0.020"])
  expect field_count(tab) == 0
  weigh(tab, ["1.980"])
  expect field_count(tab) == 1 and tab.value(from_a) == ""
}

test "a loss comes off what's left, and a new figure replaces it" {
  tab = with_half_a_gram_lost()
  expect left(tab)[0] == "1.441 g" and tab.texts(css(".cell-strength"))[0] == "0.1 % ±2.50 %"
  expect tab.is_visible("2 of 14 weighed")
  expect instruction(tab) == "Weigh 0.059 g of vial A into vial B."

  for (typed, shown, remains) in [
    ("0,75", "0.750", "1.191 g"),
    ("0.0005", "0.0005", "1.9405 g"),
    ("", "", "1.941 g"),
    ("0.000001 g", "0.000001", "1.940999 g"),
    ("0", "", "1.941 g"),
  ] {
    enter(tab, from_a, typed)
    expect tab.value(from_a) == shown and left(tab)[0] == remains
  }
}

test "a figure that isn't a weight is refused beside its field" {
  tab = with_half_a_gram_lost()
  for typed in ["-0.1", "some", "0.0000001", "g"] {
    enter(tab, from_a, typed)
    expect tab.texts(css(".cell-lost .problem")) == [
      "Type a weight of 0 or more in grams, with up to six decimals, or leave it empty. The plan still uses 0.500 g.",
    ]

    expect left(tab)[0] == "1.441 g"
  }
}

test "the printout and both downloads show each loss, and the totals stay as they were" {
  tab = open_tab("/")
  weigh_as_planned(tab, 14)
  enter(tab, "Lost from vial C", "0.005")
  enter(tab, "Lost from vial G", "0.1")
  expect left(tab)[2] == "5.245 g" and left(tab)[6] == "5.150 g"
  expect tab.texts(css(".totals"))
    == ["6 samples from 7 vials, 0.020 g of stock and 33.678 g of solvent"]

  tab.click("CSV")
  tab.click("CSV (French)")
  [plain, french] = tab.downloads() else panic("there should be two downloads")
  expect plain.text().lines()[7]
    == "G,Sample 6,vial F,0.525,4.725,yes,0.0001,0.0001,5.150,5.23,0.100"
  expect french.text().lines()[1] == "A;Intermediate;stock;0,020;1,980;yes;;1000;1,941;2,50;"
  expect french.text().lines()[3].ends_with(";5,245;3,47;0,005")

  tab.set_printing(true)
  expect tab.is_visible("Lost from vial C") and tab.value("Lost from vial C") == "0.005"
  expect tab.is_visible("Lost from vial G") and tab.value("Lost from vial G") == "0.100"
}

test "a loss is undone, redone and saved" {
  tab = open_tab("/")
  weigh(tab, ["0.020", "1.980", "0.059", "5.841"])
  enter(tab, from_b, "0.2")
  expect left(tab)[1] == "5.116 g"
  tab.click("Undo")
  expect tab.value(from_b) == "" and left(tab)[1] == "5.316 g"
  tab.click("Redo")
  tab.reload()
  expect tab.value(from_b) == "0.200" and left(tab)[1] == "5.116 g"
}

test "a loss goes with the reading that finished its vial, and Undo brings both back" {
  tab = with_half_a_gram_lost()
  tab.click("Take back a reading")
  expect instruction(tab) == "Weigh 1.980 g of solvent into vial A."
  expect field_count(tab) == 0 and left(tab)[0] == "1.941 g"

  tab.click("Undo")
  expect tab.value("Solvent in vial A") == "1.980" and tab.value(from_a) == "0.500"
  tab.click("Take back a reading")
  weigh(tab, ["1.980"])
  expect tab.value(from_a) == ""
}

test "a vial that gets no solvent is finished by its dose" {
  tab = with_neat_vial()
  enter(tab, from_a, "0.005")
  expect tab.texts(css(".cell-solvent"))[0] == "none" and left(tab)[0] == "0.205 g"
}

test "Start again clears a loss" {
  tab = with_half_a_gram_lost()
  start_again(tab)
  weigh(tab, ["0.020", "1.980"])
  expect tab.value(from_a) == "" and left(tab)[0] == "1.941 g"
}

test "a loss of more than the vial had is refused, and so is a correction that leaves too little" {
  tab = open_tab("/")
  weigh(tab, ["0.020", "1.980", "0.059"])
  enter(tab, from_a, "1.942")
  expect problems(tab)
    == ["By your readings, vial A had only 1.941 g to lose. The plan still uses no loss."]

  enter(tab, from_a, "1.941")
  expect problems(tab).is_empty() and left(tab)[0] == "0.000 g"
  enter(tab, "Solvent in vial A", "1.979")
  expect problems(tab) == [
    "By your readings, vial A would give and lose more than it holds. It has lost 1.941 g. The plan still uses 1.980 g.",
  ]
}

test "a refused loss goes with its field" {
  tab = with_half_a_gram_lost()
  enter(tab, from_a, "3")
  expect problems(tab).size == 1
  tab.click("Take back a reading")
  expect problems(tab).is_empty()
  weigh(tab, ["1.980"])
  expect tab.value(from_a) == "" and problems(tab).is_empty()
}

test "a loss that swaps the next weighing asks whether she had poured it" {
  tab = open_tab("/")
  planned = recipes(tab)
  weigh(tab, ["0.020", "1.980"])
  enter(tab, from_a, "2")
  expect question(tab) == "Had you already poured 0.059 g of vial A into vial B?"
  expect not can_record(tab) and left(tab)[0] == "0.000 g"

  if each(false, true) { tab.click("I had poured it") } else { enter(tab, from_a, "") }

  expect question(tab) == "" and tab.value(from_a) == "" and recipes(tab) == planned
}

test "a figure that's half typed isn't used once another tab has taken its vial's reading back" {
  (first, second) = (with_half_a_gram_lost(), open_tab("/"))
  expect second.value(from_a) == "0.500"
  first.type(from_a, "0.7")
  second.click("Take back a reading")
  expect field_count(first) == 0 and left(first)[0] == "1.941 g"
  weigh(first, ["1.980"])
  expect first.value(from_a) == "" and second.value(from_a) == ""
}

test "a sample that a loss leaves short is made again, unless she accepts it" {
  tab = open_tab("/")
  weigh_as_planned(tab, 14)
  enter(tab, "Lost from vial G", "0.25")
  expect misses(tab) == "" and not can_record(tab)

  enter(tab, "Lost from vial G", "0.3")
  expect misses(tab).starts_with("Vial G missed sample 6 (100 ppt). It has only 4.950 g left. Keep")
  expect tab.texts(css(".cell-vial"))[6] == "G Spare" and can_record(tab)

  tab.click("Accept vial G as it is")
  expect tab.value("Amount of sample 6") == "4.95" and tab.value("Lost from vial G") == "0.300"
  expect tab.texts(css(".cell-vial"))[6..] == ["G Sample 6"]
}

test "a neat vial's notice blames the loss, and not the solvent" {
  tab = with_neat_vial()
  enter(tab, from_a, "0.21")
  expect misses(tab).starts_with("Vial A missed sample 1 (10 %). It has only 0.000 g left.")

  enter(tab, from_a, "0.005")
  enter(tab, "Strength of sample 1", "1 %")
  expect misses(tab).contains("It can't have its solvent, since some of its dose is lost.")
  expect tab.value(from_a) == "0.005" and tab.texts(css(".cell-strength"))[0] == "10 % ±0.00 %"
}

// The stock is only just enough for all sixteen samples.
fn with_loss_on_short_stock() -> BrowserTab {
  tab = open_tab("/")
  start_example(tab, "Sixteen twofold steps from 4 %")
  enter(tab, "Stock on hand", "0.32")
  enter(tab, "Uncertainty limit", "5")
  weigh(tab, ["0.160", "3.840", "0.080", "3.920", "0.045", "4.455"])
  enter(tab, "Lost from vial C", "0.05")
  tab
}

test "a loss that's put back as it was brings back the plan from before" {
  set_time_limit(120s)
  tab = with_loss_on_short_stock()
  enter(tab, "Lost from vial C", "")
  expect tab.texts(css(".totals"))[0].starts_with("16 samples from 16 vials")
  expect instruction(tab) == "Weigh 0.035 g of stock into vial D."
}

test "after another change or a reload, clearing a loss plans afresh, and keeps that change" {
  set_time_limit(120s)
  tab = with_loss_on_short_stock()
  reloads = each(false, true)
  if reloads { tab.reload() } else { enter(tab, from_a, "0.001") }
  enter(tab, "Lost from vial C", "")
  expect tab.texts(css(".totals"))[0].starts_with("15 samples")
  expect tab.value(from_a) == if reloads { "" } else { "0.001" }
}

test "a second figure for a loss is another change, which only Undo gets back past" {
  set_time_limit(120s)
  tab = with_loss_on_short_stock()
  enter(tab, "Lost from vial C", "0.06")
  enter(tab, "Lost from vial C", "")
  expect tab.texts(css(".totals"))[0].starts_with("15 samples")
  expect tab.texts(css(".shortfall strong")) == ["Left out of the plan: sample 6 (0.125 %)."]

  for _ in 0..3 { tab.click("Undo") }
  expect tab.texts(css(".totals"))[0].starts_with("16 samples")
}
