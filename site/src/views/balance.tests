import json
import test_tabs { css, open_tab }
import ../rules/fixtures { coarse_request }
import ../rules/reworking
import ../steps { enter, instruction, problems, recipes, titles, weigh, weigh_as_planned }

with test_tabs

test "an actual weight reworks the steps that follow" {
  tab = open_tab("/")
  expect instruction(tab) == "Weigh 0.020 g of stock into vial A."
  weigh(tab, ["0,025"])
  expect instruction(tab) == "Weigh 2.475 g of solvent into vial A."
  expect tab.texts(css(".digits")) == ["2.475 g"]
  expect tab.is_focused("Actual weight") and tab.value("Actual weight") == ""

  // Vial A comes out at half its strength, so vial B gets twice the dose.
  weigh(tab, ["4.975"])
  expect titles(tab)[1] == "500 ppm Intermediate"
  expect recipes(tab)[2] == "0.118 g of vial A + 5.782 g solvent"
  expect tab.texts(css(".count")) == ["2 of 14 weighed"]
  expect tab.texts(css(".node.finished .sr-only")) == ["Vial A"]
  expect tab.texts(css(".node.current .sr-only")) == ["Vial B"]
}

test "she's told what a reading will do before she records it" {
  tab = open_tab("/")
  weigh(tab, ["0.020", "1.980"])
  tab.type("Actual weight", "0.062")
  expect tab.texts(css(".forecast")) == ["Next comes 6.138 g of solvent into vial B."]
  tab.type("Actual weight", "0.051")
  expect tab.texts(css(".forecast"))
    == ["That changes the tree. Next comes 5.049 g of solvent into vial B."]
  tab.type("Actual weight", "0.090")
  expect tab.texts(css(".forecast"))
    == ["With that, vial B misses its target, and the sample is made again."]
  expect tab.texts(css(".count")) == ["2 of 14 weighed"]
}

test "on a coarse balance she's warned of every dose that would spoil the vial, and no other" {
  set_time_limit(120s)
  tab = open_tab("/")
  tab.store(:unsent, "plan", json.encode(reworking.start(coarse_request()).sheet))
  tab.reload()
  expect tab.texts(css(".leeway")) == ["no leeway"]

  for centigrams in 39..=62 {
    // The solvent should be half of the dose. Up to 0.59 g, half a step is more than the tolerance.
    is_bad = centigrams % 2 == 1 and centigrams <= 59
    tab.type("Actual weight", "0.{centigrams}")
    expect tab.texts(css(".forecast.warning")).join("")
      == if is_bad {
        "With that, vial A misses its target, and the sample is made again."
      } else {
        ""
      }

    tab.press("enter")
    expect tab.value("Dose in vial A") == "0.{centigrams}"
      and tab.is_visible(css(".miss")) == is_bad
    tab.click("Undo")
  }
}

test "she's warned before a reading costs her a sample" {
  tab = open_tab("/")
  for _ in 0..5 { tab.click("Remove sample 2") }
  enter(tab, "Strength of sample 1", "0.8 %")
  weigh(tab, ["0.420"])
  tab.type("Actual weight", "7")
  expect tab.texts(css(".forecast.warning")) == ["With that, a sample drops out of the plan."]
}

test "a refused reading gets its warning once a setting lets it in" {
  tab = open_tab("/")
  weigh(tab, ["0.020", "1.980", "0.010"])
  expect problems(tab).size == 1
  enter(tab, "Reliable minimum", "0.01")
  expect problems(tab).is_empty() and tab.value("Actual weight") == "0.010"
  expect tab.texts(css(".forecast.warning"))
    == ["With that, vial B misses its target, and the sample is made again."]
}

test "a message about the other button doesn't hide the warning" {
  tab = open_tab("/")
  weigh(tab, ["0.020", "1.980"])
  tab.type("Actual weight", "0.090")
  tab.type("Amount of sample 1", "4")
  tab.click("Exactly as planned")
  expect problems(tab).size == 1 and tab.count(css(".forecast.warning")) == 1
}

test "a click on Record waits if the field that it left has brought a warning" {
  // A dose of 0.060 g makes 6 g, which is enough for 5.1 g but not for 7 g.
  (amount, count) = each(("5.1", "3 of 14 weighed"), ("7", "2 of 14 weighed"))
  tab = open_tab("/")
  weigh(tab, ["0.020", "1.980"])
  tab.type("Actual weight", "0.060")
  tab.type("Amount of sample 1", amount)
  tab.click("Record")
  expect tab.texts(css(".count")) == [count]
  if amount == "7" {
    expect problems(tab) == [plan_has_changed] and tab.count(css(".forecast.warning")) == 1
    tab.click("Record")
  }

  expect tab.value("Dose in vial B") == "0.060"
}

test "the tree says when a sample is a little off" {
  tab = open_tab("/")
  weigh(tab, ["0.020", "1.980", "0.060", "5.970"])
  expect titles(tab)[2..4] == ["10 ppm Sample, 0.50 % weak", "1 ppm Sample"]
}

test "each weighing shows its leeway" {
  tab = open_tab("/")
  weigh(tab, ["0.020", "1.980"])

  // Vial B needs 5.556 g, and holds 7.9 g. It's a hundred times weaker than its source.
  expect tab.texts(css(".leeway")) == ["leeway 0.056 g to 0.079 g"]
  weigh(tab, ["0.060"])
  expect tab.texts(css(".leeway")) == ["leeway 5.881 g to 6.000 g"]
}

test "a leeway that has too many steps to try says that it may be wider" {
  tab = open_tab("/")
  enter(tab, "Balance step", "0.00001")
  weigh(tab, ["0.020"])

  // With seven vials, 4285 steps are tried each way from 1.98 g.
  expect tab.texts(css(".leeway")) == ["leeway 1.93715 g to 2.02285 g, maybe wider"]
}

test "a reading that can't be right is refused, with the reason" {
  (reading, reason) = each(
    ("", "Type the balance's reading, in grams."),
    ("0.019", "That's under your reliable minimum of 0.020 g. Add a little more."),
    ("0.0205", "Your balance reads in steps of 0.001 g, so it can't show that."),
    ("0.501", "By your readings, the stock would give more than it holds."),
    ("20", "By your readings, vial A would overflow."),
  )
  tab = open_tab("/")
  weigh(tab, [reading])
  expect problems(tab) == [reason] and tab.value("Actual weight") == reading
  expect tab.texts(css(".count")) == ["0 of 14 weighed"]
}

test "a double click records one weighing" {
  tab = open_tab("/")
  tab.double_click("Exactly as planned")
  expect tab.texts(css(".count")) == ["1 of 14 weighed"]
}

test "a weight that she hasn't seen isn't recorded as planned" {
  tab = open_tab("/")
  tab.type("Reliable minimum", "0.03")
  tab.click("Exactly as planned")
  expect tab.texts(css(".count")) == ["0 of 14 weighed"] and problems(tab).size == 1
  tab.click("Exactly as planned")
  expect tab.value("Dose in vial A") == "0.030"
  tab.press("enter")
  expect tab.value("Solvent in vial A") == "2.970"
}

test "taking a reading back drops what was half typed for the next" {
  tab = open_tab("/")
  weigh(tab, ["0.025"])
  tab.type("Actual weight", "2.4")
  tab.click("Take back a reading")
  expect instruction(tab) == "Weigh 0.020 g of stock into vial A."
  expect tab.value("Actual weight") == "" and tab.is_disabled("Take back a reading")
}

test "a dose that's taken back is asked for again, from the vial that she drew it from" {
  tab = open_tab("/")

  // Vial B comes out weak, so its sample is to be made again at the end, from vial A.
  weigh(tab, ["0.020", "1.980", "0.060", "6.190"])
  expect instruction(tab) == "Weigh 0.547 g of vial B into vial C."
  weigh(tab, ["5.470"])
  tab.click("Take back a reading")
  expect instruction(tab) == "Weigh 0.547 g of vial B into vial C."
}

test "the row can be made as planned, and then extended" {
  tab = open_tab("/")
  planned = recipes(tab)
  weigh_as_planned(tab, 14)

  expect tab.is_visible("Every sample is made. Cap the last vial, and mix it well.")
  expect recipes(tab) == planned
  tab.click("Add a sample")
  expect instruction(tab) == "Weigh 0.053 g of vial F into vial H."
}

test "the bench can't be changed to contradict a reading" {
  tab = open_tab("/")
  weigh(tab, ["0.020", "1.980"])
  enter(tab, "Vial size", "2")
  expect problems(tab) == ["By your readings, vial A would overflow. The plan still uses 10 mL."]
}

test "with no samples there's nothing to weigh" {
  tab = open_tab("/")
  for _ in 0..6 { tab.click("Remove sample 1") }
  expect tab.is_visible("There's nothing to weigh until the plan has a sample.")
  expect titles(tab) == ["10 % Stock"]
}

test "she's told which vial to mix, label and tare" {
  tab = open_tab("/")
  expect tab.is_visible("First label a clean vial A, and tare it.")
  weigh(tab, ["0.020"])
  expect tab.is_visible("Tare again first, so that the balance shows only the solvent.")
  weigh(tab, ["1.980", "0.059", "5.841", "0.525", "4.725"])
  expect tab.is_visible("First mix vial B well. Label a clean vial D, and tare it.")
}

test "the last weighing doesn't finish a row that has a sample left out" {
  tab = open_tab("/")
  for _ in 0..4 { tab.click("Remove sample 3") }
  enter(tab, "Amount of sample 2", "9")
  weigh(tab, ["0.020", "1.980", "0.053", "5.247"])
  expect tab.is_visible("There's nothing more to weigh, but not every sample is made.")
}
