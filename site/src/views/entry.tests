import test_tabs { BrowserTab, open_tab, wait }
import ../steps { enter, problems, recipes, start_example, weigh }

with test_tabs

// The reading that stood in the way of a smaller stock has been taken back.
fn outlive_refusal(tab: BrowserTab) {
  weigh(tab, ["0.050"])
  enter(tab, "Stock on hand", "0.04")
  expect problems(tab)
    == ["By your readings, the stock would give more than it holds. The plan still uses 0.5 g."]
  tab.click("Take back a reading")
}

test "a refused setting is offered once its cause has gone" {
  tab = open_tab("/")
  outlive_refusal(tab)
  expect problems(tab) == ["Press Enter to use this. The plan still uses 0.5 g."]

  tab.press_in("Stock on hand", "enter")
  expect problems(tab).is_empty() and recipes(tab)[0] == "gives 0.020 g of its 0.040 g"
}

test "what's offered isn't used by waiting, or by leaving its field" {
  tab = open_tab("/")
  outlive_refusal(tab)
  tab.focus("Stock on hand")
  tab.press("tab")
  wait(1s)
  expect problems(tab) == ["Press Enter to use this. The plan still uses 0.5 g."]
  expect recipes(tab)[0] == "gives 0.020 g of its 0.500 g"
}

test "a refused correction is offered once a finer balance could show it" {
  tab = open_tab("/")
  weigh(tab, ["0.020"])
  enter(tab, "Dose in vial A", "0.0205")
  enter(tab, "Balance step", "0.0001")
  expect problems(tab) == ["Press Enter to use this. The plan still uses 0.0200 g."]

  tab.press_in("Dose in vial A", "enter")
  expect problems(tab).is_empty() and recipes(tab)[0] == "gives 0.0205 g of its 0.5000 g"
}

test "an offer is a refusal again if its cause comes back" {
  tab = open_tab("/")
  outlive_refusal(tab)
  tab.click("Undo")
  expect problems(tab)
    == ["By your readings, the stock would give more than it holds. The plan still uses 0.5 g."]
}

test "a refused correction goes with its reading" {
  tab = open_tab("/")
  weigh(tab, ["0.020", "1.980", "0.059", "5.841"])
  enter(tab, "Solvent in vial B", "9")
  expect problems(tab).size == 1
  start_example(tab, "A part per trillion on a pocket scale")
  tab.click("Clear them")
  expect problems(tab).is_empty()
  tab.click("Undo")
  expect problems(tab).is_empty() and tab.value("Solvent in vial B") == "5.841"
}

test "after any change, a refused field says just what Enter would now do" {
  set_time_limit(120s)
  (label, text) = each(
    ("Stock on hand", "0.04"),
    ("Vial size", "5"),
    ("Density", "0.5"),
    ("Dose in vial A", "0.010"),
    ("Dose in vial A", "0.6"),
    ("Solvent in vial A", "9"),
    ("Solvent in vial A", "5.9405"),
  )
  (other, change) = each(
    ("Stock on hand", "2"),
    ("Balance step", "0.0001"),
    ("Balance step", "0.002"),
    ("Reliable minimum", "0.005"),
    ("Reliable minimum", "0.7"),
    ("Vial size", "20"),
    ("Dose in vial A", "0.030"),
    ("Solvent in vial A", "2"),
  )
  if other == label { return }

  tab = open_tab("/")
  weigh(tab, ["0.060", "5.940"])
  enter(tab, label, text)
  expect problems(tab).size == 1
  enter(tab, other, change)
  (said, planned) = (problems(tab), recipes(tab))
  expect said.size == 1 and tab.value(label) == text

  tab.press_in(label, "enter")
  if said[0].starts_with("Press Enter to use this. The plan still uses ") {
    expect problems(tab).is_empty()
    tab.click("Undo")
    expect tab.value(label) != text
  } else {
    expect problems(tab) == said
  }

  expect recipes(tab) == planned
}
