import test_tabs { BrowserTab, css, open_tab }
import ../steps { enter, fill_series, instruction, problems, weigh }

with test_tabs

test "the worksheet lists each vial, and what's left of it" {
  tab = open_tab("/")
  for _ in 0..4 { tab.click("Remove sample 3") }
  weigh(tab, ["0.020", "1.980", "0.060", "5.970"])
  expect tab.texts(css(".cell-vial")) == ["A Intermediate", "B Sample 1", "C Sample 2"]
  expect tab.texts(css(".cell-source")) == ["stock", "vial A", "vial B"]
  expect tab.value("Dose in vial B") == "0.060" and tab.value("Solvent in vial B") == "5.970"
  expect tab.texts(css(".cell-dose"))[2] == "0.528 g"
  expect tab.texts(css(".cell-solvent"))[2] == "4.726 g"

  // Vial C is 9.95025 ppm × 0.528 / 5.254, which is 0.999949 ppm.
  expect tab.texts(css(".cell-strength"))
    == ["0.1 % ±2.50 %", "9.95 ppm ±3.36 % 0.50 % weak", "999.9 ppb ±3.46 % 0.01 % weak"]
  expect tab.texts(css(".cell-left")) == ["1.940 g", "5.502 g", "5.254 g"]
  expect tab.texts(css(".totals"))
    == ["2 samples from 3 vials, 0.020 g of stock and 12.676 g of solvent"]
}

test "an earlier reading can be corrected, but not to one that's impossible" {
  tab = open_tab("/")
  weigh(tab, ["0.020", "1.980", "0.060"])
  enter(tab, "Solvent in vial A", "1.580")
  expect instruction(tab) == "Weigh 7.440 g of solvent into vial B."

  enter(tab, "Solvent in vial A", "0.030")
  expect problems(tab)
    == ["By your readings, vial A would give more than it holds. The plan still uses 1.580 g."]
}

fn is_in_sight(tab: BrowserTab, width: Int, selector: Str) -> Bool {
  boxes = tab.bounding_boxes(css(selector))
  not boxes.is_empty()
    and boxes.all(it => it.width > 0.0 and it.x >= 0.0 and it.x + it.width <= F64(width))
}

test "a loss and what's left are in sight, without scrolling sideways" {
  tab = open_tab("/")
  weigh(tab, ["0.020", "1.980", "0.059", "5.841"])
  for width in [360, 800, 1024, 1100, 1200, 1280] {
    tab.resize(width, 800)
    expect tab.is_visible("Lost from vial B") and tab.texts(css(".cell-left"))[1] == "5.316 g"
    expect is_in_sight(tab, width, ".cell-lost .input") and is_in_sight(tab, width, ".cell-left")
    expect not tab.overflows_horizontally(css("html"))
    expect not tab.overflows_horizontally(css("div:has(> table)"))
  }
}

test "at any width from a phone's up, every cell is in sight, however long its figure" {
  set_time_limit(120s)
  tab = open_tab("/")
  weigh(tab, ["0.020", "1.980", "0.060", "6.190"])
  enter(tab, "Lost from vial A", "1.123456")
  has_long_figures = each(false, true)
  if has_long_figures {
    fill_series(tab, "9.87 ppm", "7", "12", "5")
    enter(tab, "Balance error", "1")
    enter(tab, "Vial size", "500")
    enter(tab, "Balance step", "0.00001")
    enter(tab, "Solvent in vial A", "199.80001")
    enter(tab, "Lost from vial A", "100.123456")
    enter(tab, "Lost from vial B", "some")
  }

  for width in 320..=1480 by 20 {
    tab.resize(width, 800)
    expect is_in_sight(tab, width, ".cell:not(:empty), .cell .input")
    if not has_long_figures {
      expect not ["Solvent in vial A", "Lost from vial A"].any(it => tab.overflows_horizontally(it))
    }

    expect not tab.overflows_horizontally(css("html"))
    expect not tab.overflows_horizontally(css("div:has(> table)"))
  }
}
