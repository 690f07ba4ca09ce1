import test_tabs { BoundingBox, BrowserTab, css, open_tab }
import ./printer { Printer }
import ./steps { enter, fill_series, recipes, titles, uncertainties, weigh }

with test_tabs

// A4 paper with margins of 15 mm, in pixels.
const paper_width = 680
const paper_height = 1009

fn print(tab: BrowserTab) {
  tab.resize(paper_width, paper_height)
  tab.set_printing(true)
}

fn is_inside(inner: BoundingBox, outer: BoundingBox) -> Bool {
  inner.width > 0.0
    and inner.x >= outer.x - 1.0
    and inner.y >= outer.y - 1.0
    and inner.x + inner.width <= outer.x + outer.width + 1.0
    and inner.y + inner.height <= outer.y + outer.height + 1.0
}

type FakePrinter {}

FakePrinter is Printer {
  fn open_dialog(self) {}
}

test "Print asks the browser to print, once" with Printer = FakePrinter {} {
  tab = open_tab("/")
  expect Printer.open_dialog.calls.size == 0
  tab.click("Print")
  expect Printer.open_dialog.calls.size == 1
}

test "the printed sheet has the tree, the worksheet and the notices, and no controls" {
  tab = open_tab("/")
  for _ in 0..3 { tab.click("Remove sample 4") }
  enter(tab, "Amount of sample 3", "9")
  weigh(tab, ["0.020", "1.980", "0.060", "6.190"])
  controls = ["Print", "Stock strength", "Actual weight", "Accept vial B as it is"]
  expect controls.all(it => tab.is_visible(it))

  print(tab)
  expect not controls.any(it => tab.is_visible(it))
  expect titles(tab)
    == ["10 % Stock", "0.1 % Intermediate", "9.6 ppm Spare", "1 ppm Sample", "10 ppm Sample"]
  expect recipes(tab)[2] == "0.060 g of vial A + 6.190 g solvent"
  expect tab.bounding_boxes(css(".glass")).size == 5
    and tab.bounding_boxes(css(".branch")).size == 4

  expect tab.texts(css("thead th"))
    == ["Vial", "Drawn from", "Dose", "Solvent", "Strength", "Lost", "Left at the end"]
  expect tab.texts(css(".cell-vial")) == ["A Intermediate", "B Spare", "C Sample 2", "D Sample 1"]
  expect tab.is_visible("Solvent in vial B") and tab.value("Solvent in vial B") == "6.190"
  expect tab.texts(css(".cell-dose"))[2..] == ["0.547 g", "0.053 g"]

  expect uncertainties(tab) == ["±2.50 %", "±3.36 %", "±3.45 %", "±3.47 %"]
  expect tab.is_visible("The least certain is sample 1 (10 ppm), at ±3.47 %.")
  expect tab.is_visible(
    "Each ± is a worst case, as a share of the strength, for a balance error of 0.0005 g."
  )

  expect tab.texts(css(".miss strong")) == ["Vial B missed sample 1 (10 ppm)."]
  expect tab.texts(css(".shortfall strong")) == ["Left out of the plan: sample 3 (100 ppb)."]
}

test "the longest row prints whole, with nothing off the paper or cut off by its panel" {
  tab = open_tab("/")
  fill_series(tab, "10 ppm", "2", "30", "5")
  weigh(tab, ["0.020", "1.980"])
  (captions, cells) = (tab.texts(css(".caption")), tab.texts(css(".cell")))
  expect captions.size == 32 and cells.size == 31 * 7

  print(tab)
  expect tab.texts(css(".caption")) == captions and tab.texts(css(".cell")) == cells
  expect not tab.overflows_horizontally(css("html"))

  page = tab.bounding_box(css("body"))
  [tree, worksheet] = tab.bounding_boxes(css("main .panel")) else panic("two panels should print")
  expect is_inside(tree, page) and is_inside(worksheet, page)
  expect worksheet.y >= tree.y + tree.height - 1.0
  expect tab.bounding_boxes(css(".glass, .caption")).all(it => is_inside(it, tree))
  expect tab.bounding_boxes(css(".cell")).all(it => is_inside(it, worksheet))
}

test "an enormous uncertainty stays on the paper" {
  tab = open_tab("/")
  enter(tab, "Balance error", "1")
  enter(tab, "Strength of sample 6", "0.00001 ppt")
  weigh(tab, ["0.020", "1.980"])
  print(tab)
  expect uncertainties(tab).any(it => it.size > 18)

  page = tab.bounding_box(css("body"))
  expect tab.bounding_boxes(css(".cell, .least-certain")).all(it => is_inside(it, page))
}

test "a loss of six decimals prints whole, beside the readings" {
  (step, dose, solvent, lost) =
    each(("0.001", "0.020", "1.980", "1.123456"), ("0.00001", "0.20001", "199.80001", "100.123456"))
  tab = open_tab("/")
  weigh(tab, ["0.020", "1.980"])
  enter(tab, "Vial size", "500")
  enter(tab, "Balance step", step)
  enter(tab, "Dose in vial A", dose)
  enter(tab, "Solvent in vial A", solvent)
  enter(tab, "Lost from vial A", lost)

  print(tab)
  expect tab.value("Solvent in vial A") == solvent and tab.value("Lost from vial A") == lost
  for field in ["Dose in vial A", "Solvent in vial A", "Lost from vial A"] {
    expect tab.is_visible(field) and not tab.overflows_horizontally(field)
  }

  page = tab.bounding_box(css("body"))
  expect tab.bounding_boxes(css(".cell, .cell .input")).all(it => is_inside(it, page))
}
