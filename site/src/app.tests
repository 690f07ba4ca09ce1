import test_tabs { css, open_tab }
import ./steps { instruction, recipes, weigh }

with test_tabs

test "the first screen has the tree for a threshold row" {
  tab = open_tab("/")
  expect tab.texts(css(".node .title")) == [
    "10 % Stock", "0.1 % Intermediate", "10 ppm Sample", "1 ppm Sample", "100 ppb Sample",
    "10 ppb Sample", "1 ppb Sample", "100 ppt Sample",
  ]

  expect tab.texts(css(".glass text")).join("") == "ABCDEFG"

  // From the bottom up, each sample is 5 g and what it gives away, and a twentieth more.
  expect tab.texts(css(".node .recipe")) == [
    "gives 0.020 g of its 0.500 g",
    "0.020 g of stock + 1.980 g solvent",
    "0.059 g of vial A + 5.841 g solvent",
    "0.525 g of vial B + 4.725 g solvent",
    "0.059 g of vial B + 5.841 g solvent",
    "0.525 g of vial D + 4.725 g solvent",
    "0.059 g of vial D + 5.841 g solvent",
    "0.525 g of vial F + 4.725 g solvent",
  ]
}

test "the example in README.md runs as shown" {
  tab = open_tab("/")
  expect instruction(tab) == "Weigh 0.020 g of stock into vial A."
  weigh(tab, ["0.025"])
  expect instruction(tab) == "Weigh 2.475 g of solvent into vial A."
  weigh(tab, ["2.490"])
  expect tab.texts(css(".cell-strength"))[..2] == ["994 ppm ±2.00 %", "10 ppm ±2.87 % on target"]
  expect recipes(tab)[2] == "0.059 g of vial A + 5.806 g solvent"
}

test "a vial stands at its strength, on a branch from its source, and is as full as it's drawn" {
  tab = open_tab("/")

  // Vial D, of 100 ppb, is drawn from vial B, and has 5.9 g of the 7.9 g that would fit.
  source = tab.bounding_box(css(".node:nth-child(3) .glass"))
  vial = tab.bounding_box(css(".node:nth-child(5) .glass"))
  branch = tab.bounding_box(css(".node:nth-child(5) .branch"))
  tick = tab.bounding_box(css(".tick", text: "100 ppb"))
  expect branch.x.is_near(source.x + source.width / 2.0, 2.0)
  expect branch.y.is_near(source.y + source.height / 2.0, 2.0)
  expect (branch.x + branch.width).is_near(vial.x + vial.width / 2.0, 2.0)
  expect (branch.y + branch.height).is_near(vial.y + vial.height / 2.0, 2.0)
  expect tick.x.is_near(vial.x + vial.width / 2.0, 2.0)
  expect tab.attribute(css(".node:nth-child(5) .liquid"), "height") == "23.9"
}

test "the page fits a phone and a tablet" {
  tab = open_tab("/")
  tab.resize(each(360, 950), 800)
  weigh(tab, ["0.020", "1.980", "0.060", "6.190"])
  expect not tab.overflows_horizontally(css("html"))
}

test "no run of clicks and keys breaks the page" {
  set_time_limit(120s)
  open_tab("/").run_random_steps(80)
}
