import test_tabs { css, open_tab }
import ../steps { instruction, titles, weigh }

with test_tabs

test "every example is planned in full" {
  example = each(Example.all)
  tab = open_tab("/")
  tab.click("Start again")
  tab.click("Example: {example.title}")
  expect titles(tab).count(it => it.ends_with("Sample")) == example.request().targets.size
  expect tab.count(css(".shortfall")) == 0
}

test "readings are cleared only if she agrees" {
  tab = open_tab("/")
  tab.click("Remove sample 6")
  weigh(tab, ["0.025"])
  tab.click("Start again")
  tab.click("With the same samples")
  tab.click("Cancel")
  expect instruction(tab) == "Weigh 2.475 g of solvent into vial A."

  tab.click("Start again")
  tab.click("With the same samples")
  tab.click("Clear them")
  expect instruction(tab) == "Weigh 0.020 g of stock into vial A." and titles(tab).size == 7
}
