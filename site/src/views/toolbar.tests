import test_tabs { css, open_tab }
import ../steps { instruction, start_again, start_example, titles, weigh }

with test_tabs

test "every example is planned in full" {
  example = each(Example.all)
  tab = open_tab("/")
  start_example(tab, example.title)
  expect titles(tab).count(it => it.ends_with("Sample")) == example.request().targets.size
  expect tab.count(css(".shortfall")) == 0
}

test "readings are cleared only if she agrees" {
  tab = open_tab("/")
  tab.click("Remove sample 6")
  weigh(tab, ["0.025"])
  tab.click("Start again")
  tab.click("With the same samples")
  tab.click("Cancel")
  expect instruction(tab) == "Weigh 2.475 g of solvent into vial A."

  start_again(tab)
  expect instruction(tab) == "Weigh 0.020 g of stock into vial A." and titles(tab).size == 7
}

test "the download has the readings, and says which weights are only planned" {
  tab = open_tab("/")
  for _ in 0..4 { tab.click("Remove sample 3") }
  weigh(tab, ["0.021", "1.979", "0.060"])
  tab.click("CSV")
  [file] = tab.downloads() else panic("there should be one download")
  expect file.text().lines()[1..] == [
    "A,Intermediate,stock,0.021,1.979,yes,,1050,1.940,2.39,",
    "B,Sample 1,vial A,0.060,6.240,dose only,10,10,5.775,3.24,",
    "C,Sample 2,vial B,0.525,4.725,no,1,1,5.250,3.34,",
  ]
}

test "the French download has semicolons and decimal commas" {
  tab = open_tab("/")
  tab.click("CSV")
  tab.click("CSV (French)")
  [plain, french] = tab.downloads() else panic("there should be two downloads")
  expect plain.name == "dilutions.csv" and french.name == "dilutions-fr.csv"

  expect plain.text().lines()[0].ends_with(",Left (g),Uncertainty (%),Lost (g)")
  expect plain.text().lines()[1] == "A,Intermediate,stock,0.020,1.980,no,,1000,1.941,2.50,"

  lines = french.text().lines()
  expect lines.size == 8 and lines[0].starts_with("Vial;Purpose;Drawn from;Dose (g)")
  expect lines[1] == "A;Intermediate;stock;0,020;1,980;no;;1000;1,941;2,50;"
  expect lines[7] == "G;Sample 6;vial F;0,525;4,725;no;0,0001;0,0001;5,250;5,23;"
}
