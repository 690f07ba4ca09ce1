import test_tabs { css, open_tab }
import ../steps { instruction, problems, titles, weigh }

with test_tabs

test "a series replaces the samples" {
  tab = open_tab("/")
  tab.click("Fill in a series")
  tab.type("Divide each time by", "2,5")
  tab.type("How many", "3")
  tab.type("Grams of each", "2")
  expect tab.texts(css(".series")) == ["10 ppm → 4 ppm → 1.6 ppm"]
  tab.click("Replace the samples")
  expect titles(tab)[2..] == ["10 ppm Sample", "4 ppm Sample", "1.6 ppm Sample"]
  expect tab.value("Amount of sample 3") == "2" and not tab.is_visible("Replace the samples")
}

test "a sample that's already made counts toward a new series" {
  tab = open_tab("/")
  weigh(tab, ["0.020", "1.980", "0.060", "5.940"])
  tab.click("Fill in a series")
  tab.click("Replace the samples")
  expect titles(tab).filter(it => it.starts_with("10 ppm")) == ["10 ppm Sample"]
  tab.click("I hadn't poured it")
  expect instruction(tab).ends_with("into vial C.")
}

test "a series that can't be read says why, and changes nothing" {
  (label, text, reason) = each(
    ("Strongest", "", "{settings.strength_advice}"),
    ("Divide each time by", "1", "Divide by a number above 1, such as 2 or 10."),
    ("Divide each time by", "1000", "The series would go below 0.000001 ppt."),
    ("How many", "31", "Ask for 1 to 30 samples."),
    ("Grams of each", "0", "Type a weight in grams, such as 0.25."),
  )
  tab = open_tab("/")
  tab.click("Fill in a series")
  tab.type(label, text)
  expect problems(tab) == [reason] and tab.is_disabled("Replace the samples")
  tab.click("Cancel")
  expect tab.is_disabled("Undo")
}
