// Steps and questions that the page tests share.
import test_tabs { BrowserTab, css }

pub fn enter(tab: BrowserTab, label: Str, text: Str) {
  tab.type(label, text)
  tab.press("enter")
}

pub fn titles(tab: BrowserTab) -> List<Text> { tab.texts(css(".node .title")) }
pub fn recipes(tab: BrowserTab) -> List<Text> { tab.texts(css(".node .recipe")) }
pub fn problems(tab: BrowserTab) -> List<Text> { tab.texts(css(".problem")) }

pub fn weigh(tab: BrowserTab, readings: [Str]) {
  for reading in readings { enter(tab, "Actual weight", reading) }
}

pub fn instruction(tab: BrowserTab) -> Text { tab.texts(css(".instruction")).join("") }

pub fn question(tab: BrowserTab) -> Text { tab.texts(css(".question")).join("") }

pub fn can_record(tab: BrowserTab) -> Bool {
  ["Actual weight", "Record", "Exactly as planned"].any(it => tab.is_visible(it))
}

pub fn uncertainties(tab: BrowserTab) -> List<Text> { tab.texts(css(".uncertainty")) }

pub fn fill_series(tab: BrowserTab, strongest: Str, factor: Str, count: Str, grams: Str) {
  tab.click("Fill in a series")
  tab.type("Strongest", strongest)
  tab.type("Divide each time by", factor)
  tab.type("How many", count)
  tab.type("Grams of each", grams)
  tab.click("Replace the samples")
}

pub fn weigh_as_planned(tab: BrowserTab, count: Int) {
  for _ in 0..count { tab.click("Exactly as planned") }
}

pub fn take_back(tab: BrowserTab, count: Int) {
  for _ in 0..count { tab.click("Take back a reading") }
}

pub fn start_example(tab: BrowserTab, title: Str) {
  tab.click("Start again")
  tab.click("Example: {title}")
}

// She must have a reading, so that she's asked whether to clear it.
pub fn start_again(tab: BrowserTab) {
  tab.click("Start again")
  tab.click("With the same samples")
  tab.click("Clear them")
}
