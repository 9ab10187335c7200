// The steps that page tests share, each of which opens the page or changes what it shows. Helpers
// that only look at it are in reading.tests.
import json
import test_tabs { BrowserTab, css, open_tab }
import ./reading { read }
import ../rules/month { Month }

// The tests' clock is in March 2027, so the sample is too.
pub fn open_sample() -> BrowserTab { open_tab("/") }

pub fn open_month(month: Month) -> BrowserTab {
  tab = open_sample()
  tab.store(:local, "plan", json.encode(month))
  tab
}

// The month that follows the sample.
pub fn open_april() -> BrowserTab {
  tab = open_sample()
  finish(tab, "March")
  tab
}

// Each entry is a field's label, and what to type in it.
pub fn fill(tab: BrowserTab, entries: [(Str, Str)]) {
  for (label, text) in entries { tab.type(label, text) }
}

// Types in a field that's in no form, and presses a key that ends the entry.
pub fn enter(tab: BrowserTab, label: Str, text: Str, key: Str = "enter") {
  tab.type(label, text)
  tab.press(key)
}

// Fills in the client's form that's open, and presses its button.
pub fn save_client(tab: BrowserTab, typing: [(Str, Str)] = []) {
  fill(tab, typing)
  tab.click("Save client")
}

pub fn edit_client(tab: BrowserTab, name: Str, entries: [(Str, Str)]) {
  tab.click("Edit {name}")
  save_client(tab, typing: entries)
}

pub fn remove_client(tab: BrowserTab, name: Str) {
  tab.click("Edit {name}")
  tab.click("Remove client")
}

// Saves the month under the name that the form offers. That shows the stress test.
pub fn save_month(tab: BrowserTab) {
  tab.click("Save month")
  tab.click("Save")
}

pub fn save_as(tab: BrowserTab, name: Str, button: Str = "Save") {
  tab.click("Save month")
  tab.type("Name", name)
  tab.click(button)
}

pub fn open_saved(tab: BrowserTab, name: Str) {
  tab.click("Stress test")
  tab.click("Open {name}")
}

// Goes to the stress test, and then to the plan. Returns each saved month's name, and then its pay.
pub fn visit_saved_months(tab: BrowserTab) -> List<Text> {
  tab.click("Stress test")
  found = read(tab, ".saved b, .saved .pay")
  tab.click("Plan")
  found
}

// Finishes `month`, and leaves the ticks alone.
pub fn finish(tab: BrowserTab, month: Str) {
  tab.click("Finish {month}")
  tab.click(css("dialog .primary"))
}
