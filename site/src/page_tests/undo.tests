// Undo and Redo.
import test_tabs
import ./reading { client_hours }
import ./steps { open_sample }

with test_tabs

test "each change is undone and redone in turn, by the buttons or the keys" {
  tab = open_sample()
  tab.type("Hours for Otto Cycles", "10")
  tab.type("Hours for Otto Cycles", "12")
  tab.click("Undo")
  expect tab.value("Hours for Otto Cycles") == "10"
  tab.press("ctrl+z")
  expect tab.value("Hours for Otto Cycles") == "24" and tab.is_disabled("Undo")
  tab.press("ctrl+shift+z")
  tab.click("Redo")
  expect tab.value("Hours for Otto Cycles") == "12" and tab.is_disabled("Redo")
}

test "two tabs share one plan, and neither can undo the other's work" {
  (first, second) = (open_sample(), open_sample())
  first.type("Hours for Otto Cycles", "27")
  second.type("Hours for Paper Moon", "29")
  expect client_hours(first) == "48 27 23 20 15 27" and client_hours(second) == client_hours(first)
  expect first.is_disabled("Undo")
}
