// Fitting the screens and the forms on a phone.
import test_tabs { css }
import time { YearMonth }
import ../rules/sample { sample_month }
import ./steps { edit_client, open_month, open_sample, save_client }

with test_tabs

test "both screens and the form fit a phone, even with a long name and a large fee" {
  tab = open_sample()
  tab.resize(360, 740)
  tab.click("Edit Juniper Coffee")
  tab.type("Name", "Juniper".repeat(12))
  tab.type("Fee for milestone 1", "9999999.99")
  expect not tab.overflows_horizontally(css("dialog"))
  save_client(tab)
  expect not tab.overflows_horizontally(css("html"))
  tab.click("Stress test")
  expect not tab.overflows_horizontally(css("html"))
}

test "a field's message doesn't push the others aside" {
  tab = open_sample()
  edit_client(tab, "Juniper Coffee", [("Hours of milestone 2", "x")])
  expect tab.count(css(".field-error")) == 1
  expect tab.bounding_box("Fee for milestone 2").x == tab.bounding_box("Fee for milestone 1").x
}

test "a fee with cents is paid on one line" {
  tab = open_sample()
  tab.resize(each(1280, 360), 740)
  pay = css(".client.tint-blue .pay")
  one_line = tab.bounding_box(pay).height
  edit_client(tab, "Harbor Bank", [("Monthly fee", "12345.50")])
  expect tab.texts(pay) == ["$12,345.50"] and tab.bounding_box(pay).height == one_line
  expect not tab.overflows_horizontally(pay) and not tab.overflows_horizontally(css("html"))
}

test "finishing fits a phone, and its button is beside even the longest month's name" {
  set_time_limit(120s)
  tab = open_month(sample_month(YearMonth { year: 2027, month: 8 }))
  tab.resize(each(320, 390, 460), 740)
  edit_client(tab, "Juniper Coffee", [
    ("Name", "Juniper".repeat(12)),
    ("Milestone 2", "Packaging".repeat(12)),
  ])
  tab.click("Finish August")
  expect not tab.overflows_horizontally(css("dialog, dialog footer, dialog button"))
  expect tab.bounding_box(css("dialog h2")).y > 0.0
  tab.click("Finish and open September")
  expect not tab.overflows_horizontally(css("html, .period, .finish"))
  (name, button) = (tab.bounding_box(css(".period h2")), tab.bounding_box("Finish September"))
  expect button.x > name.x + name.width and button.y < name.y + name.height
}
