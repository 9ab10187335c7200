import test_tabs { css }
import ./reading { open_sample }

with test_tabs

test "both screens and the form fit a phone, even with a long name and a large fee" {
  tab = open_sample()
  tab.resize(360, 740)
  tab.click("Edit Juniper Coffee")
  tab.type("Name", "Juniper".repeat(12))
  tab.type("Fee for milestone 1", "9999999.99")
  expect not tab.overflows_horizontally(css("dialog"))
  tab.click("Save client")
  expect not tab.overflows_horizontally(css("html"))
  tab.click("Stress test")
  expect not tab.overflows_horizontally(css("html"))
}

test "a field's message doesn't push the others aside" {
  tab = open_sample()
  tab.click("Edit Juniper Coffee")
  tab.type("Hours of milestone 2", "x")
  tab.click("Save client")
  expect tab.count(css(".field-error")) == 1
  expect tab.bounding_box("Fee for milestone 2").x == tab.bounding_box("Fee for milestone 1").x
}

test "a fee with cents is paid on one line" {
  tab = open_sample()
  tab.resize(each(1280, 360), 740)
  pay = css(".client.tint-blue .pay")
  one_line = tab.bounding_box(pay).height
  tab.click("Edit Harbor Bank")
  tab.type("Monthly fee", "12345.50")
  tab.click("Save client")
  expect tab.texts(pay) == ["$12,345.50"] and tab.bounding_box(pay).height == one_line
  expect not tab.overflows_horizontally(pay) and not tab.overflows_horizontally(css("html"))
}
