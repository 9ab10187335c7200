// Changing how a client pays, while their monthly fee still carries hours.
import test_tabs { BrowserTab }
import ./reading { alerts, finish, month_pay, open_sample, read }

with test_tabs

const refusal = "Harbor Bank has 10\u{a0}h carried over, which their monthly fee has already bought. To change how they pay, first work those hours and finish the month, or save them as 0."

fn carry_ten_hours(tab: BrowserTab) {
  tab.type("Hours for Harbor Bank", "38")
  finish(tab, "March")
}

fn open_harbors_form() -> BrowserTab {
  tab = open_sample()
  carry_ten_hours(tab)
  tab.click("Edit Harbor Bank")
  tab
}

fn save_as_hourly(tab: BrowserTab) {
  tab.type("They pay", "By the hour")
  tab.type("Hourly rate", "120")
  tab.type("Hours of work available", "50")
  tab.click("Save client")
}

fn harbor(tab: BrowserTab) -> List<Text> {
  read(tab, ".client.tint-blue :is(.carried, .pay, .earnings b)")
}

test "no other way of paying is saved until the carried hours are saved as 0" {
  set_time_limit(120s)
  tab = open_harbors_form()
  save_as_hourly(tab)
  expect alerts(tab) == [refusal]
  expect tab.value("Hourly rate") == "120" and tab.value("Hours of work available") == "50"
  tab.type("They pay", "By the finished milestone")
  tab.click("Save client")
  expect alerts(tab) == [refusal]
  tab.click("Add a milestone")
  for label in ["Milestone 1", "Hours of milestone 1", "Fee for milestone 1"] {
    tab.type(label, "9")
  }

  tab.click("Save client")
  expect alerts(tab) == [refusal]
  tab.click("Cancel")
  expect harbor(tab) == ["10 h carried over", "$4,800", "58 h"] and month_pay(tab) == "$7,310"
  tab.click("Edit Harbor Bank")
  tab.type("Hours carried over", "0")
  tab.click("Save client")
  tab.click("Edit Harbor Bank")
  save_as_hourly(tab)
  expect harbor(tab) == ["$5,760", "56 h"] and month_pay(tab) == "$8,270"
}
