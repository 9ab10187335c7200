// The hours that a monthly fee carries over, and changing how a client pays while there are some.
import test_tabs { BrowserTab }
import ./reading { alerts, earnings, month_pay, read }
import ./steps { edit_client, finish, open_sample, save_client }

with test_tabs

test "hours carried over are promised, drawn first and left out of the rates" {
  tab = open_sample()
  edit_client(tab, "Harbor Bank", [("Hours carried over", "10")])
  tab.reload()
  expect read(tab, ".carried, .client .badge")
    == ["10 h carried over", "10 h short of your promise"]
  expect read(tab, ".tint-blue .stretches span")
    == ["Meetings", "Carried over", "Included in the $4,800 fee", "$70/h"]
  expect read(tab, ".figure:nth-child(2) dd")
    == ["$69.21", "over 156 h, of which 10 are still owed, leaving out 10 h carried over"]

  // After the meetings, this is time for only 3 of them.
  tab.type("Hours for Harbor Bank", "11")
  expect read(tab, ".figure:nth-child(2) dd")
    == ["$69.21", "over 156 h, of which 40 are still owed, leaving out 3 h carried over"]
  tab.click("Edit Harbor Bank")
  expect tab.value("Hours carried over") == "10"
}

test "a monthly fee's unworked hours carry over until they're worked" {
  tab = open_sample()
  tab.type("Hours for Harbor Bank", "38")
  finish(tab, "March")
  expect tab.value("Hours for Harbor Bank") == "58"
  expect read(tab, ".tint-blue .carried") == ["10 h carried over"]
  expect earnings(tab, "blue") == ["$4,800", "$120", "$99.67"]
  expect read(tab, ".figure .muted")[1] == "over 89 h, leaving out 10 h carried over"
  expect read(tab, ".best p")[0].starts_with("Pays $11,785 in")
  tab.type("Hours for Harbor Bank", "57")
  expect read(tab, ".tint-blue .outlook p")
    == ["Next hour $0. The monthly fee already covers it.", "1 h short of your promise"]
  tab.type("Hours for Harbor Bank", "60")
  expect earnings(tab, "blue") == ["$4,940", "$117.62", "$98.48"]
  tab.type("Hours for Harbor Bank", "52")
  finish(tab, "April")
  expect tab.value("Hours for Harbor Bank") == "54"
  expect read(tab, ".tint-blue .carried") == ["6 h carried over"]
}

const refusal = "Harbor Bank has 10 h carried over, which their monthly fee has already bought. To change how they pay, first work those hours and finish the month, or save them as 0."

const hourly_terms = [
  ("They pay", "By the hour"),
  ("Hourly rate", "120"),
  ("Hours of work available", "50"),
]

fn carry_ten_hours(tab: BrowserTab) {
  tab.type("Hours for Harbor Bank", "38")
  finish(tab, "March")
}

fn open_harbors_form() -> BrowserTab {
  tab = open_sample()
  carry_ten_hours(tab)
  tab.click("Edit Harbor Bank")
  tab
}

fn harbor(tab: BrowserTab) -> List<Text> {
  read(tab, ".client.tint-blue :is(.carried, .pay, .earnings b)")
}

test "no other way of paying is saved until the carried hours are saved as 0" {
  set_time_limit(120s)
  tab = open_harbors_form()
  save_client(tab, typing: hourly_terms)
  expect alerts(tab) == [refusal]
  expect tab.value("Hourly rate") == "120" and tab.value("Hours of work available") == "50"
  save_client(tab, typing: [("They pay", "By the finished milestone")])
  expect alerts(tab) == [refusal]
  tab.click("Add a milestone")
  for label in ["Milestone 1", "Hours of milestone 1", "Fee for milestone 1"] {
    tab.type(label, "9")
  }

  save_client(tab)
  expect alerts(tab) == [refusal]
  tab.click("Cancel")
  expect harbor(tab) == ["10 h carried over", "$4,800", "58 h"] and month_pay(tab) == "$7,310"
  edit_client(tab, "Harbor Bank", [("Hours carried over", "0")])
  edit_client(tab, "Harbor Bank", hourly_terms)
  expect harbor(tab) == ["$5,760", "56 h"] and month_pay(tab) == "$8,270"
}

test "nor is it if the 0 was only typed, or the client is renamed too" {
  tab = open_harbors_form()
  (label, text) = each(("Hours carried over", "0"), ("Name", "Harbor"))
  tab.type(label, text)
  before = tab.stored(:local, "plan")
  tab.click("They pay")
  save_client(tab, typing: hourly_terms)
  expect alerts(tab) == [refusal] and tab.stored(:local, "plan") == before
}

test "their other terms can still be edited, and they can still be removed" {
  tab = open_harbors_form()
  save_client(tab, typing: hourly_terms)
  tab.type("They pay", "A monthly fee")
  expect alerts(tab).is_empty()
  save_client(tab, typing: [("Monthly fee", "5000")])
  expect harbor(tab) == ["10 h carried over", "$5,000", "58 h"]
  tab.click("Edit Harbor Bank")
  tab.type("They pay", "By the hour")
  tab.click("Remove client")
  expect harbor(tab).is_empty()
}

test "working the hours and finishing the month frees them to pay another way" {
  tab = open_sample()
  carry_ten_hours(tab)
  finish(tab, "April")
  edit_client(tab, "Harbor Bank", hourly_terms)
  expect harbor(tab) == ["$4,800", "48 h"]
    and read(tab, ".tint-blue .who p")[0].starts_with("By the hour")
}

test "hours that another tab carries over while the form is open count too" {
  (first, second) = (open_sample(), open_sample())
  first.click("Edit Harbor Bank")
  first.type("They pay", "By the hour")
  carry_ten_hours(second)

  // The first press is stopped, to point out the other tab's change.
  save_client(first, typing: hourly_terms)
  first.click("Keep mine")
  save_client(first)
  expect alerts(first) == [refusal]
  expect harbor(second) == ["10 h carried over", "$4,800", "58 h"]
}

test "the refusal goes as soon as another tab drops the hours, even after a refused save" {
  first = open_harbors_form()
  save_client(first, typing: hourly_terms)
  expect alerts(first) == [refusal]
  edit_client(open_sample(), "Harbor Bank", [("Hours carried over", "0")])
  expect not alerts(first).has(refusal)
}
