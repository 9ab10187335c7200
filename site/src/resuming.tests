// Clients who bring hours with them from an earlier month.
import test_tabs { css }
import ./rules/fixtures { month_of, project, retained }
import ./reading { alerts, client_hours, month_pay, read, stored_text }
import ./steps { edit_client, open_month, open_sample, save_client }

with test_tabs

test "hours done bring a milestone's payment forward, and are kept" {
  tab = open_sample()
  edit_client(tab, "Paper Moon", [("Hours already done", "4")])
  tab.reload()
  expect read(tab, ".carried") == ["Cover: 4 of 10 h done"]
  expect read(tab, ".tint-rose .earnings p") == ["$850", "for 14 h", "$46.99/h true"]
  expect read(tab, ".tint-rose .when") == ["May 3"]
  expect read(tab, ".tint-rose .next-hour")
    == ["Next hour $0. 11 h more finishes Interior, for $900."]
  expect read(tab, ".figure .muted")[1] == "over 160 h, of which 4 were worked earlier"
  expect tab.attribute(css(".tint-rose .stretches li:nth-child(2)"), "data-tip")
    == "Cover $850, 6\u{a0}h"
  tab.click("Edit Paper Moon")
  expect tab.value("Hours already done") == "4"
}

test "hours done must be fewer than the milestone's, and the form says what's allowed" {
  tab = open_sample()
  tab.click("Edit Paper Moon")
  for text in ["10", "-1", "800"] {
    save_client(tab, typing: [("Hours already done", text)])
    expect alerts(tab)
      == ["The hours done on Cover must be fewer than its 10. Use whole hours, from 0 to 9."]
    expect tab.stored_keys(:local).is_empty()
  }

  save_client(tab, typing: [("Hours already done", "9")])
  expect read(tab, ".carried") == ["Cover: 9 of 10 h done"]
}

test "hours done go with their milestone" {
  tab = open_month(month_of(20, [project([(16, 1200), (12, 600)], done: 10)]))
  tab.click("Edit Project")
  tab.click("Remove milestone 1")
  expect tab.value("Hours already done") == "0"
  save_client(tab)
  expect read(tab, ".carried, .next-hour") == ["Next hour $0. 12 h more finishes Stage, for $600."]
}

test "hours carried over are promised, drawn first and left out of the rates" {
  tab = open_sample()
  edit_client(tab, "Harbor Bank", [("Hours carried over", "10")])
  tab.reload()
  expect read(tab, ".carried, .client .badge")
    == ["10 h carried over", "10 h short of your promise"]
  expect read(tab, ".tint-blue .stretches span")
    == ["Meetings", "Carried over", "Included in the $4,800 fee", "$70/h"]
  expect read(tab, ".figure:nth-child(2) dd")
    == ["$69.21", "over 156 h, of which 10 are still owed, leaving out 10 h carried over"]

  // After the meetings, this is time for only 3 of them.
  tab.type("Hours for Harbor Bank", "11")
  expect read(tab, ".figure:nth-child(2) dd")
    == ["$69.21", "over 156 h, of which 40 are still owed, leaving out 3 h carried over"]
  tab.click("Edit Harbor Bank")
  expect tab.value("Hours carried over") == "10"
}

test "the month's rate accounts for every kind of difference at once" {
  tab = open_month(month_of(20, [
    project([(5, 500)], hours: 4, done: 1),
    retained(1000, 10, 0, hours: 14, carried: 6),
  ]))
  expect read(tab, ".figure:nth-child(2) dd") == [
    "$100",
    "over 15 h, of which 1 was worked earlier and 2 are still owed, leaving out 6 h carried over",
  ]
}

test "a stored milestone with all its hours done is refused" {
  tab = open_month(month_of(20, [project([(16, 1200)], done: 15)]))
  expect alerts(tab).is_empty()
  text = stored_text(tab, "plan")
  tab.store(:local, "plan", text.replace(`"done":15`, `"done":16`))
  expect alerts(tab)[0].contains("couldn't be read")
}

test "a plan and a saved month from before anything was carried open as they were" {
  month = """
    \{"period":"2027-03","capacity":160,"clients":[
    \{"name":"Harbor Bank","color":"blue",
    "deal":\{"retainer":\{"fee":480000,"included":40,"extra_rate":7000,"extra_offered":8\}\},
    "meetings":8,"promised":0,"terms":30,"days_late":10,"hours":56\},
    \{"name":"Paper Moon","color":"rose",
    "deal":\{"milestones":[\{"name":"Cover","hours":10,"fee":85000\}]\},
    "meetings":4,"promised":10,"terms":30,"days_late":15,"hours":14\}]\}
    """
  tab = open_sample()
  tab.store(:local, "plan", month)
  tab.store(
    :local,
    "saved-months",
    `{"months":[{"name":"Old","month":` + month + `}],"damaged":[]}`,
  )
  tab.reload()
  expect client_hours(tab) == "56 14" and month_pay(tab) == "$6,210"
  expect read(tab, ".carried, .payment .when") == ["Apr 10", "May 10", "May 15"]
  tab.click("Stress test")
  expect read(tab, ".saved .pay") == ["$6,210"] and alerts(tab).is_empty()
}
