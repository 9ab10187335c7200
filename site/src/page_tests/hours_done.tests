// Milestones that have hours done in an earlier month.
import test_tabs { css }
import ../rules/client { Client }
import ../rules/fixtures { month_of, project }
import ./reading { alerts, client_hours, earnings, month_pay, read, stored_text }
import ./steps { edit_client, finish, open_april, open_month, open_sample, save_client }

with test_tabs

test "hours done bring a milestone's payment forward, and are kept" {
  tab = open_sample()
  edit_client(tab, "Paper Moon", [("Hours already done", "4")])
  tab.reload()
  expect read(tab, ".carried") == ["Cover: 4 of 10 h done"]
  expect read(tab, ".tint-rose .earnings p") == ["$850", "for 14 h", "$46.99/h true"]
  expect read(tab, ".tint-rose .when") == ["May 3"]
  expect read(tab, ".tint-rose .next-hour")
    == ["Next hour $0. 11 h more finishes Interior, for $900."]
  expect read(tab, ".figure .muted")[1] == "over 160 h, of which 4 were worked earlier"
  expect tab.attribute(css(".tint-rose .stretches li:nth-child(2)"), "data-tip")
    == "Cover $850, 6\u{a0}h"
  tab.click("Edit Paper Moon")
  expect tab.value("Hours already done") == "4"
}

test "hours done must be fewer than the milestone's, and the form says what's allowed" {
  tab = open_sample()
  tab.click("Edit Paper Moon")
  for text in ["10", "-1", "800"] {
    save_client(tab, typing: [("Hours already done", text)])
    expect alerts(tab)
      == ["The hours done on Cover must be fewer than its 10. Use whole hours, from 0 to 9."]
    expect tab.stored_keys(:local).is_empty()
  }

  save_client(tab, typing: [("Hours already done", "9")])
  expect read(tab, ".carried") == ["Cover: 9 of 10 h done"]
}

test "a part-done milestone pays its whole fee once the rest is covered" {
  tab = open_april()
  tab.type("Hours for Juniper Coffee", "8")
  expect earnings(tab, "orange") == ["$0", "$75", "$0"]
  expect read(tab, ".tint-orange .next-hour") == ["Next hour $1,200. It finishes Packaging."]
  expect read(tab, ".figure .muted")[1] == "over all 97 h, paid or not"
  tab.type("Hours for Juniper Coffee", "9")
  expect earnings(tab, "orange") == ["$1,200", "$75", "$63.16"]
  expect read(tab, ".tint-orange .when") == ["May 7"] and month_pay(tab) == "$8,510"
  expect read(tab, ".figure:nth-child(2) dd")
    == ["$78.53", "over 108 h, of which 10 were worked earlier"]
  tab.type("Hours for Juniper Coffee", "21")
  expect earnings(tab, "orange") == ["$1,800", "$64.29", "$58.06"]
  expect read(tab, ".tint-orange .when") == ["Apr 17", "May 7"]
  expect read(tab, ".tint-orange .next-hour")
    == ["Next hour $0. They have no more work this month."]
}

test "a long milestone is paid once, and its money outlasts the project" {
  birch = Client {
    ..project([(40, 3000)], hours: 20),
    name: "Birch",
    promised: 40,
    meetings: 2,
    terms: 30,
  }

  tab = open_month(month_of(20, [birch]))
  tab.click("Previous month")
  expect month_pay(tab) == "$0"
  tab.click("Finish March")
  expect read(tab, ".work .warning")
    == ["Your promises take 24 h with their meetings, so some hours will be cut to fit."]
  tab.click("Finish and open April")
  expect client_hours(tab) == "20" and month_pay(tab) == "$0"
  expect read(tab, ".carried") == ["Stage: 18 of 40 h done"]
  expect read(tab, ".toast")[0]
    .contains("To fit, this took 4 h from Birch. That took 4 h of promised work from Birch.")
  finish(tab, "April")
  expect read(tab, ".carried, .earnings p")
    == ["Stage: 36 of 40 h done", "$3,000", "for 6 h", "$71.43/h true"]
  tab.click("Finish May")
  expect read(tab, ".work li") == ["Birch will leave. Their milestones are all finished."]
  tab.click("Finish and open June")
  expect tab.count(css(".client")) == 0 and read(tab, ".payment b") == ["Jun 30", "$3,000"]
  finish(tab, "June")
  expect read(tab, ".period h2, .arrivals p") == ["July 2027", "There's nothing to invoice yet."]
  tab.click("Finish July")
  expect tab.is_visible("There are no payments.")
}

test "hours done that she enters carry into the next milestone, and go if it's removed" {
  tab = open_sample()
  edit_client(tab, "Paper Moon", [("Hours already done", "4")])
  finish(tab, "March")
  expect read(tab, ".carried") == ["Packaging: 10 of 16 h done", "Interior: 4 of 15 h done"]
  tab.click("Edit Juniper Coffee")
  tab.click("Remove milestone 1")
  expect tab.value("Hours already done") == "0"
  save_client(tab)
  tab.type("Hours for Juniper Coffee", "3")
  expect read(tab, ".carried") == ["Interior: 4 of 15 h done"]
  expect read(tab, ".tint-orange .next-hour")
    == ["Next hour $0. 12 h more finishes Signage, for $600."]
}

test "a stored milestone with all its hours done is refused" {
  tab = open_month(month_of(20, [project([(16, 1200)], done: 15)]))
  expect alerts(tab).is_empty()
  text = stored_text(tab, "plan")
  tab.store(:local, "plan", text.replace(`"done":15`, `"done":16`))
  expect alerts(tab)[0].contains("couldn't be read")
}
