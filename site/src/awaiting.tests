// Payments that a month awaits from earlier ones. The month here is April 2027.
import test_tabs { BrowserTab, css }
import ./rules/fixtures { hourly, month_of, owed }
import ./reading { measure, read }
import ./steps { open_month }

with test_tabs

fn open_awaiting() -> BrowserTab {
  open_month(month_of(20, [hourly(50, 9, hours: 4)], awaited: [
    owed(1000, "2027-03-31", "2027-06-01"),
    owed(30, "2027-03-01", "2027-04-01"),
    owed(4, "2027-02-28", "2027-03-31"),
  ]))
}

test "carried payments are listed by date, marked and counted in the totals" {
  tab = open_awaiting()
  tab.reload()
  expect read(tab, ".to-come") == ["$1,034 is still to come from earlier months."]
  expect read(tab, ".when, .origin")
    == ["Mar 31", "from February late", "Apr 1", "from March", "Apr 30", "Jun 1", "from March"]
  expect read(tab, ".intakes div > *") == ["Apr", "$234", "May", "$0", "Jun", "$1,000"]
}

test "they're no part of the pay, the rates, the suggestions or the stress test" {
  figures = ".figure, .client, .rates, .moves, .saved-months"
  screen = each("Plan", "Stress test")
  tab = open_awaiting()
  tab.click(screen)
  with_them = read(tab, figures)
  _ = open_month(month_of(20, [hourly(50, 9, hours: 4)]))
  expect read(tab, figures) == with_them
}

test "a carried payment's timeline begins with the planned month" {
  tab = open_awaiting()
  timeline = ".payment:last-child .timeline"
  expect tab.name_of(css(timeline)) == "Invoiced Mar 31, due Mar 31, expected Jun 1"
  expect measure(tab, timeline, ".overdue", 91.0) == 62.0
  expect tab.attribute(css(".payment:first-child .paid"), "style") == "left: 0%;"
}

test "the arrows move only the month's own dates" {
  tab = open_awaiting()
  tab.click("Next month")
  expect read(tab, ".when, .origin .danger")
    == ["Mar 31", "late", "Apr 1", "late", "May 31", "Jun 1"]
  expect read(tab, ".intakes div > *") == ["May", "$234", "Jun", "$1,000"]
  for _ in 0..3 { tab.click("Previous month") }

  expect read(tab, ".when, .origin .danger") == ["Feb 28", "Mar 31", "Apr 1", "Jun 1"]
  expect read(tab, ".intakes dd") == ["$200", "$4", "$30", "$0", "$1,000"]
}

test "a payment from a year ago shows its year" {
  tab = open_month(month_of(20, [], awaited: [owed(5, "2026-04-01", "2026-04-30")]))
  expect read(tab, ".to-come, .when, .origin")
    == ["$5 is still to come from April 2026.", "Apr 30, 2026", "from April 2026 late"]
}

test "carried payments outlast their month's clients and the sample, until Clear all" {
  tab = open_awaiting()
  for label in ["Edit Hourly", "Remove client", "Load the sample", "Undo"] {
    tab.click(label)
    expect read(tab, ".to-come b") == ["$1,034"]
  }

  tab.click("Clear all")
  expect read(tab, ".arrivals p") == ["There's nothing to invoice yet."]
  expect tab.is_visible("Removed the payments from earlier months. Undo brings them back.")
  expect not tab.is_visible("Clear all")
  tab.click("Undo")
  expect read(tab, ".to-come b") == ["$1,034"]
}
