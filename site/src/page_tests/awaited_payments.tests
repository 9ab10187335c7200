// Payments that a month awaits from earlier ones.
import test_tabs { BrowserTab, css }
import ../rules/fixtures { hourly, month_of, owed }
import ./reading { measure, month_pay, read }
import ./steps { open_april, open_month, open_sample, open_saved, remove_client, save_month }

with test_tabs

// The month is April 2027.
fn open_awaiting() -> BrowserTab {
  open_month(month_of(20, [hourly(50, 9, hours: 4)], awaited: [
    owed(1000, "2027-03-31", "2027-06-01"),
    owed(30, "2027-03-01", "2027-04-01"),
    owed(4, "2027-02-28", "2027-03-31"),
  ]))
}

test "awaited payments are listed by date, marked and counted in the totals" {
  tab = open_awaiting()
  tab.reload()
  expect read(tab, ".to-come") == ["$1,034 is still to come from earlier months."]
  expect read(tab, ".when, .origin")
    == ["Mar 31", "from February late", "Apr 1", "from March", "Apr 30", "Jun 1", "from March"]
  expect read(tab, ".intakes div > *") == ["Apr", "$234", "May", "$0", "Jun", "$1,000"]
}

test "they're no part of the pay, the rates, the suggestions or the stress test" {
  figures = ".figure, .client, .rates, .moves, .saved-months"
  screen = each("Plan", "Stress test")
  tab = open_awaiting()
  tab.click(screen)
  with_them = read(tab, figures)
  _ = open_month(month_of(20, [hourly(50, 9, hours: 4)]))
  expect read(tab, figures) == with_them
}

test "an awaited payment's timeline begins with the planned month" {
  tab = open_awaiting()
  timeline = ".payment:last-child .timeline"
  expect tab.name_of(css(timeline)) == "Invoiced Mar 31, due Mar 31, expected Jun 1"
  expect measure(tab, timeline, ".overdue", 91.0) == 62.0
  expect tab.attribute(css(".payment:first-child .paid"), "style") == "left: 0%;"
}

test "the arrows move only the month's own dates" {
  tab = open_awaiting()
  tab.click("Next month")
  expect read(tab, ".when, .origin .danger")
    == ["Mar 31", "late", "Apr 1", "late", "May 31", "Jun 1"]
  expect read(tab, ".intakes div > *") == ["May", "$234", "Jun", "$1,000"]
  for _ in 0..3 { tab.click("Previous month") }

  expect read(tab, ".when, .origin .danger") == ["Feb 28", "Mar 31", "Apr 1", "Jun 1"]
  expect read(tab, ".intakes dd") == ["$200", "$4", "$30", "$0", "$1,000"]
}

test "a payment from a year ago shows its year" {
  tab = open_month(month_of(20, [], awaited: [owed(5, "2026-04-01", "2026-04-30")]))
  expect read(tab, ".to-come, .when, .origin")
    == ["$5 is still to come from April 2026.", "Apr 30, 2026", "from April 2026 late"]
}

test "awaited payments outlast their month's clients and the sample, until Clear all" {
  tab = open_awaiting()
  for label in ["Edit Hourly", "Remove client", "Load the sample", "Undo"] {
    tab.click(label)
    expect read(tab, ".to-come b") == ["$1,034"]
  }

  tab.click("Clear all")
  expect read(tab, ".arrivals p") == ["There's nothing to invoice yet."]
  expect tab.is_visible("Removed the payments from earlier months. Undo brings them back.")
  expect not tab.is_visible("Clear all")
  tab.click("Undo")
  expect read(tab, ".to-come b") == ["$1,034"]
}

test "Clear all names both the clients and the payments, and one Undo brings back both" {
  tab = open_april()
  tab.click("Clear all")
  expect tab.is_visible(
    "Removed every client and the payments from earlier months. Undo brings them back."
  )
  tab.click("Undo")
  expect read(tab, ".period h2") == ["April 2027"] and month_pay(tab) == "$7,310"
  expect read(tab, ".to-come") == ["$8,455 is still to come from March."]
}

fn totals(tab: BrowserTab) -> Text { read(tab, ".intakes div > *").join(" ") }

fn expect_aprils_payments(tab: BrowserTab) {
  expect read(tab, ".to-come") == ["$8,455 is still to come from March."]
  expect totals(tab) == "Apr $7,145 May $5,980 Jun $1,540 Jul $1,100"
  expect read(tab, ".payment b, .origin") == [
    "Apr 8", "$1,080", "Apr 10", "$4,800", "from March", "Apr 17", "$1,265", "from March",
    "May 11", "$4,800", "May 15", "$850", "from March", "May 17", "$330",
    "Jun 4", "$1,540", "from March", "Jul 4", "$1,100",
  ]
  expect read(tab, ".carried") == ["Packaging: 10 of 16 h done"]
}

test "March's payments are listed among April's, after a reload and in a saved month too" {
  tab = open_april()
  expect_aprils_payments(tab)
  tab.reload()
  expect_aprils_payments(tab)
  save_month(tab)
  for label in ["Plan", "Clear all"] { tab.click(label) }

  expect read(tab, ".arrivals p") == ["There's nothing to invoice yet."]
  tab.reload()
  open_saved(tab, "April 2027")
  expect_aprils_payments(tab)
}

test "her ticks decide what's carried, and it outlasts its client" {
  tab = open_sample()
  tab.click("Finish March")
  tab.click("Juniper Coffee Logo Expected Mar 26 $1,300")
  tab.click("Harbor Bank monthly fee Expected Apr 10 $4,800")
  tab.click("Finish and open April")
  expect read(tab, ".payment:first-child :is(.when, .what, .origin)")
    == ["Mar 26", "Juniper Coffee Logo", "from March late"]
  expect totals(tab).starts_with("Apr $3,645 May")
  remove_client(tab, "Northlight Labs")
  expect read(tab, ".payment.tint-violet :is(b, .what)")
    == ["Jun 4", "Northlight Labs 14 h", "$1,540"]
  tab.click("Finish April")
  expect read(tab, ".tick:has(.origin)") == [
    "Juniper Coffee Logo Expected Mar 26 from March late $1,300",
    "Otto Cycles 23 h Expected Apr 17 from March $1,265",
    "Paper Moon Cover Expected May 15 from March $850",
    "Northlight Labs 14 h Expected Jun 4 from March $1,540",
  ]
  tab.click("Finish and open May")
  expect totals(tab) == "May $8,360 Jun $6,670"
  expect read(tab, ".tint-violet .origin") == ["from March"]
  expect tab.name_of(css(".tint-violet .timeline")) == "Invoiced Mar 31, due Apr 30, expected Jun 4"
}

test "a payment that's marked late starts unticked, month after month" {
  set_time_limit(120s)
  late = css(".tick:has(.danger) input")
  tab = open_sample()
  tab.click("Finish March")
  tab.click("Fern & Field monthly fee Expected Mar 8 $1,080")
  tab.click("Finish and open April")
  tab.click("Finish April")
  expect read(tab, ".tick:has(:checked)") == [
    "Fern & Field monthly fee Expected Apr 8 $1,080",
    "Harbor Bank monthly fee Expected Apr 10 from March $4,800",
    "Otto Cycles 23 h Expected Apr 17 from March $1,265",
  ]
  expect not tab.is_checked(late) and read(tab, ".totals dd") == ["$7,145", "$9,700"]
  tab.click(late)
  expect read(tab, ".totals dd") == ["$8,225", "$8,620"]
  tab.click(late)
  tab.click("Finish and open May")
  expect read(tab, ".payment:has(.danger) :is(b, .what, .origin)")
    == ["Mar 8", "Fern & Field monthly fee", "$1,080", "from March late"]
  tab.click("Finish May")
  expect not tab.is_checked(late)
}
