// The page as a whole. Each of its parts has a file in page_tests/.
import test_tabs { css }
import ./page_tests/reading { month_pay, read }
import ./page_tests/steps { open_sample }

with test_tabs

test "the sample month is summed up" {
  tab = open_sample()

  // Waiting costs $15.78, $17.72, $4.19 and $1.25, which leaves $10,796.06 for 156 hours. Harbor's
  // 48 hours refill with Packaging, Signage, Interior, 4 hours at $110 and 3 at $55, for $3,305.
  expect read(tab, ".figure .value") == ["$10,835", "$69.21", "$110", "$1,495"]
  expect read(tab, ".figure .muted") == [
    "from 6 clients",
    "over all 156 h, paid or not",
    "with Northlight Labs",
    "Harbor Bank, after refilling the time",
  ]
  expect read(tab, ".hours-legend li")
    == ["113 h paid", "28 h meetings", "15 h unpaid work", "4 h free"]
}

test "the strip draws each kind of hour to scale" {
  tab = open_sample()
  expect read(tab, ".hours-bar p") == [
    "48 Harbor Bank", "27 Juniper Coffee", "23 Northlight Labs", "20 Fern & Field", "14 Paper Moon",
    "24 Otto Cycles", "4",
  ]
  for (part, size) in [("", 27), (".hatched", 3), (".solid", 14), (".pale", 10)] {
    expect tab.attribute(css(".hours-bar .tint-orange {part}"), "style") == "flex-grow: {size};"
  }
}

test "a month with no clients says what to do, and the sample can come back" {
  tab = open_sample()
  tab.click("Clear all")
  expect read(tab, ".figure .value") == ["$0", "–", "$0", "–"]
  expect tab.is_visible("There's nothing to invoice yet.")
  expect tab.is_visible("Moves will appear here once you have clients.")
  tab.click("Stress test")
  expect tab.is_visible("This month has no clients to lose.")
  tab.click("Plan")
  tab.click("Load the sample")
  expect read(tab, ".figure .value")[0] == "$10,835"
}

test "random use never breaks the page" {
  set_time_limit(120s)
  open_sample().run_random_steps(200)
}

test "the figures say when the month is full, and when there's no hour to add or client to lose" {
  tab = open_sample()
  tab.type("Hours for Paper Moon", "18")
  expect read(tab, ".figure:nth-child(3) dd") == ["$110", "with Northlight Labs, if you free one"]
  tab.type("Hours for Northlight Labs", "5")
  expect read(tab, ".tint-violet .outlook p")
    == ["Next hour $0. It goes to unpaid meetings.", "10 h short of your promise"]
  expect month_pay(tab) == "$9,295"
  tab.click("Clear all")
  expect read(tab, ".figure .muted")[2..]
    == ["no single hour would add to your pay", "nobody to lose yet"]
}
