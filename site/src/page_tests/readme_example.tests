// The example in README.md, step by step.
import test_tabs { css }
import time { YearMonth }
import ../rules/sample { sample_month }
import ./reading { month_pay, read }
import ./steps { open_month, save_month }

with test_tabs

// The sample opens in whichever month it is, so this tries one of each length.
test "the README's example runs as it's shown" {
  set_time_limit(120s)
  (year, month) = each((2027, 1), (2027, 2), (2027, 4), (2028, 2))
  tab = open_month(sample_month(YearMonth { year, month }))
  expect read(tab, ".figure .value")[..2] == ["$10,835", "$69.21"]
  expect tab.value("Hours in the month") == "160" and read(tab, ".hours-legend li")[3] == "4 h free"
  expect read(tab, ".tint-orange .next-hour")
    == ["Next hour $0. 6 h more finishes Packaging, for $1,200."]
  expect tab.value("Hours for Fern & Field") == "20"
    and tab.value("Hours for Juniper Coffee") == "27"

  tab.type("Hours for Fern & Field", "15")
  expect month_pay(tab) == "$10,835"
  tab.type("Hours for Juniper Coffee", "33")
  expect month_pay(tab) == "$12,035"

  tab.click("Use the best month")
  expect read(tab, ".figure .value")[..2] == ["$12,540", "$78.09"]

  save_month(tab)
  expect read(tab, ".outcome h2") == ["Losing Harbor Bank would cost $3,200"]

  tab.click("Plan")
  tab.click(css(".finish"))
  expect read(tab, ".totals dd") == ["$2,380", "$10,160"]
  tab.click(css("dialog .primary"))
  expect month_pay(tab) == "$7,310" and read(tab, ".to-come b") == ["$10,160"]
}
