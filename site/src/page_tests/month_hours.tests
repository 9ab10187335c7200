// Changing the month's hours or its name, and the cuts that a shorter month makes.
import test_tabs { BrowserTab }
import ./reading { client_hours, month_pay, read }
import ./steps { enter, open_sample }

with test_tabs

test "a shorter month gives up its unpaid work first, and says what went" {
  tab = open_sample()
  enter(tab, "Hours in the month", "140")
  expect client_hours(tab) == "48 17 23 15 14 23" and month_pay(tab) == "$10,780"
  expect read(tab, ".toast")[0].contains("10 h from Juniper Coffee")
}

test "a month that's too short for her promises says by how much" {
  tab = open_sample()
  enter(tab, "Hours in the month", "100")
  expect read(tab, ".settled")[0].starts_with("You've promised 20 h more than the month has.")
}

test "a cut names the promised work that it took, and the badges leave out meetings too" {
  tab = open_sample()
  enter(tab, "Hours in the month", "100")
  expect client_hours(tab) == "48 17 0 14 14 7" and month_pay(tab) == "$8,360"
  expect read(tab, ".toast")[0].contains(
    "23 h from Northlight Labs. That took 10 h of promised work from Northlight Labs and 1 h from Fern & Field."
  )
  expect read(tab, ".client .badge") == ["10 h short of your promise", "1 h short of your promise"]
}

test "a cut that keeps every promise names none" {
  tab = open_sample()
  enter(tab, "Hours in the month", "120")
  expect read(tab, ".toast")[0].contains("To fit")
    and not read(tab, ".toast")[0].contains("promise")
  expect read(tab, ".client .badge").is_empty()
}

test "a cut isn't blamed for promised work that was already missing" {
  tab = open_sample()
  tab.type("Hours for Northlight Labs", "15")
  enter(tab, "Hours in the month", "114")
  expect client_hours(tab) == "48 17 15 13 14 7"
  expect read(tab, ".toast")[0].contains("That took 2 h of promised work from Fern & Field.")
  enter(tab, "Hours in the month", "113")
  expect read(tab, ".toast")
    .any(it => it.contains("That took 1 h of promised work from Fern & Field."))
  expect read(tab, ".client .badge") == ["4 h short of your promise", "3 h short of your promise"]
}

test "a half-typed or impossible number of hours changes nothing" {
  tab = open_sample()
  tab.type("Hours in the month", "1")
  for text in ["", "0", "745", "7.5", "lots"] { enter(tab, "Hours in the month", text) }

  expect client_hours(tab) == "48 27 23 20 14 24" and tab.is_disabled("Undo")
}

test "a number of hours that's refused is met with what's allowed" {
  tab = open_sample()
  enter(tab, "Hours in the month", each("150.5", "800"))
  expect tab.is_visible("Use whole hours, from 1 to 744.")
  expect read(tab, ".hours-legend li")[3] == "4 h free" and tab.is_disabled("Undo")
}

test "the payment dates follow the month" {
  tab = open_sample()
  tab.click("Previous month")
  expect read(tab, ".period h2") == ["February 2027"]
  expect read(tab, ".tint-violet .when") == ["May 4"]
  tab.click("Next month")
  expect read(tab, ".period h2") == ["March 2027"]
}
