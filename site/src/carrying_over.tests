// The months that follow a finished one.
import test_tabs { BrowserTab, css }
import ./rules/client { Client }
import ./rules/fixtures { month_of, project }
import ./reading { client_hours, earnings, month_pay, read }
import ./steps {
  edit_client, enter, finish, open_april, open_month, open_sample, open_saved, remove_client,
  save_client, save_month,
}

with test_tabs

fn totals(tab: BrowserTab) -> Text { read(tab, ".intakes div > *").join(" ") }

fn expect_aprils_payments(tab: BrowserTab) {
  expect read(tab, ".to-come") == ["$8,455 is still to come from March."]
  expect totals(tab) == "Apr $7,145 May $5,980 Jun $1,540 Jul $1,100"
  expect read(tab, ".payment b, .origin") == [
    "Apr 8", "$1,080", "Apr 10", "$4,800", "from March", "Apr 17", "$1,265", "from March",
    "May 11", "$4,800", "May 15", "$850", "from March", "May 17", "$330",
    "Jun 4", "$1,540", "from March", "Jul 4", "$1,100",
  ]
  expect read(tab, ".carried") == ["Packaging: 10 of 16 h done"]
}

test "March's payments are listed among April's, after a reload and in a saved month too" {
  tab = open_april()
  expect_aprils_payments(tab)
  tab.reload()
  expect_aprils_payments(tab)
  save_month(tab)
  for label in ["Plan", "Clear all"] { tab.click(label) }

  expect read(tab, ".arrivals p") == ["There's nothing to invoice yet."]
  tab.reload()
  open_saved(tab, "April 2027")
  expect_aprils_payments(tab)
}

test "suggestions and cuts keep all that's carried" {
  tab = open_april()
  for label in ["Move hours to Otto Cycles", "Use the best month"] { tab.click(label) }

  enter(tab, "Hours in the month", "50")
  expect read(tab, ".carried, .to-come b") == ["Packaging: 10 of 16 h done", "$8,455"]
}

test "a part-done milestone pays its whole fee once the rest is covered" {
  tab = open_april()
  tab.type("Hours for Juniper Coffee", "8")
  expect earnings(tab, "orange") == ["$0", "$75", "$0"]
  expect read(tab, ".tint-orange .next-hour") == ["Next hour $1,200. It finishes Packaging."]
  expect read(tab, ".figure .muted")[1] == "over all 97 h, paid or not"
  tab.type("Hours for Juniper Coffee", "9")
  expect earnings(tab, "orange") == ["$1,200", "$75", "$63.16"]
  expect read(tab, ".tint-orange .when") == ["May 7"] and month_pay(tab) == "$8,510"
  expect read(tab, ".figure:nth-child(2) dd")
    == ["$78.53", "over 108 h, of which 10 were worked earlier"]
  tab.type("Hours for Juniper Coffee", "21")
  expect earnings(tab, "orange") == ["$1,800", "$64.29", "$58.06"]
  expect read(tab, ".tint-orange .when") == ["Apr 17", "May 7"]
  expect read(tab, ".tint-orange .next-hour")
    == ["Next hour $0. They have no more work this month."]
}

test "a monthly fee's unworked hours carry over until they're worked" {
  tab = open_sample()
  tab.type("Hours for Harbor Bank", "38")
  finish(tab, "March")
  expect tab.value("Hours for Harbor Bank") == "58"
  expect read(tab, ".tint-blue .carried") == ["10 h carried over"]
  expect earnings(tab, "blue") == ["$4,800", "$120", "$99.67"]
  expect read(tab, ".figure .muted")[1] == "over 89 h, leaving out 10 h carried over"
  expect read(tab, ".best p")[0].starts_with("Pays $11,785 in")
  tab.type("Hours for Harbor Bank", "57")
  expect read(tab, ".tint-blue .outlook p")
    == ["Next hour $0. The monthly fee already covers it.", "1 h short of your promise"]
  tab.type("Hours for Harbor Bank", "60")
  expect earnings(tab, "blue") == ["$4,940", "$117.62", "$98.48"]
  tab.type("Hours for Harbor Bank", "52")
  finish(tab, "April")
  expect tab.value("Hours for Harbor Bank") == "54"
  expect read(tab, ".tint-blue .carried") == ["6 h carried over"]
}

test "her ticks decide what's carried, and it outlasts its client" {
  tab = open_sample()
  tab.click("Finish March")
  tab.click("Juniper Coffee Logo Expected Mar 26 $1,300")
  tab.click("Harbor Bank monthly fee Expected Apr 10 $4,800")
  tab.click("Finish and open April")
  expect read(tab, ".payment:first-child :is(.when, .what, .origin)")
    == ["Mar 26", "Juniper Coffee Logo", "from March late"]
  expect totals(tab).starts_with("Apr $3,645 May")
  remove_client(tab, "Northlight Labs")
  expect read(tab, ".payment.tint-violet :is(b, .what)")
    == ["Jun 4", "Northlight Labs 14 h", "$1,540"]
  tab.click("Finish April")
  expect read(tab, ".tick:has(.origin)") == [
    "Juniper Coffee Logo Expected Mar 26 from March late $1,300",
    "Otto Cycles 23 h Expected Apr 17 from March $1,265",
    "Paper Moon Cover Expected May 15 from March $850",
    "Northlight Labs 14 h Expected Jun 4 from March $1,540",
  ]
  tab.click("Finish and open May")
  expect totals(tab) == "May $8,360 Jun $6,670"
  expect read(tab, ".tint-violet .origin") == ["from March"]
  expect tab.name_of(css(".tint-violet .timeline")) == "Invoiced Mar 31, due Apr 30, expected Jun 4"
}

test "a long milestone is paid once, and its money outlasts the project" {
  birch = Client {
    ..project([(40, 3000)], hours: 20),
    name: "Birch",
    promised: 40,
    meetings: 2,
    terms: 30,
  }

  tab = open_month(month_of(20, [birch]))
  tab.click("Previous month")
  expect month_pay(tab) == "$0"
  tab.click("Finish March")
  expect read(tab, ".work .warning")
    == ["Your promises take 24 h with their meetings, so some hours will be cut to fit."]
  tab.click("Finish and open April")
  expect client_hours(tab) == "20" and month_pay(tab) == "$0"
  expect read(tab, ".carried") == ["Stage: 18 of 40 h done"]
  expect read(tab, ".toast")[0]
    .contains("To fit, this took 4 h from Birch. That took 4 h of promised work from Birch.")
  finish(tab, "April")
  expect read(tab, ".carried, .earnings p")
    == ["Stage: 36 of 40 h done", "$3,000", "for 6 h", "$71.43/h true"]
  tab.click("Finish May")
  expect read(tab, ".work li") == ["Birch will leave. Their milestones are all finished."]
  tab.click("Finish and open June")
  expect tab.count(css(".client")) == 0 and read(tab, ".payment b") == ["Jun 30", "$3,000"]
  finish(tab, "June")
  expect read(tab, ".period h2, .arrivals p") == ["July 2027", "There's nothing to invoice yet."]
  tab.click("Finish July")
  expect tab.is_visible("There are no payments.")
}

test "hours done that she enters carry into the next milestone, and go if it's removed" {
  tab = open_sample()
  edit_client(tab, "Paper Moon", [("Hours already done", "4")])
  finish(tab, "March")
  expect read(tab, ".carried") == ["Packaging: 10 of 16 h done", "Interior: 4 of 15 h done"]
  tab.click("Edit Juniper Coffee")
  tab.click("Remove milestone 1")
  save_client(tab)
  expect read(tab, ".carried") == ["Interior: 4 of 15 h done"]
}

test "a payment that's marked late starts unticked, month after month" {
  set_time_limit(120s)
  late = css(".tick:has(.danger) input")
  tab = open_sample()
  tab.click("Finish March")
  tab.click("Fern & Field monthly fee Expected Mar 8 $1,080")
  tab.click("Finish and open April")
  tab.click("Finish April")
  expect read(tab, ".tick:has(:checked)") == [
    "Fern & Field monthly fee Expected Apr 8 $1,080",
    "Harbor Bank monthly fee Expected Apr 10 from March $4,800",
    "Otto Cycles 23 h Expected Apr 17 from March $1,265",
  ]
  expect not tab.is_checked(late) and read(tab, ".totals dd") == ["$7,145", "$9,700"]
  tab.click(late)
  expect read(tab, ".totals dd") == ["$8,225", "$8,620"]
  tab.click(late)
  tab.click("Finish and open May")
  expect read(tab, ".payment:has(.danger) :is(b, .what, .origin)")
    == ["Mar 8", "Fern & Field monthly fee", "$1,080", "from March late"]
  tab.click("Finish May")
  expect not tab.is_checked(late)
}
