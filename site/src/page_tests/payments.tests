// When the month's own payments arrive.
import test_tabs { css }
import ./reading { read, stored_text }
import ./steps { edit_client, open_sample }

with test_tabs

test "payments are listed as they arrive, with a total for each month" {
  tab = open_sample()
  expect read(tab, ".payment .when") == ["Mar 8", "Mar 26", "Apr 10", "Apr 17", "May 15", "Jun 4"]
  expect read(tab, ".payment .amount") == ["$1,080", "$1,300", "$4,800", "$1,265", "$850", "$1,540"]
  expect read(tab, ".payment .what")[1..4]
    == ["Juniper Coffee Logo", "Harbor Bank monthly fee", "Otto Cycles 23 h"]
  expect read(tab, ".intakes dt") == ["Mar", "Apr", "May", "Jun"]
  expect read(tab, ".intakes dd") == ["$2,380", "$6,065", "$850", "$1,540"]
}

test "hours past a monthly fee get an invoice of their own" {
  tab = open_sample()
  tab.type("Hours for Harbor Bank", "50")
  expect read(tab, ".payment.tint-blue b") == ["Apr 10", "$4,800", "May 10", "$140"]
}

test "a timeline puts the invoice, the due date and the payment on their days" {
  tab = open_sample()
  timeline = ".tint-violet .timeline"
  expect tab.name_of(css(timeline)) == "Invoiced Mar 31, due Apr 30, expected Jun 4"

  // March to June is 122 days.
  whole = tab.bounding_box(css(timeline))
  for (part, edge, day) in [
    (".waiting", 0.0, 31.0), (".waiting", 1.0, 61.0), (".overdue", 0.0, 61.0),
    (".overdue", 1.0, 96.0), (".paid", 0.5, 96.0),
  ] {
    drawn = tab.bounding_box(css("{timeline} {part}"))
    expect ((drawn.x + edge * drawn.width - whole.x) / whole.width * 122.0).round() == day
  }
}

test "a payment that's a year away shows its year" {
  tab = open_sample()
  edit_client(tab, "Northlight Labs", [("Days late, as a rule", "365")])
  expect read(tab, ".tint-violet .when") == ["Apr 29, 2028"]
  expect read(tab, ".intakes dt")[11..] == ["Feb", "Mar 2028", "Apr 2028"]
}

test "payments are dated up to the calendar's end, and a later month says why they aren't" {
  tab = open_sample()
  edit_client(tab, "Northlight Labs", [
    ("Days until an invoice is due", "365"),
    ("Days late, as a rule", "365"),
  ])
  text = stored_text(tab, "plan")
  tab.store(:local, "plan", text.replace("2027-03", "9997-12"))
  expect read(tab, ".period h2, .tint-violet .when") == ["December 9997", "Dec 31, 9999"]
  for _ in 0..25 {
    tab.click("Next month")
    expect read(tab, ".arrivals p") == ["This month is too far ahead to date its payments."]
  }

  expect read(tab, ".period h2") == ["December 9999"]
}
