// Finishing a month: its dialog, its saved copy and the month that it opens.
import test_tabs { css }
import time { YearMonth }
import ../rules/client { Client }
import ../rules/fixtures { month_of, retained }
import ../rules/sample { sample_month }
import ./reading { alerts, client_hours, month_pay, not_kept_warning, read }
import ./steps { enter, finish, open_april, open_month, open_sample, visit_saved_months }

with test_tabs

test "finishing first shows what carries over, and Cancel changes and saves nothing" {
  tab = open_sample()
  tab.click("Finish March")
  expect read(tab, ".work li") == [
    "Harbor Bank repeats, with no hours carried over.",
    "Juniper Coffee carries over Packaging (10 of 16 h done) and Signage, with no promise.",
    "Northlight Labs repeats, with 10 h promised.",
    "Fern & Field repeats, with no hours carried over.",
    "Paper Moon carries over Interior, with no promise.",
    "Otto Cycles repeats, with 6 h promised.",
  ]
  expect read(tab, ".tick b") == ["$1,080", "$1,300", "$4,800", "$1,265", "$850", "$1,540"]
  expect read(tab, ".tick:has(:checked)") == [
    "Fern & Field monthly fee Expected Mar 8 $1,080",
    "Juniper Coffee Logo Expected Mar 26 $1,300",
  ]
  expect read(tab, ".totals > *") == ["Received", "$2,380", "Carried over to April", "$8,455"]
  tab.click(css(".tick.tint-blue input"))
  expect read(tab, ".totals dd") == ["$7,180", "$3,655"]
  tab.click("Cancel")
  expect tab.stored_keys(:local).is_empty() and tab.is_disabled("Undo")
  tab.click("Finish March")
  expect read(tab, ".totals dd") == ["$2,380", "$8,455"]
}

test "April starts with each client at their promised time" {
  tab = open_april()
  expect read(tab, ".period h2") == ["April 2027"] and tab.value("Hours in the month") == "160"
  expect client_hours(tab) == "48 0 19 15 0 7" and read(tab, ".toast").is_empty()
  expect read(tab, ".figure .value")[..2] == ["$7,310", "$81.81"]
  expect read(tab, ".carried") == ["Packaging: 10 of 16 h done"]
  expect read(tab, ":is(.tint-orange, .tint-rose) .stretches span")
    == ["Meetings", "Packaging $1,200", "Signage $600", "Meetings", "Interior $900"]
  expect read(tab, ".client:not(:has(.promise)) h3") == ["Juniper Coffee", "Paper Moon"]
  expect read(tab, ".best p")[0].starts_with("Pays $12,275 in")
  tab.click("Stress test")
  expect read(tab, ".risk.tint-blue .cost b") == ["costs $1,075", "costs $5,085"]
}

test "one Undo brings March back, and finishing again replaces the saved copy" {
  tab = open_sample()
  march = read(tab, "main")
  finish(tab, "March")
  april = tab.stored(:local, "plan")
  tab.click("Undo")
  expect read(tab, "main") == march and tab.is_disabled("Undo")
  expect visit_saved_months(tab) == ["March 2027 (finished)", "$10,835"]
  finish(tab, "March")
  expect tab.stored(:local, "plan") == april
  expect visit_saved_months(tab) == ["March 2027 (finished)", "$10,835"]
}

test "she's warned of a copy that will be replaced, and can restore it" {
  tab = open_april()
  tab.click("Undo")
  tab.type("Hours for Otto Cycles", "20")
  tab.click("Finish March")
  expect read(tab, "dialog .warning") == ["That replaces the saved month of the same name."]
  tab.click("Finish and open April")
  tab.click("Restore")
  expect visit_saved_months(tab)
    == ["March 2027 (finished) (restored)", "$10,835", "March 2027 (finished)", "$10,615"]
}

test "finishing is refused if a client would have more work than any month holds" {
  oak = Client { ..retained(1000, 400, 0, hours: 55, extra_offered: 0), name: "Oak" }
  tab = open_month(month_of(100, [oak]))
  before = tab.stored(:local, "plan")
  tab.click("Finish April")
  expect read(tab, ".toast")[0].contains(
    "April can't be finished. Next month's work and meetings would come to 745 h for Oak, and no month has more than 744 h."
  )
  expect tab.count(css("dialog")) == 0 and tab.stored(:local, "plan") == before
  expect tab.stored(:local, "saved-months") is none
  tab.type("Hours for Oak", "56")
  finish(tab, "April")
  expect read(tab, ".carried") == ["344 h carried over"] and client_hours(tab) == "100"
}

test "finishing is refused if either month's payments can't be dated" {
  tab = open_month(sample_month(YearMonth { year: each(9997, 9999), month: 12 }))
  tab.click("Finish December")
  expect tab.is_visible(
    "December can't be finished. Payments can't be dated for a month after 9997."
  )
  expect tab.count(css("dialog")) == 0 and tab.is_disabled("Undo")
}

test "a month that another tab has changed or finished can't be confirmed" {
  (first, second) = (open_sample(), open_sample())
  first.click("Finish March")
  expect not first.is_disabled("Finish and open April")
  if each("finish", "slide") == "finish" {
    finish(second, "March")
  } else {
    second.type("Hours for Otto Cycles", "20")
  }

  expect first.is_disabled("Finish and open April")
  expect alerts(first)
    == ["The plan has changed since you opened this. Cancel, and look at it again."]
}

test "if storage is full, she's told that neither month is kept, and a reload gives March" {
  tab = open_sample()
  tab.set_storage_full(true)
  finish(tab, "March")
  expect month_pay(tab) == "$7,310"
  expect alerts(tab)[..2] == [not_kept_warning("plan"), not_kept_warning("saved months")]
  tab.reload()
  expect month_pay(tab) == "$10,835"
}

test "suggestions and cuts keep all that's carried" {
  tab = open_april()
  for label in ["Move hours to Otto Cycles", "Use the best month"] { tab.click(label) }

  enter(tab, "Hours in the month", "50")
  expect read(tab, ".carried, .to-come b") == ["Packaging: 10 of 16 h done", "$8,455"]
}
