// The suggested moves, and the best month.
import test_tabs { css }
import ./reading { client_hours, month_pay, read }
import ./steps { enter, open_sample }

with test_tabs

test "each move says what it takes and gains, and then does just that" {
  tab = open_sample()
  expect read(tab, ".move h3")
    == ["Give Juniper Coffee 6 h", "Give Harbor Bank 8 h", "Give Northlight Labs 4 h"]
  expect read(tab, ".move .gain") == ["+$1,200", "+$560", "+$440"]
  expect read(tab, ".move p") == [
    "Takes 4 h of free time and 2 h from Fern & Field.",
    "Takes 4 h of free time and 4 h from Fern & Field.",
    "Takes 4 h of free time.",
  ]
  tab.click("Move hours to Harbor Bank")
  expect client_hours(tab) == "56 27 23 16 14 24" and month_pay(tab) == "$11,395"
  tab.click("Undo")
  expect month_pay(tab) == "$10,835"
}

test "only the three best moves are shown" {
  tab = open_sample()
  tab.type("Hours for Otto Cycles", "10")

  // Harbor's $560 and Northlight's $440 are left out.
  expect read(tab, ".move .gain") == ["+$1,800", "+$935", "+$900"]
}

test "a double click makes one move" {
  tab = open_sample()
  first = tab.bounding_box("Move hours to Juniper Coffee")
  tab.double_click("Move hours to Juniper Coffee")
  expect client_hours(tab) == "48 33 23 18 14 24"

  // The danger is real, since the next move's button has come to the same place.
  expect tab.bounding_boxes(css(".move button"))[0].overlaps(first)
}

test "the best month leaves nothing to suggest" {
  tab = open_sample()

  // It adds $1,200, 8 hours at $70 and 4 at $110, and gives up 9 hours at $55.
  expect read(tab, ".best .gain") == ["+$1,705"]
  expect read(tab, ".best p") == ["Pays $12,540 in 160 h."]
  expect read(tab, ".best li") == [
    "Harbor Bank +8 h",
    "Juniper Coffee +6 h",
    "Northlight Labs +4 h",
    "Fern & Field −5 h",
    "Otto Cycles −9 h",
  ]
  tab.click("Use the best month")
  expect client_hours(tab) == "56 33 27 15 14 15" and month_pay(tab) == "$12,540"
  expect read(tab, ".moves p") == ["No move would earn more and still keep your promises."]
}

test "mending a promise comes before earning more" {
  tab = open_sample()
  tab.type("Hours for Fern & Field", "7")
  expect read(tab, ".move p")[0] == "Takes 8 h of free time. Covers 8 h of work that you promised."
  tab.click("Move hours to Fern & Field")
  expect client_hours(tab) == "48 27 23 15 14 24"
}

test "no move gives up pay for meetings that leave no time for the work" {
  tab = open_sample()
  tab.type("Hours for Northlight Labs", "0")
  enter(tab, "Hours in the month", "108")

  // Only 7 of Otto's hours are unpromised, and Northlight's meetings alone take 9.
  expect client_hours(tab) == "48 17 0 15 14 14"
  expect read(tab, ".move h3, .move .gain") == ["Give Harbor Bank 7 h", "+$105"]
  tab.click("Move hours to Harbor Bank")
  expect read(tab, ".settled")[0].starts_with("You've promised 12 h more than the month has.")
}
