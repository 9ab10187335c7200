// Each client's row, and its slider under the mouse and the keys.
import test_tabs { css }
import ./reading { client_hours, measure, month_pay, read }
import ./steps { open_sample, save_month }

with test_tabs

test "each client shows their pay, their true rate and what the next hour earns" {
  tab = open_sample()
  expect read(tab, ".client .pay") == ["$4,800", "$1,300", "$1,540", "$1,080", "$850", "$1,265"]
  expect read(tab, ".tint-violet .earnings p") == ["$1,540", "for 23 h", "$66.19/h true"]
  expect read(tab, ".next-hour") == [
    "Next hour $70. They have 8 h more at that rate.",
    "Next hour $0. 6 h more finishes Packaging, for $1,200.",
    "Next hour $110. They have 4 h more at that rate.",
    "Next hour $0. They don't pay for more hours.",
    "Next hour $0. 15 h more finishes Interior, for $900.",
    "Next hour $55. They have 3 h more at that rate.",
  ]
}

test "a milestone pays nothing until its last hour" {
  tab = open_sample()
  tab.type("Hours for Fern & Field", "15")
  tab.type("Hours for Juniper Coffee", "32")
  expect month_pay(tab) == "$10,835" and read(tab, ".figure .value")[2] == "$1,200"
  expect read(tab, ".tint-orange .next-hour") == ["Next hour $1,200. It finishes Packaging."]
  tab.click("One hour more for Juniper Coffee")
  expect month_pay(tab) == "$12,035"
}

test "only the hours past a monthly fee are billed, and falling short of it is flagged" {
  tab = open_sample()
  tab.click("One hour less for Harbor Bank")
  expect month_pay(tab) == "$10,835"
  expect read(tab, ".tint-blue .outlook p")
    == ["Next hour $0. The monthly fee already covers it.", "1 h short of your promise"]
  tab.type("Hours for Harbor Bank", "50")
  expect month_pay(tab) == "$10,975" and tab.count(css(".client .badge")) == 0
}

test "shorting a monthly fee raises no true rate, and the month says what's still owed" {
  tab = open_sample()
  for (hours, owed, free) in [(47, "1 is", 5), (1, "47 are", 51), (0, "48 are", 52)] {
    tab.type("Hours for Harbor Bank", "{hours}")
    expect read(tab, ".tint-blue .earnings p") == ["$4,800", "for {hours} h", "$99.67/h true"]
    expect read(tab, ".rates tr:has(.tint-blue) b") == ["$99.67"]
    expect read(tab, ".figure .value")[..2] == ["$10,835", "$69.21"]
    expect read(tab, ".figure .muted")[1] == "over 156 h, of which {owed} still owed"
    expect read(tab, ".hours-legend li")[3] == "{free} h free"
  }

  save_month(tab)
  expect read(tab, ".summary .muted")
    == ["March 2027 · $69.21/h true", "March 2027 · $69.21/h true"]
}

test "nothing is owed once a monthly fee's hours are given" {
  tab = open_sample()
  tab.type("Hours for Harbor Bank", "52")
  expect read(tab, ".tint-blue .earnings p") == ["$5,080", "for 52 h", "$97.37/h true"]
  expect read(tab, ".figure:nth-child(2) dd") == ["$69.22", "over all 160 h, paid or not"]
}

test "a slider stops when the month is full, however often it's pushed" {
  tab = open_sample()
  for _ in 0..2 {
    tab.type("Hours for Paper Moon", "29")
    expect tab.value("Hours for Paper Moon") == "18"
  }

  expect client_hours(tab) == "48 27 23 20 18 24"
  expect tab.is_disabled("One hour more for Otto Cycles")
  expect tab.is_visible("The month is full. Slide one client down to give another more.")
}

test "a drag moves the hours as far as the month allows, and is one step to undo" {
  tab = open_sample()
  width = tab.bounding_box("Hours for Juniper Coffee").width
  tab.point_at("Hours for Juniper Coffee", width * 0.6, 14.0)
  tab.pointer_down()
  tab.point_at("Hours for Juniper Coffee", 1.0, 14.0)
  expect client_hours(tab) == "48 0 23 20 14 24"
  tab.point_at("Hours for Juniper Coffee", width - 1.0, 14.0)
  tab.pointer_up()
  expect tab.value("Hours for Juniper Coffee") == "31"
  tab.click("Undo")
  expect tab.value("Hours for Juniper Coffee") == "27" and tab.is_disabled("Undo")
}

test "each client's terms are spelled out" {
  tab = open_sample()
  expect read(tab, ".who p")[..6] == [
    "Monthly fee for 40 h",
    "Pays 10 days late",
    "3 milestones",
    "Pays on time",
    "By the hour, up to 18 h",
    "Pays 35 days late",
  ]
  expect read(tab, ".tint-blue .stretches span")
    == ["Meetings", "Included in the $4,800 fee", "$70/h"]
  expect read(tab, ".tint-rose .stretches span") == ["Meetings", "Cover $850", "Interior $900"]
  expect read(tab, ".tint-violet .stretches span") == ["Meetings", "$110 an hour"]
}

test "a slider draws its hours and its promise to scale" {
  tab = open_sample()
  slider = ".tint-orange .slider"
  parts = [".hatched", ".solid", ".pale", ".in-reach", ".stretches li:last-child"]
  expect parts.map(part => measure(tab, slider, part, 45.0)) == [3.0, 14.0, 10.0, 4.0, 12.0]
  (whole, lock) = (tab.bounding_box(css(slider)), tab.bounding_box(css("{slider} .promise")))
  expect ((lock.x + lock.width / 2.0 - whole.x) / whole.width * 45.0).round() == 17.0
}
