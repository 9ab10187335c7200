// Clients who are billed in blocks of hours.
import test_tabs { BrowserTab, css }
import ../rules/client { Client }
import ../rules/fixtures { hourly, in_blocks, month_of }
import ./reading { client_hours, earnings, month_pay, payments_of, read, stored_text }
import ./steps {
  edit_client, enter, finish, open_month, open_sample, open_saved, save_client, save_month,
}

with test_tabs

fn open_with_blocks(name: Str, block: Str) -> BrowserTab {
  tab = open_sample()
  edit_client(tab, name, [("Billed in blocks of", block)])
  tab
}

fn outlook(tab: BrowserTab, color: Str) -> List<Text> { read(tab, ".tint-{color} .outlook p") }

fn expect_ottos_half_days(tab: BrowserTab) {
  expect read(tab, ".blocks") == ["Billed in blocks of 4 h"]
  expect client_hours(tab) == "48 27 23 20 14 24"
  expect earnings(tab, "gold") == ["$1,320", "$55", "$54.95"]
  expect payments_of(tab, "gold") == ["Apr 17", "Otto Cycles 24 h", "$1,320"]
  expect read(tab, ".figure .value")[..2] == ["$10,890", "$69.56"]
  expect read(tab, ".hours-legend li")
    == ["113 h paid", "28 h meetings", "15 h unpaid work", "4 h free"]
  expect read(tab, ".best p")[0].starts_with("Pays $12,660 in")
  tab.click("Stress test")
  expect read(tab, ".risk.tint-blue .cost b") == ["costs $1,440", "costs $3,210"]
  tab.click("Plan")
}

test "every figure follows a block, after a reload and in a saved month too" {
  tab = open_with_blocks("Otto Cycles", "4")
  expect_ottos_half_days(tab)
  tab.reload()
  expect_ottos_half_days(tab)
  save_month(tab)
  for label in ["Plan", "Clear all"] { tab.click(label) }

  tab.reload()
  open_saved(tab, "March 2027")
  expect_ottos_half_days(tab)
}

test "an hourly client pays for each block as it's begun" {
  tab = open_with_blocks("Otto Cycles", "4")
  expect outlook(tab, "gold") == ["Next hour $0. It's in a block that's already billed."]
  tab.type("Hours for Otto Cycles", "25")
  expect outlook(tab, "gold") == ["Next hour $220. It's billed as 4 h, to the end of a block."]
  expect read(tab, ".figure:nth-child(3) dd") == ["$220", "with Otto Cycles"]
  for hours in ["26", "27"] {
    tab.type("Hours for Otto Cycles", hours)
    expect payments_of(tab, "gold") == ["Apr 17", "Otto Cycles 28 h", "$1,540"]
    expect earnings(tab, "gold")[0] == "$1,540"
  }

  expect outlook(tab, "gold") == ["Next hour $0. They have no more work this month."]
  tab.type("Hours for Otto Cycles", "1")
  expect earnings(tab, "gold")[0] == "$0" and payments_of(tab, "gold").is_empty()
  tab.type("Hours for Otto Cycles", "2")
  expect earnings(tab, "gold")[0] == "$220"
}

test "a monthly fee's extra hours are billed in blocks" {
  tab = open_with_blocks("Harbor Bank", "4")
  expect read(tab, ".tint-blue .blocks") == ["Billed in blocks of 4 h"]
  expect outlook(tab, "blue") == ["Next hour $280. It's billed as 4 h, to the end of a block."]
  tab.type("Hours for Harbor Bank", "49")
  expect earnings(tab, "blue") == ["$5,080", "$115.45", "$103.33"]
  expect payments_of(tab, "blue")[3..] == ["May 10", "Harbor Bank 4 h extra", "$280"]
  expect outlook(tab, "blue") == ["Next hour $0. It's in a block that's already billed."]
  tab.type("Hours for Harbor Bank", "52")
  expect earnings(tab, "blue")[0] == "$5,080"
  expect read(tab, ".best p")[0].starts_with("Pays $12,720 in")
}

test "included hours aren't billed again, though they end inside a block" {
  tab = open_with_blocks("Harbor Bank", "3")
  expect payments_of(tab, "blue") == ["Apr 10", "Harbor Bank monthly fee", "$4,800"]
  expect outlook(tab, "blue") == ["Next hour $140. It's billed as 2 h, to the end of a block."]
  tab.type("Hours for Harbor Bank", "49")
  expect payments_of(tab, "blue")[3..] == ["May 10", "Harbor Bank 2 h extra", "$140"]
}

test "a billed block keeps no promise" {
  tab = open_with_blocks("Northlight Labs", "8")
  expect earnings(tab, "violet") == ["$1,760", "$110", "$75.64"]
  tab.type("Hours for Northlight Labs", "18")
  expect earnings(tab, "violet")[0] == "$1,760"
  expect outlook(tab, "violet")[1] == "1 h short of your promise"
}

test "a shortened month first gives up the hours that a block bills anyway" {
  tab = open_with_blocks("Otto Cycles", "4")

  // Besides the 15 hours of unpaid work, 2 can go from Otto's last block.
  enter(tab, "Hours in the month", "139")
  expect client_hours(tab) == "48 17 23 15 14 22" and month_pay(tab) == "$10,890"
}

test "a block goes on into April, and emptying it leaves March's payment alone" {
  tab = open_with_blocks("Otto Cycles", "4")
  finish(tab, "March")
  expect tab.value("Hours for Otto Cycles") == "7"
  expect earnings(tab, "gold")[0] == "$440" and month_pay(tab) == "$7,420"
  edit_client(tab, "Otto Cycles", [("Billed in blocks of", "")])
  expect earnings(tab, "gold")[0] == "$330" and read(tab, ".blocks").is_empty()
  expect payments_of(tab, "gold")
    == ["Apr 17", "Otto Cycles 24 h", "$1,320", "May 17", "Otto Cycles 6 h", "$330"]
}

test "a block is from 1 to 40 whole hours, and the form says so" {
  set_time_limit(120s)
  name = each("Otto Cycles", "Harbor Bank")
  tab = open_sample()
  tab.click("Edit {name}")
  for text in ["0", "41", "2.5", "-4", "day", "9".repeat(30)] {
    save_client(tab, typing: [("Billed in blocks of", text)])
    expect read(tab, ".field-error") == ["Use whole hours, from 1 to 40."]
    expect tab.stored_keys(:local).is_empty()
  }

  save_client(tab, typing: [("Billed in blocks of", "40")])
  tab.click("Edit {name}")
  expect tab.value("Billed in blocks of") == "40"
}

test "a new client can be given a block, in any digits" {
  tab = open_sample()
  tab.click("Add a client")
  save_client(tab, typing: [
    ("Name", "Kiln"),
    ("They pay", "By the hour"),
    ("Hourly rate", "60"),
    ("Hours of work available", "3"),
    ("Hours of work promised", "1"),
    ("Billed in blocks of", " ８ "),
  ])
  expect read(tab, ".tint-teal .earnings p")[..2] == ["$480", "for 1 h"]
}

test "a project has no block, and a mistake in one goes with the field" {
  tab = open_sample()
  tab.click("Edit Juniper Coffee")
  expect not tab.has_text(css("dialog"), "block")
  save_client(tab, typing: [
    ("They pay", "By the hour"),
    ("Billed in blocks of", "0"),
    ("They pay", "By the finished milestone"),
  ])
  expect tab.count(css("dialog, .blocks")) == 0
}

test "a stored block that's out of range is refused" {
  tab = open_with_blocks("Otto Cycles", "4")
  text = stored_text(tab, "plan")
  tab.store(:local, "plan", text.replace(`"block":4`, each(`"block":0`, `"block":41`)))
  expect tab.has_text(css(".alert"), "couldn't be read")
}

test "the largest invoice is carried over, though it's for more hours than any month has" {
  busy = in_blocks(39, hourly(10_000_000, 744, hours: 744))
  tab = open_month(month_of(744, [Client { ..busy, terms: 30 }]))
  finish(tab, "April")
  tab.reload()
  expect payments_of(tab, "blue") == ["May 30", "Hourly 780 h", "$7,800,000,000"]
}
