// Adding, editing and removing a client.
import test_tabs { BrowserTab, css, role }
import ./reading { client_hours, month_pay, read, stored_text }
import ./steps { edit_client, fill, open_sample, remove_client, save_client }

with test_tabs

fn begin_client(tab: BrowserTab, deal: Str) {
  tab.click("Add a client")
  fill(tab, [("Name", " Kiln "), ("They pay", deal)])
}

test "an hourly client is added with their promised hours" {
  tab = open_sample()
  begin_client(tab, "By the hour")
  fill(tab, [("Hourly rate", "62.50"), ("Hours of work available", "9")])
  fill(tab, [("Hours of work promised", "3"), ("Hours of unpaid meetings", "1")])
  save_client(tab, typing: [("Days until an invoice is due", "10"), ("Days late, as a rule", "2")])
  expect client_hours(tab) == "48 27 23 20 14 24 4" and month_pay(tab) == "$11,022.50"
  expect tab.name_of(css(".tint-teal .timeline")) == "Invoiced Mar 31, due Apr 10, expected Apr 12"
}

test "milestones are added and removed, and there has to be one" {
  tab = open_sample()
  begin_client(tab, "By the finished milestone")
  save_client(tab)
  expect tab.texts(role(:alert)) == ["Add at least one milestone."]
  for number in 1..=2 {
    tab.click("Add a milestone")
    tab.type("Milestone {number}", "Part {number}")
    tab.type("Hours of milestone {number}", "{number}")
    tab.type("Fee for milestone {number}", "{number}00")
  }

  tab.click("Remove milestone 1")
  save_client(tab)
  expect read(tab, ".tint-teal .next-hour") == ["Next hour $0. 2 h more finishes Part 2, for $200."]
}

test "a client can be renamed and moved to a monthly fee" {
  tab = open_sample()
  tab.click("Edit Otto Cycles")
  expect tab.value("Hourly rate") == "55.00"
  fill(tab, [("Name", "Otto"), ("They pay", "A monthly fee"), ("Monthly fee", "1000")])
  save_client(tab, typing: [
    ("Hours included", "20"),
    ("Rate for extra hours", "40"),
    ("Extra hours available", "2"),
  ])
  expect tab.value("Hours for Otto") == "23" and read(tab, ".tint-gold .pay") == ["$1,080"]
}

test "a form with a mistake in it saves nothing" {
  tab = open_sample()
  for (label, text) in [
    ("Name", " "),
    ("Name", "harbor bank"),
    ("Hourly rate", "-5"),
    ("Hourly rate", ""),
    ("Hours of work promised", "27"),
    ("Days late, as a rule", "soon"),
  ] {
    edit_client(tab, "Otto Cycles", [(label, text)])
    expect tab.count(css("dialog .field-error, dialog .alert")) == 1
    tab.click("Cancel")
  }

  expect tab.is_disabled("Undo")
}

test "a form that's abandoned starts afresh" {
  tab = open_sample()
  begin_client(tab, "A monthly fee")
  tab.press("escape")
  tab.click("Add a client")
  expect tab.value("Name") == ""
}

test "a removed client comes back with Undo" {
  tab = open_sample()
  remove_client(tab, "Juniper Coffee")
  expect client_hours(tab) == "48 23 20 14 24"
  tab.click("Undo")
  expect client_hours(tab) == "48 27 23 20 14 24"
}

test "an edit reaches the right client after another tab has removed one" {
  (first, second) = (open_sample(), open_sample())
  first.click("Edit Northlight Labs")
  first.type("Hourly rate", "100")
  remove_client(second, "Harbor Bank")
  save_client(first)
  expect read(second, ".client .pay") == ["$1,300", "$1,400", "$1,080", "$850", "$1,265"]
}

test "two tabs that edit one client keep both changes" {
  (first, second) = (open_sample(), open_sample())
  first.click("Edit Northlight Labs")
  first.type("Hourly rate", "100")
  edit_client(second, "Northlight Labs", [("Days late, as a rule", "1")])

  // The first press is stopped, to point out the other tab's change.
  save_client(first)
  expect first.value("Days late, as a rule") == "1"
  save_client(first)
  expect read(second, ".payment.tint-violet b") == ["May 1", "$1,400"]
}

test "a client who was stored with blank names can still be edited" {
  tab = open_sample()
  tab.type("Hours for Otto Cycles", "25")
  text = stored_text(tab, "plan")
  tab.store(:local, "plan", text.replace("Logo", " ").replace("Juniper Coffee", ""))
  tab.click(css(".tint-orange .who button"))
  expect tab.value("Milestone 1") == "Unnamed"
  save_client(tab)
  expect read(tab, ".client h3")[1] == "Unnamed" and client_hours(tab) == "48 27 23 20 14 25"
}

test "a client who's renamed in another tab isn't quietly saved a second time" {
  (first, second) = (open_sample(), open_sample())
  first.click("Edit Harbor Bank")
  first.type("Monthly fee", "5000")
  edit_client(second, "Harbor Bank", [("Name", "Harbor")])
  expect first.texts(css("dialog footer button")) == ["Cancel", "Add as a new client"]
  expect first.texts(role(:alert)) == ["Harbor Bank has been renamed or removed in another tab."]
}

test "whatever another tab does, the form adds a client only if its button says so" {
  (first, second) = (open_sample(), open_sample())
  edit_client(second, "Harbor Bank", [("Name", "Harbor")])
  first.click("Edit Harbor")
  first.type("Monthly fee", "5000")
  presses = each(
    "Undo",
    "Clear all",
    "Clear all, Load the sample",
    "Edit Harbor, Remove client",
    "Clear all, Undo",
    "Use the best month",
  )
  for label in presses.split_text(", ") { second.click(label) }

  count = second.count(css(".client"))
  promised = if first.is_visible("Save client") { count } else { count + 1 }
  first.click(css("dialog .primary"))
  expect second.count(css(".client")) == promised
  expect read(second, ".payment .amount").has("$5,000")
}
