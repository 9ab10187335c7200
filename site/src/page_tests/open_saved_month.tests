// Opening a saved month, and what becomes of the plan that she had.
import json
import test_tabs { BrowserTab, css }
import ../shelf { SavedMonth }
import ./reading { alerts, month_pay, read, stored_text }
import ./steps { open_april, open_sample, open_saved, save_as, visit_saved_months }

with test_tabs

const march = "March 2027 (finished)"
const copy_name = "April 2027 (set aside)"

// April pays $8,025.
fn open_changed_april() -> BrowserTab {
  tab = open_april()
  tab.type("Hours for Otto Cycles", "20")
  tab
}

// Leaves room for this many more characters, of the 5 MiB that Chromium allows.
fn leave_room(tab: BrowserTab, room: Int) {
  used = tab.stored_keys(:local).sum(key => key.size + (tab.stored(:local, key)?.size else 0))
  tab.store(:local, "filler", "x".repeat(5 * 1024 * 1024 - used - room - 100))
}

test "opening March sets April aside, and never in place of an earlier copy" {
  set_time_limit(120s)
  tab = open_changed_april()
  open_saved(tab, march)
  expect read(tab, ".toast")[0].contains(
    "Opened {march}. The plan that you had is saved as “{copy_name}”, and Undo brings it back."
  )
  tab.reload()
  expect read(tab, ".period h2") == ["March 2027"] and month_pay(tab) == "$10,835"
  expect visit_saved_months(tab) == [copy_name, "$8,025", march, "$10,835"]
  open_saved(tab, copy_name)
  expect read(tab, ".toast")[0]
    .contains("Opened {copy_name}. Undo brings back the plan that you had.")
  expect read(tab, ".payment .origin").size == 4 and read(tab, ".to-come b") == ["$8,455"]
  expect visit_saved_months(tab) == [copy_name, "$8,025", march, "$10,835"]
  tab.type("Hours for Otto Cycles", "21")
  open_saved(tab, march)
  expect visit_saved_months(tab)
    == ["April 2027 (set aside 2)", "$8,080", copy_name, "$8,025", march, "$10,835"]
}

test "opening a month that's the same as the plan only shows the plan" {
  tab = open_sample()
  save_as(tab, "March 2027")
  tab.click("Open March 2027")
  expect read(tab, ".period h2") == ["March 2027"] and month_pay(tab) == "$10,835"
  expect read(tab, ".toast").is_empty() and tab.is_disabled("Undo")
  expect visit_saved_months(tab) == ["March 2027", "$10,835"]
}

test "one Undo brings the plan back, and leaves the copy" {
  tab = open_changed_april()
  open_saved(tab, march)
  tab.click("Undo")
  expect month_pay(tab) == "$8,025"
  expect visit_saved_months(tab) == [copy_name, "$8,025", march, "$10,835"]
}

test "if the browser can't keep the copy, opening is refused every time" {
  set_time_limit(120s)
  tab = open_changed_april()
  if each("full", "nearly full") == "full" {
    tab.set_storage_full(true)
  } else {
    leave_room(tab, 500)
  }

  for _ in 0..2 {
    open_saved(tab, march)
    expect read(tab, ".toast")
        .last()
        ?.contains("{march} wasn't opened, because this browser couldn't keep a copy of your plan.")
      == true
    expect read(tab, ".saved b") == [march]
    expect not alerts(tab).any(it => it.contains("your latest changes") or it.contains("device"))
    tab.click("Plan")
    expect month_pay(tab) == "$8,025"
  }

  tab.reload()
  expect read(tab, ".period h2") == ["April 2027"] and month_pay(tab) == "$8,025"
  expect visit_saved_months(tab) == [march, "$10,835"]
}

test "the copy takes the first name that's free" {
  set_time_limit(120s)
  tab = open_april()
  for name in [copy_name, "April 2027 (set aside 3)"] { save_as(tab, name) }

  for hours in [20, 21] {
    tab.click("Plan")
    tab.type("Hours for Otto Cycles", "{hours}")
    open_saved(tab, march)
    tab.click("Undo")
  }

  expect visit_saved_months(tab) == [
    "April 2027 (set aside 4)", "$8,080", "April 2027 (set aside 2)", "$8,025",
    "April 2027 (set aside 3)", "$7,310", copy_name, "$7,310", march, "$10,835",
  ]
}

test "a plan that differs from a saved month only in its awaited payments is set aside" {
  set_time_limit(120s)
  tab = open_april()
  save_as(tab, "Draft")
  for label in ["Plan", "Undo", "Finish March", css(".tick.tint-green input")] { tab.click(label) }

  tab.click("Finish and open April")
  open_saved(tab, "Draft")
  open_saved(tab, copy_name)
  expect read(tab, ".to-come b") == ["$9,535"]
}

// What may have become of a copy of the plan, before she opens another month.
type Past =
  | never_saved
  | saved
  | saved_while_full
  | saved_then_changed
  | saved_then_deleted
  | deleted_while_full
  | deleted_unheard
  | failed_before_another_tab_saved

fn Past.act_out(self, tab: BrowserTab) {
  if self == :never_saved { return }
  without_it = tab.stored(:local, "saved-months")
  tab.set_storage_full(self is :saved_while_full | :failed_before_another_tab_saved)
  save_as(tab, copy_name)
  tab.set_storage_full(self == :deleted_while_full)
  match self {
    :never_saved | :saved | :saved_while_full => {}
    :saved_then_changed => {
      tab.click("Plan")
      tab.type("Hours for Otto Cycles", "21")
    }
    :saved_then_deleted | :deleted_while_full => tab.click("Delete {copy_name}")
    :deleted_unheard => tab.store(:local, "saved-months", without_it, is_heard: false)
    :failed_before_another_tab_saved => save_as(open_sample(), "Theirs")
  }

  tab.click("Plan")
}

data Kept is json.Json { months: List<SavedMonth> }

fn kept_months(tab: BrowserTab) -> List<SavedMonth> {
  text = stored_text(tab, "saved-months")
  json.decode<Kept>(text).months
}

test "whatever came before, Open either keeps the plan past a reload, or leaves it open" {
  set_time_limit(240s)
  (past, is_full) = (each(Past.all), each(false, true))
  tab = open_changed_april()
  past.act_out(tab)
  (pay, earlier) = (month_pay(tab), kept_months(tab))
  tab.set_storage_full(is_full)
  open_saved(tab, march)
  tab.click("Plan")
  is_opened = month_pay(tab) == "$10,835"
  expect is_opened or month_pay(tab) == pay
  if past == :saved or not (is_full or past == :failed_before_another_tab_saved) {
    expect is_opened
  }

  tab.reload()
  expect if is_opened { visit_saved_months(tab).has(pay) } else { month_pay(tab) == pay }
  if past != :deleted_while_full { expect earlier.all(it => kept_months(tab).has(it)) }
  if past == :saved { expect kept_months(tab) == earlier }
}
