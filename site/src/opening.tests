// Opening a saved month, and what becomes of the plan that she had.
import test_tabs { BrowserTab }
import ./reading { alerts, month_pay, open_april, read, saved_months }

with test_tabs

const march = "March 2027 (finished)"
const copy_name = "April 2027 (set aside)"

fn open_saved(tab: BrowserTab, name: Str) {
  tab.click("Stress test")
  tab.click("Open {name}")
}

// April pays $8,025.
fn open_changed_april() -> BrowserTab {
  tab = open_april()
  tab.type("Hours for Otto Cycles", "20")
  tab
}

// Leaves room for this many more characters, of the 5 MiB that Chromium allows.
fn leave_room(tab: BrowserTab, room: Int) {
  used = tab.stored_keys(:local).sum(key => key.size + (tab.stored(:local, key)?.size else 0))
  tab.store(:local, "filler", "x".repeat(5 * 1024 * 1024 - used - room - 100))
}

test "opening March sets April aside, and never in place of an earlier copy" {
  tab = open_changed_april()
  open_saved(tab, march)
  expect read(tab, ".toast")[0].contains(
    "Opened {march}. The plan that you had is saved as “{copy_name}”, and Undo brings it back."
  )
  tab.reload()
  expect read(tab, ".period h2") == ["March 2027"] and month_pay(tab) == "$10,835"
  expect saved_months(tab) == [copy_name, "$8,025", march, "$10,835"]
  open_saved(tab, copy_name)
  expect read(tab, ".toast")[0]
    .contains("Opened {copy_name}. Undo brings back the plan that you had.")
  expect read(tab, ".payment .origin").size == 4 and read(tab, ".to-come b") == ["$8,455"]
  expect saved_months(tab) == [copy_name, "$8,025", march, "$10,835"]
  tab.type("Hours for Otto Cycles", "21")
  open_saved(tab, march)
  expect saved_months(tab)
    == ["April 2027 (set aside 2)", "$8,080", copy_name, "$8,025", march, "$10,835"]
}

test "one Undo brings the plan back, and leaves the copy" {
  tab = open_changed_april()
  open_saved(tab, march)
  tab.click("Undo")
  expect month_pay(tab) == "$8,025"
  expect saved_months(tab) == [copy_name, "$8,025", march, "$10,835"]
}

test "if the browser can't keep the copy, opening is refused every time" {
  set_time_limit(120s)
  tab = open_changed_april()
  if each("full", "nearly full") == "full" {
    tab.set_storage_full(true)
  } else {
    leave_room(tab, 500)
  }

  for _ in 0..2 {
    open_saved(tab, march)
    expect read(tab, ".toast")
        .last()
        ?.contains("{march} wasn't opened, because this browser couldn't keep a copy of your plan.")
      == true
    expect read(tab, ".saved b") == [march]
    expect not alerts(tab).any(it => it.contains("your latest changes") or it.contains("device"))
    tab.click("Plan")
    expect month_pay(tab) == "$8,025"
  }

  tab.reload()
  expect read(tab, ".period h2") == ["April 2027"] and month_pay(tab) == "$8,025"
  expect saved_months(tab) == [march, "$10,835"]
}
