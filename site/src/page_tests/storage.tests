// What the browser keeps, and what the page says when storage is full or damaged.
import test_tabs { BrowserTab, role }
import ./reading { alerts, client_hours, not_kept_warning, not_saved_notice, stored_text }
import ./steps { enter, open_sample, save_as, save_month }

with test_tabs

test "the plan outlasts a reload" {
  tab = open_sample()
  tab.type("Hours for Otto Cycles", "10")
  tab.reload()
  expect client_hours(tab) == "48 27 23 20 14 10"
}

test "a damaged plan gives way to the sample, and the page says so" {
  tab = open_sample()
  tab.store(:local, "plan", "not a plan")
  expect tab.has_text(role(:alert), "couldn't be read")
  expect client_hours(tab) == "48 27 23 20 14 24"
}

test "a stored month that breaks a rule is refused, as the plan or as a saved month" {
  (place, warning) = each(
    (
      "plan",
      "The plan that this browser kept couldn't be read, so this is the last one that could.",
    ),
    ("saved-months", "1 saved month couldn't be read, and can't be listed."),
  )
  tab = open_sample()
  tab.type("Hours for Otto Cycles", "25")
  save_month(tab)
  text = stored_text(tab, place)

  // These are the month's hours, Otto's hours, his rate and the hours of a milestone.
  for (field, now, limit, past_it) in [
    ("capacity", 160, 157, 156), ("hours", 25, 27, 28), ("rate", 55_00, 0, -1), ("hours", 16, 1, 0),
  ] {
    label = "\"{field}\":"
    tab.store(:local, place, text.replace("{label}{now}", "{label}{limit}"))
    expect alerts(tab).is_empty()
    tab.store(:local, place, text.replace("{label}{now}", "{label}{past_it}"))
    expect alerts(tab) == [warning]
  }
}

test "planning goes on when the browser's storage is full, and she's told that it isn't saved" {
  tab = open_sample()
  tab.type("Hours for Otto Cycles", "20")
  expect alerts(tab).is_empty()
  tab.set_storage_full(true)
  tab.type("Hours for Otto Cycles", "10")
  tab.type("Hours for Paper Moon", "29")
  expect client_hours(tab) == "48 27 23 20 29 10"
  expect alerts(tab) == [not_kept_warning("plan"), not_saved_notice]
  tab.reload()
  expect client_hours(tab) == "48 27 23 20 14 20"
}

test "once there's room again, the next change saves the earlier ones too" {
  tab = open_sample()
  tab.set_storage_full(true)
  tab.type("Hours for Otto Cycles", "10")
  tab.set_storage_full(false)
  expect alerts(tab) == [not_kept_warning("plan"), not_saved_notice]
  tab.type("Hours for Paper Moon", "29")
  expect alerts(tab).is_empty()
  tab.reload()
  expect client_hours(tab) == "48 27 23 20 29 10"
}

test "she's told if a setting can't be saved" {
  tab = open_sample()
  tab.set_storage_full(true)
  enter(tab, "Yearly cost of late money", "0")
  expect alerts(tab) == [not_kept_warning("settings"), not_saved_notice]
}

test "she's still told that the plan isn't saved after she dismisses the notice" {
  tab = open_sample()
  tab.set_storage_full(true)
  tab.type("Hours for Otto Cycles", "10")
  tab.click("Dismiss")
  tab.type("Hours for Paper Moon", "29")
  expect alerts(tab) == [not_kept_warning("plan")]
}

table Kept     | title: Str     | place: Str {
  plan         | "plan"         | "plan"
  saved_months | "saved months" | "saved-months"
  settings     | "settings"     | "preferences"
}

fn Kept.change(self, tab: BrowserTab, number: Int) {
  match self {
    :plan => tab.type("Hours for Otto Cycles", "{number}")
    :saved_months => save_as(tab, "{number}")
    :settings => enter(tab, "Yearly cost of late money", "{number}")
  }
}

test "whatever the page keeps has a warning for just as long as it's unsaved" {
  kept = each(Kept.all)
  tab = open_sample()
  tab.set_storage_full(true)
  kept.change(tab, 1)
  tab.click("Dismiss")
  kept.change(tab, 2)
  expect alerts(tab) == [not_kept_warning(kept.title)]
  tab.set_storage_full(false)
  kept.change(tab, 3)
  expect alerts(tab).is_empty()
}

test "a tab whose save failed doesn't write over the plan that another has saved since" {
  (first, second) = (open_sample(), open_sample())
  first.set_storage_full(true)
  first.type("Hours for Otto Cycles", "10")
  first.set_storage_full(false)
  second.type("Hours for Paper Moon", "15")
  first.type("Hours for Otto Cycles", "11")
  second.reload()
  expect second.value("Hours for Paper Moon") == "15"
  expect alerts(first).has(not_kept_warning("plan"))
}

test "settings that can't be read are reported" {
  tab = open_sample()
  tab.store(:local, "preferences", `{"currency":"eur","interest":101}`)
  tab.reload()
  expect alerts(tab) == ["The settings in this browser couldn't be read."]
}

test "her own plan isn't called the sample" {
  tab = open_sample()
  tab.type("Hours for Otto Cycles", "10")
  tab.store(:local, "plan", "not a plan")
  expect client_hours(tab) == "48 27 23 20 14 10"
  expect alerts(tab)
    == ["The plan that this browser kept couldn't be read, so this is the last one that could."]
}

test "whatever the page keeps is reported while it can't be read, and can be saved afresh" {
  kept = each(Kept.all)
  tab = open_sample()
  tab.store(:local, kept.place, each("\{", "7"))
  tab.reload()
  expect alerts(tab).size == 1 and alerts(tab)[0].starts_with("The {kept.title} ")
  kept.change(tab, 1)
  tab.reload()
  expect alerts(tab).is_empty()
}
