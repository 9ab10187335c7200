// Saving, replacing, deleting and restoring a month.
import json
import test_tabs { BrowserTab, css, role }
import ../rules/fixtures { april }
import ../rules/sample { sample_month }
import ./reading { alerts, month_pay, not_kept_warning, not_saved_notice, read, stored_text }
import ./steps { open_sample, save_as }

with test_tabs

test "each saved month keeps its own figures and test, and can be opened again" {
  tab = open_sample()
  save_as(tab, "Draft")
  tab.click("Plan")
  tab.click("Use the best month")
  save_as(tab, "Best")
  expect read(tab, ".outcome > p:first-child") == ["Best"]
  tab.reload()
  tab.click("Stress test")
  expect read(tab, ".saved .pay") == ["$12,540", "$10,835"]
  expect read(tab, ".saved .muted") == ["March 2027 · $78.09/h true", "March 2027 · $69.21/h true"]
  expect read(tab, ".saved .verdict")
    == ["Losing Harbor Bank would cost $3,200", "Losing Harbor Bank would cost $1,495"]
  tab.click(css(".risk.tint-gold"))
  tab.click(css(".saved:last-child .summary"))
  expect read(tab, ".outcome h2") == ["Losing Harbor Bank would cost $1,495"]
  tab.click("Open Draft")
  expect month_pay(tab) == "$10,835"
  tab.click("Undo")
  expect month_pay(tab) == "$12,540"
}

test "a month needs a name, and replaces another only when the button says so" {
  tab = open_sample()
  tab.click("Save month")
  expect tab.value("Name") == "March 2027"
  tab.type("Name", "  ")
  expect tab.is_disabled("Save")
  tab.click("Cancel")
  save_as(tab, "Draft")
  save_as(tab, "Draft ", button: "Replace it")
  expect read(tab, ".saved b") == ["Draft"]
}

test "restoring a deleted month doesn't overwrite a newer one of the same name" {
  tab = open_sample()
  save_as(tab, "Draft")
  tab.click("Delete Draft")
  expect read(tab, ".saved b").is_empty()
    and read(tab, ".outcome > p:first-child") == ["The current plan"]
  save_as(tab, "Draft")
  tab.click("Restore")
  expect read(tab, ".saved b") == ["Draft (restored)", "Draft"]
}

fn replace_march(tab: BrowserTab, otto_hours: Int) {
  tab.click("Plan")
  tab.type("Hours for Otto Cycles", "{otto_hours}")
  save_as(tab, "March", button: "Replace it")
}

test "a replaced month can be restored beside the new one" {
  tab = open_sample()
  save_as(tab, "March")
  expect not tab.is_visible("Restore")
  replace_march(tab, 20)
  expect tab.is_visible("Replaced March.")
  tab.click("Restore")
  tab.reload()
  tab.click("Stress test")
  expect read(tab, ".saved b, .saved .pay") == ["March (restored)", "$10,835", "March", "$10,615"]
}

test "each tab restores the month that it replaced, and neither overwrites the other's" {
  (first, second) = (open_sample(), open_sample())
  save_as(first, "March")
  replace_march(first, 20)
  replace_march(second, 10)
  first.click("Restore")
  second.click("Restore")
  expect read(first, ".saved b") == ["March (restored) (restored)", "March (restored)", "March"]
  expect read(first, ".saved .pay") == ["$10,615", "$10,835", "$10,065"]
}

test "a replaced month can be restored while storage is full" {
  tab = open_sample()
  save_as(tab, "March")
  tab.set_storage_full(true)
  replace_march(tab, 20)
  tab.click("Restore")
  expect read(tab, ".saved .pay") == ["$10,835", "$10,615"]
}

test "two tabs that are saving at once keep both months" {
  (first, second) = (open_sample(), open_sample())
  first.click("Save month")
  save_as(second, "Other")
  first.click("Save")
  expect read(second, ".saved b") == ["March 2027", "Other"]
}

test "saved months that can't be read are reported" {
  tab = open_sample()
  tab.store(:local, "saved-months", "damaged")
  expect tab.has_text(role(:alert), "saved months")
}

test "one damaged month doesn't take the others with it" {
  tab = open_sample()
  for name in ["First", "Second"] { save_as(tab, name) }

  text = stored_text(tab, "saved-months")
  tab.store(:local, "saved-months", text.replace(`"name":"First"`, `"name":1`))
  tab.reload()
  save_as(tab, "Third")
  expect read(tab, ".saved b") == ["Third", "Second"]
}

test "whichever month is damaged, and however, each of the rest is listed and none is erased" {
  set_time_limit(120s)
  damaged = each(0..3)
  (sound, broken) = each(
    (`"capacity":160`, `"capacity":1`),
    (`"blue"`, `"mauve"`),
    (`"month"`, `"week"`),
    ("2027-04", "April"),
    (`"terms":30`, `"terms":null`),
  )
  var names: List<Text> = ["A", "B", "C"]
  var entries = names.map(name => json.fill(`{"name":?,"month":?}`, name, sample_month(april)))
  entries[damaged] = entries[damaged].replace(sound, broken)
  _ = names.remove(damaged)

  tab = open_sample()
  tab.store(:local, "saved-months", "\{\"months\":{json.raw_list(entries)}\}")
  tab.click("Stress test")
  expect read(tab, ".saved b") == names
  save_as(tab, "New")
  tab.click("Delete {names[0]}")
  tab.reload()
  tab.click("Stress test")
  expect read(tab, ".saved b") == ["New", names[1]]
  expect alerts(tab) == ["1 saved month couldn't be read, and can't be listed."]
  expect tab.stored(:local, "saved-months")?.contains(entries[damaged]) == true
}

test "she's told of each month that full storage can't keep, even after dismissing the notice" {
  tab = open_sample()
  save_as(tab, "Kept")
  expect alerts(tab).is_empty()
  tab.set_storage_full(true)
  save_as(tab, "First")
  expect alerts(tab).has(not_saved_notice)
  tab.click("Dismiss")
  save_as(tab, "Second")
  expect read(tab, ".saved b") == ["Second", "First", "Kept"]
  expect alerts(tab) == [not_kept_warning("saved months")]
  tab.reload()
  tab.click("Stress test")
  expect read(tab, ".saved b") == ["Kept"] and alerts(tab).is_empty()
}

test "the warning lasts until the month has really been kept" {
  tab = open_sample()
  tab.set_storage_full(true)
  save_as(tab, "First")
  tab.set_storage_full(false)
  tab.click("Plan")
  tab.type("Hours for Otto Cycles", "10")
  expect alerts(tab) == [not_kept_warning("saved months"), not_saved_notice]
  save_as(tab, "Second")
  expect alerts(tab).is_empty()
  tab.reload()
  tab.click("Stress test")
  expect read(tab, ".saved b") == ["Second", "First"]
}
