// The numbers that are typed in outside a form.
import test_tabs { BrowserTab, becomes_true, css }
import ./reading { read }
import ./steps { enter, open_sample }

with test_tabs

// The fields that no form checks.
table Field | label: Str                  | least: Int | most: Int {
  capacity  | "Hours in the month"        | 1          | 744
  interest  | "Yearly cost of late money" | 0          | 100
}

fn Field.is_explained(self, tab: BrowserTab) -> Bool {
  tab.has_text(css("body"), "from {@least} to {@most}.")
}

test "every field that's typed in outside a form is tried here" {
  expect open_sample().count(css("input:not([type=range])")) == Field.all.size
}

test "whatever a field refuses, it gives its range and changes nothing" {
  set_time_limit(120s)
  (field, key) = (each(Field.all), each("enter", "tab"))
  tab = open_sample()
  (value, figures) = (tab.value(field.label), read(tab, ".figure .value"))
  for text in ["{field.least - 1}", "{field.most + 1}", "7.5", "lots", "", "9".repeat(30)] {
    enter(tab, field.label, text, key: key)
    expect field.is_explained(tab) and not tab.has_text(css("body"), "isn't valid")
    expect tab.value(field.label) == value and read(tab, ".figure .value") == figures
    expect tab.stored_keys(:local).is_empty()
    expect becomes_true(11s, () => not field.is_explained(tab))
  }
}

test "a field takes both ends of the range that it gives, in any digits" {
  field = each(Field.all)
  tab = open_sample()
  for (text, number) in [
    ("{field.least}", field.least),
    (" {field.most} ", field.most),
    ("１５", 15),
  ] {
    enter(tab, field.label, text)
    expect not field.is_explained(tab)
    tab.reload()
    expect tab.value(field.label) == "{number}"
  }
}

test "a field follows a change that's made elsewhere" {
  field = each(Field.all)
  (first, second) = (open_sample(), open_sample())
  enter(first, field.label, "90")
  enter(second, field.label, "80")
  expect first.value(field.label) == "80"
}
