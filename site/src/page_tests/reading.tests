// What page tests read back. None of these opens or changes the page, as those in steps.tests do.
import test_tabs { BrowserTab, css, role }

pub const not_saved_notice = "Your changes couldn't be saved on this device. Dismiss"

pub fn not_kept_warning(what: Str) -> Text {
  "This browser couldn't keep your latest changes to the {what}. They'll be lost when you close or reload the page."
}

// The texts of whatever matches, with every space as a plain one.
pub fn read(tab: BrowserTab, selector: Str) -> List<Text> {
  tab.texts(css(selector)).map(it => it.replace("\u{a0}", " "))
}

pub fn alerts(tab: BrowserTab) -> List<Text> { tab.texts(role(:alert)) }

pub fn month_pay(tab: BrowserTab) -> Text { read(tab, ".figure .value")[0] }

// Each client's hours, in order, as in "48 27 23".
pub fn client_hours(tab: BrowserTab) -> Text {
  read(tab, ".client .earnings b").join(" ").replace(" h", "")
}

// A client's pay, their rate on paper and their true rate.
pub fn earnings(tab: BrowserTab, color: Str) -> List<Text> {
  row = read(tab, ".rates tr:has(.tint-{color}) > *")
  read(tab, ".client.tint-{color} .pay") + [row[1], row[5]]
}

// How wide a part of a drawing is, if the `whole` stands for `total`.
pub fn measure(tab: BrowserTab, whole: Str, part: Str, total: F64) -> F64 {
  share = tab.bounding_box(css("{whole} {part}")).width / tab.bounding_box(css(whole)).width
  (share * total).round()
}

pub fn stored_text(tab: BrowserTab, key: Str) -> Text {
  tab.stored(:local, key) else panic("nothing was stored")
}

// The date, the charge and the amount of each of a client's payments.
pub fn payments_of(tab: BrowserTab, color: Str) -> List<Text> {
  read(tab, ".payment.tint-{color} :is(.when, .what, .amount)")
}
