// How figures are written.
import locale
import time { Date, YearMonth }
import ./preferences
import ./rules/deal { Milestone }
import ./rules/payment { Charge }
import ./rules/units { Cents }

// Cents are shown only if there are some.
pub fn money(amount: Cents) -> Text {
  locale.money(
    F64(amount) / 100.0,
    preferences.currency.code,
    decimals: if amount % 100 == 0 { 0 } else { 2 },
  )
}

// The space is one that doesn't break.
pub fn hours(count: Int) -> Text { "{count}\u{a0}h" }

pub fn progress(milestone: Milestone) -> Text {
  "{milestone.done} of {hours(milestone.hours)} done"
}

pub fn month_name(period: YearMonth) -> Text { locale.date(period.first_day(), :month_and_year) }

pub fn signed_money(amount: Cents) -> Text { "{sign(amount)}{money(amount.abs())}" }

pub fn signed_hours(count: Int) -> Text { "{sign(count)}{hours(count.abs())}" }

fn sign(number: Int) -> Str {
  if number < 0 { "−" } else if number > 0 { "+" } else { "" }
}

// A date needs its year only once the months have come round again.
fn needs_year(planned: YearMonth, period: YearMonth) -> Bool {
  planned.months_until(period).abs() >= 12
}

pub fn day_name(planned: YearMonth, date: Date) -> Text {
  locale.date(date, if needs_year(planned, date.year_month()) { :medium } else { :month_and_day })
}

pub fn long_month_name(planned: YearMonth, period: YearMonth) -> Text {
  if needs_year(planned, period) { month_name(period) } else { locale.month_name(period.month) }
}

pub fn short_month_name(planned: YearMonth, period: YearMonth) -> Text {
  name = locale.month_name(period.month, short: true)
  if needs_year(planned, period) { "{name} {period.year}" } else { name }
}

pub fn charge_name(charge: Charge) -> Text {
  match charge {
    :hours(count) => hours(count)
    :milestone(name) => name
    :monthly_fee => "monthly fee"
    :extra_hours(count) => "{hours(count)} extra"
  }
}

pub fn percent_of(part: Int, whole: Int) -> F64 {
  if whole == 0 { 0.0 } else { 100.0 * F64(part) / F64(whole) }
}
