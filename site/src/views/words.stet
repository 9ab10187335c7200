// How figures are written.
import locale
import time { YearMonth }
import ../preferences
import ../rules/cash { Day, date_of }
import ../rules/deal { Milestone }
import ../rules/units { Cents, Period }

// Cents are shown only if there are some.
pub fn money(amount: Cents) -> Text {
  locale.money(
    F64(amount) / 100.0,
    preferences.currency.code,
    decimals: if amount % 100 == 0 { 0 } else { 2 },
  )
}

// The space is one that doesn't break.
pub fn hours(count: Int) -> Text { "{count}\u{a0}h" }

pub fn progress(milestone: Milestone) -> Text { "{milestone.done} of {hours(milestone.hours)} done" }

pub fn month_name(period: YearMonth) -> Text { locale.date(period.first_day(), :month_and_year) }

pub fn signed_money(amount: Cents) -> Text { "{sign(amount)}{money(amount.abs())}" }

pub fn signed_hours(count: Int) -> Text { "{sign(count)}{hours(count.abs())}" }

fn sign(number: Int) -> Str {
  if number < 0 { "−" } else if number > 0 { "+" } else { "" }
}

// A date needs its year only once the months have come round again.
pub fn day_name(planned: Period, day: Day) -> Text {
  date = date_of(planned, day)
  locale.date(
    date,
    if planned.months_until(date.year_month()) < 12 { :month_and_day } else { :medium },
  )
}

pub fn short_month_name(planned: YearMonth, period: YearMonth) -> Text {
  name = locale.month_name(period.month, short: true)
  if planned.months_until(period) < 12 { name } else { "{name} {period.year}" }
}

pub fn percent_of(part: Int, whole: Int) -> F64 {
  if whole == 0 { 0.0 } else { 100.0 * F64(part) / F64(whole) }
}
