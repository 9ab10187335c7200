// How figures are written.
import locale
import time { YearMonth }
import ../preferences
import ../rules/cash { Day, date_of }
import ../rules/units { Cents }

// Cents are shown only if there are some.
pub fn money(amount: Cents) -> Text {
  locale.money(
    F64(amount) / 100.0,
    preferences.currency.code,
    decimals: if amount % 100 == 0 { 0 } else { 2 },
  )
}

pub fn money_or_dash(amount: Cents?) -> Text { amount.map(it => money(it)) else "–" }

// The space is one that doesn't break.
pub fn hours(count: Int) -> Text { "{count}\u{a0}h" }

pub fn month_name(period: YearMonth) -> Text { locale.date(period.first_day(), :month_and_year) }

pub fn signed_money(amount: Cents) -> Text { "{sign(amount)}{money(amount.abs())}" }

pub fn signed_hours(count: Int) -> Text { "{sign(count)}{hours(count.abs())}" }

fn sign(number: Int) -> Str {
  if number < 0 { "−" } else if number > 0 { "+" } else { "" }
}

pub fn day_name(period: YearMonth, day: Day) -> Text {
  locale.date(date_of(period, day), :month_and_day)
}

pub fn percent_of(part: Int, whole: Int) -> F64 {
  if whole == 0 { 0.0 } else { 100.0 * F64(part) / F64(whole) }
}
