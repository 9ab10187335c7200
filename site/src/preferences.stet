// The choices that apply to every month.
import json { Json }
import storage
import ./rules/units { Percent }

// Each of these has a hundred cents. Choosing one changes the symbol, and converts nothing.
pub table Currency | code: Str | label: Str {
  usd              | "USD"     | "US dollars"
  eur              | "EUR"     | "Euros"
  gbp              | "GBP"     | "British pounds"
  cad              | "CAD"     | "Canadian dollars"
  aud              | "AUD"     | "Australian dollars"
  inr              | "INR"     | "Indian rupees"
}

Currency is Json

data Preferences is Json { currency: Currency = :usd, interest: Percent = 12 }

live stored = storage.slot("preferences", Preferences {})

pub live is_unreadable = @stored.is_unreadable
pub live has_failed = @stored.has_failed
pub live currency = @stored.value.currency

// What money costs her for a year, which puts a price on being paid late.
pub live interest = @stored.value.interest

pub fn set_currency(chosen: Currency) { @stored.change(it => it.currency = chosen) }

pub fn set_interest(percent: Percent) { @stored.change(it => it.interest = percent) }
