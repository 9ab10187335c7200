// The page's state. Every change to it goes through this file.
import locale
import time { YearMonth }
import ./rules/sample { sample_month }
import ./rules/units { Percent }

pub var month = sample_month(this_month())
pub var interest: Percent = 12

fn this_month() -> YearMonth {
  now = Clock.now()
  (locale.local_date(now) else time.date(now)).year_month()
}

pub fn slide(at: Size, hours: Int) { @month.slide(at, hours) }
