// Money that a client owes, with its dates. It stands by itself, so that nothing that happens to
// its client or month changes it.
import json { Json }
import time { Date, YearMonth }
import ./client { Color }
import ./units { hours_in_longest_month, longest_block, max_price }

pub type Charge = hours(Int) | milestone(Text) | monthly_fee | extra_hours(Int)
pub Charge is Json

// No invoice is for more than the longest month, with its last block filled up, at the highest
// rate.
pub type Invoiced = Int where 0 < it <= (hours_in_longest_month + longest_block - 1) * max_price

pub data Payment is Json {
  client: Text,
  color: Color,
  charge: Charge,
  amount: Invoiced,
  sent: Date,
  due: Date,
  expected: Date,
}

// A month sends all its invoices before it ends.
pub fn Payment.earned_in(self) -> YearMonth { @sent.year_month() }

pub fn Payment.is_late_in(self, period: YearMonth) -> Bool { @expected < period.first_day() }

pub fn total_amount(payments: [Payment]) -> Int { payments.sum(it => it.amount) }
