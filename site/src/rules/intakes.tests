import ./arrivals { all_arrivals }
import ./client { Client }
import ./fixtures { MonthsLater, Sketch, april, hourly, month_of, real_month_in, sketched_month }

test "a month in which nothing arrives is still listed" {
  clients = [hourly(10, 9, hours: 1), Client { ..hourly(50, 9, hours: 1), terms: 32 }]
  found = intakes(april, all_arrivals(month_of(9, clients)))
  expect found.map(it => "{it.period} {it.amount}") == ["2027-04 1000", "2027-05 0", "2027-06 5000"]
}

test "the calendar months add up to the pay" (sketches: List<Sketch>, size: u8) {
  month = sketched_month(sketches, size)
  expect intakes(april, all_arrivals(month)).sum(it => it.amount) == month.pay()
}

test "a calendar month's total is the payments that are dated in it" (
  seed: u64,
  later: MonthsLater,
) {
  month = real_month_in(seed, later)
  (planned, expected) = (month.period, all_arrivals(month))
  found = intakes(planned, expected)
  expect found.sum(it => it.amount) == month.pay()
  for at, intake in found {
    expect planned.months_until(intake.period) == at
    dated_in_it = expected.filter(it => it.payment.expected.year_month() == intake.period)
    expect intake.amount == dated_in_it.sum(it => it.payment.amount)
  }
}
