import ../rules/fixtures { MonthsLater, real_month_in }

test "a timeline has every day of its months, and marks where each begins" (
  seed: u64,
  later: MonthsLater,
) {
  month = real_month_in(seed, later)
  months = intakes(month.period, all_arrivals(month))
  scale = Scale.of(month.period, months)
  var days = 0
  for at, intake in months {
    expect scale.month_starts[at] == days
    days += intake.period.last_day().day
  }

  expect scale.length == days and scale.month_starts.size == months.size
}
