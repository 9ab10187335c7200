import ./fixtures { Sketch, april, hourly, month_of, project, retained, sketched_month }

fn arrivals(clients: [Client]) -> List<Text> {
  payments(month_of(100, clients)).map(it => "{date_of(april, it.arrives())} {it.amount() / 100}")
}

test "hours are invoiced on the last day, and arrive after the terms and the lateness" {
  expect arrivals([Client { ..hourly(50, 9, hours: 4), terms: 30, days_late: 5 }])
    == ["2027-06-04 200"]
}

test "a monthly fee is invoiced on the first, and only the extra hours at the end" {
  expect arrivals([retained(900, 10, 80, hours: 10)]) == ["2027-04-01 900"]
  expect arrivals([retained(900, 10, 80, hours: 12)]) == ["2027-04-01 900", "2027-04-30 160"]
}

test "a milestone is invoiced when it's finished, and an unfinished one never is" {
  stages = [(5, 400), (5, 300), (20, 999)]
  expect arrivals([project(stages, hours: 20)]) == ["2027-04-08 400", "2027-04-15 300"]
  expect arrivals([project(stages, hours: 4)]).is_empty()
}

test "a month in which nothing arrives is still listed" {
  clients = [hourly(10, 9, hours: 1), Client { ..hourly(50, 9, hours: 1), terms: 32 }]
  found = intakes(april, payments(month_of(9, clients)))
  expect found.map(it => "{it.period} {it.amount}") == ["2027-04 1000", "2027-05 0", "2027-06 5000"]
}

test "the calendar months add up to the pay" (sketches: List<Sketch>, size: u8) {
  month = sketched_month(sketches, size)
  expect intakes(april, payments(month)).sum(it => it.amount) == month.pay()
}
