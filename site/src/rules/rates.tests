import ./fixtures { hourly, in_blocks, project, retained }

test "meetings and lateness both wear a rate down" {
  client = Client { ..hourly(100, 20, hours: 10), meetings: 2, terms: 30, days_late: 73 }
  expect paper_rate(client) == 100_00
  expect true_rate([client], 0) == 80_00
  expect cost_of_waiting(client, 10) == 16_00 and true_rate([client], 10) == 78_40
}

test "so do an unfinished milestone and unpaid extra hours" {
  stalled = project([(5, 400), (10, 2000)], hours: 8)
  expect paper_rate(stalled) == 80_00 and true_rate([stalled], 0) == 50_00
  generous = retained(900, 10, 0, hours: 12)
  expect paper_rate(generous) == 90_00 and true_rate([generous], 0) == 75_00
}

test "a month's rate is weighted by hours, and there's none without any" {
  expect true_rate([hourly(100, 9, hours: 1), hourly(20, 9, hours: 3)], 0) == 40_00
  expect true_rate([hourly(100, 9)], 0) is none
}

test "a monthly fee counts for its meetings and included hours, and not for a larger promise" {
  client = Client { ..retained(1200, 10, 0), meetings: 2, promised: 13 }
  for hours in 0..=12 { expect true_rate([Client { ..client, hours }], 0) == 100_00 }
  expect true_rate([Client { ..client, hours: 15 }], 0) == 80_00
}

test "other kinds of client count only for the hours that they're given" {
  clients = [
    hourly(100, 9, hours: 2, promised: 9),
    Client { ..project([(5, 400)], hours: 2), promised: 5 },
  ]
  expect true_rate(clients, 0) == 50_00
}

test "a milestone's earlier hours count once it pays" {
  resumed = project([(10, 1000), (5, 200)], done: 6)
  other = hourly(100, 9, hours: 1)
  expect true_rate([Client { ..resumed, hours: 3 }, other], 0) == 25_00
  expect true_rate([Client { ..resumed, hours: 4 }, other], 0) == 100_00
  expect true_rate([Client { ..resumed, hours: 9 }], 0) == 80_00
  expect [3, 4, 9].map(hours => paper_rate(Client { ..resumed, hours }) else 0)
    == [100_00, 100_00, 80_00]
}

test "those of a milestone with no fee count once a later one pays" {
  resumed = project([(10, 0), (5, 300)], done: 6)
  expect [4, 9].map(hours => hours_counted(Client { ..resumed, hours })) == [4, 15]
}

test "the rate on paper counts the hours billed, and the true rate those that she gives" {
  (by_hour, by_fee) = (hourly(100, 9, hours: 1), retained(1000, 8, 50, hours: 13, carried: 4))
  rates = [by_hour, by_fee, retained(1000, 8, 0, hours: 10)]
    .map(it => in_blocks(4, it))
    .map(it => (paper_rate(it) else 0, true_rate([it], 0) else 0))
  expect rates == [(100_00, 400_00), (100_00, 133_33), (125_00, 100_00)]
}
