import ./fixtures { hourly, in_blocks, project, retained }

test "an hourly client repeats, and starts at their promise" {
  client = Client { ..hourly(50, 20, hours: 15, promised: 6), meetings: 2, terms: 9, days_late: 4 }
  expect carry_over(client) == Client { ..client, hours: 8 }
  expect carry_over(Client { ..client, promised: 0 })?.hours == 0
}

test "finished milestones go, and the next keeps its hours done" {
  client = Client { ..project([(5, 400), (9, 700)], hours: 8, done: 2), meetings: 1, promised: 10 }
  expect carry_over(client)
    == Client { ..project([(9, 700)], hours: 4, done: 4), meetings: 1, promised: 3 }
  expect carry_over(Client { ..client, hours: 12 })?.promised == 0
  expect carry_over(Client { ..client, hours: 1 }) == Client { ..client, hours: 11 }
  expect carry_over(Client { ..client, hours: 13 }) is none
}

test "a monthly fee carries its unworked hours, but no meetings, extras or larger promise" {
  client = Client { ..retained(900, 10, 80, carried: 4), meetings: 2, promised: 12 }
  for (hours, carried) in [(0, 14), (2, 14), (3, 13), (15, 1), (16, 0), (19, 0)] {
    expect carry_over(Client { ..client, hours }) == Client {
      ..retained(900, 10, 80, hours: 14 + carried, carried: carried),
      meetings: 2,
      promised: 12,
    }
  }
}

test "a block repeats, and the hours carried over are those that she didn't really work" {
  expect carry_over(in_blocks(4, retained(900, 10, 80, hours: 9)))
    == in_blocks(4, retained(900, 10, 80, hours: 11, carried: 1))
}

type Few = Int where 0 <= it <= 12

test "however its hours are split, a milestone is paid once, for its last hour" (
  lengths: [Few; 3],
  meetings: Few,
  months: List<Few>,
) {
  stages = [(lengths[0] + 1, 1), (lengths[1] + 1, 10), (lengths[2] + 1, 100)]
  by_hour = stages.flat_map(it => List.filled(it.0 - 1, 0) + [it.1 * 100])
  var client = Client { ..project(stages), meetings: meetings % 3 }, worked = 0
  for hours in months {
    client.hours = min(hours, client.most_hours())
    expect client.pay() == by_hour[worked..worked + client.work()].sum()
    worked += client.work()
    expect (carry_over(client) is none) == (worked == by_hour.size)
    client = carry_over(client) else return
  }
}

test "an hour is billed only once all those that fees have bought are worked" (
  included: Few,
  meetings: Few,
  months: [Few; 8],
) {
  var client = Client { ..retained(0, included + 1, 1, extra_offered: 12), meetings: meetings % 3 }
  var bought = 0
  for hours in months {
    client.hours = hours
    bought += included + 1
    var billed = 0
    for _ in client.meetings..hours {
      if bought > 0 { bought -= 1 } else { billed += 1 }
    }

    expect client.pay() == billed * 100
    client = carry_over(client) else panic("a client on a monthly fee never leaves")
    expect client.reserved_hours() == client.meetings + bought + included + 1
  }
}
