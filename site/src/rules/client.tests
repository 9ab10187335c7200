import ./fixtures { hourly, in_blocks, project, real_month, retained }
import ./model { hour_by_hour }

test "meetings come out of a client's hours first, and earn nothing" {
  client = Client { ..hourly(100, 10, hours: 7), meetings: 3 }
  expect client.pay() == 400_00 and client.pay_for(3) == 0
  expect client.most_hours() == 13
  expect Client { ..client, hours: 2 }.next_hour() == :meeting
  expect Client { ..client, hours: 3 }.next_hour() == :billed(100_00)
  expect Client { ..client, hours: 13 }.next_hour() == :no_more_work
}

test "hours on an unfinished milestone are unpaid work" {
  client = Client { ..project([(5, 400), (6, 700)], hours: 9), meetings: 1 }
  expect (client.meeting_hours(), client.paid_hours(), client.unpaid_work()) == (1, 5, 3)
  expect client.next_hour() is :toward(_, 3)
  expect Client { ..client, hours: 11 }.next_hour().earns() == 700_00
}

test "the last included hour is free, and the one after it is billed" {
  expect retained(900, 10, 80, hours: 9).next_hour() == :included_in_fee
  expect retained(900, 10, 80, hours: 10).next_hour() == :billed(80_00)
}

test "a promise brings its meetings with it, and a monthly fee's hours are promised" {
  expect Client { ..hourly(50, 10), meetings: 2 }.promised_hours() == 0
  expect Client { ..hourly(50, 10, promised: 4), meetings: 2 }.promised_hours() == 6
  expect Client { ..retained(900, 10, 80), meetings: 2 }.work_short(5) == 7
}

test "carried hours are promised on top of the month's own promise, and extras begin after them" {
  client = Client { ..retained(900, 10, 80, carried: 5), meetings: 2 }
  expect client.promised_hours() == 17 and Client { ..client, promised: 12 }.promised_hours() == 19
  expect client.pay_for(17) == 900_00 and client.pay_for(18) == 980_00
  expect client.most_hours() == 20
  expect retained(900, 10, 0, hours: 17, carried: 5).unpaid_work() == 2
}

fn next_hours(client: Client) -> List<NextHour> {
  List.filled_by(client.most_hours() + 1, hours => Client { ..client, hours }.next_hour())
}

test "the hour that begins a block earns all of it, and meetings begin none" {
  expect next_hours(in_blocks(2, Client { ..hourly(50, 3), meetings: 1 }))
    == [:meeting, :bills_block(2, 50_00), :in_billed_block, :bills_block(2, 50_00), :no_more_work]
}

test "the first extra hour earns what's left of its block" {
  expect next_hours(in_blocks(3, retained(900, 1, 80))) == [
    :included_in_fee, :bills_block(2, 80_00), :in_billed_block, :bills_block(3, 80_00),
    :no_more_work,
  ]
}

test "hours that have no rate are in no billed block" {
  client = in_blocks(4, each(hourly(0, 9, hours: 2), retained(900, 1, 0, hours: 2)))
  expect client.next_hour() == :billed(0)
}

test "each next hour earns what the plain version says" (seed: u64) {
  for client in real_month(seed).clients {
    expect next_hours(client).map(it => it.earns()) == hour_by_hour(client) + [0]
  }
}
