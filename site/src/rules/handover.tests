import json
import random
import ./fixtures { hourly, month_of, owed, project, real_month, retained }
import ./units { SomeHours }

test "a payment starts ticked if it's expected from the month's first day to its last" {
  month = month_of(
    20,
    [hourly(10, 9, hours: 1), Client { ..hourly(20, 9, hours: 1), days_late: 1 }],
    awaited: [
      owed(300, "2027-03-01", "2027-05-01"),
      owed(4000, "2027-02-01", "2027-03-31"),
      owed(50, "2027-03-01", "2027-04-01"),
      owed(600, "2026-04-01", "2026-04-15"),
    ],
  )
  handover = Handover.of(month)
  expect handover.received().map(it => it.amount / 100) == [50, 10]
  expect handover.next_month().awaited.map(it => it.amount / 100) == [600, 4000, 300, 20]
}

test "of two payments that are just alike, one can be received" {
  twin = owed(300, "2027-03-01", "2027-05-01")
  var handover = Handover.of(month_of(20, [], awaited: [twin, twin]))
  handover.tick(1, true)
  expect handover.received() == [twin] and handover.next_month().awaited == [twin]
}

test "over a year, whatever she ticks, each client's pay is received or still awaited" (seed: u64) {
  var month = real_month(seed), rng = random.new(seed), unpaid = Map<Text, Int>()
  for _ in 0..12 {
    for at in 0..month.clients.size { month.slide(at, rng.below(60)) }
    for client in month.clients { unpaid.get_or_insert(client.name, 0) += client.pay() }

    var handover = Handover.of(month)
    for at in 0..handover.ticks.size {
      is_received = rng.below(2) == 0
      handover.tick(at, is_received)
      payment = handover.ticks[at].arrival.payment
      if is_received { unpaid.get_or_insert(payment.client, 0) -= payment.amount }
    }

    month = json.decode<Month>(json.encode(handover.next_month()))
    for name, amount in unpaid {
      expect month.awaited.filter(it => it.client == name).sum(it => it.amount) == amount
    }
  }
}

test "promises that don't fit are cut just as a shortened month's are" (seed: u64) {
  var month = real_month(seed)
  month.resize(60)
  handover = Handover.of(month)
  var shortened = month_of(744, handover.staying)
  shortened.resize(60)
  expect handover.next_month().clients == shortened.clients
}

test "promises may come to more than any month has" {
  clients = [hourly(10, 744, promised: 744), hourly(20, 700, promised: 700)]
  expect Handover.of(month_of(744, clients)).cuts().map(it => it.hours()) == [-700]
}

test "every client whose work, extras and meetings would pass 744 hours is named" {
  fits = Client { ..retained(100, 370, 0, extra_offered: 3), meetings: 1 }
  (talker, eager) = (Client { ..fits, meetings: 2 }, retained(100, 370, 0, extra_offered: 5))
  expect Handover.of(month_of(100, [talker, fits, eager])) fails Refusal.too_much_work([_, _])
  expect Handover.of(month_of(100, [fits])).staying[0].most_hours() == 744
}

test "both months' payments must have dates" {
  var month =
    month_of(9, [Client { ..hourly(50, 9, hours: 9, promised: 9), terms: 365, days_late: 365 }])
  month.period = YearMonth { year: 9997, month: 11 }
  expect all_arrivals(Handover.of(month).next_month()).map(it => "{it.payment.expected}")
    == ["9999-11-30", "9999-12-31"]
  for year in 9997..=9999 {
    month.period = YearMonth { year, month: 12 }
    expect Handover.of(month) fails Refusal.undatable
  }
}

// The proofs say nothing of a call that panics, and storage may hold any of these.
test "a month of odd clients and payments is finished or refused" (
  clients: [Client; 2],
  awaited: List<Payment>,
  capacity: SomeHours,
) {
  var month = month_of(capacity, [], awaited: awaited)
  for at, client in clients {
    month.add(client)
    month.slide(at, client.hours)
  }

  handover = Handover.of(month) catch :too_much_work(_) { return }
  expect handover.next_month().clients.size + handover.leaving().size == 2
}
