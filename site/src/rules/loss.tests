import random
import ./fixtures { Sketch, hourly, month_of, project, retained, sketched_month }

fn biggest_client(month: Month) -> Size? { lose_biggest(month)?.at }

test "the biggest client is the one who pays most, and not the one with most hours" {
  expect biggest_client(month_of(40, [hourly(10, 30, hours: 30), hourly(90, 9, hours: 4)])) == 1
  expect lose_biggest(month_of(40, [])) is none
}

test "of those who pay the most, it's the costliest to lose, and then the first" {
  expect biggest_client(month_of(40, [hourly(10, 9, hours: 2), hourly(20, 9, hours: 1)])) == 1
  expect biggest_client(month_of(40, [hourly(10, 2, hours: 2), hourly(20, 1, hours: 1)])) == 0

  // Losing either would be a gain, and the second's is the smaller.
  expect biggest_client(month_of(40, [
    hourly(10, 2, hours: 2),
    hourly(20, 1, hours: 1),
    hourly(90, 9),
  ])) == 1
}

test "the cost of losing the biggest is the same in any order" (
  sketches: List<Sketch>,
  size: u8,
  seed: u64,
) {
  month = sketched_month(sketches, size)

  // Two more clients tie with the biggest, and free different hours.
  top_pay = (month.clients.map(it => it.pay()).max() else 0) / 100
  clients = month.clients + [project([(1, top_pay)], hours: 1), project([(4, top_pay)], hours: 4)]
  var shuffled = copy clients, rng = random.new(seed)
  rng.shuffle(edit shuffled)
  expect lose_biggest(month_of(40, shuffled))?.cost() == lose_biggest(month_of(40, clients))?.cost()
}

test "the time is refilled only with work that's on offer and can be finished" {
  clients = [retained(2000, 10, 0, hours: 10), hourly(50, 9, hours: 5), project([(11, 5000)])]
  loss = lose(month_of(100, clients), 0)
  expect loss.refilled.clients.map(it => it.hours) == [9, 0]
  expect (loss.recovered(), loss.cost(), loss.idle_hours()) == (200_00, 1800_00, 6)
}

test "losing an only client costs all of their pay" {
  loss = lose(month_of(10, [hourly(50, 9, hours: 5)]), 0)
  expect (loss.cost(), loss.idle_hours()) == (250_00, 5)
}

test "losing a client can leave her better off" {
  expect lose(month_of(10, [hourly(50, 9, hours: 5), hourly(60, 9)]), 0).cost() == -50_00
}

test "the time isn't refilled with meetings that lead to no work" {
  talker = Client { ..hourly(90, 30, promised: 3), meetings: 9 }
  loss = lose(month_of(8, [hourly(60, 8, hours: 8), talker, hourly(50, 30)]), 0)
  expect loss.refilled.clients.map(it => it.hours) == [0, 8] and loss.cost() == 80_00
}
