// Clients and months for the tests. Prices here are in whole dollars.
import random
import time { Date, YearMonth }
import ./client { Client }
import ./deal { Hourly, Milestone, Retainer }
import ./month { Month }
import ./payment { Payment }
import ./units { Block }

pub const april = YearMonth { year: 2027, month: 4 }

pub fn hourly(rate: Int, offered: Int, hours: Int = 0, promised: Int = 0) -> Client {
  Client { name: "Hourly", deal: :hourly(Hourly { rate: rate * 100, offered }), hours, promised }
}

// Each stage is a milestone's hours and its fee. The first has `done` hours done.
pub fn project(stages: [(Int, Int)], hours: Int = 0, done: Int = 0) -> Client {
  var milestones = stages.map(it => Milestone { name: "Stage", hours: it.0, fee: it.1 * 100 })
  if done > 0 { milestones[0] = Milestone { ..milestones[0], done } }
  Client { name: "Project", deal: :milestones(milestones), hours }
}

pub fn retained(
  fee: Int,
  included: Int,
  extra_rate: Int,
  hours: Int = 0,
  extra_offered: Int = 3,
  carried: Int = 0,
) -> Client {
  terms = Retainer {
    fee: fee * 100,
    included,
    extra_rate: extra_rate * 100,
    extra_offered,
    carried,
  }

  Client { name: "Retained", deal: :retainer(terms), hours }
}

// A project stays as it is, since it has no blocks.
pub fn in_blocks(block: Block, client: Client) -> Client {
  match client.deal {
    :hourly(it) => Client { ..client, deal: :hourly(Hourly { ..it, block }) }
    :milestones(_) => client
    :retainer(it) => Client { ..client, deal: :retainer(Retainer { ..it, block }) }
  }
}

fn date(text: Str) -> Date { Date.parse(text) else panic("the test's date doesn't exist") }

pub fn owed(amount: Int, sent: Str, expected: Str) -> Payment {
  Payment {
    client: "Elm",
    color: :teal,
    charge: :monthly_fee,
    amount: amount * 100,
    sent: date(sent),
    due: date(sent),
    expected: date(expected),
  }
}

pub fn month_of(capacity: Int, clients: [Client], awaited: List<Payment> = []) -> Month {
  var month =
    Month.of(april, capacity, clients) else panic("the test's clients don't fit in its month")
  month.awaited = awaited
  month
}

type Small = Int where 0 <= it <= 5

// Generated months are built from these, so that they're small enough to search by brute force.
pub data Sketch {
  kind: Small,
  a: Small,
  b: Small,
  c: Small,
  meetings: Small,
  promised: Small,
  hours: Small,
  block: Small,
}

fn Sketch.client(self) -> Client {
  plain = match @kind % 3 {
    0 => hourly(@a * 10, @b + 1)
    1 => project(
      [(@a + 1, @b * 25), (@c % 3 + 1, @c * 15)],
      done: if @kind > 2 { @c % (@a + 1) } else { 0 },
    )
    else => retained(@a * 40, @b + 1, @c * 10, carried: if @kind > 2 { @a % 3 } else { 0 })
  }

  Client {
    ..in_blocks(max(@block - 1, 1), plain),
    meetings: @meetings % 3,
    promised: min(@promised, plain.deal.offered() - plain.deal.carried()),
    days_late: @c * 7,
  }
}

// Only the first four sketches are used.
pub fn sketched_month(sketches: [Sketch], size: u8) -> Month {
  var month = month_of(Int(size) % 30 + 1, sketches[..min(sketches.size, 4)].map(it => it.client()))
  for at in 0..month.clients.size { month.slide(at, sketches[at].hours * 2 - 1) }

  month
}

// Every way to give the clients at most `budget` hours.
pub fn all_divisions(clients: [Client], budget: Int) -> List<List<Client>> {
  first = clients.first() else return [[]]
  var found = List<List<Client>>()
  for hours in 0..=min(first.most_hours(), budget) {
    for rest in all_divisions(clients[1..], budget - hours) {
      found.push([Client { ..first, hours }] + rest)
    }
  }

  found
}

// Prices come from a few values, so that there are often ties.
fn real_client(seed: u64) -> Client {
  var rng = random.new(seed)
  plain = match rng.below(3) {
    0 => hourly(rng.below(6) * 25, 1 + rng.below(60))
    1 => {
      stages = List.filled_by(1 + rng.below(4), _ => (1 + rng.below(20), rng.below(8) * 250))
      project(stages, done: rng.below(2) * rng.below(stages[0].0))
    }
    else => retained(
      rng.below(9) * 500,
      1 + rng.below(40),
      rng.below(5) * 25,
      extra_offered: rng.below(15),
      carried: rng.below(2) * rng.below(15),
    )
  }

  block = if rng.below(2) == 0 { 1 } else { [2, 3, 4, 8, 40][rng.below(5)] }
  Client {
    ..in_blocks(block, plain),
    meetings: rng.below(10),
    promised: if rng.below(2) == 0 {
      0
    } else {
      rng.below(plain.deal.offered() - plain.deal.carried() + 1)
    },
    terms: rng.below(61),
    days_late: rng.below(46),
  }
}

// Six clients and 120 to 200 hours. Some months are full, and in some a promise isn't kept.
pub fn real_month(seed: u64) -> Month {
  var rng = random.new(seed)
  clients =
    List.filled_by(6, at => Client { ..real_client(u64(rng.below(1 << 40))), name: "Client {at}" })
  var month = month_of(120 + rng.below(81), clients)
  for _ in 0..18 {
    at = rng.below(6)
    month.slide(at, rng.below(clients[at].most_hours() * 3))
  }

  month
}

// These two years have months of every length.
pub type MonthsLater = Int where 0 <= it < 24

pub fn real_month_in(seed: u64, later: MonthsLater) -> Month {
  var month = real_month(seed)
  month.period = april.plus_months(later) else panic("that's within the calendar")
  month
}

test "real months come full and with time free, and with promises kept and broken" {
  months = List.filled_by(100, seed => real_month(u64(seed)))
  expect 20 <= months.count(it => it.free_hours() == 0) <= 80
  expect 10 <= months.count(it => it.work_short() == 0) <= 90
}
