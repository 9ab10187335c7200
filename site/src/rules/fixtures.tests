// Small clients and months for the tests. Prices here are in whole dollars.
import time { YearMonth }
import ./client { Client }
import ./deal { Hourly, Milestone, Retainer }
import ./month { Month }

pub const april = YearMonth { year: 2027, month: 4 }

pub fn hourly(rate: Int, offered: Int, hours: Int = 0, promised: Int = 0) -> Client {
  Client { name: "Hourly", deal: :hourly(Hourly { rate: rate * 100, offered }), hours, promised }
}

// Each stage is a milestone's hours and its fee.
pub fn project(stages: [(Int, Int)], hours: Int = 0) -> Client {
  milestones = stages.map(it => Milestone { name: "Stage", hours: it.0, fee: it.1 * 100 })
  Client { name: "Project", deal: :milestones(milestones), hours }
}

pub fn retained(fee: Int, included: Int, extra_rate: Int, hours: Int = 0) -> Client {
  terms = Retainer { fee: fee * 100, included, extra_rate: extra_rate * 100, extra_offered: 3 }
  Client { name: "Retained", deal: :retainer(terms), hours }
}

pub fn month_of(capacity: Int, clients: [Client]) -> Month {
  Month.of(april, capacity, clients) else panic("the test's clients don't fit in its month")
}

type Small = Int where 0 <= it <= 5

// Generated months are built from these, so that they're small enough to search by brute force.
pub data Sketch {
  kind: Small,
  a: Small,
  b: Small,
  c: Small,
  meetings: Small,
  promised: Small,
  hours: Small,
}

fn Sketch.client(self) -> Client {
  plain = match @kind % 3 {
    0 => hourly(@a * 10, @b + 1)
    1 => project([(@a + 1, @b * 25), (@c % 3 + 1, @c * 15)])
    else => retained(@a * 40, @b + 1, @c * 10)
  }

  Client {
    ..plain,
    meetings: @meetings % 3,
    promised: min(@promised, plain.deal.offered()),
    days_late: @c * 7,
  }
}

// Only the first four sketches are used.
pub fn sketched_month(sketches: [Sketch], size: u8) -> Month {
  var month = month_of(Int(size) % 30 + 1, sketches[..min(sketches.size, 4)].map(it => it.client()))
  for at in 0..month.clients.size { month.slide(at, sketches[at].hours * 2 - 1) }

  month
}

// Every way to give the clients at most `budget` hours.
pub fn all_divisions(clients: [Client], budget: Int) -> List<List<Client>> {
  first = clients.first() else return [[]]
  var found = List<List<Client>>()
  for hours in 0..=min(first.most_hours(), budget) {
    for rest in all_divisions(clients[1..], budget - hours) {
      found.push([Client { ..first, hours }] + rest)
    }
  }

  found
}
