// Small clients and months for the tests. Prices here are in whole dollars.
import time { YearMonth }
import ./client { Client }
import ./deal { Hourly, Milestone, Retainer }
import ./month { Month }

pub const april = YearMonth { year: 2027, month: 4 }

pub fn hourly(rate: Int, offered: Int, hours: Int = 0, promised: Int = 0) -> Client {
  Client { name: "Hourly", deal: :hourly(Hourly { rate: rate * 100, offered }), hours, promised }
}

// Each stage is a milestone's hours and its fee.
pub fn project(stages: [(Int, Int)], hours: Int = 0) -> Client {
  milestones = stages.map(it => Milestone { name: "Stage", hours: it.0, fee: it.1 * 100 })
  Client { name: "Project", deal: :milestones(milestones), hours }
}

pub fn retained(fee: Int, included: Int, extra_rate: Int, hours: Int = 0) -> Client {
  terms = Retainer { fee: fee * 100, included, extra_rate: extra_rate * 100, extra_offered: 3 }
  Client { name: "Retained", deal: :retainer(terms), hours }
}

pub fn month_of(capacity: Int, clients: [Client]) -> Month {
  Month.of(april, capacity, clients) else panic("the test's clients don't fit in its month")
}
