// The month that the page opens with. It has a few common mistakes, so there's something to find.
import time { YearMonth }
import ./client { Client }
import ./deal { Hourly, Milestone, Retainer }
import ./month { Month }

const clients = [
  Client {
    name: "Harbor Bank",
    color: :blue,
    deal: :retainer(Retainer { fee: 4800_00, included: 40, extra_rate: 70_00, extra_offered: 8 }),
    meetings: 8,
    terms: 30,
    days_late: 10,
    hours: 48,
  },
  Client {
    name: "Juniper Coffee",
    color: :orange,
    deal: :milestones([
      Milestone { name: "Logo", hours: 14, fee: 1300_00 },
      Milestone { name: "Packaging", hours: 16, fee: 1200_00 },
      Milestone { name: "Signage", hours: 12, fee: 600_00 },
    ]),
    meetings: 3,
    promised: 14,
    terms: 7,
    hours: 27,
  },
  Client {
    name: "Northlight Labs",
    color: :violet,
    deal: :hourly(Hourly { rate: 110_00, offered: 18 }),
    meetings: 9,
    promised: 10,
    terms: 30,
    days_late: 35,
    hours: 23,
  },
  Client {
    name: "Fern & Field",
    color: :green,
    deal: :retainer(Retainer { fee: 1080_00, included: 12, extra_rate: 0, extra_offered: 8 }),
    meetings: 3,
    terms: 7,
    hours: 20,
  },
  Client {
    name: "Paper Moon",
    color: :rose,
    deal: :milestones([
      Milestone { name: "Cover", hours: 10, fee: 850_00 },
      Milestone { name: "Interior", hours: 15, fee: 900_00 },
    ]),
    meetings: 4,
    promised: 10,
    terms: 30,
    days_late: 15,
    hours: 14,
  },
  Client {
    name: "Otto Cycles",
    color: :gold,
    deal: :hourly(Hourly { rate: 55_00, offered: 26 }),
    meetings: 1,
    promised: 6,
    terms: 14,
    days_late: 3,
    hours: 24,
  },
]

pub fn sample_month(period: YearMonth) -> Month {
  Month.of(period, 160, clients) else panic("the sample's clients don't fit in its month")
}
