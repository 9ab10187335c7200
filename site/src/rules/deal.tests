const project = Deal.milestones([
  Milestone { name: "Logo", hours: 10, fee: 900_00 },
  Milestone { name: "Menu", hours: 4, fee: 500_00 },
])

fn retainer(extra_rate: Price) -> Deal {
  :retainer(Retainer { fee: 2000_00, included: 20, extra_rate, extra_offered: 5 })
}

test "hourly work pays for each hour" {
  deal = Deal.hourly(Hourly { rate: 62_50, offered: 30 })
  expect deal.pay(0) == 0 and deal.pay(3) == 187_50
  expect deal.paid_hours(3) == 3 and deal.offered() == 30
}

test "a milestone pays at its last hour, and a short one doesn't jump the queue" {
  expect project.pay(4) == 0 and project.pay(9) == 0
  expect project.pay(10) == 900_00 and project.pay(13) == 900_00
  expect project.pay(14) == 1400_00
  expect project.paid_hours(13) == 10 and project.offered() == 14
}

test "a monthly fee bills only the hours past those that it includes" {
  deal = retainer(90_00)
  expect deal.pay(0) == 2000_00 and deal.pay(20) == 2000_00
  expect deal.pay(22) == 2180_00
  expect deal.paid_hours(22) == 22 and deal.offered() == 25
}

test "extra hours with no rate are unpaid" {
  expect retainer(0).pay(22) == 2000_00 and retainer(0).paid_hours(22) == 20
}

test "a block that's begun is paid in full, even past the hours available" {
  deal = Deal.hourly(Hourly { rate: 10_00, offered: 9, block: 4 })
  expect [0, 1, 4, 5, 9].map(work => deal.pay(work)) == [0, 40_00, 40_00, 80_00, 120_00]
  expect deal.paid_hours(5) == 5 and deal.offered() == 9
}

test "if a fee's hours end inside a block, the rest of it is billed only once she passes them" {
  terms = Retainer {
    fee: 900_00,
    included: 8,
    extra_rate: 10_00,
    extra_offered: 5,
    carried: 2,
    block: 4,
  }

  expect [9, 10, 11, 12, 13].map(work => Deal.retainer(terms).pay(work))
    == [900_00, 900_00, 920_00, 920_00, 960_00]
}
