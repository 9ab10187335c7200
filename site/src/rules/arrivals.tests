import ./fixtures { MonthsLater, hourly, in_blocks, month_of, project, real_month_in, retained }
import ./model { billed_by_hour }

fn arrivals(clients: [Client]) -> List<Text> {
  all_arrivals(month_of(100, clients)).map(it => "{it.payment.expected} {it.payment.amount / 100}")
}

test "hours are invoiced on the last day, and arrive after the terms and the lateness" {
  expect arrivals([Client { ..hourly(50, 9, hours: 4), terms: 30, days_late: 5 }])
    == ["2027-06-04 200"]
}

test "a monthly fee is invoiced on the first, and only the extra hours at the end" {
  expect arrivals([retained(900, 10, 80, hours: 10)]) == ["2027-04-01 900"]
  expect arrivals([retained(900, 10, 80, hours: 12)]) == ["2027-04-01 900", "2027-04-30 160"]
}

test "a milestone is invoiced when it's finished, and an unfinished one never is" {
  stages = [(5, 400), (5, 300), (20, 999)]
  expect arrivals([project(stages, hours: 20)]) == ["2027-04-08 400", "2027-04-15 300"]
  expect arrivals([project(stages, hours: 4)]).is_empty()
}

test "the longest month is invoiced at the highest rate, in blocks of any length" {
  block = each(1..=40)
  client = each(hourly(10_000_000, 744), retained(0, 1, 10_000_000, extra_offered: 743))
  month = month_of(744, [in_blocks(block, Client { ..client, hours: 744 })])
  expect all_arrivals(month).map(it => Int(it.payment.amount)) == [month.pay()]
}

// Works through the month a day at a time, and notes each invoice as it goes out.
fn invoices_day_by_day(client: Client, days: Int) -> List<Invoice> {
  work = max(client.hours - client.meetings, 0)
  var found = List<Invoice>(), hours_invoiced = 0
  for sent in 1..=days {
    match client.deal {
      :hourly(it) => if sent == days {
        billed = billed_by_hour(0, it.offered, it.block)[..work].sum()
        found.push(Invoice { charge: :hours(billed), amount: billed * it.rate, sent })
      }
      :retainer(it) => {
        extra = billed_by_hour(it.carried + it.included, it.extra_offered, it.block)[..work].sum()
        if sent == 1 {
          found.push(Invoice { charge: :monthly_fee, amount: it.fee, sent })
        }

        if sent == days {
          found.push(Invoice { charge: :extra_hours(extra), amount: extra * it.extra_rate, sent })
        }
      }
      :milestones(all) => {
        while all.get(found.size) is some(next)
            and hours_invoiced + next.hours - next.done <= work * sent / days {
          found.push(Invoice { charge: :milestone(next.name), amount: next.fee, sent })
          hours_invoiced += next.hours - next.done
        }
      }
    }
  }

  found.filter(it => it.amount > 0)
}

test "each charge is invoiced once, on its day" (seed: u64, later: MonthsLater) {
  month = real_month_in(seed, later)
  payments = all_arrivals(month).map(it => it.payment)
  expect payments.all(it => it.sent.year_month() == month.period)
  for client in month.clients {
    expect payments
        .filter(it => it.client == client.name)
        .map(it => Invoice { charge: it.charge, amount: it.amount, sent: it.sent.day })
      == invoices_day_by_day(client, month.period.last_day().day)
  }
}
