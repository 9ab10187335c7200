// When the month's pay is invoiced, and when it arrives.
import time { Date, YearMonth }
import ./client { Client }
import ./deal { Milestone, Retainer, count_finished, total_hours }
import ./month { Month }
import ./units { Cents, Hours }

// Days are numbered from the first of the month, which is 1, and go on past its end.
pub type Day = Int

pub fn date_of(period: YearMonth, day: Day) -> Date {
  period.first_day().plus_days(day - 1) else panic("the calendar ends in the year 9999")
}

pub fn days_in(period: YearMonth) -> Int { period.last_day().day }

pub type Charge = hours(Int) | milestone(Text) | monthly_fee | extra_hours(Int)

pub data Invoice { charge: Charge, amount: Cents, sent: Day }

// A monthly fee is invoiced on the first, a milestone when it's finished, and hours on the last
// day.
fn invoices(client: Client, last_day: Day) -> List<Invoice> {
  claim result.sum(it => it.amount) == client.pay()

  work = client.work()
  match client.deal {
    :hourly(hourly) => [
      Invoice { charge: :hours(work), amount: hourly.rate * work, sent: last_day },
    ]
    :milestones(milestones) => milestone_invoices(milestones, work, last_day)
    :retainer(retainer) => retainer_invoices(retainer, work, last_day)
  }
}

// The work is taken to be spread evenly over the month.
fn milestone_invoices(milestones: [Milestone], work: Hours, last_day: Day) -> List<Invoice> {
  var found = List<Invoice>()
  for at, milestone in milestones[..count_finished(milestones, work)] {
    sent = (total_hours(milestones[..at + 1]) * last_day).ceil_div(work)
    found.push(Invoice { charge: :milestone(milestone.name), amount: milestone.fee, sent })
  }

  found
}

fn retainer_invoices(retainer: Retainer, work: Hours, last_day: Day) -> List<Invoice> {
  extra = retainer.extra_hours(work)
  [
    Invoice { charge: :monthly_fee, amount: retainer.fee, sent: 1 },
    Invoice { charge: :extra_hours(extra), amount: retainer.extra_rate * extra, sent: last_day },
  ]
}

pub data Payment { client: Client, invoice: Invoice }

pub fn Payment.amount(self) -> Cents { @invoice.amount }

pub fn Payment.due(self) -> Day { @invoice.sent + @client.terms }

pub fn Payment.arrives(self) -> Day { @due() + @client.days_late }

fn payments_from(client: Client, last_day: Day) -> List<Payment> {
  claim result.sum(it => it.amount()) == client.pay()

  var found = List<Payment>()
  for invoice in invoices(client, last_day) {
    if invoice.amount != 0 { found.push(Payment { client, invoice }) }
  }

  found
}

pub fn payments(month: Month) -> List<Payment> {
  // Every cent that the month pays arrives, and none of it twice.
  claim result.sum(it => it.amount()) == month.pay()
  claim every at in 1..result.size { result[at - 1].arrives() <= result[at].arrives() }

  var found = List<Payment>()
  for client in month.clients { found.extend(payments_from(client, days_in(month.period))) }

  found.sorted_by(it => it.arrives())
}

// What arrives in one calendar month.
pub data Intake { key period: YearMonth, first_day: Day, last_day: Day, amount: Cents }

// Runs from the planned month to that of the last payment, including any in which nothing arrives.
pub fn intakes(planned: YearMonth, expected: [Payment]) -> List<Intake> {
  last_arrival = expected.map(it => it.arrives()).max() else 1
  var found = List<Intake>(), first_day = 1
  for period in planned.through(date_of(planned, last_arrival).year_month()) {
    last_day = first_day + days_in(period) - 1
    amount = expected.filter(it => first_day <= it.arrives() <= last_day).sum(it => it.amount())
    found.push(Intake { period, first_day, last_day, amount })
    first_day = last_day + 1
  }

  found
}
