// When the month's pay is invoiced, and when it arrives.
import time { Date, YearMonth }
import ./client { Client }
import ./deal { Milestone, Retainer, billed_past, count_finished, in_whole_blocks, total_left }
import ./month { Month }
import ./payment as receivable { Charge, Payment }
import ./units { Cents, Hours, Period }

// Days are numbered from the first of the month, which is 1, and go on past its end.
pub type Day = Int

pub fn date_of(period: Period, day: Day) -> Date {
  claim result.day_number() == period.first_day().day_number() + day - 1

  period.first_day().plus_days(day - 1) else panic("the calendar ends in the year 9999")
}

pub fn day_of(period: YearMonth, date: Date) -> Day {
  date.day_number() - period.first_day().day_number() + 1
}

pub fn days_in(period: YearMonth) -> Int { period.last_day().day }

pub data Invoice { charge: Charge, amount: Cents, sent: Day }

// Whether the client owes this very amount for this charge, and it's invoiced on the right day. It
// calls none of the code that it checks.
pub spec fn Invoice.is_owed_by(self, client: Client, last_day: Day) -> Bool {
  work = client.hours - client.meetings
  match (client.deal, @charge) {
    (:hourly(hourly), :hours(count)) => count == in_whole_blocks(work, hourly.block)
      and @amount == hourly.rate * count
      and @sent == last_day
    (:retainer(retainer), :monthly_fee) => @amount == retainer.fee and @sent == 1
    (:retainer(retainer), :extra_hours(count)) => count
        == billed_past(retainer.carried + retainer.included, work, retainer.block)
      and @amount == retainer.extra_rate * count
      and @sent == last_day
    (:milestones(all), _) => any at in 0..all.size { @is_for_milestone(all, at, work, last_day) }
    else => false
  }
}

// It's sent on the first day by whose end an even pace has covered the milestone.
pub spec fn Invoice.is_for_milestone(
  self,
  all: [Milestone],
  at: Int,
  work: Int,
  last_day: Day,
) -> Bool {
  require 0 <= at < all.size

  needed = all[..at + 1].sum(it => it.hours - it.done)
  needed <= work
    and @charge == :milestone(all[at].name)
    and @amount == all[at].fee
    and work * (@sent - 1) < needed * last_day <= work * @sent
}

// A monthly fee is invoiced on the first, a milestone when it's finished, and hours on the last
// day.
fn invoices(client: Client, last_day: Day) -> List<Invoice> {
  claim result.sum(it => it.amount) == client.pay()
  claim every invoice in result {
    invoice.amount == 0 or (invoice.amount > 0 and invoice.is_owed_by(client, last_day))
  }

  work = client.work()
  match client.deal {
    :hourly(hourly) => {
      billed = hourly.hours_billed(work)
      [Invoice { charge: :hours(billed), amount: hourly.rate * billed, sent: last_day }]
    }
    :milestones(milestones) => milestone_invoices(milestones, work, last_day)
    :retainer(retainer) => retainer_invoices(retainer, work, last_day)
  }
}

// The work is taken to be spread evenly over the month.
fn milestone_invoices(milestones: [Milestone], work: Hours, last_day: Day) -> List<Invoice> {
  claim result.size == count_finished(milestones, work)
  claim result.sum(it => it.amount) == milestones[..result.size].sum(it => it.fee)
  claim every at, invoice in result { invoice.is_for_milestone(milestones, at, work, last_day) }

  var found = List<Invoice>()
  for at, milestone in milestones[..count_finished(milestones, work)] {
    sent = (total_left(milestones[..at + 1]) * last_day).ceil_div(work)
    found.push(Invoice { charge: :milestone(milestone.name), amount: milestone.fee, sent })
  }

  found
}

fn retainer_invoices(retainer: Retainer, work: Hours, last_day: Day) -> List<Invoice> {
  extra = retainer.extra_billed(work)
  [
    Invoice { charge: :monthly_fee, amount: retainer.fee, sent: 1 },
    Invoice { charge: :extra_hours(extra), amount: retainer.extra_rate * extra, sent: last_day },
  ]
}

// It's for just what the client owes, is invoiced within the month, and arrives after their terms
// and their usual lateness. It calls none of the code that it checks.
spec fn is_owed_by(payment: Payment, client: Client, period: YearMonth) -> Bool {
  (sent, last_day) =
    (payment.sent.day_number() - period.first_day().day_number() + 1, period.last_day().day)
  payment.client == client.name
    and payment.color == client.color
    and 1 <= sent <= last_day
    and Invoice { charge: payment.charge, amount: payment.amount, sent }.is_owed_by(
      client, last_day,
    )
    and payment.due.day_number() == payment.sent.day_number() + client.terms
    and payment.expected.day_number() == payment.due.day_number() + client.days_late
}

fn payments_from(client: Client, period: Period) -> List<Payment> {
  claim result.sum(it => it.amount) == client.pay()
  claim every payment in result { is_owed_by(payment, client, period) }

  var found = List<Payment>()
  for invoice in invoices(client, period.last_day().day) {
    if invoice.amount == 0 { continue }
    due = invoice.sent + client.terms
    found.push(Payment {
      client: client.name,
      color: client.color,
      charge: invoice.charge,
      amount: invoice.amount,
      sent: date_of(period, invoice.sent),
      due: date_of(period, due),
      expected: date_of(period, due + client.days_late),
    })
  }

  found
}

fn own_payments(month: Month) -> List<Payment> {
  require Period.of(month.period) is not none

  // Every cent that the month pays arrives, and none of it twice.
  claim result.sum(it => it.amount) == month.pay()
  claim every payment in result {
    any client in month.clients { is_owed_by(payment, client, month.period) }
  }

  var found = List<Payment>()
  for client in month.clients { found.extend(payments_from(client, month.period)) }

  found
}

pub spec fn earned_or_awaited(month: Month) -> Int {
  month.clients.sum(it => it.owes(it.hours)) + month.awaited.sum(it => it.amount)
}

// A payment in a month's list, which is either the month's own or awaited from an earlier one.
pub data Arrival { payment: Payment, is_awaited: Bool }

// All of a month's payments, by date. On the same day, those that are awaited come first.
pub fn all_arrivals(month: Month) -> List<Arrival> {
  require Period.of(month.period) is not none
  claim result.sum(it => it.payment.amount) == earned_or_awaited(month)
  claim every at in 1..result.size {
    result[at - 1].payment.expected <= result[at].payment.expected
  }

  // Each that's awaited is listed once, just as it was.
  claim every payment: Payment {
    result.count(it => it.is_awaited and it.payment == payment)
      == month.awaited.count(it => it == payment)
  }

  // The rest are for something that one of the month's clients owes.
  claim every arrival in result {
    arrival.is_awaited
      or any client in month.clients { is_owed_by(arrival.payment, client, month.period) }
  }

  var found = List<Arrival>()
  for payment in month.awaited { found.push(Arrival { payment, is_awaited: true }) }
  for payment in own_payments(month) { found.push(Arrival { payment, is_awaited: false }) }

  found.sorted_by(it => it.payment.expected)
}

// What arrives in one calendar month.
pub data Intake { key period: YearMonth, first_day: Day, last_day: Day, amount: Cents }

// A payment that's late counts in the planned month.
fn Arrival.counted_on(self, planned: Period) -> Day { max(day_of(planned, @payment.expected), 1) }

// Runs from the planned month to that of the last payment, including any in which nothing arrives.
pub fn intakes(planned: Period, expected: [Arrival]) -> List<Intake> {
  last_arrival = expected.map(it => it.counted_on(planned)).max() else 1
  var found = List<Intake>(), first_day = 1
  for period in planned.through(date_of(planned, last_arrival).year_month()) {
    last_day = first_day + days_in(period) - 1
    amount = expected
      .filter(it => first_day <= it.counted_on(planned) <= last_day)
      .sum(it => it.payment.amount)
    found.push(Intake { period, first_day, last_day, amount })
    first_day = last_day + 1
  }

  found
}
