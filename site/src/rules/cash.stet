// When the month's pay is invoiced, and when it arrives.
import time { Date, YearMonth }
import ./client { Client }
import ./deal { Milestone, Retainer, billed_past, count_finished, in_whole_blocks, total_left }
import ./month { Month }
import ./receivable { Charge, Receivable }
import ./units { Cents, Hours, Period }

// Days are numbered from the first of the month, which is 1, and go on past its end.
pub type Day = Int

pub fn date_of(period: Period, day: Day) -> Date {
  claim result.day_number() == period.first_day().day_number() + day - 1

  period.first_day().plus_days(day - 1) else panic("the calendar ends in the year 9999")
}

pub fn day_of(period: YearMonth, date: Date) -> Day {
  date.day_number() - period.first_day().day_number() + 1
}

pub fn days_in(period: YearMonth) -> Int { period.last_day().day }

pub data Invoice { charge: Charge, amount: Cents, sent: Day }

// Whether the client owes this very amount for this charge, and it's invoiced on the right day. It
// calls none of the code that it checks.
pub spec fn Invoice.is_owed_by(self, client: Client, last_day: Day) -> Bool {
  work = client.hours - client.meetings
  match (client.deal, @charge) {
    (:hourly(hourly), :hours(count)) => count == in_whole_blocks(work, hourly.block)
      and @amount == hourly.rate * count
      and @sent == last_day
    (:retainer(retainer), :monthly_fee) => @amount == retainer.fee and @sent == 1
    (:retainer(retainer), :extra_hours(count)) => count
        == billed_past(retainer.carried + retainer.included, work, retainer.block)
      and @amount == retainer.extra_rate * count
      and @sent == last_day
    (:milestones(all), _) => any at in 0..all.size { @is_for_milestone(all, at, work, last_day) }
    else => false
  }
}

// It's sent on the first day by whose end an even pace has covered the milestone.
pub spec fn Invoice.is_for_milestone(
  self,
  all: [Milestone],
  at: Int,
  work: Int,
  last_day: Day,
) -> Bool {
  require 0 <= at < all.size

  needed = all[..at + 1].sum(it => it.hours - it.done)
  needed <= work
    and @charge == :milestone(all[at].name)
    and @amount == all[at].fee
    and work * (@sent - 1) < needed * last_day <= work * @sent
}

// A monthly fee is invoiced on the first, a milestone when it's finished, and hours on the last
// day.
fn invoices(client: Client, last_day: Day) -> List<Invoice> {
  claim result.sum(it => it.amount) == client.pay()
  claim every invoice in result {
    invoice.amount == 0 or (invoice.amount > 0 and invoice.is_owed_by(client, last_day))
  }

  work = client.work()
  match client.deal {
    :hourly(hourly) => {
      billed = hourly.hours_billed(work)
      [Invoice { charge: :hours(billed), amount: hourly.rate * billed, sent: last_day }]
    }
    :milestones(milestones) => milestone_invoices(milestones, work, last_day)
    :retainer(retainer) => retainer_invoices(retainer, work, last_day)
  }
}

// The work is taken to be spread evenly over the month.
fn milestone_invoices(milestones: [Milestone], work: Hours, last_day: Day) -> List<Invoice> {
  claim result.size == count_finished(milestones, work)
  claim result.sum(it => it.amount) == milestones[..result.size].sum(it => it.fee)
  claim every at, invoice in result { invoice.is_for_milestone(milestones, at, work, last_day) }

  var found = List<Invoice>()
  for at, milestone in milestones[..count_finished(milestones, work)] {
    sent = (total_left(milestones[..at + 1]) * last_day).ceil_div(work)
    found.push(Invoice { charge: :milestone(milestone.name), amount: milestone.fee, sent })
  }

  found
}

fn retainer_invoices(retainer: Retainer, work: Hours, last_day: Day) -> List<Invoice> {
  extra = retainer.extra_billed(work)
  [
    Invoice { charge: :monthly_fee, amount: retainer.fee, sent: 1 },
    Invoice { charge: :extra_hours(extra), amount: retainer.extra_rate * extra, sent: last_day },
  ]
}

pub data Payment { client: Client, invoice: Invoice }

pub fn Payment.amount(self) -> Cents { @invoice.amount }

pub fn Payment.due(self) -> Day { @invoice.sent + @client.terms }

pub fn Payment.arrives(self) -> Day { @due() + @client.days_late }

pub spec fn Payment.is_owed(self, last_day: Day) -> Bool {
  @amount() == @invoice.amount and @amount() > 0 and @invoice.is_owed_by(@client, last_day)
}

fn payments_from(client: Client, last_day: Day) -> List<Payment> {
  claim result.sum(it => it.amount()) == client.pay()
  claim every payment in result { payment.client == client and payment.is_owed(last_day) }

  var found = List<Payment>()
  for invoice in invoices(client, last_day) {
    if invoice.amount != 0 { found.push(Payment { client, invoice }) }
  }

  found
}

pub fn payments(month: Month) -> List<Payment> {
  // Every cent that the month pays arrives, and none of it twice.
  claim result.sum(it => it.amount()) == month.pay()
  claim every at in 1..result.size { result[at - 1].arrives() <= result[at].arrives() }

  // Each is for something that one of the month's clients owes.
  spec last_day = month.period.last_day().day
  claim every payment in result {
    month.clients.has(payment.client) and payment.is_owed(last_day)
  }

  // It's invoiced within the month, and arrives after the client's terms and their usual lateness.
  claim every payment in result {
    1 <= payment.invoice.sent <= last_day
      and payment.due() == payment.invoice.sent + payment.client.terms
      and payment.arrives() == payment.due() + payment.client.days_late
  }

  var found = List<Payment>()
  for client in month.clients { found.extend(payments_from(client, days_in(month.period))) }

  found.sorted_by(it => it.arrives())
}

// The receivable has this payment's client, charge, amount and dates.
spec fn Payment.is_dated_as(self, dated: Receivable, period: YearMonth) -> Bool {
  eve = period.first_day().day_number() - 1
  dated.client == @client.name
    and dated.charge == @invoice.charge
    and dated.amount == @amount()
    and dated.sent.day_number() == eve + @invoice.sent
    and dated.due.day_number() == eve + @due()
    and dated.expected.day_number() == eve + @arrives()
}

fn Payment.dated(self, period: Period) -> Receivable {
  claim @is_dated_as(result, period)

  Receivable {
    client: @client.name,
    color: @client.color,
    charge: @invoice.charge,
    amount: @amount(),
    sent: date_of(period, @invoice.sent),
    due: date_of(period, @due()),
    expected: date_of(period, @arrives()),
  }
}

pub spec fn earned_or_carried_in(month: Month) -> Int {
  month.clients.sum(it => it.owes(it.hours)) + month.awaited.sum(it => it.amount)
}

pub data Arrival { payment: Receivable, is_carried: Bool }

// The month's own payments and those that it awaits from earlier months, by date.
pub fn all_arrivals(month: Month) -> List<Arrival> {
  require Period.of(month.period) is not none
  claim result.sum(it => it.payment.amount) == earned_or_carried_in(month)
  claim every at in 1..result.size {
    result[at - 1].payment.expected <= result[at].payment.expected
  }

  // What's carried in is listed once, just as it was.
  claim every payment: Receivable {
    result.count(it => it.is_carried and it.payment == payment)
      == month.awaited.count(it => it == payment)
  }

  // The rest are the month's own.
  claim every arrival in result {
    arrival.is_carried
      or any own in payments(month) { own.is_dated_as(arrival.payment, month.period) }
  }

  var found = List<Arrival>()
  for payment in month.awaited { found.push(Arrival { payment, is_carried: true }) }

  owed = payments(month)
  for at, own in owed {
    invariant found.sum(it => it.payment.amount)
      == month.awaited.sum(it => it.amount) + owed[..at].sum(it => it.amount())

    found.push(Arrival { payment: own.dated(month.period), is_carried: false })
  }

  found.sorted_by(it => it.payment.expected)
}

// What arrives in one calendar month.
pub data Intake { key period: YearMonth, first_day: Day, last_day: Day, amount: Cents }

// A payment that's late counts in the planned month.
fn Arrival.counted_on(self, planned: Period) -> Day { max(day_of(planned, @payment.expected), 1) }

// Runs from the planned month to that of the last payment, including any in which nothing arrives.
pub fn intakes(planned: Period, expected: [Arrival]) -> List<Intake> {
  last_arrival = expected.map(it => it.counted_on(planned)).max() else 1
  var found = List<Intake>(), first_day = 1
  for period in planned.through(date_of(planned, last_arrival).year_month()) {
    last_day = first_day + days_in(period) - 1
    amount = expected
      .filter(it => first_day <= it.counted_on(planned) <= last_day)
      .sum(it => it.payment.amount)
    found.push(Intake { period, first_day, last_day, amount })
    first_day = last_day + 1
  }

  found
}
