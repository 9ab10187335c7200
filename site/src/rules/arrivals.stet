// Turns a month's invoices into dated payments, and lists those with the ones that it awaits.
import time { Date, YearMonth }
import ./client { Client, total_owed }
import ./invoices { Day, Invoice, invoices }
import ./month { Month }
import ./payment { Payment }
import ./units { Period }

// The day may be past the month's end.
fn date_of(period: Period, day: Day) -> Date {
  claim result.day_number() == period.first_day().day_number() + day - 1

  period.first_day().plus_days(day - 1) else panic("the calendar ends in the year 9999")
}

// It's for just what the client owes, is invoiced within the month, and arrives after their terms
// and their usual lateness. It calls none of the code that it checks.
spec fn is_owed_by(payment: Payment, client: Client, period: YearMonth) -> Bool {
  (sent, last_day) =
    (payment.sent.day_number() - period.first_day().day_number() + 1, period.last_day().day)
  payment.client == client.name
    and payment.color == client.color
    and 1 <= sent <= last_day
    and Invoice { charge: payment.charge, amount: payment.amount, sent }.is_owed_by(
      client, last_day,
    )
    and payment.due.day_number() == payment.sent.day_number() + client.terms
    and payment.expected.day_number() == payment.due.day_number() + client.days_late
}

fn payments_from(client: Client, period: Period) -> List<Payment> {
  claim result.sum(it => it.amount) == client.pay()
  claim every payment in result { is_owed_by(payment, client, period) }

  var found = List<Payment>()
  for invoice in invoices(client, period.last_day().day) {
    if invoice.amount == 0 { continue }
    due = invoice.sent + client.terms
    found.push(Payment {
      client: client.name,
      color: client.color,
      charge: invoice.charge,
      amount: invoice.amount,
      sent: date_of(period, invoice.sent),
      due: date_of(period, due),
      expected: date_of(period, due + client.days_late),
    })
  }

  found
}

fn own_payments(month: Month) -> List<Payment> {
  require Period.of(month.period) is not none

  // Every cent that the month pays arrives, and none of it twice.
  claim result.sum(it => it.amount) == month.pay()
  claim every payment in result {
    any client in month.clients { is_owed_by(payment, client, month.period) }
  }

  var found = List<Payment>()
  for client in month.clients { found.extend(payments_from(client, month.period)) }

  found
}

pub spec fn earned_or_awaited(month: Month) -> Int {
  total_owed(month.clients) + month.awaited.sum(it => it.amount)
}

// A payment in a month's list, which is either the month's own or awaited from an earlier one.
pub data Arrival { payment: Payment, is_awaited: Bool }

// All of a month's payments, by date. On the same day, those that are awaited come first.
pub fn all_arrivals(month: Month) -> List<Arrival> {
  require Period.of(month.period) is not none
  claim result.sum(it => it.payment.amount) == earned_or_awaited(month)
  claim every at in 1..result.size {
    result[at - 1].payment.expected <= result[at].payment.expected
  }

  // Each that's awaited is listed once, just as it was.
  claim every payment: Payment {
    result.count(it => it.is_awaited and it.payment == payment)
      == month.awaited.count(it => it == payment)
  }

  // The rest are for something that one of the month's clients owes.
  claim every arrival in result {
    arrival.is_awaited
      or any client in month.clients { is_owed_by(arrival.payment, client, month.period) }
  }

  var found = List<Arrival>()
  for payment in month.awaited { found.push(Arrival { payment, is_awaited: true }) }
  for payment in own_payments(month) { found.push(Arrival { payment, is_awaited: false }) }

  // Stating this before the sort makes the proof quicker and steadier.
  prove every payment: Payment {
    found.count(it => it.is_awaited and it.payment == payment)
      == month.awaited.count(it => it == payment)
  }

  found.sorted_by(it => it.payment.expected)
}
