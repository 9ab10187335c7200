// When the money arrives, as a total for each calendar month and a timeline for each payment.
import time { Date, YearMonth }
import ../plan
import ../rules/arrivals { Arrival, all_arrivals }
import ../rules/intakes { Intake, intakes }
import ../rules/payment { Payment, total_amount }
import ../rules/units { Period }
import ./amount { Amount }
import ../words { charge_name, day_name, long_month_name, percent_of, short_month_name }

pub view Arrivals() {
  <section class="card arrivals">
    <header><h2>"When the money arrives"</h2></header>
    <StillToCome period={plan.month.period} awaited={plan.month.awaited}/>
    if Period.of(plan.month.period) is some(period) {
      <Schedule period={period} expected={all_arrivals(plan.month)}/>
    } else {
      <p class="muted">"This month is too far ahead to date its payments."</p>
    }
  </section>
}

view StillToCome(period: YearMonth, awaited: List<Payment>) {
  earned_in = awaited.first()?.earned_in() else return

  <p class="to-come">
    <b><Amount cents={total_amount(awaited)}/></b>
    " is still to come from "
    if awaited.all(it => it.earned_in() == earned_in) {
      "{long_month_name(period, earned_in)}."
    } else {
      "earlier months."
    }
  </p>
}

view Schedule(period: Period, expected: List<Arrival>) {
  live months = intakes(period, expected)
  live scale = Scale.of(period, @months)

  if expected.is_empty() {
    <p class="muted">"There's nothing to invoice yet."</p>
  } else {
    <dl class="intakes">
      for intake in @months {
        <div>
          <dt>{short_month_name(period, intake.period)}</dt>
          <dd><Amount cents={intake.amount}/></dd>
        </div>
      }
    </dl>
    <ol class="payments">
      for at, arrival in expected key at {
        <Timeline period={period} arrival={arrival} scale={@scale}/>
      }
    </ol>
    <ul class="legend">
      <li><i class="sample waiting"></i>"invoiced"</li>
      <li><i class="sample overdue"></i>"overdue"</li>
      <li><i class="sample paid"></i>"paid"</li>
    </ul>
  }
}

// How many days along a timeline the end of `date` is. The drawing begins with the planned month,
// so an earlier date is at its edge.
fn days_along(planned: YearMonth, date: Date) -> Int {
  max(date.day_number() - planned.first_day().day_number() + 1, 0)
}

// The length that all the timelines share, and where each calendar month begins, in days.
data Scale { length: Int, month_starts: List<Int> }

fn Scale.of(planned: YearMonth, months: [Intake]) -> Scale {
  Scale {
    length: days_along(planned, (months.last()?.period else planned).last_day()),
    month_starts: months.map(it => days_along(planned, it.period.first_day()) - 1),
  }
}

view Timeline(period: Period, arrival: Arrival, scale: Scale) {
  fn percent(days: Int) -> F64 { percent_of(days, scale.length) }

  fn day(date: Date) -> Int { days_along(period, date) }

  payment = arrival.payment
  (sent, due, expected) = (day(payment.sent), day(payment.due), day(payment.expected))

  <li class="payment tint-{payment.color.name}" tabindex="0" data-tip={history(period, payment)}>
    <p>
      <b class="when">{day_name(period, payment.expected)}</b>
      <span class="what">
        "{payment.client} " <span class="muted">{charge_name(payment.charge)}</span>
      </span>
      <b class="amount"><Amount cents={Int(payment.amount)}/></b>
    </p>
    if arrival.is_awaited {
      <p class="marks"><Origin period={period} payment={payment}/></p>
    }
    <div class="timeline" role="img" aria-label={history(period, payment)}>
      for start in scale.month_starts {
        <i class="first-day" style.left="{percent(start)}%"></i>
      }
      <i class="waiting" style.left="{percent(sent)}%" style.width="{percent(due - sent)}%"></i>
      <i class="overdue" style.left="{percent(due)}%" style.width="{percent(expected - due)}%"></i>
      <i class="paid" style.left="{percent(expected)}%"></i>
    </div>
  </li>
}

// Marks a payment that `period` awaits from an earlier month.
pub view Origin(period: YearMonth, payment: Payment) {
  <span class="origin">
    <span class="badge">"from {long_month_name(period, payment.earned_in())}"</span>
    if payment.is_late_in(period) { " " <span class="badge danger">"late"</span> }
  </span>
}

fn history(period: Period, payment: Payment) -> Text {
  (sent, due) = (day_name(period, payment.sent), day_name(period, payment.due))
  "Invoiced {sent}, due {due}, expected {day_name(period, payment.expected)}"
}
