// When the money arrives, as a total for each calendar month and a timeline for each payment.
import ../plan
import ../rules/cash { Charge, Day, Intake, Payment, intakes, payments }
import ../rules/units { Period }
import ./amount { Amount }
import ./words { day_name, hours, percent_of, short_month_name }

pub view Arrivals() {
  <section class="card arrivals">
    <header><h2>"When the money arrives"</h2></header>
    if Period.of(plan.month.period) is some(period) {
      <Schedule period={period} expected={payments(plan.month)}/>
    } else {
      <p class="muted">"This month is too far ahead to date its payments."</p>
    }
  </section>
}

view Schedule(period: Period, expected: List<Payment>) {
  live months = intakes(period, expected)

  if expected.is_empty() {
    <p class="muted">"There's nothing to invoice yet."</p>
  } else {
    <dl class="intakes">
      for intake in @months {
        <div>
          <dt>{short_month_name(period, intake.period)}</dt>
          <dd><Amount cents={intake.amount}/></dd>
        </div>
      }
    </dl>
    <ol class="payments">
      for at, payment in expected key at {
        <Timeline period={period} payment={payment} months={@months}/>
      }
    </ol>
    <ul class="legend">
      <li><i class="sample waiting"></i>"invoiced"</li>
      <li><i class="sample overdue"></i>"overdue"</li>
      <li><i class="sample paid"></i>"paid"</li>
    </ul>
  }
}

view Timeline(period: Period, payment: Payment, months: List<Intake>) {
  fn percent(days: Day) -> F64 { percent_of(days, months.last()?.last_day else 0) }

  <li
    class="payment tint-{payment.client.color.name}"
    tabindex="0"
    data-tip={history(period, payment)}
  >
    <p>
      <b class="when">{day_name(period, payment.arrives())}</b>
      <span class="what">
        "{payment.client.name} " <span class="muted">{describe(payment.invoice.charge)}</span>
      </span>
      <b class="amount"><Amount cents={payment.amount()}/></b>
    </p>
    <div class="timeline" role="img" aria-label={history(period, payment)}>
      for month in months {
        <i class="first-day" style.left="{percent(month.first_day - 1)}%"></i>
      }
      <i
        class="waiting"
        style.left="{percent(payment.invoice.sent)}%"
        style.width="{percent(payment.client.terms)}%"
      ></i>
      <i
        class="overdue"
        style.left="{percent(payment.due())}%"
        style.width="{percent(payment.client.days_late)}%"
      ></i>
      <i class="paid" style.left="{percent(payment.arrives())}%"></i>
    </div>
  </li>
}

fn describe(charge: Charge) -> Text {
  match charge {
    :hours(count) => hours(count)
    :milestone(name) => name
    :monthly_fee => "monthly fee"
    :extra_hours(count) => "{hours(count)} extra"
  }
}

fn history(period: Period, payment: Payment) -> Text {
  (sent, due) = (day_name(period, payment.invoice.sent), day_name(period, payment.due()))
  "Invoiced {sent}, due {due}, expected {day_name(period, payment.arrives())}"
}
