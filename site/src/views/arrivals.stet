// When the money arrives, as a total for each calendar month and a timeline for each payment.
import ../plan
import ../rules/cash { Charge, Day, Intake, Payment, intakes, payments }
import ./words { day_name, hours, money, percent_of, short_month_name }

pub view Arrivals() {
  live expected = payments(plan.month)
  live months = intakes(plan.month.period, @expected)

  <section class="card arrivals">
    <header><h2>"When the money arrives"</h2></header>
    if @expected.is_empty() {
      <p class="muted">"There's nothing to invoice yet."</p>
    } else {
      <dl class="intakes">
        for intake in @months {
          <div>
            <dt>{short_month_name(plan.month.period, intake.period)}</dt>
            <dd>{money(intake.amount)}</dd>
          </div>
        }
      </dl>
      <ol class="payments">
        for at, payment in @expected key at { <Timeline payment={payment} months={@months}/> }
      </ol>
      <ul class="legend">
        <li><i class="sample waiting"></i>"invoiced"</li>
        <li><i class="sample overdue"></i>"overdue"</li>
        <li><i class="sample paid"></i>"paid"</li>
      </ul>
    }
  </section>
}

view Timeline(payment: Payment, months: List<Intake>) {
  fn percent(days: Day) -> F64 { percent_of(days, months.last()?.last_day else 0) }

  <li class="payment tint-{payment.client.color.name}" data-tip={history(payment)}>
    <p>
      <b class="when">{day_name(plan.month.period, payment.arrives())}</b>
      <span class="what">
        "{payment.client.name} " <span class="muted">{describe(payment.invoice.charge)}</span>
      </span>
      <b class="amount">{money(payment.amount())}</b>
    </p>
    <div class="timeline" role="img" aria-label={history(payment)}>
      for month in months {
        <i class="first-day" style.left="{percent(month.first_day - 1)}%"></i>
      }
      <i
        class="waiting"
        style.left="{percent(payment.invoice.sent)}%"
        style.width="{percent(payment.client.terms)}%"
      ></i>
      <i
        class="overdue"
        style.left="{percent(payment.due())}%"
        style.width="{percent(payment.client.days_late)}%"
      ></i>
      <i class="paid" style.left="{percent(payment.arrives())}%"></i>
    </div>
  </li>
}

fn describe(charge: Charge) -> Text {
  match charge {
    :hours(count) => hours(count)
    :milestone(name) => name
    :monthly_fee => "monthly fee"
    :extra_hours(count) => "{hours(count)} extra"
  }
}

fn history(payment: Payment) -> Text {
  period = plan.month.period
  (sent, due) = (day_name(period, payment.invoice.sent), day_name(period, payment.due()))
  "Invoiced {sent}, due {due}, expected {day_name(period, payment.arrives())}"
}
