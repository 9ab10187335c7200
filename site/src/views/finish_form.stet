// The dialog that shows what finishing a month would carry over, and asks which payments came.
import locale
import time { YearMonth }
import widgets/dialog
import ../month_actions { finished_name }
import ../plan
import ../rules/client { Client }
import ../rules/deal { Milestone }
import ../rules/handover { Handover, Tick }
import ../rules/payment { total_amount }
import ../shelf
import ./amount { Amount }
import ./arrivals { Origin }
import ../words { charge_name, day_name, hours, month_name, progress }

// A stray click outside doesn't throw away her ticks.
pub view FinishForm(offered: Handover, on.close) {
  var handover = copy offered
  live period = @handover.finished.period
  live title = "Finish {month_name(@period)}"
  live next_name = locale.month_name(@handover.opening.period.month)

  fn confirm() {
    month_actions.finish(@handover)
    on.close()
  }

  <dialog.AlertDialog class="finish-form" role="dialog" aria-label={@title} on.close={on.close()}>
    <form on.submit={confirm()}>
      // The focus starts here, so that a phone opens the dialog at its top.
      <h2 tabindex="-1" autofocus>{@title}</h2>
      <p class="muted">
        "This takes the planned hours as worked, saves the month as “{finished_name(@period)}” "
        "and opens {@next_name} with {hours(@handover.opening.capacity)}."
      </p>
      if shelf.find(finished_name(@period)) is not none {
        <p class="warning">"That replaces the saved month of the same name."</p>
      }
      <Work handover={@handover} next_name={@next_name}/>
      <Payments handover={edit @handover} next_name={@next_name}/>
      if not plan.can_finish(@handover) {
        <p class="alert warning" role="alert">
          "The plan has changed since you opened this. Cancel, and look at it again."
        </p>
      }
      <footer>
        <button type="button" on.click={on.close()}>"Cancel"</button>
        <button class="primary" disabled={not plan.can_finish(@handover)}>
          "Finish and open {@next_name}"
        </button>
      </footer>
    </form>
  </dialog.AlertDialog>
}

view Work(handover: Handover, next_name: Str) {
  if handover.finished.clients.is_empty() { return }

  <section class="work">
    <h3>"Your clients in {next_name}"</h3>
    <ul>
      for at, client in handover.leaving() key at {
        <li class="tint-{client.color.name}">
          <i class="dot"></i>
          <span><b>"{client.name} will leave."</b> " Their milestones are all finished."</span>
        </li>
      }
      for at, client in handover.staying key at {
        <li class="tint-{client.color.name}">
          <i class="dot"></i>
          <span><b>{client.name}</b> " {describe_work(client)}."</span>
        </li>
      }
    </ul>
    if not handover.cuts().is_empty() {
      <p class="warning">
        "Your promises take {hours(handover.staying.sum(it => it.hours))} with their meetings, "
        "so some hours will be cut to fit."
      </p>
    }
  </section>
}

fn describe_work(client: Client) -> Text {
  promise = if client.promised > 0 { "{hours(client.promised)} promised" } else { "no promise" }
  match client.deal {
    :hourly(_) => "repeats, with {promise}"
    :milestones(all) => "carries over {locale.list(all.map(describe_milestone))}, with {promise}"
    :retainer(it) if it.carried > 0 => "repeats, with {hours(it.carried)} carried over"
    :retainer(_) => "repeats, with no hours carried over"
  }
}

fn describe_milestone(milestone: Milestone) -> Text {
  if milestone.done > 0 { "{milestone.name} ({progress(milestone)})" } else { milestone.name }
}

view Payments(edit handover: Handover, next_name: Str) {
  <section>
    <h3>"Tick the payments that you've received"</h3>
    if @handover.ticks.is_empty() {
      <p class="muted">"There are no payments."</p>
    } else {
      for at, tick in @handover.ticks key at {
        <TickRow
          period={@handover.finished.period}
          tick={tick}
          on.tick={@handover.tick(at, value)}
        />
      }
      <dl class="totals">
        <dt>"Received"</dt>
        <dd><Amount cents={total_amount(@handover.received())}/></dd>
        <dt>"Carried over to {next_name}"</dt>
        <dd><Amount cents={total_amount(@handover.next_month().awaited)}/></dd>
      </dl>
    }
  </section>
}

view TickRow(period: YearMonth, tick: Tick, on.tick: Bool) {
  payment = tick.arrival.payment

  <label class="tick tint-{payment.color.name}">
    <input type="checkbox" checked={tick.is_received} on.change={on.tick(checked)}/>
    <span class="about">
      <span class="charge">
        "{payment.client} " <span class="muted">"{charge_name(payment.charge)} "</span>
      </span>
      <small>
        "Expected {day_name(period, payment.expected)} "
        if tick.arrival.is_awaited { <Origin period={period} payment={payment}/> " " }
      </small>
    </span>
    <b><Amount cents={Int(payment.amount)}/></b>
  </label>
}
