// What becomes of a month if a client leaves. It begins with the biggest, and any can be chosen.
import ../rules/loss { Loss, lose, lose_biggest }
import ../rules/loss_at_best { LossAtBest, losses_at_best }
import ../rules/month { Month }
import ../rules/suggestions
import ../rules/units { Cents, divide_rounded }
import ./amount { Amount }
import ./figures { Figure }
import ./hours_bar { HoursBar }
import ../words { hours, percent_of, signed_hours }
import ../rules/change

pub view StressTest(month: Month, title: Str) {
  var chosen_name = ""
  live losses = List.filled_by(month.clients.size, at => lose(month, at))
  live at_best = losses_at_best(month)
  live chosen = if month.position_of(@chosen_name) is some(at) {
    some(at)
  } else {
    lose_biggest(month)?.at
  }

  <div class="stress-test">
    if @chosen is some(at) {
      <Outcome month={month} title={title} loss={@losses[at]} at_best={@at_best[at]}/>
      <Risks
        losses={@losses}
        at_best={@at_best}
        chosen={month.clients[at].name}
        on.choose={@chosen_name = value}
      />
    } else {
      <p class="card empty">"This month has no clients to lose."</p>
    }
  </div>
}

view Outcome(month: Month, title: Str, loss: Loss, at_best: LossAtBest) {
  <section class="card outcome">
    <p class="muted">{title}</p>
    <h2><Verdict loss={loss}/></h2>
    <div class="costs"><Costs loss={loss} at_best={at_best}/></div>
    <p class="muted difference">
      "The cost as planned refills only their hours, while the cost at your best "
      "compares your best month with them to your best month without them."
    </p>
    <dl class="figures">
      <Figure label="The month pays" cents={month.pay()}>"for {hours(month.used_hours())}"</Figure>
      <Figure label="Lost" cents={-loss.client.pay()} is_signed>
        "{divide_rounded(100 * loss.client.pay(), max(month.pay(), 1))}% of the month"
      </Figure>
      <Figure label="Won back" cents={loss.recovered()} is_signed>
        "in {hours(loss.client.hours - loss.idle_hours())} of their {hours(loss.client.hours)}"
      </Figure>
      <Figure label="You'd earn" cents={loss.refilled.pay()}>
        "for {hours(loss.refilled.used_hours())}"
      </Figure>
    </dl>
    <h3>"As planned"</h3>
    <HoursBar month={month} label="Hours as planned"/>
    <h3>"Without {loss.client.name}, and refilled"</h3>
    <HoursBar month={loss.refilled} label="Hours after refilling"/>
    <Refill loss={loss}/>
  </section>
}

view Costs(loss: Loss, at_best: LossAtBest) {
  <span class="cost as-planned"><Cost label="As planned" cents={loss.cost()}/></span>
  <span class="cost at-best"><Cost label="At your best" cents={at_best.cost()}/></span>
}

view Cost(label: Str, cents: Cents) {
  <small class="muted">"{label} "</small>
  <b>
    if cents >= 0 { "costs " } else { "gains " }
    <Amount cents={cents.abs()}/>
  </b>
}

pub view Verdict(loss: Loss) {
  (name, cost) = (loss.client.name, loss.cost())

  if cost > 0 {
    "Losing {name} would cost " <Amount cents={cost}/>
  } else if cost == 0 {
    "Losing {name} would cost nothing"
  } else {
    "Other work would beat {name} by " <Amount cents={-cost}/>
  }
}

view Refill(loss: Loss) {
  <ul class="refill">
    for at, change in change.changes_between(loss.emptied.clients, loss.refilled.clients) key at {
      <li class="tint-{change.after.color.name}">
        <i class="dot"></i>"{change.after.name} {signed_hours(change.hours())}, "
        <b><Amount cents={change.after.pay() - change.before.pay()} is_signed/></b>
      </li>
    }
    if loss.idle_hours() > 0 {
      <li>"No paid work fits the other {hours(loss.idle_hours())}"</li>
    }
  </ul>
}

view Risks(losses: List<Loss>, at_best: List<LossAtBest>, chosen: Str, on.choose: Text) {
  live top_pay = losses.map(it => it.client.pay()).max() else 0

  <section class="card">
    <header>
      <h2>"Try losing another"</h2>
      <ul class="legend">
        <li><i class="solid"></i>"gone for good"</li>
        <li><i class="pale"></i>"won back with other work"</li>
      </ul>
    </header>
    <div class="risks">
      for at, loss in losses.sorted_by(it => -it.client.pay()) key at {
        <Risk
          loss={loss}
          at_best={at_best[loss.at]}
          top_pay={@top_pay}
          aria-pressed={loss.client.name == chosen}
          on.click={on.choose(loss.client.name)}
        />
      }
    </div>
  </section>
}

view Risk(loss: Loss, at_best: LossAtBest, top_pay: Cents, ...button) {
  live gone = max(loss.cost(), 0)

  <button class="plain risk tint-{loss.client.color.name}" ...>
    <span><i class="dot"></i>{loss.client.name}</span>
    <span class="risk-bar">
      <span class="solid" style.width="{percent_of(@gone, top_pay)}%"></span>
      <span class="pale" style.width="{percent_of(loss.client.pay() - @gone, top_pay)}%"></span>
    </span>
    <Costs loss={loss} at_best={at_best}/>
  </button>
}
