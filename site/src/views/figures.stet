// The four figures that sum up the month.
import ../plan
import ../preferences
import ../rules/loss { lose_biggest }
import ../rules/rates { hours_owed, true_rate }
import ../rules/units { Cents }
import ./amount { Amount }
import ./words { hours }

pub view Figures() {
  <dl class="figures">
    <Figure label="The month pays" cents={plan.month.pay()}>
      "from {plan.month.clients.count(it => it.pay() > 0).with_noun("client", "clients")}"
    </Figure>
    <TrueRate/>
    <BestNextHour/>
    <BiggestRisk/>
  </dl>
}

view TrueRate() {
  live owed = plan.month.clients.sum(hours_owed)
  live counted = hours(plan.month.used_hours() + @owed)

  <Figure label="True hourly rate" cents={true_rate(plan.month.clients, preferences.interest)}>
    match @owed {
      0 => "over all {@counted}, paid or not"
      1 => "over {@counted}, of which 1 is still owed"
      else => "over {@counted}, of which {@owed} are still owed"
    }
  </Figure>
}

view BestNextHour() {
  live best =
    plan.month.clients.filter(it => it.next_hour().earns() > 0).max_by(it => it.next_hour().earns())

  <Figure label="Best next hour" cents={@best?.next_hour().earns() else 0}>
    match @best {
      none => "no single hour would add to your pay"
      some(client) if plan.month.free_hours() == 0 => "with {client.name}, if you free one"
      some(client) => "with {client.name}"
    }
  </Figure>
}

view BiggestRisk() {
  live loss = lose_biggest(plan.month)

  <Figure label="Cost of losing your biggest" cents={@loss.map(it => max(it.cost(), 0))}>
    if @loss is some(loss) {
      "{loss.client.name}, after refilling the time"
    } else {
      "nobody to lose yet"
    }
  </Figure>
}

pub view Figure(label: Str, cents: Cents?, is_signed: Bool = false, children: view()) {
  <div class="figure">
    <dt>{label}</dt>
    <dd class="value"><Amount cents={cents} is_signed={is_signed}/></dd>
    <dd class="muted">children()</dd>
  </div>
}
