// The four figures that sum up the month.
import ../plan
import ../preferences
import ../rules/client { Client }
import ../rules/loss { lose_biggest }
import ../rules/rates { hours_counted, hours_left_out, hours_owed, hours_worked_earlier, true_rate }
import ../rules/units { Cents }
import ./amount { Amount }
import ../words { hours }

pub view Figures() {
  <dl class="figures">
    <Figure label="The month pays" cents={plan.month.pay()}>
      "from {plan.month.clients.count(it => it.pay() > 0).with_noun("client", "clients")}"
    </Figure>
    <TrueRate/>
    <BestNextHour/>
    <BiggestRisk/>
  </dl>
}

view TrueRate() {
  <Figure label="True hourly rate" cents={true_rate(plan.month.clients, preferences.interest)}>
    {account_for_hours(plan.month.clients)}
  </Figure>
}

// Says how the hours in the rate differ from those that are planned.
fn account_for_hours(clients: [Client]) -> Text {
  counted = hours(clients.sum(hours_counted))
  (earlier, owed) = (clients.sum(hours_worked_earlier), clients.sum(hours_owed))
  var added = List<Text>()
  if earlier > 0 {
    added.push("{earlier.with_noun("was", "were")} worked earlier")
  }

  if owed > 0 { added.push("{owed.with_noun("is", "are")} still owed") }

  left_out = clients.sum(it => hours_left_out(it))
  var notes = List<Text>()
  if not added.is_empty() { notes.push("of which {added.join(" and ")}") }
  if left_out > 0 { notes.push("leaving out {hours(left_out)} carried over") }
  if notes.is_empty() { return "over all {counted}, paid or not" }
  "over {counted}, {notes.join(", ")}"
}

view BestNextHour() {
  live best =
    plan.month.clients.filter(it => it.next_hour().earns() > 0).max_by(it => it.next_hour().earns())

  <Figure label="Best next hour" cents={@best?.next_hour().earns() else 0}>
    match @best {
      none => "no single hour would add to your pay"
      some(client) if plan.month.free_hours() == 0 => "with {client.name}, if you free one"
      some(client) => "with {client.name}"
    }
  </Figure>
}

view BiggestRisk() {
  live loss = lose_biggest(plan.month)

  <Figure label="Cost of losing your biggest" cents={@loss.map(it => max(it.cost(), 0))}>
    if @loss is some(loss) {
      "{loss.client.name}, after refilling the time"
    } else {
      "nobody to lose yet"
    }
  </Figure>
}

pub view Figure(label: Str, cents: Cents?, is_signed: Bool = false, children: view()) {
  <div class="figure">
    <dt>{label}</dt>
    <dd class="value"><Amount cents={cents} is_signed={is_signed}/></dd>
    <dd class="muted">children()</dd>
  </div>
}
