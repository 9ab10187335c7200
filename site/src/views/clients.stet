// The list of clients, where the hours are divided.
import icons { Icon }
import widgets/toasts
import ../plan
import ../preferences
import ../rules/client { Client }
import ../rules/deal { Deal }
import ../rules/rates { true_rate }
import ../rules/units { Hours }
import ./amount { Amount }
import ./client_form { ClientForm }
import ./pay_slider { PaySlider }
import ../words { hours, money, progress }

type Form = closed | adding | editing(Client)

pub view Clients() {
  var open_form = Form.closed

  <section class="card">
    <header>
      <h2>"Your clients"</h2>
      if plan.month.clients.is_empty() {
        <button class="ghost small" on.click={plan.load_sample()}>"Load the sample"</button>
      }
      if not (plan.month.clients.is_empty() and plan.month.awaited.is_empty()) {
        <button class="ghost small" on.click={clear_all()}>"Clear all"</button>
      }
      <button class="small" on.click={@open_form = :adding}>
        <Icon name={icons.plus}/>"Add a client"
      </button>
    </header>
    if plan.month.clients.is_empty() {
      <p class="empty">
        "Add your first client, and say how they pay. Then slide them some hours."
      </p>
    } else {
      <Hint is_full={plan.month.free_hours() == 0}/>
    }
    <ul class="clients" style.--widest-pay="{longest_pay(plan.month.clients)}ch">
      for at, client in plan.month.clients key at {
        <ClientRow
          at={at}
          client={client}
          reach={plan.month.reach(at)}
          on.edit={@open_form = :editing(client)}
        />
      }
    </ul>
  </section>
  match @open_form {
    :closed => {}
    :adding => <ClientForm original={none} on.close={@open_form = :closed}/>
    :editing(client) => <ClientForm original={client} on.close={@open_form = :closed}/>
  }
}

// The characters in the most that any of them could pay, with cents. The pay always has that much
// room, so that a slider doesn't change its length in the middle of a drag.
fn longest_pay(clients: [Client]) -> Int {
  most = clients.map(it => it.pay_for(it.most_hours())).max() else 0
  money(most / 100 * 100 + 99).char_count()
}

fn clear_all() {
  var removed = List<Text>()
  if not plan.month.clients.is_empty() { removed.push("every client") }
  if not plan.month.awaited.is_empty() { removed.push("the payments from earlier months") }
  plan.clear()
  toasts.show("Removed {removed.join(" and ")}. Undo brings them back.")
}

// Both hints always take up room, so that the sliders don't jump in the middle of a drag.
view Hint(is_full: Bool) {
  <div class="hint" role="status">
    <p class.unseen={is_full}>
      "The line above a slider is the client's pay, and "
      <Icon name={icons.lock}/>
      " marks the hours that you've promised."
    </p>
    <p class.unseen={not is_full}>
      <b>"The month is full. Slide one client down to give another more."</b>
    </p>
  </div>
}

view ClientRow(at: Size, client: Client, reach: Hours, on.edit) {
  <li class="client tint-{client.color.name}">
    <div class="who">
      <h3><i class="dot"></i>{client.name}</h3>
      <p>{describe_deal(client.deal)}</p>
      if client.deal.block() > 1 {
        <p class="blocks">"Billed in blocks of {hours(client.deal.block())}"</p>
      }
      if describe_carried(client.deal) is some(carried) { <p class="carried"><b>{carried}</b></p> }
      <p>{describe_habit(client)}</p>
      <button class="link" aria-label="Edit {client.name}" on.click={on.edit()}>"Edit"</button>
    </div>
    <div class="controls">
      <button
        class="icon small"
        aria-label="One hour less for {client.name}"
        disabled={client.hours == 0}
        on.click={plan.set_hours(at, client.hours - 1)}
      >
        <Icon name={icons.minus}/>
      </button>
      <PaySlider at={at} client={client} reach={reach}/>
      <button
        class="icon small"
        aria-label="One hour more for {client.name}"
        disabled={client.hours == reach}
        on.click={plan.set_hours(at, client.hours + 1)}
      >
        <Icon name={icons.plus}/>
      </button>
    </div>
    <div class="outlook">
      <p class="next-hour">
        <b>"Next hour " <Amount cents={client.next_hour().earns()}/> ". "</b>
        <NextHourNote client={client}/>
      </p>
      short = client.work_short(client.hours)
      if short > 0 {
        <p class="badge danger">"{hours(short)} short of your promise"</p>
      }
    </div>
    <div class="earnings">
      <p class="pay"><Amount cents={client.pay()}/></p>
      <p>"for " <b>{hours(client.hours)}</b></p>
      if true_rate([client], preferences.interest) is some(rate) {
        <p><Amount cents={rate}/> "/h true"</p>
      }
    </div>
  </li>
}

fn describe_deal(deal: Deal) -> Text {
  match deal {
    :hourly(hourly) => "By the hour, up to {hours(hourly.offered)}"
    :milestones(milestones) => milestones.size.with_noun("milestone", "milestones")
    :retainer(retainer) => "Monthly fee for {hours(retainer.included)}"
  }
}

fn describe_carried(deal: Deal) -> Text? {
  match deal {
    :milestones([first, ..]) if first.done > 0 => "{first.name}: {progress(first)}"
    :retainer(retainer) if retainer.carried > 0 => "{hours(retainer.carried)} carried over"
    else => none
  }
}

fn describe_habit(client: Client) -> Text {
  if client.days_late == 0 { return "Pays on time" }
  "Pays {client.days_late.with_noun("day", "days")} late"
}

view NextHourNote(client: Client) {
  match client.next_hour() {
    :no_more_work => "They have no more work this month."
    :meeting => "It goes to unpaid meetings."
    :included_in_fee => "The monthly fee already covers it."
    :billed(0) => "They don't pay for more hours."
    :billed(_) => "They have {hours(client.most_hours() - client.hours)} more at that rate."
    :bills_block(count, _) => "It's billed as {hours(count)}, to the end of a block."
    :in_billed_block => "It's in a block that's already billed."
    :finishes(milestone) => "It finishes {milestone.name}."
    :toward(milestone, left) => {
      "{hours(left)} more finishes {milestone.name}, for " <Amount cents={milestone.fee}/> "."
    }
  }
}
