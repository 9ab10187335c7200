// The dialog in which a client is added or edited.
import calls
import editing { Draft }
import form_state
import icons { Icon }
import widgets/dialog
import widgets/toasts
import ../plan
import ../rules/client { Client, Color }
import ../rules/entry { DealEntry, Entry, MilestoneEntry, RetainerEntry }
import ../rules/month { StillCarried, refusal_of_new_deal }
import ../rules/units { Block }
import ../words { hours }

// `original` is none for a new client. A stray click outside doesn't throw away what's been typed.
pub view ClientForm(original: Client?, on.close) {
  live saved = original.map(it => Entry.of(latest(it)))
  var draft = Draft.of(@saved).preset((edit new) => if original is none {
    new.color.set(unused_color())
    new.terms.set(30)
  })

  var problem: Text? = none
  live is_gone = original is some(client) and plan.month.position_of(client.name) is none
  live title = if original is some(client) { "Edit {client.name}" } else { "New client" }

  // This asks the rule that a save would meet, as soon as she picks another way of paying, so that
  // she doesn't fill that in for nothing.
  live refusal: Text? = if original is some(client) and not @is_gone {
    refusal_of_new_deal(latest(client), @draft.deal.retainer.is_on()).map(explain_carried)
  } else {
    none
  }

  fn save_edit(change: calls.Edit<Entry>) { save(form_state.typed(change)) }

  fn save(entry: Entry) {
    @problem = entry.problem(plan.month.clients.filter(it => it.name != original?.name))
    if @problem is not none { return }
    plan.put_client(entry.client(), original?.name) catch StillCarried(refused) {
      // A refusal that's already showing goes when its cause does, which a problem wouldn't.
      if @refusal is none { @problem = explain_carried(refused) }
      return
    }

    on.close()
  }

  fn remove(name: Str) {
    plan.remove_client(name)
    toasts.show("Removed {name}. Undo brings them back.")
    on.close()
  }

  <dialog.AlertDialog class="client-form" role="dialog" aria-label={@title} on.close={on.close()}>
    <form
      edits={edit @draft}
      key={@title}
      on.submit={if @saved is none { save(form) } else { save_edit(form) }}
      on.input={@problem = none}
    >
      <h2>{@title}</h2>
      <div class="fields">
        <label>"Name" <input value={edit @draft.name} autofocus/></label>
        <label>
          "Color"
          <select value={edit @draft.color}>
            for color in Color.all { <option value={color.name}>{color.name}</option> }
          </select>
        </label>
      </div>
      <DealFields deal={edit @draft.deal}/>
      <div class="fields">
        <label>
          "Hours of work promised"
          <input inputmode="numeric" placeholder="0" value={edit @draft.promised}/>
        </label>
        <label>
          "Hours of unpaid meetings"
          <input inputmode="numeric" placeholder="0" value={edit @draft.meetings}/>
        </label>
        <label>
          "Days until an invoice is due"
          <input inputmode="numeric" placeholder="0" value={edit @draft.terms}/>
        </label>
        <label>
          "Days late, as a rule"
          <input inputmode="numeric" placeholder="0" value={edit @draft.days_late}/>
        </label>
      </div>
      if (@refusal else @problem) is some(problem) {
        <p class="alert danger" role="alert">{problem}</p>
      }
      if original is some(client) and @is_gone {
        <p class="alert warning" role="alert">
          "{client.name} has been renamed or removed in another tab."
        </p>
      }
      <footer>
        if original is some(client) and not @is_gone {
          <button type="button" class="ghost danger remove" on.click={remove(client.name)}>
            "Remove client"
          </button>
        }
        <button type="button" on.click={on.close()}>"Cancel"</button>
        <button class="primary">
          if @is_gone { "Add as a new client" } else { "Save client" }
        </button>
      </footer>
    </form>
  </dialog.AlertDialog>
}

// The form follows this, so saving it doesn't undo what another tab has changed meanwhile.
fn latest(client: Client) -> Client {
  plan.month.clients.first_where(it => it.name == client.name) else client
}

fn explain_carried(refusal: StillCarried) -> Text {
  "{refusal.client} has {hours(refusal.hours)} carried over, which their monthly fee has already bought. To change how they pay, first work those hours and finish the month, or save them as 0."
}

fn unused_color() -> Color {
  Color.all.min_by(color => plan.month.clients.count(it => it.color == color)) else :blue
}

view DealFields(edit deal: Draft<DealEntry>) {
  <div class="deal">
    <label>
      "They pay"
      <select value={edit @deal}>
        <option value="" disabled>"Choose…"</option>
        <option value="hourly">"By the hour"</option>
        <option value="milestones">"By the finished milestone"</option>
        <option value="retainer">"A monthly fee"</option>
      </select>
    </label>
    if @deal.hourly.is_on() {
      <div class="fields">
        <label>"Hourly rate" <input inputmode="decimal" value={edit @deal.hourly.rate}/></label>
        <label>
          "Hours of work available" <input inputmode="numeric" value={edit @deal.hourly.offered}/>
        </label>
        <BlockField block={edit @deal.hourly.block}/>
      </div>
    }
    if @deal.milestones.is_on() { <MilestoneFields rows={edit @deal.milestones}/> }
    if @deal.retainer.is_on() { <RetainerFields retainer={edit @deal.retainer}/> }
    if @deal.hourly.is_on() or @deal.retainer.is_on() {
      <small class="muted">
        "A block is a number of hours. They pay for the whole of any that you begin."
      </small>
    }
  </div>
}

view MilestoneFields(edit rows: Draft<List<MilestoneEntry>>) {
  for at, row in @rows {
    <div class="milestone">
      <label>"Milestone {at + 1}" <input value={edit @rows[at].name}/></label>
      <label>
        "Hours"
        <input
          aria-label="Hours of milestone {at + 1}"
          inputmode="numeric"
          value={edit @rows[at].hours}
        />
      </label>
      <label>
        "Fee"
        <input
          aria-label="Fee for milestone {at + 1}"
          inputmode="decimal"
          value={edit @rows[at].fee}
        />
      </label>
      <button
        type="button"
        class="ghost icon"
        aria-label="Remove milestone {at + 1}"
        on.click={_ = @rows.remove(at)}
      >
        <Icon name={icons.x}/>
      </button>
    </div>
    if at == 0 {
      <label class="inline-field">
        "Hours already done"
        <input inputmode="numeric" placeholder="0" value={edit @rows[at].done}/>
      </label>
    }
  }
  <div class="row">
    <button type="button" class="small" on.click={@rows.add().id.set(Random.below(1 << 50))}>
      "Add a milestone"
    </button>
    <small class="muted">"They're worked on in order."</small>
  </div>
}

view RetainerFields(edit retainer: Draft<RetainerEntry>) {
  <div class="fields">
    <label>"Monthly fee" <input inputmode="decimal" value={edit @retainer.fee}/></label>
    <label>"Hours included" <input inputmode="numeric" value={edit @retainer.included}/></label>
    <label>
      "Rate for extra hours"
      <input inputmode="decimal" placeholder="Unpaid" value={edit @retainer.extra_rate}/>
    </label>
    <label>
      "Extra hours available"
      <input inputmode="numeric" placeholder="0" value={edit @retainer.extra_offered}/>
    </label>
    <label>
      "Hours carried over"
      <input inputmode="numeric" placeholder="0" value={edit @retainer.carried}/>
    </label>
    <BlockField block={edit @retainer.block}/>
  </div>
  <small class="muted">
    "The included hours always count as promised. Hours carried over are promised on top."
  </small>
}

// Stet's own message for an entry such as 2.5 wouldn't give the range.
view BlockField(edit block: Draft<Block?>) {
  live is_refused = @block.value() is none and not @block.text().is_blank()

  <label>
    "Billed in blocks of"
    <input
      inputmode="numeric"
      placeholder="1"
      value={edit @block}
      form-problem={if @is_refused { "Use whole hours, from 1 to 40." } else { none }}
    />
  </label>
}
