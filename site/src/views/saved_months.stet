// The screen that lists the saved months, each with the result of its test.
import icons { Icon }
import widgets/toasts
import ../plan
import ../preferences
import ../rules/loss { lose_biggest }
import ../rules/month { Month }
import ../rules/rates { true_rate }
import ../shelf { SavedMonth }
import ./amount { Amount }
import ./stress_test { StressTest, Verdict }
import ./words { month_name }

const plan_title = "The current plan"

// `chosen` is the name of the saved month to test. If there's no such month, the plan is tested.
pub view SavedMonths(edit chosen: Text, on.open) {
  live shown = shelf.find(@chosen)

  fn open(saved: SavedMonth) {
    if saved.month != plan.month {
      copy_name = shelf.set_aside(plan.month, month_name(plan.month.period)) catch _ {
        toasts.show(explain_refusal(saved), kind: :error, duration: 10s)
        return
      }

      plan.change_to(saved.month)
      toasts.show(explain_opening(saved, copy_name))
    }

    on.open()
  }

  <div class="saved-months">
    <ul aria-label="Months" tabindex="-1">
      <li class="card" class.chosen={@shown is none}>
        <Summary
          title={plan_title}
          month={plan.month}
          aria-pressed={@shown is none}
          on.click={@chosen = ""}
        />
      </li>
      for saved in shelf.months {
        <li class="card saved" class.chosen={saved.name == @chosen}>
          <Summary
            title={saved.name}
            month={saved.month}
            aria-pressed={saved.name == @chosen}
            on.click={@chosen = saved.name}
          />
          <div class="row">
            <button class="small" aria-label="Open {saved.name}" on.click={open(saved)}>
              "Open"
            </button>
            <button
              class="ghost icon small end"
              aria-label="Delete {saved.name}"
              on.click={delete(saved)}
            >
              <Icon name={icons.trash_2}/>
            </button>
          </div>
        </li>
      }
      if shelf.damaged_count > 0 {
        <li>
          <div class="alert warning" role="alert">
            "{shelf.damaged_count.with_noun("saved month", "saved months")} "
            "couldn't be read, and can't be listed."
          </div>
        </li>
      }
      if shelf.months.is_empty() {
        <li class="empty">
          "Save a month, and it stays here with its test, to compare with others."
        </li>
      }
    </ul>
    <StressTest
      key={@shown?.name else ""}
      month={@shown?.month else plan.month}
      title={@shown?.name else plan_title}
    />
  </div>
}

fn explain_opening(saved: SavedMonth, copy_name: Text?) -> Text {
  name = copy_name else return "Opened {saved.name}. Undo brings back the plan that you had."
  "Opened {saved.name}. The plan that you had is saved as “{name}”, and Undo brings it back."
}

fn explain_refusal(saved: SavedMonth) -> Text {
  "{saved.name} wasn't opened, because this browser couldn't keep a copy of your plan. If its storage is full, delete a saved month to make room."
}

action delete(saved: SavedMonth) {
  overlap if running

  shelf.delete(saved.name)
  if await toasts.show_with_button("Deleted {saved.name}.", "Restore") { shelf.restore(saved) }
}

view Summary(title: Str, month: Month, ...button) {
  live loss = lose_biggest(month)

  <button class="plain summary" ...>
    <b>{title}</b>
    <span class="pay"><Amount cents={month.pay()}/></span>
    <small class="muted">
      {month_name(month.period)}
      if true_rate(month.clients, preferences.interest) is some(rate) {
        " · " <Amount cents={rate}/> "/h true"
      }
    </small>
    if @loss is some(loss) { <small class="verdict"><Verdict loss={loss}/></small> }
  </button>
}
