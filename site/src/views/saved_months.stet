// The screen that lists the saved months, each with the result of its test.
import icons { Icon }
import ../month_actions
import ../plan
import ../preferences
import ../rules/loss { lose_biggest }
import ../rules/month { Month }
import ../rules/rates { true_rate }
import ../shelf
import ./amount { Amount }
import ./stress_test { StressTest, Verdict }
import ../words { month_name }

const plan_title = "The current plan"

// `chosen` is the name of the saved month to test. If there's no such month, the plan is tested.
pub view SavedMonths(edit chosen: Text, on.open) {
  live shown = shelf.find(@chosen)

  <div class="saved-months">
    <ul aria-label="Months" tabindex="-1">
      <li class="card" class.chosen={@shown is none}>
        <Summary
          title={plan_title}
          month={plan.month}
          aria-pressed={@shown is none}
          on.click={@chosen = ""}
        />
      </li>
      for saved in shelf.months {
        <li class="card saved" class.chosen={saved.name == @chosen}>
          <Summary
            title={saved.name}
            month={saved.month}
            aria-pressed={saved.name == @chosen}
            on.click={@chosen = saved.name}
          />
          <div class="row">
            <button
              class="small"
              aria-label="Open {saved.name}"
              on.click={if month_actions.open(saved) { on.open() }}
            >
              "Open"
            </button>
            <button
              class="ghost icon small end"
              aria-label="Delete {saved.name}"
              on.click={month_actions.delete(saved)}
            >
              <Icon name={icons.trash_2}/>
            </button>
          </div>
        </li>
      }
      if shelf.damaged_count > 0 {
        <li>
          <div class="alert warning" role="alert">
            "{shelf.damaged_count.with_noun("saved month", "saved months")} "
            "couldn't be read, and can't be listed."
          </div>
        </li>
      }
      if shelf.months.is_empty() {
        <li class="empty">
          "Save a month, and it stays here with its test, to compare with others."
        </li>
      }
    </ul>
    <StressTest
      key={@shown?.name else ""}
      month={@shown?.month else plan.month}
      title={@shown?.name else plan_title}
    />
  </div>
}

view Summary(title: Str, month: Month, ...button) {
  live loss = lose_biggest(month)

  <button class="plain summary" ...>
    <b>{title}</b>
    <span class="pay"><Amount cents={month.pay()}/></span>
    <small class="muted">
      {month_name(month.period)}
      if true_rate(month.clients, preferences.interest) is some(rate) {
        " · " <Amount cents={rate}/> "/h true"
      }
    </small>
    if @loss is some(loss) { <small class="verdict"><Verdict loss={loss}/></small> }
  </button>
}
