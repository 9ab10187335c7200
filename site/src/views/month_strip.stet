// Which month it is, how many hours it has and who has them.
import icons { Icon }
import locale
import ../month_actions
import ../plan
import ../rules/handover { Handover }
import ../rules/units { SomeHours }
import ./amount { Amount }
import ./finish_form { FinishForm }
import ./hours_bar { HoursBar, HoursLegend }
import ./number_field { NumberField }
import ../words { month_name }

pub view MonthStrip() {
  var finishing: Handover? = none

  <section class="card month full">
    <header>
      <div class="period">
        <button
          class="ghost icon small"
          aria-label="Previous month"
          on.click={plan.shift_period(-1)}
        >
          <Icon name={icons.chevron_left}/>
        </button>
        <h2>{month_name(plan.month.period)}</h2>
        <button class="ghost icon small" aria-label="Next month" on.click={plan.shift_period(1)}>
          <Icon name={icons.chevron_right}/>
        </button>
        <button class="small finish" on.click={@finishing = month_actions.begin_finishing()}>
          "Finish {locale.month_name(plan.month.period.month)}"
        </button>
      </div>
      <label class="inline-field">
        <NumberField
          aria-label="Hours in the month"
          number={plan.month.capacity}
          narrow={SomeHours.of}
          rule="Use whole hours, from 1 to 744."
          on.enter={month_actions.resize(value)}
        />
        <span>"hours, earning " <b><Amount cents={plan.month.pay()}/></b></span>
      </label>
      <HoursLegend month={plan.month}/>
    </header>
    <HoursBar month={plan.month} label="The month's hours"/>
  </section>
  if @finishing is some(offered) {
    <FinishForm offered={offered} on.close={@finishing = none}/>
  }
}
