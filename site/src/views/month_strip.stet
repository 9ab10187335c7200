// Which month it is, how many hours it has and who has them.
import icons { Icon }
import locale
import widgets/toasts
import ../plan
import ../rules/handover { Handover }
import ../rules/suggestions { Change }
import ../rules/units { SomeHours }
import ../shelf { SavedMonth }
import ./amount { Amount }
import ./finish_form { FinishForm, explain_refusal, finished_name }
import ./hours_bar { HoursBar, HoursLegend }
import ./number_field { NumberField }
import ./save_form
import ./words { hours, month_name }

pub view MonthStrip() {
  var finishing: Handover? = none

  fn begin_finishing() {
    @finishing = Handover.of(plan.month) catch refusal {
      toasts.show(explain_refusal(plan.month.period, refusal), kind: :error, duration: 10s)
      return
    }
  }

  <section class="card month full">
    <header>
      <div class="period">
        <button
          class="ghost icon small"
          aria-label="Previous month"
          on.click={plan.shift_period(-1)}
        >
          <Icon name={icons.chevron_left}/>
        </button>
        <h2>{month_name(plan.month.period)}</h2>
        <button class="ghost icon small" aria-label="Next month" on.click={plan.shift_period(1)}>
          <Icon name={icons.chevron_right}/>
        </button>
        <button class="small finish" on.click={begin_finishing()}>
          "Finish {locale.month_name(plan.month.period.month)}"
        </button>
      </div>
      <label class="inline-field">
        <NumberField
          aria-label="Hours in the month"
          number={plan.month.capacity}
          narrow={SomeHours.of}
          rule="Use whole hours, from 1 to 744."
          on.enter={report_cuts(plan.resize(value))}
        />
        <span>"hours, earning " <b><Amount cents={plan.month.pay()}/></b></span>
      </label>
      <HoursLegend month={plan.month}/>
    </header>
    <HoursBar month={plan.month} label="The month's hours"/>
  </section>
  if @finishing is some(offered) {
    <FinishForm offered={offered} on.confirm={finish(value)} on.close={@finishing = none}/>
  }
}

fn finish(handover: Handover) {
  if not plan.can_finish(handover) { return }
  save_form.shelve(SavedMonth {
    name: finished_name(handover.finished.period),
    month: handover.finished,
  })

  plan.change_to(handover.next_month())
  report_cuts(handover.cuts())
}

fn report_cuts(cuts: [Change]) {
  if cuts.is_empty() { return }
  taken = cuts.map(it => "{hours(-it.hours())} from {it.after.name}")
  toasts.show("To fit, this took {locale.list(taken)}.{promise_note(cuts)}", duration: 10s)
}

fn promise_note(cuts: [Change]) -> Text {
  broken = cuts.filter(it => it.promised_work_taken() > 0)
  var taken = List<Text>()
  for at, cut in broken.sorted_by(it => -it.promised_work_taken()) {
    of_what = if at == 0 { " of promised work" } else { "" }
    taken.push("{hours(cut.promised_work_taken())}{of_what} from {cut.after.name}")
  }

  if taken.is_empty() { "" } else { " That took {locale.list(taken)}." }
}
