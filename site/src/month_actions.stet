// What she does to a whole month: saving, deleting, opening, finishing and resizing it. Each action
// changes the plan or the saved months, and shows its own notice.
import locale
import time { YearMonth }
import widgets/toasts
import ./plan
import ./rules/carry { time_next_month }
import ./rules/handover { Handover, Refusal }
import ./rules/suggestions
import ./rules/units { SomeHours, hours_in_longest_month }
import ./shelf { CopyNotStored, SavedMonth }
import ./words { hours, month_name }
import ./rules/change

pub fn save(saved: SavedMonth) {
  if shelf.save(saved) is some(replaced) { offer_restore("Replaced {saved.name}.", replaced) }
}

pub fn delete(saved: SavedMonth) {
  shelf.delete(saved.name)
  offer_restore("Deleted {saved.name}.", saved)
}

// It's in no view, so that its notice outlasts the dialog or the row that led to it.
action offer_restore(notice: Text, lost: SavedMonth) {
  overlap if running

  if await toasts.show_with_button(notice, "Restore") { shelf.restore(lost) }
}

// Makes a saved month the plan, once the one that she had is safe. Returns false if it's refused.
pub fn open(saved: SavedMonth) -> Bool {
  if saved.month == plan.month { return true }
  copy_name = shelf.set_aside(plan.month, month_name(plan.month.period)) catch CopyNotStored(_) {
    toasts.show(why_not_opened(saved), kind: :error, duration: 10s)
    return false
  }

  plan.change_to(saved.month)
  toasts.show(opening_notice(saved, copy_name))
  true
}

fn opening_notice(saved: SavedMonth, copy_name: Text?) -> Text {
  name = copy_name else return "Opened {saved.name}. Undo brings back the plan that you had."
  "Opened {saved.name}. The plan that you had is saved as “{name}”, and Undo brings it back."
}

fn why_not_opened(saved: SavedMonth) -> Text {
  "{saved.name} wasn't opened, because this browser couldn't keep a copy of your plan. If its storage is full, delete a saved month to make room."
}

// Returns what she's asked to confirm, or none if the plan can't be finished. It changes nothing.
pub fn begin_finishing() -> Handover? {
  Handover.of(plan.month) catch refusal {
    toasts.show(why_not_finished(plan.month.period, refusal), kind: :error, duration: 10s)
    return none
  }
}

// Saves the month that's finished, and opens the next.
pub fn finish(handover: Handover) {
  if not plan.can_finish(handover) { return }
  save(SavedMonth { name: finished_name(handover.finished.period), month: handover.finished })
  plan.change_to(handover.next_month())
  report_cuts(handover.cuts())
}

pub fn finished_name(period: YearMonth) -> Text { "{month_name(period)} (finished)" }

fn why_not_finished(period: YearMonth, refusal: Refusal) -> Text {
  why = match refusal {
    :undatable => "Payments can't be dated for a month after 9997."
    :too_much_work(clients) => {
      totals = clients.map(it => "{hours(time_next_month(it))} for {it.name}")
      "Next month's work and meetings would come to {locale.list(totals)}, and no month has more than {hours(hours_in_longest_month)}."
    }
  }

  "{locale.month_name(period.month)} can't be finished. {why}"
}

pub fn resize(capacity: SomeHours) { report_cuts(plan.resize(capacity)) }

fn report_cuts(cuts: [change.Change]) {
  if cuts.is_empty() { return }
  taken = cuts.map(it => "{hours(-it.hours())} from {it.after.name}")
  toasts.show("To fit, this took {locale.list(taken)}.{broken_promises_note(cuts)}", duration: 10s)
}

fn broken_promises_note(cuts: [change.Change]) -> Text {
  broken = cuts.filter(it => it.promised_work_taken() > 0)
  var taken = List<Text>()
  for at, cut in broken.sorted_by(it => -it.promised_work_taken()) {
    of_what = if at == 0 { " of promised work" } else { "" }
    taken.push("{hours(cut.promised_work_taken())}{of_what} from {cut.after.name}")
  }

  if taken.is_empty() { "" } else { " That took {locale.list(taken)}." }
}
