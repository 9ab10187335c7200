// The month that's being planned. Every change to it is kept in the browser, and can be undone.
import locale
import storage
import time { YearMonth }
import extra/undo
import ./rules/client { Client }
import ./rules/handover { Handover }
import ./rules/month { Month }
import ./rules/sample { sample_month }
import ./rules/suggestions { Change, Suggestion, changes_between }
import ./rules/units { SomeHours }

var opened_in = this_month()
var history = undo.History<Month>.new()

// The client whose slider is being dragged. A whole drag is one step to undo.
var dragged: Size? = none

// The month under a finger that's still dragging. It's shown but not kept, since the browser may
// yet take the finger for a scroll.
var previewed: Month? = none

// Undo would erase what another tab has done, so a change there ends the history here.
live stored = storage.slot("plan", sample_month(@opened_in), on.outside_change: forget_history())

pub live month = @previewed else @stored.value
pub live is_sample = @stored.found is none
pub live is_unreadable = @stored.is_unreadable
pub live has_failed = @stored.has_failed
pub live can_undo = @history.can_undo()
pub live can_redo = @history.can_redo()

fn this_month() -> YearMonth {
  now = Clock.now()
  (locale.local_date(now) else time.date(now)).year_month()
}

fn forget_history() {
  end_drag()
  @history.clear()
}

// After a failed save, this tab no longer follows the others. `set` would then write over what
// they've saved, which `change` refuses to do.
fn keep(next: Month) { @stored.change(it => it = copy next) }

pub fn change_to(next: Month) {
  end_drag()
  if next == @month { return }
  @history.record(@month)
  keep(next)
}

fn after_sliding(at: Size, hours: Int) -> Month {
  var next = @stored.value
  next.slide(at, hours)
  next
}

pub fn set_hours(at: Size, hours: Int) { change_to(after_sliding(at, hours)) }

pub fn drag(at: Size, hours: Int) {
  next = after_sliding(at, hours)
  if next == @month { return }
  if @dragged != at { @history.record(@month) }
  @dragged = at
  keep(next)
}

pub fn preview(at: Size, hours: Int) { @previewed = after_sliding(at, hours) }

pub fn end_drag() { (@dragged, @previewed) = (none, none) }

pub fn step_back() {
  end_drag()
  var shown = copy @month
  if @history.undo(edit shown) { keep(shown) }
}

pub fn step_forward() {
  end_drag()
  var shown = copy @month
  if @history.redo(edit shown) { keep(shown) }
}

// A suggestion is only known to be fair for the month that it was made from.
pub fn accept(suggestion: Suggestion) {
  if suggestion.before == @month { change_to(suggestion.after) }
}

// The ticks are only known to be right for the month that they were made for.
pub fn can_finish(handover: Handover) -> Bool { handover.finished == @month }

// Returns the hours that had to go.
pub fn resize(capacity: SomeHours) -> List<Change> {
  var next = copy @month
  next.resize(capacity)
  cuts = changes_between(@month.clients, next.clients)
  change_to(next)
  cuts
}

pub fn shift_period(months: Int) {
  var next = copy @month
  next.period = next.period.plus_months(months) else return
  change_to(next)
}

// `replacing` is the client's name before this edit. If another tab has renamed or removed them
// since, this adds a client.
pub fn put_client(client: Client, replacing: Str?) {
  var next = copy @month
  if replacing is some(name) and next.position_of(name) is some(at) {
    next.revise(at, client)
  } else {
    next.add(client)
  }

  change_to(next)
}

pub fn remove_client(name: Str) {
  var next = copy @month
  at = next.position_of(name) else return
  next.remove(at)
  change_to(next)
}

pub fn clear() { change_to(Month.empty(@month.period, @month.capacity)) }

pub fn load_sample() {
  var next = sample_month(@month.period)
  next.awaited = @month.awaited
  change_to(next)
}
