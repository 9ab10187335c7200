// The month that's being planned. Every change to it is kept in the browser, and can be undone.
import locale
import storage
import time { YearMonth }
import extra/undo
import ./rules/client { Client }
import ./rules/handover { Handover }
import ./rules/month { Month }
import ./rules/sample { sample_month }
import ./rules/suggestions { Suggestion }
import ./rules/units { SomeHours }
import ./rules/change

var opened_in = this_month()
var history = undo.History<Month>.new()

// What the drag that's under way has done to the plan. views/drag.stet tells how a drag goes. It
// has both parts only if a mouse and a finger are dragging at once.
data Drag {
  // The client whose slides are kept as they come, and all join one step to undo.
  sliding: Size? = none,
  // The month under a finger, which is shown but not kept.
  preview: Month? = none,
}

var drag = Drag {}

// Undo would erase what another tab has done, so a change there ends the history here.
live stored = storage.slot("plan", sample_month(@opened_in), on.outside_change: forget_history())

pub live month = @drag.preview else @stored.value
pub live is_sample = @stored.found is none
pub live is_unreadable = @stored.is_unreadable
pub live has_failed = @stored.has_failed
pub live can_undo = @history.can_undo()
pub live can_redo = @history.can_redo()

fn this_month() -> YearMonth {
  now = Clock.now()
  (locale.local_date(now) else time.date(now)).year_month()
}

fn forget_history() {
  end_drag()
  @history.clear()
}

// After a failed save, this tab no longer follows the others. `set` would then write over what
// they've saved, which `change` refuses to do.
fn keep(next: Month) { @stored.change(it => it = copy next) }

pub fn change_to(next: Month) {
  end_drag()
  if next == @month { return }
  @history.record(@month)
  keep(next)
}

// Other changes start from the month that's shown. This leaves out any preview, or a slide would
// keep the hours of a finger on another slider, which the browser may yet take for a scroll.
fn after_sliding(at: Size, hours: Int) -> Month {
  var next = @stored.value
  next.slide(at, hours)
  next
}

// Keeps the hours, as a step of their own.
pub fn set_hours(at: Size, hours: Int) { change_to(after_sliding(at, hours)) }

// Keeps the hours, in one step with the rest of the drag.
pub fn slide_hours(at: Size, hours: Int) {
  next = after_sliding(at, hours)
  if next == @month { return }
  if @drag.sliding != at { @history.record(@month) }
  @drag.sliding = at
  keep(next)
}

// Only shows the hours, until the drag ends.
pub fn preview_hours(at: Size, hours: Int) { @drag.preview = after_sliding(at, hours) }

pub fn end_drag() { @drag = Drag {} }

pub fn step_back() {
  end_drag()
  var shown = copy @month
  if @history.undo(edit shown) { keep(shown) }
}

pub fn step_forward() {
  end_drag()
  var shown = copy @month
  if @history.redo(edit shown) { keep(shown) }
}

// A suggestion is only known to be fair for the month that it was made from.
pub fn accept(suggestion: Suggestion) {
  if suggestion.before == @month { change_to(suggestion.after) }
}

// The ticks are only known to be right for the month that they were made for.
pub fn can_finish(handover: Handover) -> Bool { handover.finished == @month }

// Returns the hours that had to go.
pub fn resize(capacity: SomeHours) -> List<change.Change> {
  var next = copy @month
  next.resize(capacity)
  cuts = change.changes_between(@month.clients, next.clients)
  change_to(next)
  cuts
}

pub fn shift_period(months: Int) {
  var next = copy @month
  next.period = next.period.plus_months(months) else return
  change_to(next)
}

// `replacing` is the client's name before this edit. If another tab has renamed or removed them
// since, this adds a client.
pub fn put_client(client: Client, replacing: Str?) {
  var next = copy @month
  if replacing is some(name) and next.position_of(name) is some(at) {
    next.revise(at, client)
  } else {
    next.add(client)
  }

  change_to(next)
}

pub fn remove_client(name: Str) {
  var next = copy @month
  at = next.position_of(name) else return
  next.remove(at)
  change_to(next)
}

pub fn clear() { change_to(Month.empty(@month.period, @month.capacity)) }

pub fn load_sample() {
  var next = sample_month(@month.period)
  next.awaited = @month.awaited
  change_to(next)
}
