// The control that lies over a client's slider, and all that happens between landing on it and
// lifting.
//
// The mouse and the keys change the plan as they go, and a whole drag is one step to undo.
//
// A finger or a pen can't, since the browser moves the thumb as soon as one lands, before it knows
// whether the page will scroll. So its hours wait here:
// 1. It lands, and is taken for a tap. Its hours follow the thumb, but aren't shown.
// 2. If it moves sideways it's a drag, and the plan previews its hours without keeping them.
// 3. If it lifts from a tap or a drag, the plan keeps its hours as one step to undo.
// 4. If the browser takes it first, to scroll or for a call, its hours are dropped. The thumb may
//    go on following it, so the slider is ignored until the touch ends.
import browser
import ../plan
import ../rules/client { Client }
import ../words { money }

// A finger that stays within this many pixels is tapping, as it is for Chromium.
const slack = 15.0

// One that's `unclear` is no tap, but may still become a drag.
type Gesture = tap | unclear | drag

// It landed at `x` and `y`, and has taken the thumb to `hours`.
data Finger { x: F64, y: F64, gesture: Gesture = :tap, hours: Int? = none }

fn Finger.rule_out_tap(edit self) {
  if @gesture == :tap { @gesture = :unclear }
}

fn Finger.move_to(edit self, x: F64, y: F64) {
  (across, down) = ((x - @x).abs(), (y - @y).abs())
  if @gesture == :drag or max(across, down) <= slack { return }
  @gesture = if across > down { :drag } else { :unclear }
}

// What's moving the thumb.
type Mover = mouse_or_keys | finger(Finger) | scroll

// `at` is the client's position in the plan.
pub view DragInput(at: Size, client: Client) {
  var mover = Mover.mouse_or_keys

  fn pointer_landed(event: PointerEvent) {
    @mover = if event.touch or event.pen {
      :finger(Finger { x: event.client_x, y: event.client_y })
    } else {
      :mouse_or_keys
    }
  }

  // A finger's touch event follows its pointer event, and shows what that can't. One that joins a
  // scroll has had no pointer event, and one that catches a gliding page can't be canceled.
  fn check_for_scroll(touch: EventHandle) {
    if edit @mover is :finger(finger) {
      if browser.event_of(touch)?.cancelable == false { finger.rule_out_tap() }
    } else {
      @mover = :scroll
    }
  }

  fn pointer_moved(event: PointerEvent) {
    if edit @mover is :finger(finger) { finger.move_to(event.client_x, event.client_y) }
    preview_if_dragging()
  }

  fn thumb_moved(hours: Int) {
    match edit @mover {
      :mouse_or_keys => plan.slide_hours(at, hours)
      :finger(finger) => finger.hours = hours
      :scroll => {}
    }

    preview_if_dragging()
  }

  fn preview_if_dragging() {
    if @mover is :finger(finger) and finger.gesture == :drag and finger.hours is some(hours) {
      plan.preview_hours(at, hours)
    }
  }

  fn pointer_lifted() {
    if @mover is :finger(finger)
        and finger.gesture is :tap | :drag
        and finger.hours is some(hours) {
      plan.set_hours(at, hours)
    }

    reset()
  }

  fn pointer_taken_by_browser() {
    if @mover is :finger(_) { @mover = :scroll }
    plan.end_drag()
  }

  fn reset() {
    @mover = :mouse_or_keys
    plan.end_drag()
  }

  <input
    type="range"
    aria-label="Hours for {client.name}"
    aria-valuetext="{client.hours} hours, paying {money(client.pay())}"
    min="0"
    max={client.most_hours()}
    value={Int(client.hours)}
    on.pointerdown={pointer_landed(event)}
    on.touchstart={check_for_scroll(event.handle)}
    on.pointermove={pointer_moved(event)}
    on.input={thumb_moved(value)}
    on.pointerup={pointer_lifted()}
    on.pointercancel={pointer_taken_by_browser()}
    on.change={plan.end_drag()}
    on.touchend={reset()}
    on.touchcancel={reset()}
  />
}
