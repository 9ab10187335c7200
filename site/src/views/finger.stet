// A finger or a pen on a slider. The browser moves the thumb as soon as one lands, before it knows
// whether the page will scroll. So the hours wait here until it lifts.

// A finger that stays within this many pixels is tapping, as it is for Chromium.
const slack = 15.0

// One that's `unclear` is no tap, but may still become a drag.
type Gesture = tap | unclear | drag | scroll

pub type Finger { x: F64, y: F64, gesture: Gesture, pub hours: Int? = none }

pub fn Finger.landing_at(x: F64, y: F64) -> Finger { Finger { x, y, gesture: :tap } }

pub fn Finger.scrolling() -> Finger { Finger { x: 0.0, y: 0.0, gesture: :scroll } }

pub fn Finger.rule_out_tap(edit self) {
  if @gesture == :tap { @gesture = :unclear }
}

pub fn Finger.move_to(edit self, x: F64, y: F64) {
  (across, down) = ((x - @x).abs(), (y - @y).abs())
  if @gesture is :drag | :scroll or max(across, down) <= slack { return }
  @gesture = if across > down { :drag } else { :unclear }
}

// The hours to show while it's down.
pub fn Finger.dragged_hours(self) -> Int? {
  if @gesture == :drag { @hours } else { none }
}

// The hours to keep when it lifts.
pub fn Finger.chosen_hours(self) -> Int? {
  if @gesture is :tap | :drag { @hours } else { none }
}
