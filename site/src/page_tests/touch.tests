// The sliders under a finger, on a phone.
import random
import test_tabs { BrowserTab, css, open_blank_tab }
import ./reading { client_hours, month_pay, read }
import ./steps { open_sample }

with test_tabs

const northlight = "Hours for Northlight Labs"
const sample_hours = "48 27 23 20 14 24"

fn open_phone() -> BrowserTab {
  tab = open_blank_tab()
  tab.add_touch_screen()
  tab.resize(390, 800)
  tab.visit("/")
  tab
}

// Brings it to the middle of the screen, where a finger has room to move either way.
fn center(tab: BrowserTab, control: Str) {
  tab.hover(control)
  tab.scroll_by(control, 0.0, tab.bounding_box(control).y - 450.0)
}

// Drags a thumb, which is 20 pixels wide, and keeps the finger down. 0 is the slider's left end,
// and 1 is its right.
fn drag_and_hold(tab: BrowserTab, slider: Str, from: F64, to: F64) {
  center(tab, slider)
  width = tab.bounding_box(slider).width
  tab.finger_down(slider, 10.0 + (width - 20.0) * from, 14.0)
  tab.finger_move(slider, width * to, 14.0)
}

// Puts a finger `share` of the way along a control, and takes it through `path`, whose points are
// pixels from there. Returns how far the page scrolled.
fn swipe(tab: BrowserTab, control: Str, share: F64, path: [(F64, F64)]) -> F64 {
  center(tab, control)
  box = tab.bounding_box(control)
  x = box.width * share
  tab.finger_down(control, x, 14.0)
  for (right, down) in path {
    scrolled = box.y - tab.bounding_box(control).y
    tab.finger_move(control, (x + right).clamp(-box.x, 389.0 - box.x), 14.0 + down + scrolled)
  }

  tab.finger_up()
  (box.y - tab.bounding_box(control).y).abs()
}

test "scrolling from the middle of each slider changes nothing" {
  set_time_limit(120s)
  tab = open_phone()
  for down in [-120.0, 120.0] {
    for name in read(tab, ".client h3") {
      expect swipe(tab, "Hours for {name}", 0.5, [(0.0, down)]) > 0.0
      expect client_hours(tab) == sample_hours
    }
  }

  expect month_pay(tab) == "$10,835" and tab.is_disabled("Undo")
  tab.reload()
  expect client_hours(tab) == sample_hours and month_pay(tab) == "$10,835"
}

test "a tap and a sideways drag are each one step, and scrolling leaves Redo on offer" {
  set_time_limit(120s)
  tab = open_phone()
  tab.tap(northlight)
  expect client_hours(tab) == "48 27 14 20 14 24" and month_pay(tab) == "$9,845"
  tab.click("Undo")
  expect client_hours(tab) == sample_hours and tab.is_disabled("Undo")
  _ = swipe(tab, northlight, 0.83, [(-220.0, 0.0)])
  expect client_hours(tab) == "48 27 0 20 14 24" and month_pay(tab) == "$9,295"
  tab.click("Undo")
  expect client_hours(tab) == sample_hours and tab.is_disabled("Undo")
  expect swipe(tab, northlight, 0.5, [(0.0, -120.0)]) > 0.0
  expect tab.is_enabled("Redo")
  tab.click("Redo")
  expect client_hours(tab) == "48 27 0 20 14 24"
}

// All that scrolling has to leave as it was.
fn plan_state(tab: BrowserTab) -> List<Text> {
  thumbs = read(tab, ".client h3").map(name => tab.value("Hours for {name}"))
  history = "Undo {tab.is_enabled("Undo")}, Redo {tab.is_enabled("Redo")}"
  thumbs + [client_hours(tab), history, tab.stored(:local, "plan") else "nothing stored"]
}

test "no swipe that scrolls changes the plan, Undo or Redo, wherever it begins and wanders" {
  set_time_limit(240s)
  tab = open_phone()
  for _ in 0..2 { tab.click("One hour less for Otto Cycles") }

  tab.click("Undo")
  (before, names) = (plan_state(tab), read(tab, ".client h3"))
  var rng = random.new(1)
  for _ in 0..24 {
    name = names[rng.below(names.size)]
    controls = ["Hours for {name}", "One hour less for {name}", "One hour more for {name}"]
    down = if rng.below(2) == 0 { -1.0 } else { 1.0 }
    wobble = (rng.float() * 12.0 - 6.0, 0.0)
    slant = (wobble.0 + rng.float() * 40.0 - 20.0, down * 70.0)
    curl = (rng.float() * 200.0 - 100.0, down * 90.0)
    control = controls[max(rng.below(8) - 5, 0)]
    expect swipe(tab, control, 0.15 + rng.float() * 0.7, [wobble, slant, curl]) > 0.0
    expect plan_state(tab) == before
  }

  tab.click("Redo")
  expect client_hours(tab) == "48 27 23 20 14 22"
  for _ in 0..2 { tab.click("Undo") }

  expect client_hours(tab) == sample_hours and tab.is_disabled("Undo")
}

test "nor does a second finger, whether it lands before the first has moved or after" {
  set_time_limit(120s)
  tab = open_phone()
  before = plan_state(tab)
  center(tab, northlight)
  tab.finger_down(each(northlight, "Edit Northlight Labs"), 10.0, 10.0)
  tab.finger_move(northlight, 10.0, each(10.0, -100.0))
  tab.finger_down(northlight, 120.0, 14.0, finger: 2)
  tab.finger_move(northlight, 120.0, -100.0, finger: 2)
  tab.finger_up(finger: 2)
  tab.finger_up()
  expect plan_state(tab) == before
}

test "a drag shows its figures at once, and is dropped if the browser takes the finger" {
  tab = open_phone()
  before = plan_state(tab)
  tab.finger_down(northlight, 120.0, 14.0)
  tab.finger_move(northlight, 0.0, 14.0)
  expect client_hours(tab) == "48 27 0 20 14 24" and month_pay(tab) == "$9,295"
  tab.cancel_touch()
  expect plan_state(tab) == before
}

test "after a scroll, a tap on the same spot, the keys and the mouse all work" {
  set_time_limit(120s)
  tab = open_phone()
  for (way, hours) in [("tap", 14), ("key", 13), ("mouse", 0)] {
    expect swipe(tab, northlight, 0.5, [(0.0, -120.0)]) > 0.0
    match way {
      "tap" => tab.tap(northlight)
      "key" => tab.press_in(northlight, "left")
      else => {
        tab.point_at(northlight, 1.0, 14.0)
        tab.pointer_down()
        tab.pointer_up()
      }
    }

    expect client_hours(tab) == "48 27 {hours} 20 14 24"
  }
}

test "a drag stops where the month is full, and a later tap ends Redo" {
  set_time_limit(120s)
  paper_moon = "Hours for Paper Moon"
  tab = open_phone()
  drag_and_hold(tab, paper_moon, 14.0 / 29.0, 1.0)
  expect client_hours(tab) == "48 27 23 20 18 24"
  tab.finger_up()
  expect client_hours(tab) == "48 27 23 20 18 24" and tab.value(paper_moon) == "18"
  tab.click("Undo")
  expect client_hours(tab) == sample_hours and tab.is_disabled("Undo") and tab.is_enabled("Redo")
  tab.tap(northlight)
  expect client_hours(tab) == "48 27 14 20 14 24" and tab.is_disabled("Redo")
}

test "another tab sees a drag only once it ends, and keeps what it changed meanwhile" {
  set_time_limit(120s)
  (first, second) = (open_phone(), open_sample())
  drag_and_hold(first, northlight, 23.0 / 27.0, 0.0)
  expect client_hours(first) == "48 27 0 20 14 24" and client_hours(second) == sample_hours
  second.type("Hours for Otto Cycles", "20")
  first.finger_up()
  for tab in [first, second] {
    expect client_hours(tab) == "48 27 0 20 14 20" and month_pay(tab) == "$9,075"
  }

  first.click("Undo")
  expect client_hours(first) == "48 27 23 20 14 20" and month_pay(first) == "$10,615"
  expect first.is_disabled("Undo")
}

test "a finger's hours aren't kept by a mouse that's dragging another slider, or by its Undo" {
  set_time_limit(120s)
  paper_moon = "Hours for Paper Moon"
  tab = open_phone()
  tab.resize(1280, 1200)
  tab.point_at(paper_moon, 40.0, 14.0)
  tab.pointer_down()
  tab.finger_down(northlight, 120.0, 14.0)
  tab.finger_move(northlight, 0.0, 14.0)
  expect client_hours(tab).starts_with("48 27 0 20 ")
  tab.point_at(paper_moon, 1.0, 14.0)
  tab.pointer_up()
  tab.cancel_touch()
  expect client_hours(tab) == "48 27 23 20 0 24"
  tab.click("Undo")
  expect client_hours(tab) == sample_hours and tab.is_disabled("Undo")
}
