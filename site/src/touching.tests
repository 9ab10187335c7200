// The sliders under a finger, on a phone.
import test_tabs { BrowserTab, css, open_blank_tab }
import ./reading { client_hours, month_pay, read }

with test_tabs

const northlight = "Hours for Northlight Labs"
const sample_hours = "48 27 23 20 14 24"

fn open_phone() -> BrowserTab {
  tab = open_blank_tab()
  tab.add_touch_screen()
  tab.resize(390, 800)
  tab.visit("/")
  tab
}

// Puts a finger `share` of the way along a slider, and takes it through `path`, whose points are
// pixels from there. Returns how far the page scrolled.
fn swipe(tab: BrowserTab, slider: Str, share: F64, path: [(F64, F64)]) -> F64 {
  x = tab.bounding_box(slider).width * share
  tab.finger_down(slider, x, 14.0)
  top = tab.bounding_box(slider).y
  for (right, down) in path { tab.finger_move(slider, x + right, 14.0 + down) }

  tab.finger_up()
  (tab.bounding_box(slider).y - top).abs()
}

test "scrolling from the middle of each slider changes nothing" {
  set_time_limit(120s)
  tab = open_phone()
  for down in [-120.0, 120.0] {
    for name in read(tab, ".client h3") {
      expect swipe(tab, "Hours for {name}", 0.5, [(0.0, down)]) > 0.0
      expect client_hours(tab) == sample_hours
    }
  }

  expect month_pay(tab) == "$10,835" and tab.is_disabled("Undo")
  tab.reload()
  expect client_hours(tab) == sample_hours and month_pay(tab) == "$10,835"
}

test "a tap and a sideways drag are each one step, and scrolling leaves Redo on offer" {
  set_time_limit(120s)
  tab = open_phone()
  tab.tap(northlight)
  expect client_hours(tab) == "48 27 14 20 14 24" and month_pay(tab) == "$9,845"
  tab.click("Undo")
  expect client_hours(tab) == sample_hours and tab.is_disabled("Undo")
  _ = swipe(tab, northlight, 0.83, [(-220.0, 0.0)])
  expect client_hours(tab) == "48 27 0 20 14 24" and month_pay(tab) == "$9,295"
  tab.click("Undo")
  expect client_hours(tab) == sample_hours and tab.is_disabled("Undo")
  expect swipe(tab, northlight, 0.5, [(0.0, -120.0)]) > 0.0
  expect tab.is_enabled("Redo")
  tab.click("Redo")
  expect client_hours(tab) == "48 27 0 20 14 24"
}
