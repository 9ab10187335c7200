// Reaching the tooltips without a mouse.
import test_tabs { css, role, wait }
import ./steps { open_sample }

with test_tabs

test "the keyboard can find out when a payment is invoiced and due" {
  tab = open_sample()
  tab.focus("Use the best month")
  tab.press("tab")
  wait(1s)
  expect tab.texts(role(:tooltip)) == ["Invoiced Mar 1, due Mar 8, expected Mar 8"]
}

// A slider's labels are left out, since the client's form has all that they say.
test "Tab reaches everything that has a tooltip" {
  tab = open_sample()
  tab.click(each("Plan", "Stress test"))
  tipped = "main [data-tip]:not(.stretches li)"
  var reached = 0
  while tab.count(css("main :focus")) > 0 {
    reached += tab.count(css("{tipped}:focus"))
    tab.press("tab")
  }

  expect reached == tab.count(css(tipped)) and reached > 0
}
