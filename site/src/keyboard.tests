import test_tabs { css, role, wait }
import ./reading { open_sample, read }

with test_tabs

test "the keyboard can find out when a payment is invoiced and due" {
  tab = open_sample()
  tab.focus("Use the best month")
  tab.press("tab")
  wait(1s)
  expect tab.texts(role(:tooltip)) == ["Invoiced Mar 1, due Mar 8, expected Mar 8"]
}
