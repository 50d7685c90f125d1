import test_tabs
import ../deck { Listener, measure, open_survey }

with test_tabs, Speaker = Listener {}

test "a query and a request each have their own chime, unless chimes are off" {
  is_silenced = each(false, true)
  tab = open_survey()
  if is_silenced { tab.click("Chime at each question") }
  measure(tab, "30", "400")
  tab.press("y")
  expect Speaker.heard == if is_silenced { [] } else { [:query, :ear_bone] }
}
