import test_tabs { css, role, wait }
import ../helpers { finish_monday_with_one_hold, open_quietly }

with test_tabs

test "the keyboard can find out when the day's last train comes" {
  tab = open_quietly()
  tab.press_in("Start the day", "shift+tab")
  wait(1s)
  expect tab.texts(role(:tooltip)) == ["A slow train at 4:15"]
}

test "the pointer can find out when a train came, on the second chart" {
  tab = finish_monday_with_one_hold()
  tab.point_at(css("#uninspected [aria-label='A slow train at 2:12']"), 10, 10)
  wait(1s)
  expect tab.texts(role(:tooltip)) == ["A slow train at 2:12"]
}
