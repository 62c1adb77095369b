import test_tabs { css, wait }
import ../helpers { finish_monday_with_one_hold, moment, open_missed_yellow }
import ../screen_helpers { click_on_screen, point_on_screen }

with test_tabs

test "the slider shows both towns as they were" {
  tab = finish_monday_with_one_hold()
  expect tab.texts(css(".readout *")) == ["By 5:00 you had lost", "790 min"]
  tab.type("Time of day", "15")
  expect tab.is_visible("With you, at 2:02")

  // The held bus took on the passenger who came at second 118. The other left her, and has gone on
  // to take the two at the library.
  expect tab.texts(css("#inspected-map .queue text"))[..2] == ["0", "2"]
  expect tab.texts(css("#uninspected-map .queue text"))[..2] == ["1", "0"]
  expect tab.texts(css(".map-bus.red text")) == ["3", "4"]
}

test "a replay starts from the beginning, gives way to the slider, and stops at the end" {
  tab = finish_monday_with_one_hold()
  tab.click("Replay")
  wait(1s)
  expect tab.is_visible("With you, at 2:05") and tab.is_visible("Stop")
  tab.type("Time of day", "1074")
  wait(1s)
  expect tab.is_visible("With you, at 4:59")
  tab.click("Replay")
  wait(1s)
  expect tab.is_visible("With you, at 5:00") and tab.is_visible("Replay")
}

test "a chart leaves a running replay alone, and the replay goes on from a moment picked later" {
  set_time_limit(2m)
  tab = open_missed_yellow(size: (1280, 720))
  chart = tab.bounding_box(css("#inspected .plot"))
  y = chart.y + chart.height / 2.0
  (at_3_30, at_4_30) = (chart.x + chart.width / 2.0, chart.x + chart.width * 5.0 / 6.0)

  // The replay takes a step every 30 ms.
  tab.click("Replay")
  wait(310ms)
  point_on_screen(tab, at_3_30, y)
  expect moment(tab) == 10
  click_on_screen(tab, at_4_30, y)
  expect moment(tab) == 10
  wait(300ms)
  expect moment(tab) == 20

  tab.click("Stop")
  point_on_screen(tab, at_3_30, y)
  expect moment(tab) == 540 and tab.is_visible("With you, at 3:30")
  tab.click("Replay")
  wait(310ms)
  expect moment(tab) == 550 and tab.is_visible("Stop")
}
