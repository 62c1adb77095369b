import test_tabs { css, wait }
import ../helpers { finish_monday_with_one_hold }

with test_tabs

test "the slider shows both towns as they were" {
  tab = finish_monday_with_one_hold()
  expect tab.texts(css(".readout *")) == ["By 5:00 you had lost", "790 min"]
  tab.type("Time of day", "15")
  expect tab.is_visible("With you, at 2:02")

  // The held bus took on the passenger who came at second 118. The other left her, and has gone on
  // to take the two at the library.
  expect tab.texts(css("#inspected-map .queue text"))[..2] == ["0", "2"]
  expect tab.texts(css("#uninspected-map .queue text"))[..2] == ["1", "0"]
  expect tab.texts(css(".map-bus.red text")) == ["3", "4"]
}

test "a replay starts from the beginning, gives way to the slider, and stops at the end" {
  tab = finish_monday_with_one_hold()
  tab.click("Replay")
  wait(1s)
  expect tab.is_visible("With you, at 2:05") and tab.is_visible("Stop")
  tab.type("Time of day", "1074")
  wait(1s)
  expect tab.is_visible("With you, at 4:59")
  tab.click("Replay")
  wait(1s)
  expect tab.is_visible("With you, at 5:00") and tab.is_visible("Replay")
}

test "pointing at a chart picks the time that's under the pointer" {
  tab = finish_monday_with_one_hold()
  chart = tab.bounding_box(css("#inspected .plot"))
  expect tab.bounding_box(css(".pointing-area")).x == chart.x
  tab.point_at(css(".pointing-area"), (chart.width / 3.0).ceil(), 50)
  expect tab.is_visible("With you, at 3:00")
}
