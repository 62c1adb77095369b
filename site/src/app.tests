import test_tabs { css, open_tab }

with test_tabs

test "the map opens with two people at each stop, and the red bus at the post" {
  tab = open_tab("/")
  expect tab.texts(css(".queue text")) == ["2", "2", "2", "2", "2", "2", "2", "2"]
  expect tab.count(css(".walker")) == 16
  expect tab.attribute(css(".map-bus.red"), "transform") == "translate(380 410)"
}
