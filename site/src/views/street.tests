import test_tabs { css }
import ../helpers { open_quietly }
import ../screen_helpers { resize }

with test_tabs

test "the dials, the needle and the timeline are drawn from the day's figures" {
  tab = open_quietly()
  tab.click(css(".day.friday"))

  // Friday's yellow bus starts 740 steps of 800 round, and its second bell is halfway through.
  expect tab.count(css(`.total circle[transform="rotate(-333)"]`)) == 2
  expect tab.count(css(`.upset[style="left: 50%;"] [aria-label="School’s out at 3:30"]`)) == 1
  tab.click("Start the day")
  expect tab.texts(css(".gaps span")) == ["Blue is 0.3 stops behind", "Yellow is 7.4 stops ahead"]
  expect tab.attribute(css(".needle"), "style")?.contains("left: {100 * 740 / (740 + 200)}%")
    == true
}

test "a desktop keeps its title, dials and totals, even in a laptop's short window" {
  tab = open_quietly()
  tab.click("Start the day")
  for size in [(1280, 800), (1280, 560), (1024, 768)] {
    _ = resize(tab, size)
    (map, score) = (tab.bounding_box(css(".town-map")), tab.bounding_box(css(".score")))
    expect tab.is_visible("Three Buses at Once") and tab.bounding_boxes(css(".total svg")).size == 2
    expect score.y > map.y + map.height and tab.bounding_box(css("#hold")).x > map.x + map.width
  }
}
