import test_tabs { css }
import ../helpers { clock_off, open_quietly }

test "the barrier waits for a bus that's already on its way over" with test_tabs {
  tab = open_quietly()
  tab.click(css(".day.friday"))
  tab.click("Start the day")
  clock_off(tab)

  // Friday's first train comes at record 240. Yellow is going left, and the barrier is at 311.
  for (record, x, is_down) in [(240, "346.7", false), (242, "305.1", false), (243, "284.2", true)] {
    tab.type("Time of day", "{record}")
    expect tab.attribute(css("#inspected-map .map-bus.yellow"), "transform") == "translate({x} 80)"
    expect tab.count(css("#inspected-map .barrier.closed")) == Int(is_down)
  }
}
