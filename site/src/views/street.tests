import test_tabs { css, wait }
import ../helpers { open_quietly, start_monday }
import ../play_helpers { count_heads }

with test_tabs

test "the pace sets how fast the clock runs" {
  (pace, time) = each(("Gentle", "2:03 pm"), ("Steady", "2:05 pm"), ("Brisk", "2:10 pm"))
  tab = open_quietly()
  tab.click(pace)
  tab.click("Start the day")
  tab.key_down("space")
  wait(11s)
  expect tab.texts(css(".clock")) == [time]
}

test "the crossing closes for the train that the news promised" {
  tab = start_monday()
  expect tab.is_visible("A slow train at 2:12") and tab.count(css(".barrier.closed")) == 0
  tab.key_down("space")
  wait(24s)
  expect tab.is_visible("The crossing is shut!") and tab.count(css(".barrier.closed")) == 1

  // The engine goes 410 pixels from the tunnel between seconds 745 and 960, and this is 840.
  wait(2270ms)
  expect tab.attribute(css(".engine"), "y") == "{186 - 410 * 95 / 215}"
}

test "the Pause button stops the clock" {
  tab = start_monday()
  tab.click("Pause")
  wait(30s)
  expect tab.texts(css(".clock")) == ["2:00 pm"]
}

test "on a small phone, either way up, nothing overflows and the hold button is on the screen" {
  tab = start_monday()
  (width, height) = each((360, 640), (640, 360))
  tab.resize(width, height)
  button = tab.bounding_box(css("#hold"))
  expect not tab.overflows_horizontally(css("html")) and button.y + button.height <= F64(height)
}

test "the running score compares the two towns so far" {
  tab = start_monday()
  tab.key_down("space")
  wait(30020ms)
  (mine, usual) = (count_heads(960, until: 960).minutes(), count_heads(0, until: 960).minutes())
  expect mine > usual and tab.is_visible("Lost so far")
  expect tab.texts(css(".score strong")) == ["{mine} min", "{usual} min", "{mine - usual} min"]
}

test "the dials, the needle and the timeline are drawn from the day's figures" {
  tab = open_quietly()
  tab.click(css(".day.friday"))

  // Friday's yellow bus starts 740 steps of 800 round, and its second bell is halfway through.
  expect tab.count(css(`.total circle[transform="rotate(-333)"]`)) == 2
  expect tab.count(css(`.upset[style="left: 50%;"] [aria-label="School’s out at 3:30"]`)) == 1
  tab.click("Start the day")
  expect tab.texts(css(".gaps span")) == ["Blue is 0.3 stops behind", "Yellow is 7.4 stops ahead"]
  expect tab.attribute(css(".needle"), "style")?.contains("left: {100 * 740 / (740 + 200)}%")
    == true
}
