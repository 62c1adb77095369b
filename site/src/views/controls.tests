import test_tabs { BrowserTab, css, wait }
import ../helpers { hold_monday_until }

with test_tabs

fn gauge_words(tab: BrowserTab) -> List<Text> { tab.texts(css(".advice, .gaps span")) }

test "with all three buses at the stop, the last is a full lap ahead of the first" {
  tab = hold_monday_until(704)
  expect gauge_words(tab)
    == ["Red is late. Let it go!", "Blue is just behind", "Yellow is a full lap ahead"]
  expect tab.attribute(css(".needle"), "style")?.contains("left: 80%") == true
}

test "the needle points at each of the gauge's words from above, and covers none" {
  (held, released, word) = each((0, 0s, "Go"), (160, 0s, "Late"), (160, 500ms, "Too close"))
  tab = hold_monday_until(held)
  tab.key_up("space")
  wait(released)
  needle = tab.bounding_box(css(".needle"))
  zone = tab.bounding_box(css(".zones span", text: word))
  expect zone.x - 0.1 <= needle.x + needle.width / 2.0 < zone.x + zone.width
  expect needle.y + needle.height == zone.y
  expect not needle.overlaps(tab.bounding_box(css(".advice")))
}
