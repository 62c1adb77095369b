import test_tabs { BrowserTab, css }
import ../helpers { hold_monday_until }

with test_tabs

fn gauge_words(tab: BrowserTab) -> List<Text> { tab.texts(css(".advice, .gaps span")) }

test "with all three buses at the stop, the last is a full lap ahead of the first" {
  tab = hold_monday_until(704)
  expect gauge_words(tab)
    == ["Red is late. Let it go!", "Blue is just behind", "Yellow is a full lap ahead"]
  expect tab.attribute(css(".needle"), "style")?.contains("left: 80%") == true
}
