import test_tabs { css }
import ../helpers { finish_monday_with_one_hold }
import ../play_helpers { count_heads, one_hold_ends }
import ../rules/town { Town }

with test_tabs

test "each chart draws the buses of its own town" {
  tab = finish_monday_with_one_hold()
  for (id, signal_seconds) in [("inspected", one_hold_ends), ("uninspected", 0)] {
    paths =
      Livery.all.map(livery => tab.attribute(css("#{id} .bus-path.{livery.name}"), "d") else "")
    var monday = Town(Day.monday.scenario())
    for second in 0..10800 {
      monday.tick(second < signal_seconds)
      if monday.now % 150 != 0 { continue }
      for index, bus in monday.buses {
        expect paths[index].contains("{monday.now} {800 - bus.position % 800}")
      }
    }
  }
}

test "the hold is marked, and the savings end at the headline's figure" {
  tab = finish_monday_with_one_hold()
  expect tab.attribute(css("#inspected .hold-mark"), "d") == "M35 800H160"
  expect tab.count(css(".hold-mark")) == 1
  expect (tab.attribute(css(".savings"), "d") else "").ends_with("L10800 790V0")
  expect tab.attribute(css("#inspected .level", text: "Market"), "style") == "top: 75%;"
}

test "the savings chart matches a count of heads all through the day" {
  path = finish_monday_with_one_hold().attribute(css(".savings"), "d") else ""
  for until in [one_hold_ends, 1800, 5400, 9000] {
    lost =
      count_heads(one_hold_ends, until: until).minutes() - count_heads(0, until: until).minutes()
    expect lost != 0 and path.contains("L{until} {lost}L")
  }
}

expect savings_levels(-100, 300).map(level => (level.label, level.percent))
  == [("-100", 100.0), ("300", 0.0), ("0", 75.0)]

expect savings_levels(-100, 5000).map(level => level.label) == ["5,000", "0"]
