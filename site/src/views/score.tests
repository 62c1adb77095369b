import test_tabs { css, wait }
import ../helpers { clock_off, open_quietly, start_monday }
import ../play_helpers { count_heads }
import ../rules/day { Day }

with test_tabs

test "the briefing, the target and the report all give Mabel's saving on the day being played" {
  set_time_limit(2m)
  tab = open_quietly()

  // One tab plays the whole week, so that a figure left over from the day before would show.
  for i, saving in ["5,092", "4,423", "4,132", "4,175", "5,935"] {
    day = Day.all[i]
    tab.click(css(".day.{day.name}"))
    expect tab.has_text(css(".briefing"), "saved the town {saving} minutes.")
    tab.click("Start the day")
    expect tab.texts(css(".balance small")) == ["Saved so far", "Target {saving} min"]
    tab.key_down("space")
    wait(10s)
    expect tab.texts(css(".balance small")) == ["Lost so far", "Target {saving} min"]
    tab.key_up("space")
    clock_off(tab)
    expect tab.has_text(css(".headline"), "Mabel saved {saving} on the same {day.label}.")
  }
}

test "the running score compares the two towns so far" {
  tab = start_monday()
  tab.key_down("space")
  wait(30020ms)
  (mine, usual) = (count_heads(960, until: 960).minutes(), count_heads(0, until: 960).minutes())
  expect mine > usual and tab.is_visible("Lost so far")
  expect tab.texts(css(".score strong")) == ["{mine} min", "{usual} min", "{mine - usual} min"]
}
