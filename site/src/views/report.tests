import test_tabs { css }
import ../helpers {
  clock_off, finish_monday_with_one_hold, hold_to_end_of_day, open_missed_yellow, stars_earned,
  start_monday,
}
import ../play_helpers { HeadCount, count_heads, one_hold_ends }

with test_tabs

test "the report's figures match a count of heads" {
  tab = finish_monday_with_one_hold()
  expect count_heads(one_hold_ends) == HeadCount { queued: 9040 * 60 + 33, held: 2 * 125 + 42 }
  expect count_heads(0) == HeadCount { queued: 8255 * 60 + 53, held: 0 }
  expect tab.texts(css("h2")) == ["You cost the town 790 minutes"]
  expect tab.texts(css(".figures tbody td")).chunks(3).map(row => row.join(" | ")) == [
    "Queueing at stops | 9,041 min | 8,256 min",
    "Held aboard | 5 min | 0 min",
    "All waiting | 9,046 min | 8,256 min",
    "Average wait | 10 min 40 s | 9 min 44 s",
    "Longest wait | 26 min 31 s | 27 min 29 s",
    "All three bunched | 144 min | 128 min",
  ]
  expect tab.has_text(css(".figures"), "the same 848 passengers")
}

test "the headline's figure is the one that's kept, even if it's a loss" {
  tab = finish_monday_with_one_hold()
  expect tab.texts(css("h2")) == ["You cost the town 790 minutes"]
  tab.click("Try Monday again")
  expect tab.is_visible("Your best: -790 min")
}

test "an inspector who never holds a bus saves nothing, and can go on to the next day" {
  tab = start_monday()
  clock_off(tab)
  expect tab.texts(css("h2")) == ["You made no difference"]
  expect stars_earned(tab) == "0 of 3 stars"
  tab.click("On to Tuesday")
  expect tab.is_visible("Tuesday: Slow trains") and tab.texts(css(".clock")) == ["2:00 pm"]
}

test "a day ends by itself in the middle of a hold, and the next try starts with no signal" {
  set_time_limit(2m)
  tab = start_monday()
  hold_to_end_of_day(tab)
  expect tab.has_text(css("h2"), "You cost the town") and tab.is_focused(css("h2"))
  tab.click("Try Monday again")
  tab.click("Start the day")
  expect tab.attribute(css("#hold"), "aria-pressed") == "false"
}

test "the headline, the readout, the table and the running score color gains and losses alike" {
  tab = open_missed_yellow()
  expect tab.texts(css(".gain:not(stop)")) == ["You saved the town 4,463 minutes", "4,463 min"]
  expect tab.texts(css(".loss:not(stop)")) == ["−629", "−629"]
  tab.click(css(".headline .try-again"))
  expect tab.count(css(".balance .gain")) == 1 and tab.count(css(".loss")) == 0
}
