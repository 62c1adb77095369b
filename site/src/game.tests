import test_tabs { BrowserTab, css, open_tab, wait }
import ./helpers {
  all_rows, blue_retry, finish_monday_with_one_hold, hold_until_and_clock_off, is_red_at_post,
  open_quietly, open_report_of, play_no_holds, reach, second_shown, stars_earned, start_monday,
  total_shown, try_again_from_row, wait_for_worker, yellow_retry,
}
import ./play_helpers { letting_go_at }

with test_tabs

test "nothing moves until the day is started, and then a bus leaves by itself" {
  tab = open_tab("/")
  wait(5s)
  expect is_red_at_post(tab)
  tab.click("Start the day")
  wait(2s)
  expect not is_red_at_post(tab)
}

test "the pace sets how fast the clock runs" {
  (label, time) = each(("Gentle", "2:03 pm"), ("Steady", "2:05 pm"), ("Brisk", "2:10 pm"))
  tab = open_quietly()
  tab.click(label)
  tab.click("Start the day")
  tab.key_down("space")
  wait(11s)
  expect tab.texts(css(".clock")) == [time]
}

test "the pace lasts from day to day, but a reload goes back to Monday at the steady pace" {
  tab = start_monday()
  for label in ["Pause", "Brisk", "Clock off early", "On to Tuesday"] { tab.click(label) }
  shown = css("h2, .segmented [aria-pressed=true]")
  expect tab.texts(shown) == ["Tuesday: Slow trains", "Brisk"]
  tab.reload()
  expect tab.texts(shown) == ["Monday: First day on the job", "Steady"]
}

test "the Pause button stops the clock" {
  tab = start_monday()
  tab.click("Pause")
  wait(30s)
  expect tab.texts(css(".clock")) == ["2:00 pm"]
}

test "a key holds the bus until it's let go" {
  key = each("space", "enter")
  tab = start_monday()
  tab.key_down(key)
  expect tab.is_visible("The bus will wait")
  wait(4s)
  expect is_red_at_post(tab) and tab.is_visible("Holding…")
  tab.key_up(key)
  wait(500ms)
  expect not is_red_at_post(tab)
}

test "a pointer that slides off the button still releases the bus" {
  tab = start_monday()
  tab.point_at(css("#hold"), 20, 20)
  tab.pointer_down()
  tab.point_at(css("h1"), 5, 5)
  wait(3s)
  expect is_red_at_post(tab)
  tab.pointer_up()
  wait(500ms)
  expect not is_red_at_post(tab)
}

test "with a finger and a key both down, the bus waits for both" {
  tab = start_monday()
  tab.finger_down(css("#hold"), 20, 20)
  tab.key_down("space")
  tab.key_up("space")
  wait(3s)
  expect is_red_at_post(tab)
  tab.finger_up()
  wait(500ms)
  expect not is_red_at_post(tab)
}

test "leaving the tab in the middle of a hold pauses the day, and drops the signal" {
  tab = start_monday()
  tab.key_down("space")
  wait(2s)
  tab.hide()
  tab.show()
  wait(10s)
  expect tab.is_visible("Tea break") and is_red_at_post(tab)
  tab.click("Back to work")
  wait(2s + 1s)
  expect not is_red_at_post(tab) and tab.is_focused(css("#hold"))
}

test "starting over puts the buses back" {
  tab = start_monday()
  wait(5s)
  tab.press("p")
  tab.click("Start over")
  expect is_red_at_post(tab) and tab.is_visible("Start the day")
}

test "letting go of the space bar after pausing doesn't end the pause" {
  tab = start_monday()
  tab.key_down("space")
  tab.press("p")
  wait(2s)
  tab.key_up("space")
  expect tab.is_visible("Tea break")
  tab.press("escape")
  expect not tab.is_visible("Tea break") and tab.attribute(css("#hold"), "aria-pressed") == "false"
}

test "a hold can be taken up again after a pause" {
  tab = start_monday()
  tab.key_down("space")
  wait(2s)
  tab.press("p")
  tab.key_up("space")
  tab.click("Back to work")
  wait(750ms)
  tab.key_down("space")
  wait(3s)
  expect is_red_at_post(tab)
  helpers.clock_off(tab)
  expect tab.count(css(".hold-mark")) == 1
}

test "after a pause, the clock waits only while a bus is near and the button is up" {
  // The red bus is at the post at first, and three seconds later no bus is near.
  (played, presses, waits) = each((0s, false, true), (0s, true, false), (3s, false, false))
  tab = start_monday()
  wait(played)
  tab.press("p")
  expect tab.has_text(css("dialog"), "two seconds to hold it") == (played == 0s)
  before = tab.attribute(css(".map-bus.blue"), "transform")
  tab.click("Back to work")
  if presses { tab.key_down("space") }
  wait(1s)
  expect (tab.attribute(css(".map-bus.blue"), "transform") == before) == waits
}

test "a new day doesn't wait out the last one's pause" {
  tab = start_monday()
  for label in ["Pause", "Back to work", "Pause", "Start over", "Start the day"] {
    tab.click(label)
  }

  wait(2s)
  expect not is_red_at_post(tab)
}

type Interruption = p_key | pause_button | other_tab

fn interrupt(tab: BrowserTab, how: Interruption) {
  match how {
    :p_key => tab.press("p")
    :pause_button => tab.click("Pause")
    :other_tab => {
      tab.hide()
      tab.show()
    }
  }
}

test "however and whenever the day is paused, there's time to take hold again" {
  (chosen, how, played) = (each(Pace.all), each(Interruption.all), each(0s, 500ms, 2s))
  tab = open_quietly()
  tab.click(chosen.label)
  tab.click("Start the day")
  tab.key_down("space")
  for uses_escape in [false, true] {
    wait(played)
    interrupt(tab, how)
    tab.key_up("space")
    if uses_escape { tab.press("escape") } else { tab.click("Back to work") }
    wait(1900ms)
    tab.key_down("space")
  }

  wait(1s)
  expect is_red_at_post(tab)
}

test "the browser asks before a reload just when a day is half played" {
  reached = each(Phase.all)
  tab = reach(reached)
  tab.reload()
  expect tab.browser_messages().has("Leave site?") == (reached is :playing | :paused)
}

test "trying again from a row opens at its second, with the towns and the score as they were" {
  set_time_limit(2m)
  tab = finish_monday_with_one_hold()
  try_again_from_row(tab, blue_retry.row)
  expect second_shown(tab) == blue_retry.from and tab.is_focused(css("#hold"))
  expect tab.texts(css(".total strong")) == ["102 min", "91 min"]
  expect tab.texts(css(".balance > *"))[..2] == ["Lost so far", "11 min"]

  hold_until_and_clock_off(tab, blue_retry.until)
  expect tab.is_visible("You cost the town 890 minutes")
  expect all_rows(tab)[..2] == ["2:00, Red, 125, 0, −982", "2:05, Blue, 61, 62, +3"]
  expect total_shown(tab) == "−5,982"
}

test "a day that's tried again from its costliest bus counts, and can be tried again in turn" {
  set_time_limit(2m)
  tab = finish_monday_with_one_hold()
  earlier = all_rows(tab)
  tab.click(css(".headline .try-again"))
  expect second_shown(tab) == yellow_retry.from
  expect tab.texts(css(".balance > *"))[..2] == ["Lost so far", "600 min"]

  hold_until_and_clock_off(tab, yellow_retry.until)
  expect tab.is_visible("You saved the town 2,095 minutes") and tab.count(css(".hold-mark")) == 2
  expect stars_earned(tab) == "1 of 3 stars"
  expect tab.attribute(css(".day.monday .stars"), "aria-label") == "1 of 3 stars"
  rows = all_rows(tab)
  expect rows.size == 23 and total_shown(tab) == "−2,997"
  expect rows[..11] == earlier[..11] and rows[11] == "3:21, Yellow, 765, 747, +293"
  expect tab.is_visible("Your costliest bus was Red at 2:00: 982 minutes.")

  // The later hold goes, and the earlier one stays.
  try_again_from_row(tab, yellow_retry.row)
  helpers.clock_off(tab)
  expect all_rows(tab) == earlier and tab.count(css(".hold-mark")) == 1
}

test "a good day that's tried again and given up keeps its earlier holds, and is still the best" {
  set_time_limit(2m)
  tab = open_report_of(letting_go_at(53, :wednesday))
  expect tab.is_visible("You saved the town 4,182 minutes")
  tab.click(css(".headline .try-again"))
  expect tab.texts(css(".clock, .total strong")) == ["3:17 pm", "1,474 min", "2,426 min"]
  expect tab.texts(css(".balance > *"))[..2] == ["Saved so far", "952 min"]

  helpers.clock_off(tab)
  expect tab.is_visible("You saved the town 2,424 minutes") and stars_earned(tab) == "1 of 3 stars"
  expect total_shown(tab) == "−1,708"
  expect tab.is_visible("Your costliest bus was Yellow at 3:57: 802 minutes.")
  helpers.see_best(tab)
  expect tab.is_visible("You saved the town 4,182 minutes") and stars_earned(tab) == "3 of 3 stars"
}

test "the clock waits two seconds for a press, whichever way the button was pressed" {
  key = each("enter", "space")
  tab = finish_monday_with_one_hold()
  wait_for_worker()
  tab.press_in(css(".headline .try-again"), key)
  wait(1900ms)
  expect second_shown(tab) == yellow_retry.from
    and tab.attribute(css("#hold"), "aria-pressed") == "false"
  wait(1s)
  expect second_shown(tab) > yellow_retry.from
}

test "starting over goes back to 2:00, with no holds" {
  tab = finish_monday_with_one_hold()
  try_again_from_row(tab, yellow_retry.row)
  tab.press("p")
  tab.click("Start over")
  expect second_shown(tab) == 0
  play_no_holds(tab)
  expect tab.is_visible("You made no difference")
}
