import test_tabs { css, wait }
import ../helpers { clock_off, finish_monday_with_one_hold, rows_shown, start_monday, total_shown }

with test_tabs

test "a Monday with no holds has a row for each bus that left" {
  tab = start_monday()
  clock_off(tab)
  rows = rows_shown(tab)
  expect rows.size == 21 and total_shown(tab) == "−5,092"
  expect rows[..3] == ["2:00, Red, 0, 0, 0", "2:05, Blue, 0, 0, 0", "2:11, Yellow, 0, 13, −225"]
  expect rows[19..] == ["4:33, Blue, 0, 371, +214", "4:34, Yellow, 0, 718, −173"]
  expect tab.is_visible("Your costliest bus was Yellow at 2:44: 1,567 minutes.")
}

test "the costliest bus is marked and named, though it wasn't the one that was held" {
  tab = finish_monday_with_one_hold()
  rows = rows_shown(tab)
  expect tab.is_visible("You cost the town 790 minutes")
  expect rows.size == 21 and total_shown(tab) == "−5,882"
  expect rows[..2] == ["2:00, Red, 125, 0, −982", "2:05, Blue, 0, 62, −170"]
  expect rows[11] == "3:21, Yellow, 0, 747, −1,410" and rows_shown(tab, ".costliest") == [rows[11]]
  expect tab.is_visible("Your costliest bus was Yellow at 3:21: 1,410 minutes.")
}

test "a bus that's held all day has the only row" {
  set_time_limit(2m)
  tab = start_monday()
  tab.key_down("space")
  wait(340s)
  expect tab.is_visible("You cost the town 68,956 minutes")
  expect rows_shown(tab) == ["2:00, Red, 10,765, 0, −74,048"] and total_shown(tab) == "−74,048"
}

test "the headline and charts don't wait for the table, and no other play's rows are shown" {
  tab = finish_monday_with_one_hold()
  expect tab.is_visible("You cost the town 790 minutes") and tab.count(css(".bus-path")) == 6
  expect tab.is_visible("Mabel is going over your day…")

  // The first play's rows are still being worked out when the second ends.
  tab.click("Try Monday again")
  tab.click("Start the day")
  clock_off(tab)
  expect rows_shown(tab)[0] == "2:00, Red, 0, 0, 0" and total_shown(tab) == "−5,092"

  tab.click("On to Tuesday")
  tab.click("Start the day")
  clock_off(tab)
  expect tab.count(css(".visit")) == 0 and not tab.has_text(css(".headline"), "costliest")
  expect rows_shown(tab).size > 0 and total_shown(tab) == "−4,423"
}

test "picking a row stops the replay at the last moment that it can show before that time" {
  uses_keyboard = each(false, true)
  tab = finish_monday_with_one_hold()
  wait(100ms)
  tab.click("Replay")

  // These rows' seconds are 4,913, 357 and 0.
  for (place, name, record) in [
    (12, "Yellow at 3:21", "491"), (2, "Blue at 2:05", "35"), (1, "Red at 2:00", "0"),
  ] {
    if uses_keyboard {
      tab.press_in("Show {name}", "enter")
    } else {
      tab.point_at(css(".visit:nth-child({place})"), 400, 20)
      tab.pointer_down()
      tab.pointer_up()
    }

    wait(1s)
    expect tab.value("Time of day") == record
      and tab.is_visible("With you, at {name[name.size - 4..]}")
    expect rows_shown(tab, ".visit:has([aria-current=true])") == [rows_shown(tab)[place - 1]]
  }
}

test "on a desktop, the map of the picked moment is in view beside any row" {
  tab = finish_monday_with_one_hold()
  tab.resize(1280, 720)
  wait(100ms)
  for name in ["Yellow at 3:21", "Red at 2:00", "Red at 4:41"] {
    tab.click("Show {name}")
    map = tab.bounding_box(css("#inspected-map"))
    expect map.y >= 0.0 and map.y + map.height <= 720.0
  }
}
