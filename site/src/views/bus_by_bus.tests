import test_tabs { BrowserTab, css, wait }
import ../helpers {
  all_rows, clock_off, finish_monday_with_one_hold, hold_to_end_of_day, missed_yellow_moment,
  moment, open_missed_yellow, open_quietly, open_report_of, play_no_holds, play_one_hold,
  rows_shown, second_shown, show_all, stars_earned, start_day, start_monday, total_shown,
}
import ../play_helpers { letting_go_at, like_mabel, mabel_mark }
import ../rules/day { Day }
import ../rules/mabel { saved_by_mabel }

with test_tabs

test "a Monday with no holds has a row for each bus that left" {
  tab = start_monday()
  clock_off(tab)
  rows = all_rows(tab)
  expect rows.size == 21 and total_shown(tab) == "−5,092"
  expect rows[..3] == ["2:00, Red, 0, 0, 0", "2:05, Blue, 0, 0, 0", "2:11, Yellow, 0, 13, −225"]
  expect rows[19..] == ["4:33, Blue, 0, 371, +214", "4:34, Yellow, 0, 718, −173"]
  expect tab.is_visible("Your costliest bus was Yellow at 2:44: 1,567 minutes.")
}

test "the costliest bus is marked and named, though it wasn't the one that was held" {
  tab = finish_monday_with_one_hold()
  rows = all_rows(tab)
  expect tab.is_visible("You cost the town 790 minutes")
  expect rows.size == 21 and total_shown(tab) == "−5,882"
  expect rows[..2] == ["2:00, Red, 125, 0, −982", "2:05, Blue, 0, 62, −170"]
  expect rows[11] == "3:21, Yellow, 0, 747, −1,410" and rows_shown(tab, ".costliest") == [rows[11]]
  expect tab.is_visible("Your costliest bus was Yellow at 3:21: 1,410 minutes.")
}

// The line for the buses that are left out, if it's just above the total.
fn others_shown(tab: BrowserTab) -> List<Text> { tab.texts(css(".others:has(+ .sum)")) }

fn minutes_in(tab: BrowserTab, cells: Str) -> List<Int> {
  tab.texts(css(cells)).map(text => {
    text.replace("−", "-").replace(",", "").to_int() else panic("not a figure")
  })
}

test "the short list has a line for the buses that it leaves out, and the full list has none" {
  (holds, rows, listed, others, total) = each(
    (true, 13, -5851, "8 other buses −31", "−5,882"),
    (false, 11, -5063, "10 other buses −29", "−5,092"),
  )
  tab = open_quietly()
  if holds { play_one_hold(tab) } else { play_no_holds(tab) }
  expect rows_shown(tab).size == rows and minutes_in(tab, ".visit td:nth-child(5)").sum() == listed
  expect others_shown(tab) == [others] and total_shown(tab) == total
  expect tab.count(css(".others button")) == 0
  expect all_rows(tab).size == 21 and tab.count(css(".others")) == 0 and total_shown(tab) == total
}

test "with no holds, each of the other days has its own waiting, costliest bus and short list" {
  set_time_limit(2m)
  (day, waiting, blamed, rows, others, total) = each(
    (Day.tuesday, "8,630", "Yellow at 4:13: 1,174", 12, "9 other buses −88", "−4,423"),
    (Day.wednesday, "8,019", "Red at 3:48: 1,119", 9, "13 other buses +11", "−4,132"),
    (Day.thursday, "9,574", "Blue at 2:40: 1,678", 12, "11 other buses +24", "−4,175"),
    (Day.friday, "10,677", "Yellow at 2:23: 2,029", 12, "9 other buses +36", "−5,935"),
  )
  tab = start_day(day)
  clock_off(tab)
  expect rows_shown(tab).size == rows and others_shown(tab) == [others]
  expect total_shown(tab) == total and tab.is_visible("Your costliest bus was {blamed} minutes.")
  expect tab.texts(css(".figures tr")).has("All waiting {waiting} min {waiting} min")
  expect tab.has_text(css(".headline"), "On to") == (day != :friday)
}

test "a day that beats Mabel still has its costliest bus named and listed" {
  tab = open_report_of(letting_go_at(53, :thursday))
  expect tab.is_visible("You saved the town 4,277 minutes") and stars_earned(tab) == "3 of 3 stars"
  expect tab.has_text(css(".headline"), "She tips her cap to you.")
  expect tab.is_visible("Your costliest bus was Blue at 3:41: 27 minutes.")
  expect rows_shown(tab)
    == ["2:25, Blue, 160, 134, +68", "3:41, Blue, 365, 343, −27", "4:09, Blue, 316, 231, +81"]
  expect others_shown(tab) == ["19 other buses −20"] and total_shown(tab) == "+102"
}

test "in either list, the minutes on show add up to the total, which is the saving less Mabel's" {
  set_time_limit(3m)
  day = each(Day.all)
  shift = letting_go_at(each(0, 50, 58), day)
  tab = open_report_of(shift)
  for is_full in [false, true] {
    if is_full { show_all(tab) }
    column = minutes_in(tab, ".visits tbody td:nth-last-child(2)")
    total = column.last() else panic("the table has no total")
    expect column[..column.size - 1].sum() == total
    expect total == shift.minutes_saved() - saved_by_mabel(day)
  }
}

test "a bus that's held all day has the only row" {
  set_time_limit(2m)
  tab = start_monday()
  hold_to_end_of_day(tab)
  expect tab.is_visible("You cost the town 68,956 minutes")
  expect rows_shown(tab) == ["2:00, Red, 10,765, 0, −74,048"] and total_shown(tab) == "−74,048"
  expect tab.count(css(".others")) == 0
}

test "the headline and charts don't wait for the table, and no other play's rows are shown" {
  tab = finish_monday_with_one_hold()
  expect tab.is_visible("You cost the town 790 minutes") and tab.count(css(".bus-path")) == 6
  expect tab.is_visible("Mabel is going over your day…")

  // The first play's rows are still being worked out when the second ends.
  tab.click("Try Monday again")
  play_no_holds(tab)
  expect all_rows(tab)[0] == "2:00, Red, 0, 0, 0" and total_shown(tab) == "−5,092"

  tab.click("On to Tuesday")
  play_no_holds(tab)
  expect tab.count(css(".visit")) == 0 and not tab.has_text(css(".headline"), "costliest")
  expect rows_shown(tab).size > 0 and total_shown(tab) == "−4,423"
}

test "picking a row stops the replay at the last moment that it can show before that time" {
  uses_keyboard = each(false, true)
  tab = finish_monday_with_one_hold()
  show_all(tab)
  tab.click("Replay")

  // These rows' seconds are 4,913, 357 and 0.
  for (place, name, record) in [
    (12, "Yellow at 3:21", "491"), (2, "Blue at 2:05", "35"), (1, "Red at 2:00", "0"),
  ] {
    if uses_keyboard {
      tab.press_in("Show {name}", "enter")
    } else {
      tab.point_at(css(".visit:nth-child({place})"), 400, 20)
      tab.pointer_down()
      tab.pointer_up()
    }

    wait(1s)
    expect tab.value("Time of day") == record
      and tab.is_visible("With you, at {name[name.size - 4..]}")
    expect rows_shown(tab, ".visit:has([aria-current=true])") == [rows_shown(tab)[place - 1]]
  }
}

const missed_yellow = "2:28, Yellow, 0, 175, −629"

fn expect_short_list(tab: BrowserTab, rows: List<Text>, left_out: Int, total: Str) {
  expect rows_shown(tab) == rows and total_shown(tab) == total
  expect tab.texts(css(".length > *"))
    == ["{left_out} buses are left out, for gaining or losing under 50 minutes.", "Show all"]
}

test "a day played just as Mabel plays it has no costliest bus, and lists none until asked" {
  set_time_limit(2m)
  tab = open_report_of(letting_go_at(mabel_mark, :monday))
  expect tab.is_visible("You saved the town 5,092 minutes")
  expect_short_list(tab, [], 26, "0")
  expect others_shown(tab) == ["26 other buses 0"]
  expect tab.is_visible("No bus made much difference.")
  tab.click("Show all")
  expect not tab.is_visible("No bus made much difference.")
  rows = rows_shown(tab)
  expect rows.size == 26 and rows[5] == "2:28, Yellow, 175, 175, 0" and total_shown(tab) == "0"
  expect tab.count(css(".costliest")) == 0 and not tab.has_text(css(".headline"), "costliest")
  expect tab.count(css(".try-again")) == 26
  expect tab.texts(css(".length > *")) == ["Every bus is listed.", "Show fewer"]
  tab.click("Show fewer")
  expect_short_list(tab, [], 26, "0")
}

test "the one bus that mattered is listed alone, and can be picked and tried again" {
  tab = open_missed_yellow()
  expect tab.is_visible("You saved the town 4,463 minutes")
  expect_short_list(tab, [missed_yellow], 24, "−629")
  expect rows_shown(tab, ".costliest") == [missed_yellow]
  expect others_shown(tab) == ["24 other buses 0"]
  tab.click("Show Yellow at 2:28")
  expect moment(tab) == missed_yellow_moment
  tab.click(css(".visit .try-again"))
  expect second_shown(tab) == 1721
}

test "a bus that gained or lost just 50 minutes is listed" {
  tab = open_report_of(like_mabel([("2:28", 0), ("4:13", 48), ("4:29", 31)]))
  rows: List<Text> = [missed_yellow, "4:13, Red, 48, 0, +50", "4:29, Yellow, 31, 0, −50"]
  expect_short_list(tab, rows, 22, "−629")
}

test "a bus that gained or lost 49 minutes is left out, and the replay stays at it" {
  tab = open_report_of(like_mabel([("2:28", 0), ("4:13", 49), ("4:40", 162)]))
  expect_short_list(tab, [missed_yellow], 24, "−629")
  rows = all_rows(tab)
  expect rows[18] == "4:13, Red, 49, 0, +49" and rows[22] == "4:40, Blue, 162, 84, −49"
  tab.click("Show Red at 4:13")
  tab.click("Show fewer")
  expect_short_list(tab, [missed_yellow], 24, "−629")
  expect moment(tab) == 799
}

test "the costliest bus is listed however little it lost" {
  tab = open_report_of(like_mabel([("4:44", 8)]))
  expect tab.is_visible("You saved the town 5,082 minutes")
  expect_short_list(tab, ["4:44, Yellow, 8, 0, −10"], 25, "−10")
  expect rows_shown(tab, ".costliest") == ["4:44, Yellow, 8, 0, −10"]
}

test "a table that leaves nothing out has no count or button, and every report opens short" {
  set_time_limit(2m)
  tab = open_report_of(like_mabel([("4:44", 8)]))
  for label in ["Show all", "Try Monday again", "Start the day"] { tab.click(label) }
  hold_to_end_of_day(tab)
  tab.key_up("space")
  expect rows_shown(tab) == ["2:00, Red, 10,765, 0, −74,048"] and tab.count(css(".length")) == 0

  for labels in [["See your best"][..], ["Show all", "Try Monday again", "See your best"][..]] {
    for label in labels { tab.click(label) }
    expect_short_list(tab, ["4:44, Yellow, 8, 0, −10"], 25, "−10")
  }
}

test "switching lists keeps the focus, the score, the kept play and the replay's moment" {
  key = each(none, some("enter"), some("space"))
  tab = finish_monday_with_one_hold()
  short = rows_shown(tab)
  tab.click("Show Yellow at 3:21")
  (report, stored) = (tab.screen(), tab.stored(:local, "logbook"))
  for (label, next, size) in [
    ("Show all", "Show fewer", 21),
    ("Show fewer", "Show all", short.size),
  ] {
    if key is some(pressed) { tab.press_in(label, pressed) } else { tab.click(label) }
    expect tab.is_focused(next) and moment(tab) == 491
    expect rows_shown(tab).size == size and total_shown(tab) == "−5,882"
  }

  expect tab.screen() == report and tab.stored(:local, "logbook") == stored
}
