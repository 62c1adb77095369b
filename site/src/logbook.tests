import test_tabs { BrowserTab, css, open_tab }
import ./helpers {
  all_rows, blue_retry, clock_off, finish_monday_with_one_hold, follow_gauge,
  hold_until_and_clock_off, offers_best, open_quietly, play_no_holds, play_one_hold, reload,
  see_best, stars_earned, total_shown, try_again_from_row, yellow_retry,
}

with test_tabs

fn stars_on(tab: BrowserTab, day: Day) -> Text? {
  tab.attribute(css(".day.{day.name} .stars"), "aria-label")
}

test "following the gauge earns stars, which outlast a worse day and a reload" {
  set_time_limit(2m)
  tab = open_quietly()
  tab.click(css(".day.friday"))
  tab.click("Brisk")
  tab.click("Start the day")
  follow_gauge(tab, 70)
  clock_off(tab)
  saved = tab.texts(css("h2"))[0].replace("You saved the town ", "").replace("minutes", "min")
  expect stars_on(tab, :friday) == "1 of 3 stars"
  expect stars_earned(tab) == "1 of 3 stars"
  expect tab.count(css(".headline .earned")) == 1

  tab.click("Try Friday again")
  play_no_holds(tab)
  tab.reload()
  tab.click(css(".day.friday"))
  expect stars_on(tab, :friday) == "1 of 3 stars" and stars_on(tab, :monday) == "0 of 3 stars"
  expect tab.is_visible("Your best: {saved}")
}

test "two tabs keep each other's results" {
  (first, second) = (open_tab("/"), open_tab("/"))
  second.click(css(".day.tuesday"))
  for tab in [first, second] { tab.click("Start the day") }
  for tab in [first, second] { clock_off(tab) }
  for day in [Day.tuesday, Day.monday] {
    first.click(css(".day.{day.name}"))
    expect first.is_visible("Your best: 0 min")
  }
}

test "the report still appears when nothing can be saved" {
  tab = open_tab("/")
  tab.set_storage_full(true)
  play_no_holds(tab)
  expect tab.is_visible("You made no difference")
}

test "a day's best is the most that was ever saved on it, with the first play that saved it" (
  results: List<(Day, Int)>,
) {
  var book = Logbook {}, scores = List<Best>()

  // Everything comes twice, so that there are ties.
  for i, (day, minutes_saved) in results + results {
    scores.push(Best {
      day,
      minutes_saved,
      holds: json.encode_raw([Hold { from: i, until: i + 1 }]),
    })

    book.add(scores[i])
  }

  for day in Day.all {
    own = scores.filter(score => score.day == day)
    most = own.map(score => score.minutes_saved).max()
    expect book.best_on(day) == own.first_where(score => score.minutes_saved == most)
  }
}

test "a worse try doesn't lose the best day, whose whole report opens again" {
  set_time_limit(2m)
  tab = finish_monday_with_one_hold()
  expect not offers_best(tab)
  (report, stored) = (tab.screen(), tab.stored(:local, "logbook"))
  try_again_from_row(tab, blue_retry.row)
  hold_until_and_clock_off(tab, blue_retry.until)
  expect tab.is_visible("You cost the town 890 minutes") and total_shown(tab) == "−5,982"
  tab.click("Show all")
  tab.click("Show Blue at 2:05")

  see_best(tab)
  expect tab.is_visible("You cost the town 790 minutes") and tab.is_focused(css("h2"))
  expect tab.count(css(".visit")) == 0 and not tab.has_text(css(".headline"), "costliest")
  expect not offers_best(tab) and tab.screen() == report

  reload(tab)
  see_best(tab)
  expect not offers_best(tab) and tab.screen() == report
  expect tab.stored(:local, "logbook") == stored
}

test "an old best has no play until it's beaten, and the new one can be tried again after a reload" {
  set_time_limit(3m)
  tab = open_quietly(bests: `{"day":"monday","minutes_saved":2000}`)
  expect tab.is_visible("Your best: 2,000 min") and stars_on(tab, :monday) == "1 of 3 stars"
  expect not offers_best(tab)
  play_one_hold(tab)
  expect tab.is_visible("You cost the town 790 minutes") and not offers_best(tab)

  try_again_from_row(tab, yellow_retry.row)
  hold_until_and_clock_off(tab, yellow_retry.until)
  rows = all_rows(tab)
  reload(tab)
  expect offers_best(tab)
  for (width, height) in [(360, 640), (640, 360)] {
    tab.resize(width, height)
    start = tab.bounding_box("Start the day")
    expect start.y >= 0.0 and start.y + start.height <= F64(height)
  }

  see_best(tab)
  expect tab.is_visible("You saved the town 2,095 minutes") and all_rows(tab) == rows
  try_again_from_row(tab, 1)
  clock_off(tab)
  expect tab.is_visible("You made no difference") and offers_best(tab)
  tab.click("Try Monday again")
  expect tab.is_visible("Your best: 2,095 min")
}

test "a best whose play is damaged, or doesn't give its score, stays but can't be opened" {
  set_time_limit(2m)
  (score, holds, is_sound) = each(
    (-790, `[{"from":35,"until":160}]`, true),
    (2000, `[{"from":35,"until":160}]`, false),
    (-790, `[{"from":35,"until":260}]`, false),
    // These give the score, but no day has such holds.
    (-790, `[{"from":0,"until":160}]`, false),
    (-790, `[{"from":35,"until":160},{"from":35,"until":160}]`, false),
    (-790, `[{"from":35,"until":160},{"from":20000,"until":9223372036854775807}]`, false),
    (0, `[{"from":160,"until":35}]`, false),
    (0, `[{"from":35}]`, false),
    (0, `"scribble"`, false),
    (0, `null`, false),
  )
  tuesday = `{"day":"tuesday","minutes_saved":0,"holds":[]}`
  tab = open_quietly(
    bests: "\{\"day\":\"monday\",\"minutes_saved\":{score},\"holds\":{holds}},{tuesday}"
  )
  expect tab.is_visible("Your best: {score.with_commas()} min") and offers_best(tab) == is_sound

  // No day has another's offer, even for a moment.
  tab.click(css(".day.tuesday"))
  expect not tab.is_visible("See your best") and offers_best(tab)
  tab.click(css(".day.monday"))
  expect not tab.is_visible("See your best") and offers_best(tab) == is_sound
}

test "a tie keeps the earlier play, or the lack of one" {
  set_time_limit(2m)

  // Holding Yellow for one second at 2:11 makes no difference.
  holds = each(`,"holds":[{"from":705,"until":706}]`, "")
  tab = open_quietly(bests: "\{\"day\":\"monday\",\"minutes_saved\":0{holds}}")
  play_no_holds(tab)
  expect tab.is_visible("You made no difference") and offers_best(tab) == (holds != "")
  if holds != "" {
    see_best(tab)
    expect tab.is_visible("You made no difference") and tab.count(css(".hold-mark")) == 1
  }
}

test "a better play in another tab is the one that's offered, and a worse one isn't kept" {
  set_time_limit(2m)
  first = finish_monday_with_one_hold()
  second = open_tab("/")
  expect offers_best(second) and not offers_best(first)
  try_again_from_row(first, blue_retry.row)
  first.press("p")
  second.click("Start the day")
  clock_off(second)
  first.click("Clock off early")
  see_best(first)
  expect first.is_visible("You made no difference") and not offers_best(second)
}
