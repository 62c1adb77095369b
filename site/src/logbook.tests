import test_tabs { BrowserTab, css, open_tab }
import ./helpers { clock_off, follow_gauge, open_quietly }

with test_tabs

fn stars_on(tab: BrowserTab, day: Day) -> Text? {
  tab.attribute(css(".day.{day.name} .stars"), "aria-label")
}

test "following the gauge earns stars, which outlast a worse day and a reload" {
  set_time_limit(2m)
  tab = open_quietly()
  tab.click(css(".day.friday"))
  tab.click("Brisk")
  tab.click("Start the day")
  follow_gauge(tab, 70)
  clock_off(tab)
  saved = tab.texts(css("h2"))[0].replace("You saved the town ", "").replace("minutes", "min")
  expect stars_on(tab, :friday) == "1 of 3 stars"
  expect tab.attribute(css(".headline .stars"), "aria-label") == "1 of 3 stars"
  expect tab.count(css(".headline .earned")) == 1

  tab.click("Try Friday again")
  tab.click("Start the day")
  clock_off(tab)
  tab.reload()
  tab.click(css(".day.friday"))
  expect stars_on(tab, :friday) == "1 of 3 stars" and stars_on(tab, :monday) == "0 of 3 stars"
  expect tab.is_visible("Your best: {saved}")
}

test "two tabs keep each other's results" {
  (first, second) = (open_tab("/"), open_tab("/"))
  second.click(css(".day.tuesday"))
  for tab in [first, second] { tab.click("Start the day") }
  for tab in [first, second] { clock_off(tab) }
  for day in [Day.tuesday, Day.monday] {
    first.click(css(".day.{day.name}"))
    expect first.is_visible("Your best: 0 min")
  }
}

test "the report still appears when nothing can be saved" {
  tab = open_tab("/")
  tab.set_storage_full(true)
  tab.click("Start the day")
  clock_off(tab)
  expect tab.is_visible("You made no difference")
}

test "a day's best is the most that was ever saved on it" (scores: List<Best>) {
  var book = Logbook {}
  for score in scores { book.add(score) }
  for day in Day.all {
    expect book.best_on(day)
      == scores.filter(score => score.day == day).map(score => score.minutes_saved).max()
  }
}
