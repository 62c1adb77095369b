// Steps that page tests share. See also play_helpers.tests and screen_helpers.tests.
import json
import test_tabs { BrowserTab, css, open_blank_tab, wait }
import ./game { Phase }
import ./play_helpers { like_mabel }
import ./rules/day { Day }
import ./rules/shift { Shift }
import ./rules/town { Town }

const desktop = (1280, 800)

// This long into a Monday that's held from the start, the town is at second `one_hold_ends`. The
// 20 ms let the last frame be drawn.
pub const time_of_one_hold = 5020ms

// A page test's worker answers well within this.
pub fn wait_for_worker() { wait(100ms) }

// Opens the page, muted since sound would need a real browser. `bests` has the entries of a saved
// logbook, in JSON. A touch screen gets larger text and buttons from the look, and so needs more
// room.
pub fn open_quietly(
  size: (Int, Int) = desktop,
  has_touch: Bool = false,
  bests: Str = "",
) -> BrowserTab {
  tab = open_blank_tab()
  if has_touch { tab.add_touch_screen() }
  if not bests.is_empty() { tab.store(:local, "logbook", "\{\"bests\":[{bests}]}") }
  tab.resize(size.0, size.1)
  tab.visit("/")
  lower_frame_rate(tab)
  tab.click("Mute")
  tab
}

pub fn reload(tab: BrowserTab) {
  tab.reload()
  lower_frame_rate(tab)
}

// This makes a long wait quick.
fn lower_frame_rate(tab: BrowserTab) { tab.set_frame_rate(4) }

// Opens Monday and starts it. The red bus is at the post, and is ready to leave in about a second.
pub fn start_monday() -> BrowserTab {
  tab = open_quietly()
  tab.click("Start the day")
  tab
}

pub fn start_day(day: Day) -> BrowserTab {
  tab = open_quietly()
  tab.click(css(".day.{day.name}"))
  tab.click("Start the day")
  tab
}

// Starts Monday with the button down, and leaves it down. A frame is 8 of the town's seconds.
pub fn hold_monday_until(second: Int) -> BrowserTab {
  require second % 8 == 0

  tab = start_monday()
  tab.key_down("space")
  wait(250ms * (second / 8))
  tab
}

// The clock only has minutes, so this reads the town's second from the timeline.
pub fn second_shown(tab: BrowserTab) -> Int {
  style = tab.attribute(css(".elapsed"), "style") else panic("the timeline has no style")
  percent = style.replace("width: ", "").replace("%;", "").to_float() else panic("not a width")
  (percent * 10800.0 / 100.0).round().to_int() else panic("not a number")
}

// Plays a day's opening. `spells` counts frames with the button down, then up, and so on. After
// each frame, `check` gets a town that has run in step with the page's, and the seconds of the
// current hold.
pub fn play_in_step(day: Day, spells: [Int], check: fn(BrowserTab, Town, Int)) {
  tab = start_day(day)
  var town = Town(day.scenario()), held_for = 0
  for spell, frames in spells {
    is_signalling = spell % 2 == 0
    if is_signalling { tab.key_down("space") } else { tab.key_up("space") }
    for _ in 0..frames {
      is_bus_near = town.buses.any(bus => (bus.position + 25) % 800 <= 25)
      for _ in 0..(if is_bus_near { 8 } else { 24 }) {
        town.tick(is_signalling)
        held_for = if town.is_holding { held_for + 1 } else { 0 }
      }

      wait(250ms)
      check(tab, town, held_for)
    }
  }
}

pub fn is_red_at_post(tab: BrowserTab) -> Bool {
  tab.attribute(css(".map-bus.red"), "transform") == "translate(380 410)"
}

pub fn clock_off(tab: BrowserTab) {
  tab.press("p")
  tab.click("Clock off early")
}

pub fn finish_monday_with_one_hold() -> BrowserTab {
  tab = open_quietly()
  play_one_hold(tab)
  tab
}

// Signals until second `one_hold_ends`, and clocks off.
pub fn play_one_hold(tab: BrowserTab) {
  tab.click("Start the day")
  tab.key_down("space")
  wait(time_of_one_hold)
  tab.key_up("space")
  clock_off(tab)
}

pub fn play_no_holds(tab: BrowserTab) {
  tab.click("Start the day")
  clock_off(tab)
}

// Puts the button down, and leaves it down until the day has ended by itself.
pub fn hold_to_end_of_day(tab: BrowserTab) {
  tab.key_down("space")
  wait(340s)
}

// The offer comes once the kept play has been checked.
pub fn offers_best(tab: BrowserTab) -> Bool {
  wait_for_worker()
  tab.is_visible("See your best")
}

pub fn see_best(tab: BrowserTab) {
  expect offers_best(tab)
  tab.click("See your best")
}

// Opens the report of a finished day, by saving it as that day's best.
pub fn open_report_of(
  shift: Shift,
  size: (Int, Int) = desktop,
  has_touch: Bool = false,
) -> BrowserTab {
  play = "\"minutes_saved\":{shift.minutes_saved()},\"holds\":{json.encode(shift.holds)}"
  tab = open_quietly(
    size: size,
    has_touch: has_touch,
    bests: "\{\"day\":\"{shift.day.name}\",{play}}",
  )
  tab.click(css(".day.{shift.day.name}"))
  see_best(tab)
  wait_for_worker()
  tab
}

// Opens the report of a Monday that was played as Mabel plays it, but without holding Yellow at
// 2:28. That's the only row of its short list.
pub fn open_missed_yellow(size: (Int, Int) = desktop, has_touch: Bool = false) -> BrowserTab {
  open_report_of(like_mabel([("2:28", 0)]), size: size, has_touch: has_touch)
}

// Picking that row moves the replay to this moment.
pub const missed_yellow_moment = 172

// The replay's position among the day's records, of which there are six to a minute.
pub fn moment(tab: BrowserTab) -> Int {
  tab.value("Time of day").to_int() else panic("not a number")
}

// Waits for the report's table, and has it list every bus if it doesn't already.
pub fn show_all(tab: BrowserTab) {
  wait_for_worker()
  if tab.is_visible("Show all") { tab.click("Show all") }
}

// A second try at the day with one hold. It begins at a row of the full table, whose second is
// `from`, and holds that bus until `until`.
pub data Retry { row: Int, from: Int, until: Int }

// Holding Blue at 2:05 makes that day worse, and holding Yellow at 3:21, its costliest, mends it.
pub const blue_retry = Retry { row: 2, from: 357, until: 453 }
pub const yellow_retry = Retry { row: 12, from: 4913, until: 5713 }

// Tries again from a row of the full table, of which the first is 1.
pub fn try_again_from_row(tab: BrowserTab, place: Int) {
  show_all(tab)
  tab.click(css(".visit:nth-child({place}) .try-again"))
}

// Takes over a day that's waiting for a press, keeps the button down until this second, and clocks
// off. A bus has to be at the post all that time, so that a frame is 8 seconds.
pub fn hold_until_and_clock_off(tab: BrowserTab, second: Int) {
  tab.key_down("space")
  while second_shown(tab) < second { wait(250ms) }
  expect second_shown(tab) == second
  tab.key_up("space")
  clock_off(tab)
}

// Waits for the report's table, and writes each row as "2:28, Yellow, 0, 175, −629".
pub fn rows_shown(tab: BrowserTab, which: Str = ".visit") -> List<Text> {
  wait_for_worker()
  tab.texts(css("{which} td:nth-child(-n + 5)")).chunks(5).map(cells => cells.join(", "))
}

pub fn all_rows(tab: BrowserTab) -> List<Text> {
  show_all(tab)
  rows_shown(tab)
}

pub fn total_shown(tab: BrowserTab) -> Text {
  wait_for_worker()
  tab.texts(css(".sum td"))[0]
}

pub fn stars_earned(tab: BrowserTab) -> Text? {
  tab.attribute(css(".headline .stars"), "aria-label")
}

// Plays as a person would, holding each bus for as long as the gauge says to.
pub fn follow_gauge(tab: BrowserTab, seconds: Int) {
  var is_down = false
  for _ in 0..seconds * 2 {
    should_hold = tab.count(css(".zones.hold")) == 1
    if should_hold and not is_down { tab.key_down("space") }
    if is_down and not should_hold { tab.key_up("space") }
    is_down = should_hold
    wait(500ms)
  }

  if is_down { tab.key_up("space") }
}

// Opens Monday, and goes on as far as this phase.
pub fn reach(phase: Phase) -> BrowserTab {
  if phase == :briefing { return open_quietly() }
  tab = start_monday()
  wait(5s)
  if phase == :paused { tab.press("p") }
  if phase == :report { clock_off(tab) }
  tab
}
