import json
import test_tabs { BrowserTab, css, open_blank_tab, open_tab, wait }
import ./game { Phase }
import ./play_helpers { like_mabel }
import ./rules/day { Day }
import ./rules/shift { Shift }
import ./rules/town { Town }

// Sound would need a real browser, and a low frame rate makes a long wait quick.
pub fn open_quietly() -> BrowserTab {
  tab = open_tab("/")
  tab.set_frame_rate(4)
  tab.click("Mute")
  tab
}

// A touch screen gets larger text and buttons from the look, and so needs more room.
pub fn open_sized(width: Int, height: Int, has_touch: Bool) -> BrowserTab {
  tab = open_blank_tab()
  if has_touch { tab.add_touch_screen() }
  tab.resize(width, height)
  tab.visit("/")
  tab.set_frame_rate(4)
  tab.click("Mute")
  tab
}

// Opens Monday and starts it. The red bus is at the post, and is ready to leave in about a second.
pub fn start_monday() -> BrowserTab {
  tab = open_quietly()
  tab.click("Start the day")
  tab
}

pub fn start_day(day: Day) -> BrowserTab {
  tab = open_quietly()
  tab.click(css(".day.{day.name}"))
  tab.click("Start the day")
  tab
}

// Starts Monday with the button down, and leaves it down. A frame is 8 of the town's seconds.
pub fn hold_monday_until(second: Int) -> BrowserTab {
  require second % 8 == 0

  tab = start_monday()
  tab.key_down("space")
  wait(250ms * (second / 8))
  tab
}

// The clock only has minutes, so this reads the town's second from the timeline.
pub fn second_shown(tab: BrowserTab) -> Int {
  style = tab.attribute(css(".elapsed"), "style") else panic("the timeline has no style")
  percent = style.replace("width: ", "").replace("%;", "").to_float() else panic("not a width")
  (percent * 10800.0 / 100.0).round().to_int() else panic("not a number")
}

// Plays a day's opening. `spells` counts frames with the button down, then up, and so on. After
// each frame, `check` gets a town that has run in step with the page's, and the seconds of the
// current hold.
pub fn play_in_step(day: Day, spells: [Int], check: fn(BrowserTab, Town, Int)) {
  tab = start_day(day)
  var town = Town(day.scenario()), held_for = 0
  for spell, frames in spells {
    is_signalling = spell % 2 == 0
    if is_signalling { tab.key_down("space") } else { tab.key_up("space") }
    for _ in 0..frames {
      is_bus_near = town.buses.any(bus => (bus.position + 25) % 800 <= 25)
      for _ in 0..(if is_bus_near { 8 } else { 24 }) {
        town.tick(is_signalling)
        held_for = if town.is_holding { held_for + 1 } else { 0 }
      }

      wait(250ms)
      check(tab, town, held_for)
    }
  }
}

pub fn is_red_at_post(tab: BrowserTab) -> Bool {
  tab.attribute(css(".map-bus.red"), "transform") == "translate(380 410)"
}

pub fn clock_off(tab: BrowserTab) {
  tab.press("p")
  tab.click("Clock off early")
}

// Signals for the day's first 160 seconds, and never again.
pub fn finish_monday_with_one_hold() -> BrowserTab {
  tab = open_quietly()
  play_one_hold(tab)
  tab
}

pub fn play_one_hold(tab: BrowserTab) {
  tab.click("Start the day")
  tab.key_down("space")
  wait(5020ms)
  tab.key_up("space")
  clock_off(tab)
}

// Plays Monday as Mabel would, except that a bus whose row has one of these times is held for that
// many seconds. It's stored as the day's best, and opened with "See your best".
pub fn open_like_mabel(tab: BrowserTab, except: [(Str, Int)]) {
  open_as_best(tab, like_mabel(except))
}

pub fn open_as_best(tab: BrowserTab, shift: Shift) {
  best = "\"minutes_saved\":{shift.minutes_saved()},\"holds\":{json.encode(shift.holds)}"
  tab.store(:local, "logbook", "\{\"bests\":[\{\"day\":\"{shift.day.name}\",{best}}]}")
  tab.reload()
  tab.set_frame_rate(4)
  tab.click(css(".day.{shift.day.name}"))
  wait(100ms)
  tab.click("See your best")
  wait(100ms)
}

// Scrolls the page until the top of this element is at about this height in the window.
pub fn scroll_until(tab: BrowserTab, selector: Str, top: F64) {
  tab.scroll_by(css(".bus-by-bus h3"), 0, tab.bounding_box(css(selector)).y - top)
  wait(500ms)
}

// Pointing at any smaller element might scroll to it first.
pub fn point_on_screen(tab: BrowserTab, x: F64, y: F64) {
  body = tab.bounding_box(css("body"))
  tab.point_at(css("body"), x - body.x, y - body.y)
}

// Waits for the report's table, and has it list every bus if it doesn't already.
pub fn show_all(tab: BrowserTab) {
  wait(100ms)
  if tab.is_visible("Show all") { tab.click("Show all") }
}

// Tries again from a row of the full table, of which the first is 1.
pub fn try_again_from_row(tab: BrowserTab, place: Int) {
  show_all(tab)
  tab.click(css(".visit:nth-child({place}) .try-again"))
}

// Takes over a day that's waiting for a press, keeps the button down until this second, and clocks
// off. A bus has to be at the post all that time, so that a frame is 8 seconds.
pub fn hold_until_and_clock_off(tab: BrowserTab, second: Int) {
  tab.key_down("space")
  while second_shown(tab) < second { wait(250ms) }
  expect second_shown(tab) == second
  tab.key_up("space")
  clock_off(tab)
}

// Waits for the report's table, and writes each row as "2:28, Yellow, 0, 175, −629".
pub fn rows_shown(tab: BrowserTab, which: Str = ".visit") -> List<Text> {
  wait(100ms)
  tab.texts(css("{which} td:nth-child(-n + 5)")).chunks(5).map(cells => cells.join(", "))
}

pub fn all_rows(tab: BrowserTab) -> List<Text> {
  show_all(tab)
  rows_shown(tab)
}

pub fn total_shown(tab: BrowserTab) -> Text {
  wait(100ms)
  tab.texts(css(".sum td"))[0]
}

// Plays as a person would, holding each bus for as long as the gauge says to.
pub fn follow_gauge(tab: BrowserTab, seconds: Int) {
  var is_down = false
  for _ in 0..seconds * 2 {
    should_hold = tab.count(css(".zones.hold")) == 1
    if should_hold and not is_down { tab.key_down("space") }
    if is_down and not should_hold { tab.key_up("space") }
    is_down = should_hold
    wait(500ms)
  }

  if is_down { tab.key_up("space") }
}

// Opens Monday, and goes on as far as this phase.
pub fn reach(phase: Phase) -> BrowserTab {
  if phase == :briefing { return open_quietly() }
  tab = start_monday()
  wait(5s)
  if phase == :paused { tab.press("p") }
  if phase == :report { clock_off(tab) }
  tab
}
