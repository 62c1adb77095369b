import test_tabs { BrowserTab, css, open_tab, wait }

// Sound would need a real browser, and a low frame rate makes a long wait quick.
pub fn open_quietly() -> BrowserTab {
  tab = open_tab("/")
  tab.set_frame_rate(4)
  tab.click("Mute")
  tab
}

// Opens Monday and starts it. The red bus is at the post, and is ready to leave in about a second.
pub fn start_monday() -> BrowserTab {
  tab = open_quietly()
  tab.click("Start the day")
  tab
}

pub fn is_red_at_post(tab: BrowserTab) -> Bool {
  tab.attribute(css(".map-bus.red"), "transform") == "translate(380 410)"
}

pub fn clock_off(tab: BrowserTab) {
  tab.press("p")
  tab.click("Clock off early")
}

// Signals for the day's first 160 seconds, and never again.
pub fn finish_monday_with_one_hold() -> BrowserTab {
  tab = start_monday()
  tab.key_down("space")
  wait(5020ms)
  tab.key_up("space")
  clock_off(tab)
  tab
}

// Plays as a person would, holding each bus for as long as the gauge says to.
pub fn follow_gauge(tab: BrowserTab, seconds: Int) {
  var is_down = false
  for _ in 0..seconds * 2 {
    should_hold = tab.count(css(".zones.hold")) == 1
    if should_hold and not is_down { tab.key_down("space") }
    if is_down and not should_hold { tab.key_up("space") }
    is_down = should_hold
    wait(500ms)
  }

  if is_down { tab.key_up("space") }
}
