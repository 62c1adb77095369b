import test_tabs { BrowserTab, css, open_tab }

// Opens Monday and starts it. The red bus is at the post, and is ready to leave in about a second.
pub fn start_monday() -> BrowserTab {
  tab = open_tab("/")
  tab.set_frame_rate(4)
  tab.click("Start the day")
  tab
}

pub fn is_red_at_post(tab: BrowserTab) -> Bool {
  tab.attribute(css(".map-bus.red"), "transform") == "translate(380 410)"
}
