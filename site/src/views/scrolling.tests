import test_tabs { BoundingBox, BrowserTab, css, wait }
import ../helpers { finish_monday_with_one_hold, open_missed_yellow, show_all }
import ../screen_helpers {
  click_on_screen, is_inside, page_top, phones, resize, scroll_until, spot_in, tablets,
}

with test_tabs

fn shows_whole_map(tab: BrowserTab, screen: BoundingBox) -> Bool {
  map = tab.bounding_box(css("#inspected-map"))
  is_inside(map, screen) and not map.overlaps(tab.bounding_box(css(".scrubber")))
}

fn expect_map_in_view(tab: BrowserTab, screen: BoundingBox, time: Str) {
  expect shows_whole_map(tab, screen) and tab.is_visible("With you, at {time}")
}

test "picking a row of either list brings its map into view, clear of the slider" {
  set_time_limit(3m)
  has_touch = each(false, true)
  tab = open_missed_yellow(size: (360, 640), has_touch: has_touch)
  tab.press_in("Show Yellow at 2:28", "enter")
  expect_map_in_view(tab, resize(tab, (360, 640)), "2:28")

  tab.click("Show all")
  last = css(".visit:nth-child(25) .row-link")
  for size in phones + tablets {
    screen = resize(tab, size)
    tab.type("Time of day", "0")
    if has_touch { tab.tap(last) } else { tab.click(last) }
    wait(500ms)
    expect_map_in_view(tab, screen, "4:52")
  }
}

test "picking a row moves the page just if its map is off the screen or under the slider" {
  set_time_limit(3m)
  tab = open_missed_yellow(size: (1280, 720))

  // The slider is 48 pixels high, and only a phone keeps it at the top of the screen.
  for (size, top, moves) in [
    ((1280, 720), 2.0, false), ((1280, 720), -6.0, true), ((1280, 720), -300.0, true),
    ((390, 1000), 50.0, false), ((390, 1000), 40.0, true),
  ] {
    screen = resize(tab, size)

    // A desktop's map sticks to the top until the table ends, so this comes at it from below.
    scroll_until(tab, "html", -5000.0)
    scroll_until(tab, "#inspected-map", top)
    expect (tab.bounding_box(css("#inspected-map")).y - top).abs() < 1.0
    before = tab.bounding_box(css("html"))
    (x, y) = spot_in(tab, ".visit .row-link")
    click_on_screen(tab, x, y)
    wait(500ms)
    expect (tab.bounding_box(css("html")) != before) == moves
    expect_map_in_view(tab, screen, "2:28")
  }

  screen = resize(tab, (1280, 720))
  tab.click("Show all")
  scroll_until(tab, ".visit:nth-child(25)", 670.0)
  before = tab.bounding_box(css("html"))
  (x, y) = spot_in(tab, ".visit:nth-child(25) .row-link")
  click_on_screen(tab, x, y)
  wait(500ms)
  expect tab.bounding_box(css("html")) == before
  expect_map_in_view(tab, screen, "4:52")
}

test "on a desktop, the map of the picked moment is in view beside any row" {
  tab = finish_monday_with_one_hold()
  tab.resize(1280, 720)
  show_all(tab)
  for name in ["Yellow at 3:21", "Red at 2:00", "Red at 4:41"] {
    tab.click("Show {name}")
    map = tab.bounding_box(css("#inspected-map"))
    expect map.y >= 0.0 and map.y + map.height <= 720.0
  }
}

fn expect_replay_in_view(tab: BrowserTab, screen: BoundingBox) {
  expect shows_whole_map(tab, screen) and is_inside(tab.bounding_box("Stop"), screen)
}

test "on a phone, Replay brings the map into view, and at the top of a desktop it moves nothing" {
  set_time_limit(3m)
  (size, moves) =
    each(((360, 640), true), ((390, 844), true), ((640, 360), true), ((1280, 720), false))
  tab = open_missed_yellow(size: size, has_touch: moves)
  tab.click("Replay")
  wait(500ms)
  expect_replay_in_view(tab, resize(tab, size))
  expect (page_top(tab) < 0.0) == moves
}

test "from anywhere on any screen, Replay moves the page just if the map is out of view, and only once" {
  set_time_limit(4m)
  tab = open_missed_yellow(size: (360, 640), has_touch: each(false, true))

  // The button keeps the focus, so a key can press it even when it's off the screen.
  tab.focus("Replay")
  for size in phones + tablets + [(1280, 720)] {
    screen = resize(tab, size)
    for (part, top) in [("html", 0.0), ("#inspected-map", 80.0), ("html", -5000.0)] {
      scroll_until(tab, part, top)
      (before, was_in_view) = (tab.bounding_box(css("html")), shows_whole_map(tab, screen))
      tab.press("enter")
      wait(100ms)
      if was_in_view {
        expect tab.bounding_box(css("html")) == before and tab.is_visible("Stop")
      } else {
        expect_replay_in_view(tab, screen)
      }

      // The player can scroll away while it plays, and stopping doesn't bring them back.
      scroll_until(tab, "html", 0.0)
      tab.press("enter")
      wait(100ms)
      expect page_top(tab) == 0.0 and tab.is_visible("Replay")
    }
  }
}
