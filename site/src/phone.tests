import test_tabs { BoundingBox, BrowserTab, css, wait }
import ./helpers {
  clock_off, missed_yellow_moment, moment, offers_best, open_missed_yellow, open_quietly,
  play_no_holds, play_one_hold, rows_shown, second_shown, total_shown, try_again_from_row,
}
import ./rules/day { Day }
import ./screen_helpers {
  click_on_screen, is_inside, page_top, phones, point_on_screen, resize, scroll_until, spot_in,
  tablets,
}

with test_tabs

fn expect_whole_game_on(tab: BrowserTab, screen: BoundingBox) {
  words = ".clock, .news, .advice, .gaps span, .balance > *"
  parts = tab.bounding_boxes(
    css("{words}, .track, header button, .town-map, .stop-scene, .needle, .zones, #hold")
  )
  expect parts.size == 16
  for i, part in parts {
    expect is_inside(part, screen) and parts[..i].all(other => not part.overlaps(other))
  }

  // The timeline's badges lie on its track, and on nothing else.
  for badge in tab.bounding_boxes(css(".upset")) {
    expect is_inside(badge, screen) and parts.count(part => part.overlaps(badge)) == 1
  }

  expect is_inside(tab.bounding_box(css("html")), screen)
  expect not tab.overflows_horizontally(css("html, #hold, {words}"))
}

fn expect_whole_pictures(tab: BrowserTab) {
  [map_frame, map, scene_frame, scene] =
    tab.bounding_boxes(css(".picture, .picture > svg")) else panic("there should be two pictures")
  expect is_inside(map, map_frame) and is_inside(scene, scene_frame) and map.width >= 224.0
  expect (map.height - map.width * 490.0 / 760.0).abs() < 1.0
  expect (scene.height - scene.width * 290.0 / 560.0).abs() < 1.0
  expect is_inside(tab.bounding_box(css(".grumble")), scene)
}

test "in the middle of a hold, the whole game is on the screen, however it's turned" {
  set_time_limit(2m)
  tab = open_quietly(size: (390, 800), has_touch: each(false, true))
  tab.click("Start the day")
  tab.finger_down(css("#hold"), 20, 20)
  wait(14s)
  expect second_shown(tab) == 448

  // The first change of size turns the phone on its side.
  for size in phones.reversed() + tablets {
    expect_whole_game_on(tab, resize(tab, size))
    expect_whole_pictures(tab)
    expect tab.is_visible("Holding…") and tab.bounding_box(css("#hold")).height >= 44.0
  }
}

test "on the smallest phone, a whole day stays on the screen, and the button never moves" {
  set_time_limit(4m)
  size = each((360, 640), (640, 360))
  tab = open_quietly(size: size, has_touch: true)
  screen = resize(tab, size)

  // Wednesday has every kind of news.
  for label in [css(".day.wednesday"), "Brisk", "Start the day"] { tab.click(label) }
  button = tab.bounding_box(css("#hold"))
  var looks = 0
  while tab.is_visible(css("#hold")) {
    if looks % 4 == 1 { tab.finger_down(css("#hold"), 20, 20) }
    if looks % 4 == 2 { tab.finger_up() }
    expect_whole_game_on(tab, screen)
    expect tab.bounding_box(css("#hold")) == button
    looks += 1
    wait(3s)
  }

  expect looks > 20 and tab.is_visible("Try Wednesday again")
}

test "a desktop keeps its title, dials and totals, even in a laptop's short window" {
  tab = open_quietly()
  tab.click("Start the day")
  for size in [(1280, 800), (1280, 560), (1024, 768)] {
    _ = resize(tab, size)
    (map, score) = (tab.bounding_box(css(".town-map")), tab.bounding_box(css(".score")))
    expect tab.is_visible("Three Buses at Once") and tab.bounding_boxes(css(".total svg")).size == 2
    expect score.y > map.y + map.height and tab.bounding_box(css("#hold")).x > map.x + map.width
  }
}

test "on each day, the start button is wholly on the first screen, with or without a best score" {
  set_time_limit(2m)
  (has_touch, has_bests) = each((false, false), (true, false), (true, true))
  tab = open_quietly(size: (360, 640), has_touch: has_touch)
  for day in Day.all {
    tab.click(css(".day.{day.name}"))
    if has_bests {
      play_no_holds(tab)
      tab.click("Try {day.label} again")
      expect offers_best(tab) and tab.is_visible("Your best: 0 min")
    }

    for size in phones + tablets {
      screen = resize(tab, size)
      expect page_top(tab) == 0.0
      expect is_inside(tab.bounding_box("Start the day"), screen)
      expect not tab.overflows_horizontally(css("html"))
    }
  }
}

fn expect_table_fits(tab: BrowserTab) {
  expect not tab.overflows_horizontally(css("html, .visits, .visits td, .try-again, .length > *"))
}

test "the report's table fits, and trying again from its last row puts the whole game on the screen" {
  set_time_limit(3m)
  tab = open_quietly(size: (360, 640), has_touch: each(false, true))
  play_one_hold(tab)
  for size in phones + tablets {
    screen = resize(tab, size)
    expect total_shown(tab) == "−5,882"
    expect_table_fits(tab)
    tab.click("Show all")
    expect_table_fits(tab)
    try_again_from_row(tab, 21)
    expect_whole_game_on(tab, screen)
    clock_off(tab)
  }
}

test "the table fits the smallest phone with the widest figures that a day can have" {
  set_time_limit(3m)
  tab = open_quietly(size: (360, 640), has_touch: true)
  for label in ["Brisk", "Start the day"] { tab.click(label) }
  clock_off(tab)

  // Yellow has the longest name, and is held from 2:11 until the day ends.
  try_again_from_row(tab, 3)
  tab.key_down("space")
  wait(200s)
  expect rows_shown(tab, ".costliest") == ["2:11, Yellow, 10,095, 13, −65,811"]

  // A scroll bar would take 15 pixels.
  for width in [360, 345] {
    tab.resize(width, 640)
    for label in ["Show all", "Show fewer"] {
      tab.click(label)
      expect_table_fits(tab)
    }
  }
}

fn is_map_in_view(tab: BrowserTab, screen: BoundingBox) -> Bool {
  map = tab.bounding_box(css("#inspected-map"))
  is_inside(map, screen) and not map.overlaps(tab.bounding_box(css(".scrubber")))
}

fn expect_map_in_view(tab: BrowserTab, screen: BoundingBox, time: Str) {
  expect is_map_in_view(tab, screen) and tab.is_visible("With you, at {time}")
}

test "picking a row of either list brings its map into view, clear of the slider" {
  set_time_limit(3m)
  has_touch = each(false, true)
  tab = open_missed_yellow(size: (360, 640), has_touch: has_touch)
  tab.press_in("Show Yellow at 2:28", "enter")
  expect_map_in_view(tab, resize(tab, (360, 640)), "2:28")

  tab.click("Show all")
  last = css(".visit:nth-child(25) .row-link")
  for size in phones + tablets {
    screen = resize(tab, size)
    tab.type("Time of day", "0")
    if has_touch { tab.tap(last) } else { tab.click(last) }
    wait(500ms)
    expect_map_in_view(tab, screen, "4:52")
  }
}

test "picking a row moves the page just if its map is off the screen or under the slider" {
  set_time_limit(3m)
  tab = open_missed_yellow(size: (1280, 720))

  // The slider is 48 pixels high, and only a phone keeps it at the top of the screen.
  for (size, top, moves) in [
    ((1280, 720), 2.0, false), ((1280, 720), -6.0, true), ((1280, 720), -300.0, true),
    ((390, 1000), 50.0, false), ((390, 1000), 40.0, true),
  ] {
    screen = resize(tab, size)

    // A desktop's map sticks to the top until the table ends, so this comes at it from below.
    scroll_until(tab, "html", -5000.0)
    scroll_until(tab, "#inspected-map", top)
    expect (tab.bounding_box(css("#inspected-map")).y - top).abs() < 1.0
    before = tab.bounding_box(css("html"))
    (x, y) = spot_in(tab, ".visit .row-link")
    click_on_screen(tab, x, y)
    wait(500ms)
    expect (tab.bounding_box(css("html")) != before) == moves
    expect_map_in_view(tab, screen, "2:28")
  }

  screen = resize(tab, (1280, 720))
  tab.click("Show all")
  scroll_until(tab, ".visit:nth-child(25)", 670.0)
  before = tab.bounding_box(css("html"))
  (x, y) = spot_in(tab, ".visit:nth-child(25) .row-link")
  click_on_screen(tab, x, y)
  wait(500ms)
  expect tab.bounding_box(css("html")) == before
  expect_map_in_view(tab, screen, "4:52")
}

test "a chart that slides under the mouse leaves the moment alone until the mouse really moves" {
  set_time_limit(2m)
  tab = open_missed_yellow(size: (1280, 720))
  tab.click("Show Yellow at 2:28")
  (target, top) = each((".visit td:nth-child(3)", 300.0), (".length button", 20.0))
  if target == ".length button" { tab.click("Show all") }
  scroll_until(tab, target, top)
  (x, y) = spot_in(tab, target)
  click_on_screen(tab, x, y)
  wait(500ms)
  point_on_screen(tab, x + 2.0, y)
  expect moment(tab) == missed_yellow_moment

  // Once the mouse has moved, the chart follows it anywhere.
  var moments = Set.of([tab.value("Time of day")])
  for away in [16.0, 2.0] {
    point_on_screen(tab, x + away, y)
    moments.add(tab.value("Time of day"))
  }

  expect moments.size == 3
}

fn expect_replay_in_view(tab: BrowserTab, screen: BoundingBox) {
  expect is_map_in_view(tab, screen) and is_inside(tab.bounding_box("Stop"), screen)
}

test "on a phone, Replay brings the map into view, and at the top of a desktop it moves nothing" {
  set_time_limit(3m)
  (size, moves) =
    each(((360, 640), true), ((390, 844), true), ((640, 360), true), ((1280, 720), false))
  tab = open_missed_yellow(size: size, has_touch: moves)
  tab.click("Replay")
  wait(500ms)
  expect_replay_in_view(tab, resize(tab, size))
  expect (page_top(tab) < 0.0) == moves
}

test "from anywhere on any screen, Replay moves the page just if the map is out of view, and only once" {
  set_time_limit(4m)
  tab = open_missed_yellow(size: (360, 640), has_touch: each(false, true))

  // The button keeps the focus, so a key can press it even when it's off the screen.
  tab.focus("Replay")
  for size in phones + tablets + [(1280, 720)] {
    screen = resize(tab, size)
    for (part, top) in [("html", 0.0), ("#inspected-map", 80.0), ("html", -5000.0)] {
      scroll_until(tab, part, top)
      (before, was_in_view) = (tab.bounding_box(css("html")), is_map_in_view(tab, screen))
      tab.press("enter")
      wait(100ms)
      if was_in_view {
        expect tab.bounding_box(css("html")) == before and tab.is_visible("Stop")
      } else {
        expect_replay_in_view(tab, screen)
      }

      // The player can scroll away while it plays, and stopping doesn't bring them back.
      scroll_until(tab, "html", 0.0)
      tab.press("enter")
      wait(100ms)
      expect page_top(tab) == 0.0 and tab.is_visible("Replay")
    }
  }
}
