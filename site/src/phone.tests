// The layout on a phone or a tablet: what has to be on the screen, and what has to fit.
import test_tabs { BoundingBox, BrowserTab, css, wait }
import ./helpers {
  clock_off, offers_best, open_quietly, play_no_holds, play_one_hold, rows_shown, second_shown,
  total_shown, try_again_from_row,
}
import ./rules/day { Day }
import ./screen_helpers { is_inside, page_top, phones, resize, tablets }

with test_tabs

fn expect_whole_game_on(tab: BrowserTab, screen: BoundingBox) {
  words = ".clock, .news, .advice, .gaps span, .balance > *"
  parts = tab.bounding_boxes(
    css("{words}, .track, header button, .town-map, .stop-scene, .needle, .zones, #hold")
  )
  expect parts.size == 16
  for i, part in parts {
    expect is_inside(part, screen) and parts[..i].all(other => not part.overlaps(other))
  }

  // The timeline's badges lie on its track, and on nothing else.
  for badge in tab.bounding_boxes(css(".upset")) {
    expect is_inside(badge, screen) and parts.count(part => part.overlaps(badge)) == 1
  }

  expect is_inside(tab.bounding_box(css("html")), screen)
  expect not tab.overflows_horizontally(css("html, #hold, {words}"))
}

fn expect_whole_pictures(tab: BrowserTab) {
  [map_frame, map, scene_frame, scene] =
    tab.bounding_boxes(css(".picture, .picture > svg")) else panic("there should be two pictures")
  expect is_inside(map, map_frame) and is_inside(scene, scene_frame) and map.width >= 224.0
  expect (map.height - map.width * 490.0 / 760.0).abs() < 1.0
  expect (scene.height - scene.width * 290.0 / 560.0).abs() < 1.0
  expect is_inside(tab.bounding_box(css(".grumble")), scene)
}

test "in the middle of a hold, the whole game is on the screen, however it's turned" {
  set_time_limit(2m)
  tab = open_quietly(size: (390, 800), has_touch: each(false, true))
  tab.click("Start the day")
  tab.finger_down(css("#hold"), 20, 20)
  wait(14s)
  expect second_shown(tab) == 448

  // The first change of size turns the phone on its side.
  for size in phones.reversed() + tablets {
    expect_whole_game_on(tab, resize(tab, size))
    expect_whole_pictures(tab)
    expect tab.is_visible("Holding…") and tab.bounding_box(css("#hold")).height >= 44.0
  }
}

test "on the smallest phone, a whole day stays on the screen, and the button never moves" {
  set_time_limit(4m)
  size = each((360, 640), (640, 360))
  tab = open_quietly(size: size, has_touch: true)
  screen = resize(tab, size)

  // Wednesday has every kind of news.
  for label in [css(".day.wednesday"), "Brisk", "Start the day"] { tab.click(label) }
  button = tab.bounding_box(css("#hold"))
  var looks = 0
  while tab.is_visible(css("#hold")) {
    if looks % 4 == 1 { tab.finger_down(css("#hold"), 20, 20) }
    if looks % 4 == 2 { tab.finger_up() }
    expect_whole_game_on(tab, screen)
    expect tab.bounding_box(css("#hold")) == button
    looks += 1
    wait(3s)
  }

  expect looks > 20 and tab.is_visible("Try Wednesday again")
}

test "on each day, the start button is wholly on the first screen, with or without a best score" {
  set_time_limit(2m)
  (has_touch, has_bests) = each((false, false), (true, false), (true, true))
  tab = open_quietly(size: (360, 640), has_touch: has_touch)
  for day in Day.all {
    tab.click(css(".day.{day.name}"))
    if has_bests {
      play_no_holds(tab)
      tab.click("Try {day.label} again")
      expect offers_best(tab) and tab.is_visible("Your best: 0 min")
    }

    for size in phones + tablets {
      screen = resize(tab, size)
      expect page_top(tab) == 0.0
      expect is_inside(tab.bounding_box("Start the day"), screen)
      expect not tab.overflows_horizontally(css("html"))
    }
  }
}

fn expect_table_fits(tab: BrowserTab) {
  expect not tab.overflows_horizontally(css("html, .visits, .visits td, .try-again, .length > *"))
}

test "the report's table fits, and trying again from its last row puts the whole game on the screen" {
  set_time_limit(3m)
  tab = open_quietly(size: (360, 640), has_touch: each(false, true))
  play_one_hold(tab)
  for size in phones + tablets {
    screen = resize(tab, size)
    expect total_shown(tab) == "−5,882"
    expect_table_fits(tab)
    tab.click("Show all")
    expect_table_fits(tab)
    try_again_from_row(tab, 21)
    expect_whole_game_on(tab, screen)
    clock_off(tab)
  }
}

test "the table fits the smallest phone with the widest figures that a day can have" {
  set_time_limit(3m)
  tab = open_quietly(size: (360, 640), has_touch: true)
  for label in ["Brisk", "Start the day"] { tab.click(label) }
  clock_off(tab)

  // Yellow has the longest name, and is held from 2:11 until the day ends.
  try_again_from_row(tab, 3)
  tab.key_down("space")
  wait(200s)
  expect rows_shown(tab, ".costliest") == ["2:11, Yellow, 10,095, 13, −65,811"]

  // A scroll bar would take 15 pixels.
  for width in [360, 345] {
    tab.resize(width, 640)
    for label in ["Show all", "Show fewer"] {
      tab.click(label)
      expect_table_fits(tab)
    }
  }
}
