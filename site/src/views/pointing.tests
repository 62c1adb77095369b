import test_tabs { BrowserTab, css, wait }
import ../helpers { finish_monday_with_one_hold, missed_yellow_moment, moment, open_missed_yellow }
import ../screen_helpers {
  click_on_screen, page_top, point_on_screen, scroll_until, spot_in, touch,
}

with test_tabs

// The moment that the charts have this far from the window's left.
fn moment_at(tab: BrowserTab, x: F64) -> Int {
  chart = tab.bounding_box(css("#inspected .plot"))
  ((x - chart.x) / chart.width * 1080.0).round().to_int() else panic("not a number")
}

test "pointing at a chart picks the time that's under the pointer" {
  tab = finish_monday_with_one_hold()
  chart = tab.bounding_box(css("#inspected .plot"))
  expect tab.bounding_box(css(".pointing-area")).x == chart.x
  tab.point_at(css(".pointing-area"), (chart.width / 3.0).ceil(), 50)
  expect tab.is_visible("With you, at 3:00")
}

// A finger that may scroll.

test "a swipe up from a chart scrolls the page and keeps the moment, and a tap picks one" {
  set_time_limit(2m)
  tab = open_missed_yellow(size: (360, 640), has_touch: true)
  tab.tap("Show Yellow at 2:28")
  scroll_until(tab, "#uninspected .plot", 400.0)
  before = page_top(tab)
  touch(tab, [(240.0, 500.0), (240.0, 200.0)], () => {})
  expect page_top(tab) < before - 200.0 and tab.is_visible("With you, at 2:28")

  mark = tab.bounding_box(css("#uninspected .time", text: "3:30"))
  touch(tab, [(mark.x + mark.width / 2.0, mark.y - 60.0)], () => {})
  expect (moment(tab) - 540).abs() <= 6
}

test "wherever a touch begins and however it wanders, it changes no moment if it scrolls the page" {
  set_time_limit(3m)
  tab = open_missed_yellow(size: (360, 640), has_touch: true)
  tab.type("Time of day", "{missed_yellow_moment}")
  swipes: List<List<(F64, F64)>> = [
    [(0.0, -150.0)],
    [(0.0, 150.0)],
    [(-60.0, 90.0)],
    [(13.0, 0.0), (13.0, 150.0)],
    [(0.0, 30.0), (-100.0, 40.0)],
  ]
  for part in [
    "#inspected .plot", ".plot:has(.savings)", "#inspected-map", ".visit", ".scrubber input",
  ] {
    for swipe in swipes {
      scroll_until(tab, "html", 0.0)
      scroll_until(tab, part, 300.0)
      (before, box) = (page_top(tab), tab.bounding_box(css(part)))
      (x, y) = (box.x + box.width * 0.6, box.y + box.height / 2.0)
      touch(tab, [(x, y)] + swipe.map(((dx, dy)) => (x + dx, y + dy)), () => {
        expect moment(tab) == missed_yellow_moment
      })

      expect page_top(tab) != before and moment(tab) == missed_yellow_moment
    }
  }
}

test "a tap or a sideways drag picks the moment where the finger is, and doesn't scroll" {
  set_time_limit(2m)
  tab = open_missed_yellow(size: (360, 640), has_touch: true)
  scroll_until(tab, "#inspected .plot", 200.0)
  before = page_top(tab)
  drags: List<List<(F64, F64)>> = [
    [(150.0, 300.0)],
    [(200.0, 300.0), (220.0, 300.0)],
    [(300.0, 300.0), (120.0, 330.0)],
    [(150.0, 300.0), (250.0, 300.0), (152.0, 380.0)],
  ]
  for points in drags {
    touch(tab, points, () => {})
    expect moment(tab) == moment_at(tab, points[points.size - 1].0) and page_top(tab) == before
  }
}

test "a finger can still tap the slider, or drag it a long way or a short one" {
  set_time_limit(2m)
  tab = open_missed_yellow(size: (360, 640), has_touch: true)
  slider = tab.bounding_box("Time of day")
  (middle, y) = (slider.x + slider.width / 2.0, slider.y + slider.height / 2.0)
  for from in [middle, middle - 60.0, middle + 8.0] {
    tab.type("Time of day", "0")
    touch(tab, [(from, y), (middle, y)], () => {})
    wait(1s)

    // A pixel is about a minute, and the browser doesn't report a move of a few.
    expect (moment(tab) - 540).abs() <= (if from > middle { 60 } else { 6 })
  }
}

// A resting mouse.

test "after a row is picked with Enter, a nudge of the mouse keeps its moment" {
  set_time_limit(2m)
  tab = open_missed_yellow(size: (1280, 720))
  scroll_until(tab, "html", -5000.0)
  point_on_screen(tab, 400.0, 300.0)
  tab.press_in("Show Yellow at 2:28", "enter")
  wait(1s)
  point_on_screen(tab, 401.0, 300.0)
  expect tab.is_visible("With you, at 2:28")
  point_on_screen(tab, 421.0, 300.0)
  expect moment(tab) == moment_at(tab, 421.0)
}

test "a chart that slides under the mouse leaves the moment alone until the mouse really moves" {
  set_time_limit(2m)
  tab = open_missed_yellow(size: (1280, 720))
  tab.click("Show Yellow at 2:28")
  (target, top) = each((".visit td:nth-child(3)", 300.0), (".length button", 20.0))
  if target == ".length button" { tab.click("Show all") }
  scroll_until(tab, target, top)
  (x, y) = spot_in(tab, target)
  click_on_screen(tab, x, y)
  wait(500ms)
  point_on_screen(tab, x + 2.0, y)
  expect moment(tab) == missed_yellow_moment

  // Once the mouse has moved, the chart follows it anywhere.
  var moments = Set.of([tab.value("Time of day")])
  for away in [16.0, 2.0] {
    point_on_screen(tab, x + away, y)
    moments.add(tab.value("Time of day"))
  }

  expect moments.size == 3
}

type Mishap = click | enter | space | wheel

test "however a chart came under the mouse, it follows only 12 pixels' move or a fresh press" {
  set_time_limit(3m)
  mishap = each(Mishap.all)
  tab = open_missed_yellow(size: (1280, 720))
  for is_pressed in [false, true] {
    tab.type("Time of day", "{if mishap == :wheel { missed_yellow_moment } else { 0 }}")
    scroll_until(tab, "html", -5000.0)

    // The wheel is turned over the middle of its target.
    row = tab.bounding_box(css(".visit"))
    (x, y) = (row.x + row.width / 2.0, row.y + row.height / 2.0)
    point_on_screen(tab, x, y)
    match mishap {
      :click => click_on_screen(tab, x, y)
      :enter | :space => tab.press_in("Show Yellow at 2:28", mishap.name)
      :wheel => tab.scroll_by(css(".visit"), 0, -500)
    }

    wait(1s)
    for (dx, dy) in [(1.0, 0.0), (-8.0, 8.0), (11.0, 0.0)] {
      point_on_screen(tab, x + dx, y + dy)
      expect moment(tab) == missed_yellow_moment
    }

    if is_pressed { click_on_screen(tab, x + 11.0, y) } else { point_on_screen(tab, x + 12.0, y) }
    expect moment(tab) == moment_at(tab, x + (if is_pressed { 11.0 } else { 12.0 }))
    point_on_screen(tab, x + 5.0, y)
    expect moment(tab) == moment_at(tab, x + 5.0)
  }
}

// A double click.

test "a double click on a row keeps its moment, and a later click on the chart picks another" {
  set_time_limit(2m)
  tab = open_missed_yellow(size: (1280, 720))
  scroll_until(tab, "html", -5000.0)
  y = tab.bounding_box(css(".visit")).y + 20.0
  click_on_screen(tab, 400.0, y)
  wait(150ms)
  click_on_screen(tab, 400.0, y)
  expect tab.is_visible("With you, at 2:28")
  wait(1s)
  click_on_screen(tab, 400.0, y)
  expect moment(tab) == moment_at(tab, 400.0)
}

test "a double click on a row does just what one click does, whatever is under its second half" {
  set_time_limit(4m)
  (width, height, has_touch, row_top) = each(
    (1280, 720, false, 150.0),
    (1280, 720, false, 600.0),
    (360, 640, true, 300.0),
    (360, 1100, true, 850.0),
  )
  tab = open_missed_yellow(size: (width, height), has_touch: has_touch)
  if row_top > 500.0 { tab.click("Show all") }
  row = ".visit:has([aria-label='Show Yellow at 2:28'])"
  var outcomes = List<(Text, F64, Bool)>()

  // The first click is near both the next line and "Try again from here".
  for second_click in [none, some((0.0, 0.0)), some((12.0, 0.0)), some((-6.0, 10.0))] {
    tab.type("Time of day", "0")
    scroll_until(tab, "html", -5000.0)
    scroll_until(tab, row, row_top)
    box = tab.bounding_box(css(row))
    x = (tab.bounding_box(css("{row} .try-again")).x - 8.0).round()
    y = (box.y + box.height - 6.0).round()
    click_on_screen(tab, x, y, by_touch: has_touch)
    wait(450ms)
    if second_click is some((dx, dy)) { click_on_screen(tab, x + dx, y + dy, by_touch: has_touch) }
    wait(1s)
    expect moment(tab) == missed_yellow_moment
    outcomes.push((tab.screen(), page_top(tab), tab.is_focused("Show Yellow at 2:28")))
  }

  expect outcomes.all(outcome => outcome == outcomes[0])
}
