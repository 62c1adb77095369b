// Measuring the page, and pointing at places in its window. All of this needs Chromium.
import test_tabs { BoundingBox, BrowserTab, css, wait }

pub const phones: List<(Int, Int)> = [(360, 640), (390, 800), (640, 360), (667, 375), (844, 390)]

// Larger screens, most of them on one side or the other of a change of layout.
pub const tablets: List<(Int, Int)> = [
  (831, 832), (831, 640), (832, 607), (832, 608), (1199, 360), (1199, 608),
]

// The half pixel allows for the browser's rounding.
pub fn is_inside(inner: BoundingBox, outer: BoundingBox) -> Bool {
  inner.x > outer.x - 0.5
    and inner.y > outer.y - 0.5
    and inner.x + inner.width < outer.x + outer.width + 0.5
    and inner.y + inner.height < outer.y + outer.height + 0.5
}

// Returns the window's box.
pub fn resize(tab: BrowserTab, size: (Int, Int)) -> BoundingBox {
  tab.resize(size.0, size.1)
  BoundingBox { x: 0.0, y: 0.0, width: F64(size.0), height: F64(size.1) }
}

pub fn page_top(tab: BrowserTab) -> F64 { tab.bounding_box(css("html")).y }

// Scrolls the page until the top of this element is at about this height in the window.
pub fn scroll_until(tab: BrowserTab, selector: Str, top: F64) {
  tab.scroll_by(css(".bus-by-bus h3"), 0, tab.bounding_box(css(selector)).y - top)
  wait(500ms)
}

// Pointing at any smaller element might scroll to it first.
pub fn point_on_screen(tab: BrowserTab, x: F64, y: F64) {
  body = tab.bounding_box(css("body"))
  tab.point_at(css("body"), x - body.x, y - body.y)
}

// Puts a finger on the first point of the window, slides it through the rest, and lifts it.
// `check` runs while it's at each point.
pub fn touch(tab: BrowserTab, points: [(F64, F64)], check: fn()) {
  for i, (x, y) in points {
    body = tab.bounding_box(css("body"))
    if i == 0 {
      tab.finger_down(css("body"), x - body.x, y - body.y)
    } else {
      tab.finger_move(css("body"), x - body.x, y - body.y)
    }

    check()
  }

  tab.finger_up()
}

pub fn click_on_screen(tab: BrowserTab, x: F64, y: F64, by_touch: Bool = false) {
  if by_touch {
    return touch(tab, [(x, y)], () => {})
  }

  point_on_screen(tab, x, y)
  tab.pointer_down()
  tab.pointer_up()
}

// A place in the window that's just inside this element.
pub fn spot_in(tab: BrowserTab, selector: Str) -> (F64, F64) {
  box = tab.bounding_box(css(selector))
  (box.x + 20.0, box.y + 10.0)
}
