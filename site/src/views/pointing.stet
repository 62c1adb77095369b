// Decides whether a pointer on a chart or the slider means to pick a moment.
import browser

// A hand that's resting on a mouse moves it by fewer pixels than this.
const tremor = 12.0
const double_click_time = 500ms

// A browser has decided whether a finger is scrolling by the time that it has gone this far.
const least_drag = 16.0

data Point { x: F64, y: F64 }

// A click only has whole pixels, so the other events are rounded to match.
fn Point.new(x: F64, y: F64) -> Point { Point { x: x.floor(), y: y.floor() } }

fn Point.distance(self, other: Point) -> F64 { (@x - other.x).hypot(@y - other.y) }

// A page isn't told where the mouse is, so a resting place may not be known until the next move.
type Mouse = in_use | resting | resting_at(Point)

// A finger or a pen that's down on a chart or the slider.
data Finger { id: Int, start: Point, is_dragging: Bool = false }

var mouse = Mouse.in_use
var finger: Finger? = none

// How far down the page was when the mouse was last heard from.
var scrolled = 0.0

// Where a row was clicked, for as long as that could be half of a double click.
var row_click: Point? = none
var is_second_click = false

// Whether a finger is down that may yet scroll the page.
pub live may_scroll = @finger is some(down) and not down.is_dragging

// Takes a press on a chart or the slider.
pub fn see_press(event: PointerEvent) {
  start = Point(event.client_x, event.client_y)
  @finger = if event.touch or event.pen { Finger { id: event.id, start } } else { none }
  if event.touch { return }
  @scrolled = window.scroll_y
  @mouse = if @is_second_click { :resting } else { :in_use }
}

pub fn see_release(event: PointerEvent) {
  if @finger?.id == event.id { @finger = none }
}

// Takes a move anywhere in the replay, and returns whether a chart should follow that pointer. It
// may be given the same move twice.
pub fn see_move(event: PointerEvent) -> Bool {
  at = Point(event.client_x, event.client_y)
  if edit @finger is some(down) and down.id == event.id {
    (across, along) = ((at.x - down.start.x).abs(), (at.y - down.start.y).abs())
    if across >= least_drag and across > along { down.is_dragging = true }
    return down.is_dragging
  }

  if event.touch { return false }
  if @mouse is :resting or @scrolled != window.scroll_y {
    @mouse = :resting_at(Point(event.client_x - event.dx, event.client_y - event.dy))
    @scrolled = window.scroll_y
  }

  if @mouse is :resting_at(place) and at.distance(place) >= tremor and not is_near_row_click(at) {
    @mouse = :in_use
  }

  @mouse is :in_use
}

// Takes the click that picked a row, which may have come from a key.
pub fn see_row_picked(click: PointerEvent) {
  @mouse = :resting
  if click.click_count > 0 { expect_second_click(Point(click.client_x, click.client_y)) }
}

action expect_second_click(first: Point) {
  restart if running

  @row_click = first
  await sleep(double_click_time)
  @row_click = none
}

fn is_near_row_click(at: Point) -> Bool {
  @row_click is some(first) and at.distance(first) <= tremor
}

// The second half of a double click on a row may land on a chart, another row or a button, so it's
// caught before it reaches any of them.
task drop_second_click {
  run while @row_click is not none or @is_second_click

  window.on_pointerdown(
    event => @is_second_click = is_near_row_click(Point(event.client_x, event.client_y)),
    capture: true,
  )
  window.on_mousedown(event => drop_if_second(event), capture: true)
  window.on_click(event => {
    drop_if_second(event)
    @is_second_click = false
  }, capture: true)
}

fn drop_if_second(event: MouseEvent) {
  if @is_second_click and event.detail > 0 {
    event.prevent_default()
    event.stop_propagation()
  }
}
