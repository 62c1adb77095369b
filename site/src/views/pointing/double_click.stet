// A double click on a row does just what one click does. Its first half may scroll the page, so the
// second could land on a chart, another row or a button. It's caught before it reaches any of them.
import browser
import ./point { Point }

// The two halves are no further apart than this, in time and in pixels.
const longest_gap = 500ms
const furthest = 12.0

// Where a row was clicked, for as long as a second half could follow.
var first_half: Point? = none

// This is true from the second half's press until its click.
pub var is_second_half = false

// Whether a press here and now would be a second half.
pub fn could_end_at(at: Point) -> Bool {
  @first_half is some(first) and at.distance(first) <= furthest
}

// A click that came from a key has a count of 0, and begins no double click.
pub fn see_row_picked(click: PointerEvent) {
  if click.click_count > 0 { expect_second_half(Point.of(click)) }
}

action expect_second_half(first: Point) {
  restart if running

  @first_half = first
  await sleep(longest_gap)
  @first_half = none
}

task drop_second_half {
  run while @first_half is not none or @is_second_half

  window.on_pointerdown(
    event => @is_second_half = could_end_at(Point(event.client_x, event.client_y)),
    capture: true,
  )
  window.on_mousedown(event => drop_if_second(event), capture: true)
  window.on_click(event => {
    drop_if_second(event)
    @is_second_half = false
  }, capture: true)
}

fn drop_if_second(event: MouseEvent) {
  if @is_second_half and event.detail > 0 {
    event.prevent_default()
    event.stop_propagation()
  }
}
