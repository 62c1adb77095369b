// Scrolling, or picking a row, can slide a chart under a mouse that's at rest. So after either, a
// chart ignores the mouse until it has really moved, or been pressed afresh.
import browser
import ./double_click
import ./point { Point }

// A hand that's resting on a mouse moves it by fewer pixels than this.
const tremor = 12.0

// A page isn't told where the mouse is, so a resting place may not be known until the next move.
type Mouse = in_use | resting | resting_at(Point)

var mouse = Mouse.in_use

// How far down the page was when the mouse was last heard from.
var scrolled = 0.0

// Whether the mouse is in use, once it has made this move.
pub fn is_in_use(move: PointerEvent) -> Bool { after(move) is :in_use }

pub fn see_move(move: PointerEvent) { become(after(move)) }

// The second half of a double click isn't a fresh press.
pub fn see_press() {
  become(if double_click.is_second_half { :resting } else { :in_use })
}

pub fn see_row_picked() { @mouse = :resting }

fn become(next: Mouse) {
  @mouse = next
  @scrolled = window.scroll_y
}

fn after(move: PointerEvent) -> Mouse {
  place = resting_place(move) else return :in_use
  at = Point.of(move)
  has_left = at.distance(place) >= tremor and not double_click.could_end_at(at)
  if has_left { :in_use } else { :resting_at(place) }
}

// Where the mouse was resting before this move, if it was.
fn resting_place(move: PointerEvent) -> Point? {
  if @mouse is :resting or @scrolled != window.scroll_y {
    return Point(move.client_x - move.dx, move.client_y - move.dy)
  }

  if @mouse is :resting_at(place) { place } else { none }
}
