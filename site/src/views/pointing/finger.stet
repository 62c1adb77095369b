// A finger or a pen that lands on a chart or the slider may be about to scroll the page. So it
// picks no moment until it has been dragged sideways, or lifted.
import ./point { Point }

// A browser has decided whether a finger is scrolling by the time that it has gone this far.
const least_drag = 16.0

data Finger { id: Int, start: Point, is_dragging: Bool = false }

var finger: Finger? = none

pub live may_scroll = @finger is some(down) and not down.is_dragging

// Whether this event comes from the finger that's down.
pub fn sent(event: PointerEvent) -> Bool { @finger?.id == event.id }

// Whether the finger is dragging, once it has made this move.
pub fn drags(move: PointerEvent) -> Bool {
  down = @finger else return false
  at = Point.of(move)
  (across, along) = ((at.x - down.start.x).abs(), (at.y - down.start.y).abs())
  down.is_dragging or (across >= least_drag and across > along)
}

pub fn see_press(press: PointerEvent) {
  @finger = if press.touch or press.pen {
    Finger { id: press.id, start: Point.of(press) }
  } else {
    none
  }
}

pub fn see_move(move: PointerEvent) {
  if drags(move) and edit @finger is some(down) { down.is_dragging = true }
}

pub fn see_release(release: PointerEvent) {
  if sent(release) { @finger = none }
}
