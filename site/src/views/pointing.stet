// The controls that pick a moment of the replay. Three rules keep them from picking one by
// accident, and each has its own file and vars in pointing/. Only this file passes them events.
// There, a `see_` function records an event, and any other public one just answers a question.
import ./pointing/double_click
import ./pointing/finger
import ./pointing/mouse
import ./timeline { percent_of_day }
import ./words

// This goes round the controls below, since a pointer's moves count wherever they are among them.
pub view Watch(children: view(), ...section) {
  <section
    ...
    on.pointermove={see_move(event)}
    on.pointerup={finger.see_release(event)}
    on.pointercancel={finger.see_release(event)}
  >
    children()
  </section>
}

// This lies over the charts, with a line at `time`. `on.point` gets how far across them the pointer
// is, from 0 to 1.
pub view ChartCursor(time: Int, on.point: F64) {
  <div
    class="pointing-area"
    // A finger sends this for a tap, and never for a scroll.
    on.mousedown={if event.button == 0 { on.point(event.x / event.width) }}
    on.pointerdown={see_press(event)}
    on.pointermove={if is_meant(event) { on.point(event.x / event.width) }}
  >
    <div class="cursor" style.left="{percent_of_day(time)}%"></div>
  </div>
}

// A browser moves a slider as soon as a finger lands on it, even one that goes on to scroll the
// page. So that position is kept back until the finger lifts.
pub view Slider(position: Int, last: Int, time: Int, on.pick: Int) {
  var kept_back: Int? = none

  <input
    type="range"
    aria-label="Time of day"
    aria-valuetext={words.clock(time)}
    min="0"
    max={last}
    value={position}
    on.input={
      @kept_back = none
      if finger.may_scroll { @kept_back = value } else { on.pick(value) }
    }
    on.pointerdown={see_press(event)}
    on.pointerup={if @kept_back.take() is some(touched) { on.pick(touched) }}
    on.pointercancel={@kept_back = none}
  />
}

// The button that picks a row of the table.
pub view RowButton(children: view(), on.pick, ...button) {
  <button
    ...
    on.click={
      mouse.see_row_picked()
      double_click.see_row_picked(event)
      on.pick()
    }
  >
    children()
  </button>
}

// A pen is a finger while it's down, and a mouse while it hovers, so both rules hear its press.
fn see_press(press: PointerEvent) {
  finger.see_press(press)
  if not press.touch { mouse.see_press() }
}

fn see_move(move: PointerEvent) {
  if finger.sent(move) { finger.see_move(move) } else if not move.touch { mouse.see_move(move) }
}

// Whether this move is meant to pick a moment.
fn is_meant(move: PointerEvent) -> Bool {
  if finger.sent(move) { finger.drags(move) } else { not move.touch and mouse.is_in_use(move) }
}
