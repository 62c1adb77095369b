import ./game
import ./views/controls { Gauge, HoldButton }
import ./views/pause { PauseDialog }
import ./views/stop_scene { StopScene }
import ./views/town_map { TownMap }

view Page() {
  <main on.keydown={key_down(event)} on.keyup={key_up(event)}>
    <h1>"Three Buses at Once"</h1>
    <div class="street">
      <TownMap day={game.shift.day} moment={game.current.inspected} has_inspector={true}/>
      <div class="desk">
        <StopScene/>
        if game.phase == :briefing {
          <button class="primary" on.click={game.play()}>"Start the day"</button>
        } else {
          <Gauge spacing={game.spacing}/>
          <HoldButton/>
        }
      </div>
    </div>
    if game.phase == :paused { <PauseDialog/> }
  </main>
}

fn key_down(event: KeyEvent) {
  if event.key == " " and (game.phase == :playing or event.repeat) {
    // A space bar that's still down when the day ends mustn't scroll the report away.
    event.prevent_default()
    game.press(:space_bar)
  } else if event.key is "p" | "P" and not (event.ctrl or event.meta) {
    game.pause()
  }
}

fn key_up(event: KeyEvent) {
  if event.key == "Enter" { game.release(:enter_key) }
  if event.key == " " and game.phase == :playing {
    // Otherwise the browser would click whichever button has the focus.
    event.prevent_default()
    game.release(:space_bar)
  }
}
