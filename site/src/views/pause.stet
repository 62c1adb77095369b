import widgets/dialog
import ./pace_choice { PaceChoice }
import ./words
import ../game

pub view PauseDialog() {
  <dialog.Dialog aria-label="Paused" on.close={game.play()}>
    // A key that's still down from a hold mustn't press the button that has just got the focus.
    <div class="stack" on.keydown={if event.repeat { event.prevent_default() }}>
      <h2>"Tea break"</h2>
      <p>
        "The clock has stopped at {words.clock(game.shift.now())}. If you clock off early, the buses finish the day without you."
      </p>
      if game.is_bus_near {
        <p>
          "A bus is at or near your stop. When you go back, you’ll have two seconds to hold it."
        </p>
      }
      <PaceChoice/>
      <div class="row">
        <button class="primary" autofocus on.click={game.play()}>"Back to work"</button>
        <button on.click={game.clock_off()}>"Clock off early"</button>
        <button on.click={game.open(game.shift.day)}>"Start over"</button>
      </div>
    </div>
  </dialog.Dialog>
}
