// The choice of how fast the clock runs, before play and during a pause.
import ../game { Pace }

pub view PaceChoice() {
  <div class="row">
    <span class="muted">"Pace"</span>
    <div class="segmented" role="group" aria-label="Pace">
      for pace in Pace.all {
        <button aria-pressed={pace == game.pace} on.click={game.set_pace(pace)}>
          {pace.label}
        </button>
      }
    </div>
  </div>
}
