// The button that goes back into play at the start of a visit, in the table and under the headline.
import ../game
import ../rules/review { Visit }

pub view TryAgainButton(visit: Visit) {
  <button class="small try-again" on.click={game.try_again_from(visit.from)}>
    "Try again from here"
  </button>
}
