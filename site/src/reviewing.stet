// Works out the visits of the day that has just been finished, without freezing the page.
import ./background
import ./game
import ./rules/play { Play }
import ./rules/review { Review, Visit, visits_of }

pub fn judge_visits() -> List<Visit> {
  play = Play(game.shift)
  await background.try_run(() => visits_of(play.replay())) else await judge_one_each_frame()
}

// This is for when there's no worker to be had.
fn judge_one_each_frame() -> List<Visit> {
  var review = Review(game.shift)
  while not review.is_finished() {
    _ = await Window.next_frame()
    review.judge_next()
  }

  review.visits
}
