// What the player is told before a day begins.
import ./pace_choice { PaceChoice }
import ./words
import ../game
import ../logbook
import ../rules/day { Day }
import ../rules/mabel { saved_by_mabel }

pub view Briefing(day: Day) {
  <section class="briefing">
    <div class="row">
      <h2>"{day.label}: {day.title}"</h2>
      if logbook.best_on(day) is some(best) {
        <div class="row end">
          <span class="badge">"Your best: {words.minutes(best)}"</span>
          if game.best_play is not none {
            <button class="small" on.click={game.see_best()}>"See your best"</button>
          }
        </div>
      }
    </div>
    <p>{story(day)}</p>
    <p>
      <strong>
        "Keep the buses evenly spaced. Hold the button to make one wait, and let go to send it on."
      </strong>
      " Time held aboard counts as waiting. Mabel, the last inspector, saved the town {saved_by_mabel(day).with_commas()} minutes. Can you?"
    </p>
    <footer>
      <button id="start" class="primary" autofocus on.click={game.play()}>"Start the day"</button>
      <PaceChoice/>
    </footer>
  </section>
}

table story(day: Day) -> Str {
  :monday    => "A late bus finds more passengers and gets later still, until three turn up at once."
  :tuesday   => "Four goods trains will crawl over the crossing today. Watch which bus gets caught."
  :wednesday => "The market closes between two school bells, and everyone wants the same bus home."
  :thursday  => "Nobody is walking today. Fuller buses bunch faster, and cost more to hold."
  :friday    => "The depot has sent all three out nose to tail. Let the first go, and catch the next."
}
