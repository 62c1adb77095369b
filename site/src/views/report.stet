// The screen at the end of a day.
import ./figures { Figures }
import ./replay { Replay }
import ./star_row { StarRow }
import ./tone { tone_of }
import ./try_again { TryAgainButton }
import ./words
import ../game
import ../reviewing
import ../rules/day { Day }
import ../rules/play { Play }
import ../rules/review { Visit, costliest }
import ../rules/verdict { Verdict, stars }

// One report can open another, which starts afresh and keeps nothing of this one's.
pub view Report() { <ReportOfPlay key={game.shift.holds}/> }

view ReportOfPlay() {
  live result = Verdict(game.shift)
  var visits: List<Visit>? = none

  task go_over_day { @visits = await reviewing.judge_visits() }

  <Headline
    day={game.shift.day}
    saved={@result.minutes_saved}
    mabel={@result.mabel_minutes}
    visits={@visits}
  />
  <Replay shift={game.shift} visits={@visits}/>
  <Figures result={@result}/>
}

view Headline(day: Day, saved: Int, mabel: Int, visits: List<Visit>?) {
  <section class="headline">
    <div>
      // The focus goes here and not to a button, so that a last press of the space bar does no
      // harm.
      <h2 tabindex="-1" autofocus class={tone_of(saved)}>{summary(saved)}</h2>
      <p><StarRow count={stars(saved, mabel)}/><span>{comparison(day, saved, mabel)}</span></p>
    </div>
    <div class="row">
      if game.best_play is some(best) and best != Play(game.shift) {
        <button on.click={game.see_best()}>"See your best"</button>
      }
      <button on.click={game.open(day)}>"Try {day.label} again"</button>
      if day.next() is some(next) {
        <button class="primary" on.click={game.open(next)}>"On to {next.label}"</button>
      }
    </div>
    // The line keeps its room while it's worked out, so that the charts don't jump.
    if visits is none {
      <p class="blame"></p>
    } else if visits is some(found) and costliest(found) is some(worst) {
      <p class="blame"><span>{blame(worst)}</span><TryAgainButton visit={worst}/></p>
    }
  </section>
}

fn summary(saved: Int) -> Text {
  if saved == 0 { return "You made no difference" }
  if saved > 0 { "You saved the town {amount(saved)}" } else { "You cost the town {amount(saved)}" }
}

fn blame(visit: Visit) -> Text {
  "Your costliest bus was {words.visit_name(visit)}: {amount(visit.minutes_against_mabel)}."
}

fn amount(minutes: Int) -> Text {
  "{minutes.abs().with_commas()} {if minutes.abs() == 1 { "minute" } else { "minutes" }}"
}

fn comparison(day: Day, saved: Int, mabel: Int) -> Text {
  hers = "Mabel saved {mabel.with_commas()} on the same {day.label}."
  if saved > mabel {
    "{hers} She tips her cap to you."
  } else {
    "{hers} Matching her earns three stars."
  }
}

expect summary(1200) == "You saved the town 1,200 minutes"
expect summary(-1) == "You cost the town 1 minute"
expect comparison(:friday, 11, 10) == "Mabel saved 10 on the same Friday. She tips her cap to you."
