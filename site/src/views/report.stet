// The screen at the end of a day.
import ./figures { Figures }
import ./replay { Replay }
import ./star_row { StarRow }
import ../game
import ../rules/day { Day }
import ../rules/verdict { Verdict, stars }

pub view Report() {
  live result = Verdict(game.shift)

  <Headline day={game.shift.day} saved={@result.minutes_saved} mabel={@result.mabel_minutes}/>
  <Replay shift={game.shift}/>
  <Figures result={@result}/>
}

view Headline(day: Day, saved: Int, mabel: Int) {
  <section class="headline">
    <div>
      // The focus goes here and not to a button, so that a last press of the space bar does no
      // harm.
      <h2 tabindex="-1" autofocus class.gain={saved > 0} class.loss={saved < 0}>
        {summary(saved)}
      </h2>
      <p><StarRow count={stars(saved, mabel)}/><span>{comparison(day, saved, mabel)}</span></p>
    </div>
    <div class="row">
      <button on.click={game.open(day)}>"Try {day.label} again"</button>
      if day.next() is some(next) {
        <button class="primary" on.click={game.open(next)}>"On to {next.label}"</button>
      }
    </div>
  </section>
}

fn summary(saved: Int) -> Text {
  if saved == 0 { return "You made no difference" }
  amount = "{saved.abs().with_commas()} {if saved.abs() == 1 { "minute" } else { "minutes" }}"
  if saved > 0 { "You saved the town {amount}" } else { "You cost the town {amount}" }
}

fn comparison(day: Day, saved: Int, mabel: Int) -> Text {
  hers = "Mabel saved {mabel.with_commas()} on the same {day.label}."
  if saved > mabel {
    "{hers} She tips her cap to you."
  } else {
    "{hers} Matching her earns three stars."
  }
}

expect summary(1200) == "You saved the town 1,200 minutes"
expect summary(-1) == "You cost the town 1 minute"
expect comparison(:friday, 11, 10) == "Mabel saved 10 on the same Friday. She tips her cap to you."
