// The clock, and a line of what the day has in store.
import icons { Icon }
import ./words
import ../rules/day { Cause, Day, Upset, day_seconds }

// How far through the day a time is, as a percentage.
pub fn percent_of_day(time: Int) -> F64 { F64(time) * 100.0 / F64(day_seconds) }

pub view Timeline(day: Day, time: Int) {
  <div class="timeline">
    <p class="clock">"{words.clock(time)}" <small>" pm"</small></p>
    <div class="track">
      <div class="elapsed" style.width="{percent_of_day(time)}%"></div>
      for upset in day.upsets() {
        <span
          class="upset"
          class.past={time >= upset.until}
          class.now={upset.covers(time)}
          style.left="{percent_of_day(upset.from)}%"
        >
          <UpsetBadge upset={upset}/>
        </span>
      }
    </div>
    <p class="news" class.now={day.upsets().any(upset => upset.covers(time))} role="status">
      {news(day.upsets(), time)}
    </p>
  </div>
}

pub view UpsetBadge(upset: Upset) {
  label = "{upset.cause.label} at {words.clock(upset.from)}"

  <span class="upset-badge" role="img" tabindex="0" aria-label={label} data-tip={label}>
    match upset.cause {
      :school => <Icon name={icons.backpack}/>
      :market => <Icon name={icons.shopping_basket}/>
      :train => <Icon name={icons.train_front}/>
    }
  </span>
}

fn news(upsets: [Upset], time: Int) -> Text {
  next = upsets.first_where(upset => time < upset.until)
    else return "The day ends at {words.clock(day_seconds)}"
  if next.covers(time) {
    alarm(next.cause)
  } else {
    "{next.cause.label} at {words.clock(next.from)}"
  }
}

table alarm(cause: Cause) -> Str {
  :school => "School’s out!"
  :market => "The market is closing!"
  :train  => "The crossing is shut!"
}

expect news(Day.monday.upsets(), 719) == "A slow train at 2:12"
expect news(Day.monday.upsets(), 720) == "The crossing is shut!"
expect news(Day.monday.upsets(), 960) == "School’s out at 3:00"
expect news(Day.monday.upsets(), 9000) == "The day ends at 5:00"
