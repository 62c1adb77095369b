// A tab for each day, with the stars that have been earned on it.
import widgets/tabs
import ./star_row { StarRow }
import ../game
import ../logbook
import ../rules/day { Day }
import ../rules/mabel { saved_by_mabel }
import ../rules/verdict { stars }

pub view WeekTabs() {
  <tabs.Tabs
    id="week"
    class="week"
    aria-label="Days"
    items={Day.all}
    selected={game.shift.day}
    on.select={game.open(value)}
  >
    view label(day) {
      <span class="day {day.name}">
        <span>{day.label[..3]}<span class="wide-only">{day.label[3..]}</span></span>
        <StarRow count={stars(logbook.best_on(day) else 0, saved_by_mabel(day))}/>
      </span>
    }
  </tabs.Tabs>
}
