// What the browser remembers between visits.
import json { Json }
import storage
import ./rules/day { Day }

data Best { day: Day, minutes_saved: Int }
data Logbook { bests: List<Best> = [] }
Best is Json
Logbook is Json

live logbook = storage.slot("logbook", Logbook {})

// The most minutes saved on this day, if it has ever been finished.
pub fn best_on(day: Day) -> Int? {
  @logbook.value.bests.first_where(best => best.day == day)?.minutes_saved
}

pub fn record(day: Day, minutes_saved: Int) {
  @logbook.change(it => it.add(Best { day, minutes_saved }))
}

fn Logbook.add(edit self, result: Best) {
  if @bests.any(best => best.day == result.day and best.minutes_saved >= result.minutes_saved) {
    return
  }

  @bests.retain(best => best.day != result.day)
  @bests.push(result)
}
