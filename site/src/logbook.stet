// What the browser remembers between visits.
import json { Json }
import storage
import ./rules/day { Day }

data Best { day: Day, minutes_saved: Int }
data Logbook { bests: List<Best> = [] }
Best is Json
Logbook is Json

live logbook = storage.slot("logbook", Logbook {})

// The most minutes saved on this day, if it has ever been finished.
pub fn best_on(day: Day) -> Int? { @logbook.value.best_on(day) }

pub fn record(day: Day, minutes_saved: Int) {
  @logbook.change(it => it.add(Best { day, minutes_saved }))
}

fn Logbook.best_on(self, day: Day) -> Int? {
  claim if result is some(minutes_saved) {
    @bests.has(Best { day, minutes_saved })
  } else {
    every best in @bests { best.day != day }
  }

  @bests.first_where(best => best.day == day)?.minutes_saved
}

fn Logbook.add(edit self, score: Best) {
  // A score replaces the day's best just if it's better, and other days keep theirs.
  spec is_better = every best in old @bests {
    best.day != score.day or best.minutes_saved < score.minutes_saved
  }

  claim if is_better {
    @best_on(score.day) == score.minutes_saved
  } else {
    identical(self, old self)
  }

  claim every best: Best {
    best.day == score.day or @bests.has(best) == (old @bests).has(best)
  }

  if @bests.any(best => best.day == score.day and best.minutes_saved >= score.minutes_saved) {
    return
  }

  @bests.retain(best => best.day != score.day)
  @bests.push(score)
}
