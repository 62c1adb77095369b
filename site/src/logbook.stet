// What the browser remembers between visits.
import json { Json }
import storage
import ./rules/day { Day }
import ./rules/play { Play, ScoredPlay }
import ./rules/shift { Hold }

// The holds are only read when they're wanted, so that damage to them can't lose any score.
data Best { day: Day, minutes_saved: Int, holds: json.RawJson? = none }
data Logbook { bests: List<Best> = [] }
Best is Json
Logbook is Json

live logbook = storage.slot("logbook", Logbook {})

// The most minutes saved on this day, if it has ever been finished.
pub fn best_on(day: Day) -> Int? { @logbook.value.best_on(day)?.minutes_saved }

// There's none if the day's best has no play, or one that can't be read.
pub fn best_play_on(day: Day) -> ScoredPlay? {
  best = try @logbook.value.best_on(day)
  holds = try json.try_decode<List<Hold>>((try best.holds).text())
  ScoredPlay { play: Play { day, holds }, minutes_saved: best.minutes_saved }
}

pub fn record(play: Play, minutes_saved: Int) {
  score = Best { day: play.day, minutes_saved, holds: json.encode_raw(play.holds) }
  @logbook.change(it => it.add(score))
}

fn Logbook.best_on(self, day: Day) -> Best? {
  claim if result is some(found) {
    @bests.has(found) and found.day == day
  } else {
    every best in @bests { best.day != day }
  }

  @bests.first_where(best => best.day == day)
}

fn Logbook.add(edit self, score: Best) {
  // A score and its play replace the day's best just if it's better, and other days keep theirs.
  spec is_better = every best in old @bests {
    best.day != score.day or best.minutes_saved < score.minutes_saved
  }

  claim if is_better { @best_on(score.day) == score } else { identical(self, old self) }

  claim every best: Best {
    best.day == score.day or @bests.has(best) == (old @bests).has(best)
  }

  if @bests.any(best => best.day == score.day and best.minutes_saved >= score.minutes_saved) {
    return
  }

  @bests.retain(best => best.day != score.day)
  @bests.push(score)
}
