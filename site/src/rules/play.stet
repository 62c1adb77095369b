// All that's needed to have a day again. Its passengers and trains are always the same, so the rest
// follows from the holds.
import ./day { Day, day_seconds }
import ./shift { Hold, Shift, is_marked, town_after }

pub data Play { day: Day, holds: List<Hold> }

pub fn Play.new(shift: Shift) -> Play { Play { day: shift.day, holds: shift.holds } }

// The player's signal was up at other times too, but then it did nothing.
pub fn Play.signals_at(self, second: Int) -> Bool {
  @holds.any(hold => hold.from <= second < hold.until)
}

// The day as it stood at this second, with none of the later holds.
pub fn Play.replay(self, until: Size = day_seconds) -> Shift {
  require until <= day_seconds
  claim result.day == @day and result.now() == until
  claim town_after(@day, @holds, until) == some(result.inspected)
  claim town_after(@day, [], until) == some(result.uninspected)

  var shift = Shift(@day)
  for second in 0..until {
    invariant shift.day == @day and shift.now() == second
    invariant town_after(@day, @holds, second) == some(shift.inspected)
    invariant town_after(@day, [], second) == some(shift.uninspected)

    shift.tick(@signals_at(second))
  }

  shift
}

// `then` is any day at any second, and `later` is the same day with the same holds up to that
// second. Replaying `later` that far gives the very towns of `then`, and so its score.
pub proof fn replays_the_very_day(then: Shift, later: Shift) {
  require then.day == later.day
  require every second in 0..then.now() {
    is_marked(then.holds, second) == is_marked(later.holds, second)
  }

  claim if Play(later).replay(until: then.now()) returns again {
    again.inspected == then.inspected and again.uninspected == then.uninspected
  }
}

// Whether a whole day can be played with just these holds, and saves this many minutes.
pub fn Play.earns(self, minutes_saved: Int) -> Bool {
  shift = @replay()
  shift.holds == @holds and shift.minutes_saved() == minutes_saved
}

// A play and the score that's kept with it, which it may not really earn.
pub data ScoredPlay { play: Play, minutes_saved: Int }

pub fn ScoredPlay.is_earned(self) -> Bool { @play.earns(@minutes_saved) }
