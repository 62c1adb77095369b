// All that's needed to have a day again. Its passengers and trains are always the same, so the rest
// follows from the holds.
import ./day { Day, day_seconds }
import ./shift { Hold, Shift }

pub data Play { day: Day, holds: List<Hold> }

pub fn Play.new(shift: Shift) -> Play { Play { day: shift.day, holds: shift.holds } }

// The player's signal was up at other times too, but then it did nothing.
pub fn Play.signals_at(self, second: Int) -> Bool {
  @holds.any(hold => hold.from <= second < hold.until)
}

// The day as it stood at this second, with none of the later holds.
pub fn Play.replay(self, until: Size = day_seconds) -> Shift {
  require until <= day_seconds

  var shift = Shift(@day)
  for second in 0..until { shift.tick(@signals_at(second)) }
  shift
}

// Whether a whole day can be played with just these holds, and saves this many minutes.
pub fn Play.earns(self, minutes_saved: Int) -> Bool {
  shift = @replay()
  shift.holds == @holds and shift.minutes_saved() == minutes_saved
}
