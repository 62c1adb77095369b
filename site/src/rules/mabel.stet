// Mabel had this stop before the player, and hers is the score to beat. This is how she plays, and
// what she saves by it.
import ./day { Day, day_seconds }
import ./snapshot { Waiting }
import ./spacing { Spacing }
import ./town { Town }

const lets_go_at = 51

// She holds every bus until the gauge is just past halfway, and never looks at what's coming.
pub fn mabel_signals(town: Town) -> Bool { Spacing(town).progress() < lets_go_at }

// The whole day's waiting, if she takes over this town and runs it until the end.
pub fn minutes_waited_under_mabel(take start: Town) -> Int {
  var town = start
  while town.now < day_seconds { town.tick(mabel_signals(town)) }
  Waiting(town).minutes()
}

// Her week is too slow to play each time the page loads, so a test plays it and checks these.
pub table saved_by_mabel(day: Day) -> Int {
  :monday    => 5092
  :tuesday   => 4423
  :wednesday => 4132
  :thursday  => 4175
  :friday    => 5935
}
