// The figures by which a day's work is judged.
import ./day { Day }
import ./shift { Shift, seconds_between_records }
import ./snapshot { Snapshot, Waiting, to_minutes }
import ./spacing { Spacing }
import ./town { Town }

pub type Stars = Int where 0 <= it <= 3

// How the day went in one town.
pub data Outcome {
  passenger_count: Int,
  waiting: Waiting,
  average_seconds: Int,
  longest_seconds: Int,
  bunched_minutes: Int,
}

fn Outcome.new(town: Town, history: [Snapshot]) -> Outcome {
  waits = each_wait(town)
  Outcome {
    passenger_count: waits.size,
    waiting: Waiting(town),
    average_seconds: if waits.is_empty() { 0 } else { waits.sum() / waits.size },
    longest_seconds: waits.max() else 0,
    bunched_minutes: to_minutes(
      history.count(moment => moment.is_bunched()) * seconds_between_records
    ),
  }
}

// The seconds that each person has waited, whether they're queueing, riding or home.
fn each_wait(town: Town) -> List<Int> {
  queueing = town.platforms.flat_map(
    platform => platform.queue().map(person => Int(town.now) - person.arrives_at)
  )
  riding = town.buses.flat_map(bus => bus.riders.map(rider => rider.seconds_waited()))
  home = town.buses.flat_map(bus => bus.trips.map(trip => trip.rider.seconds_waited()))
  queueing + riding + home
}

pub data Verdict {
  inspected: Outcome,
  uninspected: Outcome,
  minutes_saved: Int,
  mabel_minutes: Int,
}

pub fn Verdict.new(shift: Shift) -> Verdict {
  claim result.minutes_saved == shift.saving() and result.mabel_minutes == saved_by_mabel(shift.day)
  claim result.inspected.waiting.is_of(shift.inspected)
  claim result.uninspected.waiting.is_of(shift.uninspected)

  Verdict {
    inspected: Outcome(shift.inspected, shift.records.map(record => record.inspected)),
    uninspected: Outcome(shift.uninspected, shift.records.map(record => record.uninspected)),
    minutes_saved: shift.minutes_saved(),
    mabel_minutes: saved_by_mabel(shift.day),
  }
}

// Mabel had this stop before the player, and hers is the score to beat. She holds every bus until
// the gauge is just past halfway, and never looks at what's coming.
// Her week is too slow to play each time the page loads, so a test plays it and checks these.
pub table saved_by_mabel(day: Day) -> Int {
  :monday    => 5092
  :tuesday   => 4423
  :wednesday => 4132
  :thursday  => 4175
  :friday    => 5935
}

// There's a star for each third of what Mabel saved.
pub fn stars(minutes_saved: Int, mabel_minutes: Int) -> Stars {
  claim if minutes_saved <= 0 {
    result == 0
  } else {
    every star in 1..=3 {
      (result >= star) == (3 * minutes_saved >= star * mabel_minutes)
    }
  }

  if minutes_saved <= 0 { return 0 }
  if minutes_saved >= mabel_minutes { 3 } else { 3 * minutes_saved / mabel_minutes }
}
