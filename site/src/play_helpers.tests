// Days that tests play without a page, and the seconds that they have in common.
import ./rules/day { Day }
import ./rules/shift { Shift }
import ./rules/spacing { Spacing }
import ./rules/town { Town }
import ./views/words

// Mabel signals while the needle is under this. It's README.md's figure, and is written out again
// here so that a slip in the code's can't change both.
pub const mabel_mark = 51

// "One hold" is Monday with the signal up until this second, and never again. It holds Red from
// second 35, and costs the town 790 minutes.
pub const one_hold_ends = 160

pub fn played(day: Day, signals: fn(Shift) -> Bool) -> Shift {
  var shift = Shift(day)
  while not shift.is_over() { shift.tick(signals(shift)) }
  shift
}

pub fn is_needle_under(mark: Int, shift: Shift) -> Bool {
  Spacing(shift.inspected).progress() < mark
}

// A whole day on which each bus is held until the needle reaches this mark.
pub fn letting_go_at(mark: Int, day: Day) -> Shift {
  played(day, shift => is_needle_under(mark, shift))
}

// Monday as Mabel plays it, except that a bus whose row has one of these times is held for that
// many seconds.
pub fn like_mabel(except: [(Str, Int)]) -> Shift {
  var shift = Shift(:monday)
  while not shift.is_over() {
    (next, time) = (Spacing(shift.inspected), words.clock(shift.now()))
    chosen = except.first_where(it => it.0 == time)
    var held = 0
    while not shift.is_over() and shift.inspected.buses[next.bus].position % 800 == 0 {
      shift.tick(match chosen {
        some((_, seconds)) => held < seconds
        none => is_needle_under(mabel_mark, shift)
      })

      held += Int(shift.inspected.is_holding)
    }

    if next.distance > 0 { shift.tick(false) }
  }

  shift
}

pub data HeadCount { queued: Int = 0, held: Int = 0 }

pub fn HeadCount.minutes(self) -> Int { (@queued + 30) / 60 + (@held + 30) / 60 }

// Counts who is waiting in each second of a Monday, without the totals that the page uses. The
// inspector signals from the start, and the first bus is ready to leave after 35 seconds.
pub fn count_heads(signal_seconds: Int, until: Int = 10800) -> HeadCount {
  var monday = Town(Day.monday.scenario()), count = HeadCount {}
  for second in 0..until {
    come = monday.platforms.sum(platform => platform.arrived)
    at_post = [0, 1, 2].filter(index => monday.buses[index].position % 800 == 0)
    monday.tick(second < signal_seconds)
    count.queued += come - monday.platforms.sum(platform => platform.boarded)
    if second < 35 or second >= signal_seconds { continue }
    for index in at_post {
      count.held += monday.buses[index].riders.count(
        rider => rider.passenger.destination != :clock_tower
      )
    }
  }

  count
}
