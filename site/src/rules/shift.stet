// A day's work. It runs two towns side by side: the player's, and one that has no inspector.
import json { Json }
import ./day { Day, day_seconds }
import ./snapshot { Snapshot, minutes_waited }
import ./town { Town, only_holds_matter }

part history

const seconds_between_records = 10

pub data Record { inspected: Snapshot, uninspected: Snapshot }

pub spec fn Record.shows(self, inspected: Town, uninspected: Town) -> Bool {
  @inspected.shows(inspected) and @uninspected.shows(uninspected)
}

// The running score, the chart, the headline and the best score all get their minutes from here.
pub fn Record.minutes_saved(self) -> Int {
  claim every inspected: Town {
    every uninspected: Town {
      if @shows(inspected, uninspected) {
        result == minutes_waited(uninspected) - minutes_waited(inspected)
      }
    }
  }

  @uninspected.waiting.minutes() - @inspected.waiting.minutes()
}

// The position of the last record that's at or before this second.
pub fn record_at(second: Size) -> Size {
  claim result * 10 <= second < (result + 1) * 10

  second / seconds_between_records
}

pub data Hold { key from: Int, until: Int } where from < until
pub Hold is Json { is_saved = true }

pub spec fn is_marked(holds: [Hold], second: Int) -> Bool {
  any hold in holds { hold.from <= second < hold.until }
}

pub type Shift {
  pub readonly day: Day,
  pub readonly inspected: Town,
  pub readonly uninspected: Town,
  pub readonly records: List<Record>,
  pub readonly holds: List<Hold> = [],
}
  claim @inspected.now == @uninspected.now and @inspected.now <= day_seconds
  // Both towns have the same trains, and exactly the same passengers arriving at the same times.
  claim @inspected.closures == @uninspected.closures
  claim every i, platform in @inspected.platforms {
    platform.passengers == @uninspected.platforms[i].passengers
  }
  // Nobody is ever held in the town that has no inspector.
  claim every bus in @uninspected.buses { bus.seconds_held == 0 }
  // There's a record for every tenth second, which shows both towns as they were then.
  claim @records.size == @inspected.now / 10 + 1
  claim if @inspected.now % 10 == 0 { @records[@records.size - 1].shows(@inspected, @uninspected) }
  // Both towns follow from the day and the holds so far, however the signal came and went.
  claim follows_from(@inspected, @day, @holds) and follows_from(@uninspected, @day, [])
  claim every hold in @holds { hold.until <= @inspected.now }

pub fn Shift.new(day: Day) -> Shift {
  claim result.day == day and result.inspected == Town(day.scenario())
  claim result.uninspected == result.inspected and result.holds.is_empty()

  start = Town(day.scenario())
  Shift { day, inspected: start, uninspected: start, records: [record_of(start, start)] }
}

fn record_of(inspected: Town, uninspected: Town) -> Record {
  claim result.shows(inspected, uninspected)

  Record { inspected: Snapshot(inspected), uninspected: Snapshot(uninspected) }
}

pub fn Shift.now(self) -> Size { @inspected.now }

pub fn Shift.current(self) -> Record {
  claim result.shows(@inspected, @uninspected)

  record_of(@inspected, @uninspected)
}

pub spec fn Shift.saving(self) -> Int { minutes_waited(@uninspected) - minutes_waited(@inspected) }

pub fn Shift.minutes_saved(self) -> Int {
  spec seconds_saved =
    @uninspected.queueing_time() - @inspected.queueing_time() - @inspected.held_time()
  claim result == @saving()

  // Rounding never gives or takes as much as a minute and a half.
  claim -90 < result * 60 - seconds_saved < 90

  @current().minutes_saved()
}

pub fn Shift.is_over(self) -> Bool { @now() == day_seconds }

// How long the bus at the post has been held, which is zero if none is being held.
pub fn Shift.seconds_into_hold(self) -> Int {
  if @inspected.is_holding and @holds.last() is some(hold) { hold.until - hold.from } else { 0 }
}

// Runs one second in both towns, unless the day is over.
pub fn Shift.tick(edit self, is_signalling: Bool) {
  claim @now() == min((old self).now() + 1, day_seconds)
  claim @records[..(old self).records.size] == old @records
  claim @day == old @day

  // The signal reaches the first town, and nothing of the player's reaches the second.
  claim if old @inspected.now < day_seconds {
    (old @inspected).ticked(is_signalling) == some(@inspected)
      and (old @uninspected).ticked(false) == some(@uninspected)
  } else {
    identical(self, old self)
  }

  // The holds that are marked on the chart cover just the seconds in which a bus was held.
  claim every second: Int {
    is_marked(@holds, second)
      == (is_marked(old @holds, second)
        or (@inspected.is_holding and old @inspected.now <= second < @inspected.now))
  }

  // So an inspector who never signals saves exactly nothing.
  claim if old @inspected == old @uninspected and not is_signalling {
    @inspected == @uninspected and @saving() == 0
  }

  if @is_over() { return }
  @inspected.tick(is_signalling)
  @uninspected.tick(false)
  now = @inspected.now
  if @inspected.is_holding { add_held_second(edit @holds, now - 1) }
  if now % seconds_between_records == 0 { @records.push(record_of(@inspected, @uninspected)) }
  proof still_follows(old @inspected, @inspected, is_signalling, @day, old @holds, @holds)
  proof still_follows(old @uninspected, @uninspected, false, @day, [], [])
}

fn add_held_second(edit holds: List<Hold>, second: Int) {
  if holds.last()?.until == second {
    holds[holds.size - 1].until += 1
  } else {
    holds.push(Hold { from: second, until: second + 1 })
  }
}

// Lets the rest of the day pass with no more holds.
pub fn Shift.run_out(edit self) {
  claim @inspected.now == 3 * 60 * 60
  claim @holds == old @holds
  claim every i, bus in @inspected.buses {
    bus.seconds_held == (old @inspected).buses[i].seconds_held
  }

  while not @is_over() { @tick(false) }
}
