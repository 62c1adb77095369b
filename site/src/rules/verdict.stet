// The figures by which a day's work is judged.
import ./bus { Bus, Rider }
import ./mabel { saved_by_mabel }
import ./platform { Platform }
import ./shift { Shift }
import ./snapshot { Waiting, nearest_minute, to_minutes }
import ./town { Town }

pub type Stars = Int where 0 <= it <= 3

// How the day went in one town.
pub data Outcome {
  passenger_count: Int,
  waiting: Waiting,
  average_seconds: Int,
  longest_seconds: Int,
  bunched_minutes: Int,
}

// The average is over everyone who has come, and counts time held aboard.
spec fn Outcome.is_of(self, town: Town) -> Bool {
  @waiting.is_of(town)
    and @passenger_count == town.arrived_count()
    and @bunched_minutes == nearest_minute(town.seconds_bunched)
    and if @passenger_count > 0 {
      @average_seconds == (town.queueing_time() + town.held_time()) / @passenger_count
        and someone_waited(town, @longest_seconds)
        and not someone_waited(town, @longest_seconds + 1)
    }
}

// Whether anyone who is queueing, riding or home has waited for at least this long.
spec fn someone_waited(town: Town, seconds: Int) -> Bool {
  any platform in town.platforms { someone_queued(platform, town.now, seconds) }
    or any bus in town.buses { someone_carried_waited(bus, seconds) }
}

spec fn someone_queued(platform: Platform, now: Int, seconds: Int) -> Bool {
  any person in platform.queue() { now - person.arrives_at >= seconds }
}

spec fn someone_carried_waited(bus: Bus, seconds: Int) -> Bool {
  any rider in bus.riders { has_waited(rider, seconds) }
    or any trip in bus.trips { has_waited(trip.rider, seconds) }
}

spec fn has_waited(rider: Rider, seconds: Int) -> Bool {
  rider.boarded_at - rider.passenger.arrives_at + rider.seconds_held >= seconds
}

fn Outcome.new(town: Town) -> Outcome {
  claim result.is_of(town)

  waits = each_wait(town)
  Outcome {
    passenger_count: waits.size,
    waiting: Waiting(town),
    average_seconds: if waits.is_empty() { 0 } else { waits.sum() / waits.size },
    longest_seconds: waits.max() else 0,
    bunched_minutes: to_minutes(town.seconds_bunched),
  }
}

// The seconds that each person has waited, whether they're queueing, riding or home.
fn each_wait(town: Town) -> List<Int> {
  claim result.size == town.arrived_count()
  claim result.sum() == town.queueing_time() + town.held_time()
  claim every least: Int {
    result.any(wait => wait >= least) == someone_waited(town, least)
  }

  var waits = List<Int>()
  for at, platform in town.platforms {
    spec done = town.platforms[..at]

    invariant waits.size
      == done.sum(each => Int(each.arrived)) - done.sum(each => Int(each.boarded))
    invariant waits.sum() == done.sum(each => each.queueing_time(town.now))
    invariant every least: Int {
      waits.any(wait => wait >= least) == any each in done { someone_queued(each, town.now, least) }
    }

    waits.append(waits_at(platform, town.now))
  }

  spec queueing = waits
  for at, bus in town.buses {
    spec done = town.buses[..at]

    invariant waits.size
      == queueing.size + done.sum(each => Int(each.riders.size) + each.trips.size)
    invariant waits.sum()
      == queueing.sum()
        + done.sum(each => each.queueing_time())
        + done.sum(each => each.seconds_held)
    invariant every least: Int {
      waits.any(wait => wait >= least)
        == (queueing.any(wait => wait >= least)
          or any each in done { someone_carried_waited(each, least) })
    }

    waits.append(waits_for(bus))
  }

  prove town.held_time() == town.buses.sum(bus => bus.seconds_held)
  waits
}

fn waits_at(platform: Platform, now: Size) -> List<Int> {
  claim result.size == platform.arrived - platform.boarded
  claim result.sum() == platform.queueing_time(now)
  claim every least: Int {
    result.any(wait => wait >= least) == someone_queued(platform, now, least)
  }

  platform.queue().map(person => Int(now) - person.arrives_at)
}

fn waits_for(bus: Bus) -> List<Int> {
  claim result.size == bus.riders.size + bus.trips.size
  claim result.sum() == bus.queueing_time() + bus.seconds_held
  claim every least: Int {
    result.any(wait => wait >= least) == someone_carried_waited(bus, least)
  }

  bus.riders.map(rider => rider.seconds_waited())
    + bus.trips.map(trip => trip.rider.seconds_waited())
}

pub data Verdict {
  inspected: Outcome,
  uninspected: Outcome,
  minutes_saved: Int,
  mabel_minutes: Int,
}

pub fn Verdict.new(shift: Shift) -> Verdict {
  claim result.minutes_saved == shift.saving() and result.mabel_minutes == saved_by_mabel(shift.day)
  claim result.inspected.is_of(shift.inspected) and result.uninspected.is_of(shift.uninspected)

  Verdict {
    inspected: Outcome(shift.inspected),
    uninspected: Outcome(shift.uninspected),
    minutes_saved: shift.minutes_saved(),
    mabel_minutes: saved_by_mabel(shift.day),
  }
}

// There's a star for each third of what Mabel saved.
pub fn stars(minutes_saved: Int, mabel_minutes: Int) -> Stars {
  claim if minutes_saved <= 0 {
    result == 0
  } else {
    every star in 1..=3 {
      (result >= star) == (3 * minutes_saved >= star * mabel_minutes)
    }
  }

  if minutes_saved <= 0 { return 0 }
  if minutes_saved >= mabel_minutes { 3 } else { 3 * minutes_saved / mabel_minutes }
}
