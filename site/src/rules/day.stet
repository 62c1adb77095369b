// The five days of the week: what happens on each, and who travels.
import json { Json }
import random { Rng }
import ./platform { Passenger }
import ./route { Stop }
import ./town { Closure, Scenario }

// The inspector works from 2:00 until 5:00 in the afternoon.
pub const first_hour = 2
pub const day_seconds = 3 * 60 * 60

pub table Day | label: Str  | title: Str             | hourly_at_each_stop: Int | seed: Int {
  monday      | "Monday"    | "First day on the job" | 33                       | 1
  tuesday     | "Tuesday"   | "Slow trains"          | 33                       | 2
  wednesday   | "Wednesday" | "Market day"           | 33                       | 3
  thursday    | "Thursday"  | "Rain"                 | 40                       | 8
  friday      | "Friday"    | "Three at once"        | 36                       | 5
}

pub Day is Json

pub table Cause | label: Str          | stop: Stop? {
  school        | "School’s out"      | :school
  market        | "The market closes" | :market
  train         | "A slow train"      | none
}

// Something that spoils the spacing. A train closes the crossing, and the others send a `crowd` of
// people to their stop.
pub data Upset { cause: Cause, key from: Size, until: Size, crowd: Size }

pub fn Upset.covers(self, time: Int) -> Bool { @from <= time < @until }

fn upset(cause: Cause, minute: Size, minutes: Size, crowd: Size = 0) -> Upset {
  Upset { cause, from: minute * 60, until: (minute + minutes) * 60, crowd }
}

pub fn Day.upsets(self) -> List<Upset> {
  match self {
    :monday => [
      upset(:train, 12, 4),
      upset(:school, 60, 4, crowd: 18),
      upset(:school, 100, 4, crowd: 22),
      upset(:train, 135, 4),
    ]
    :tuesday => [
      upset(:train, 8, 5),
      upset(:train, 42, 6),
      upset(:school, 70, 4, crowd: 20),
      upset(:train, 96, 6),
      upset(:train, 138, 7),
    ]
    :wednesday => [
      upset(:train, 15, 4),
      upset(:school, 50, 4, crowd: 20),
      upset(:market, 80, 8, crowd: 36),
      upset(:school, 120, 4, crowd: 20),
      upset(:train, 145, 4),
    ]
    :thursday => [
      upset(:train, 22, 5),
      upset(:school, 60, 4, crowd: 22),
      upset(:school, 100, 4, crowd: 26),
      upset(:train, 130, 5),
    ]
    :friday => [
      upset(:train, 40, 6),
      upset(:school, 60, 4, crowd: 24),
      upset(:school, 90, 4, crowd: 24),
      upset(:train, 112, 6),
      upset(:market, 135, 6, crowd: 24),
    ]
  }
}

pub fn Day.next(self) -> Day? { Day.all.get(Int(self) + 1) }

// Every passenger is decided here, before a bus moves, so nothing that the inspector does can
// change who comes or when.
pub fn Day.scenario(self) -> Scenario {
  var rng = random.new(@seed), passengers = List<Passenger>(), closures = List<Closure>()
  for stop in Stop.all {
    // A few people are waiting when the day begins.
    passengers.append(travellers(edit rng, stop, 2, 0, 1))
    passengers.append(
      travellers(edit rng, stop, @hourly_at_each_stop * day_seconds / 3600, 0, day_seconds)
    )
  }

  for event in @upsets() {
    if event.cause.stop is some(stop) {
      passengers.append(travellers(edit rng, stop, event.crowd, event.from, event.until))
    } else {
      closures.push(Closure { from: event.from, until: event.until })
    }
  }

  Scenario {
    passengers,
    closures,
    starts: if self == :friday { [800, 770, 740] } else { [800, 535, 270] },
  }
}

// People who come to one stop at random times, and ride for one to five stops.
fn travellers(edit rng: Rng, origin: Stop, count: Int, from: Size, until: Size) -> List<Passenger> {
  var people = List<Passenger>()
  for _ in 0..count {
    arrives_at = from + rng.below(until - from)
    people.push(Passenger { arrives_at, origin, destination: origin.onward(1 + rng.below(5)) })
  }

  people
}
