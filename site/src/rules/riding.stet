// The words in which claims say what becomes of the people on a bus. None of this is ever run.
part of bus

// How many people with just this time and these stops are on the bus, or have got off it.
pub spec fn Bus.times_carried(self, person: Passenger) -> Int {
  opaque
  @riders.count(rider => rider.passenger == person)
    + @trips.count(trip => trip.rider.passenger == person)
}

// Nobody is in the doorway for the coming second, and nobody wants to get off.
pub spec fn Bus.has_free_door(self) -> Bool { @door_seconds <= 1 and @leaving_seat() is none }

// The seat of whoever gets off in the coming second.
pub spec fn Bus.leaving_seat(self) -> Int? {
  opaque

  claim if result is some(seat) { 0 <= seat < @riders.size }

  if @door_seconds > 1 { return none }
  @riders.find_where(rider => rider.passenger.destination.offset == @position % loop_length)
}

pub spec fn Bus.remaining_riders(self) -> [Rider] {
  if @leaving_seat() is some(seat) { @riders.without(seat) } else { @riders }
}

// Whoever gets off is added to the trips just as they were, and no earlier trip changes.
pub spec fn keeps_trips(before: Bus, after: Bus) -> Bool {
  opaque
  if before.leaving_seat() is some(seat) {
    after.trips.size == before.trips.size + 1
      and after.trips[..before.trips.size] == before.trips
      and after.trips[before.trips.size].rider == before.riders[seat]
  } else {
    after.trips == before.trips
  }
}

// The riders are those who didn't get off, followed by any boarder. If the bus is held, each of
// them waits one more second, unless this is their stop. Nothing else about them changes.
pub spec fn keeps_riders(
  before: Bus,
  after: Bus,
  boarder: Passenger?,
  now: Int,
  is_held: Bool,
) -> Bool {
  opaque
  remaining = before.remaining_riders()
  after.riders.size == remaining.size + Int(boarder is not none)
    and every seat, rider in remaining {
      rides_on(rider, after.riders[seat], before.position, is_held)
    }
    and if boarder is some(person) {
      rider = after.riders[remaining.size]
      rider.passenger == person
        and rider.boarded_at == now
        and rider.boarded_position == before.position
        and rider.seconds_held == Int(is_held)
    }
}

// The same, for the part of a second in which nobody gets on or off.
pub spec fn adds_held_second(before: Bus, after: Bus, is_held: Bool) -> Bool {
  opaque
  after.trips == before.trips
    and after.riders.size == before.riders.size
    and every seat, rider in before.riders {
      rides_on(rider, after.riders[seat], before.position, is_held)
    }
}

spec fn rides_on(before: Rider, after: Rider, position: Int, is_held: Bool) -> Bool {
  goes_further = before.passenger.destination.offset != position % loop_length
  after.passenger == before.passenger
    and after.boarded_at == before.boarded_at
    and after.boarded_position == before.boarded_position
    and after.seconds_held == before.seconds_held + Int(is_held and goes_further)
}

// The seconds between coming to a stop and boarding, for everyone who has boarded this bus.
pub spec fn Bus.queueing_time(self) -> Int {
  opaque
  @riders.sum(rider => Int(rider.boarded_at) - rider.passenger.arrives_at)
    + @trips.sum(trip => Int(trip.rider.boarded_at) - trip.rider.passenger.arrives_at)
}
