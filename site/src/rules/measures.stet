// The words in which claims measure a town as it stands. None of this is ever run. As in
// second.stet, they're kept apart from the code, so that one slip can't change both.
part of town

// This includes the time so far of the people who are still in a queue.
pub spec fn Town.queueing_time(self) -> Int {
  @buses.sum(bus => bus.queueing_time()) + @platforms.sum(platform => platform.queueing_time(@now))
}

// This adds up each person's own held seconds, where the code keeps a total for each bus.
pub spec fn Town.held_time(self) -> Int {
  @buses.sum(
    bus => bus.riders.sum(rider => Int(rider.seconds_held))
      + bus.trips.sum(trip => Int(trip.rider.seconds_held))
  )
}

pub spec fn Town.arrived_count(self) -> Int { @platforms.sum(platform => Int(platform.arrived)) }

spec fn Town.boarded_count(self) -> Int { @platforms.sum(platform => Int(platform.boarded)) }

// Where the bus that this one follows is, counted in the same laps.
pub spec fn Town.position_ahead(self, index: BusIndex) -> Int {
  if index == 0 { @buses[2].position + loop_length } else { @buses[index - 1].position }
}

// Going round the loop from one of the buses, all three are reached within one stop's distance.
pub spec fn Town.is_all_within_one_stop(self) -> Bool {
  any last in @buses {
    every bus in @buses {
      (Int(bus.position) - last.position).floor_mod(loop_length) <= 100
    }
  }
}
