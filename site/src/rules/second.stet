// What has to happen in one second, said of the town as it was before that second. Town.tick is
// proved to do just this. The figures are README.md's, and none of the code's own tests or limits
// is used here, so that a slip in those can't change both.
part of town

spec fn Town.is_at(self, index: BusIndex, stop: Stop) -> Bool {
  @buses[index].position % loop_length == stop.offset
}

// A bus is first in line unless it has caught up with the one that it follows.
spec fn Town.is_first_in_line(self, index: BusIndex) -> Bool {
  if index == 0 {
    @buses[0].position < @buses[2].position + loop_length
  } else {
    @buses[index].position < @buses[index - 1].position
  }
}

// Whether this bus takes someone from this stop.
spec fn Town.picks_up(self, index: BusIndex, stop: Stop) -> Bool {
  platform = @platforms[Int(stop)]
  @is_at(index, stop)
    and @is_first_in_line(index)
    and @buses[index].has_free_door()
    and @buses[index].riders.size < 30
    and platform.boarded < platform.arrived
}

// Who gets on this bus, if anyone does. It's the head of the queue.
spec fn Town.boarder(self, index: BusIndex) -> Passenger? {
  stop = try stop_at(@buses[index].position)
  platform = @platforms[Int(stop)]
  if @picks_up(index, stop) { platform.passengers[platform.boarded] } else { none }
}

spec fn keeps_people(before: Town, index: BusIndex, after: Bus, is_holding: Bool) -> Bool {
  is_held = is_holding and before.is_at(index, post)
  keeps_riders(before.buses[index], after, before.boarder(index), before.now, is_held)
    and keeps_trips(before.buses[index], after)
}
