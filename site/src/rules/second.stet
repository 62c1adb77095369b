// What has to happen in one second, said of the town as it was before that second. Town.tick is
// proved to do just this. The figures are README.md's, and are written out again here so that a
// slip in the code's can't change both. Only the route is shared.
part of town

spec fn Town.is_at(self, index: BusIndex, stop: Stop) -> Bool {
  @buses[index].position % loop_length == stop.offset
}

// A bus is first in line unless it has caught up with the one that it follows.
spec fn Town.is_first_in_line(self, index: BusIndex) -> Bool {
  if index == 0 {
    @buses[0].position < @buses[2].position + loop_length
  } else {
    @buses[index].position < @buses[index - 1].position
  }
}

// Whether this bus takes someone from this stop.
spec fn Town.picks_up(self, index: BusIndex, stop: Stop) -> Bool {
  platform = @platforms[Int(stop)]
  @is_at(index, stop)
    and @is_first_in_line(index)
    and @buses[index].has_free_door()
    and @buses[index].riders.size < 30
    and platform.boarded < platform.arrived
}

// Who gets on this bus, if anyone does. It's the head of the queue.
spec fn Town.boarder(self, index: BusIndex) -> Passenger? {
  stop = try stop_at(@buses[index].position)
  platform = @platforms[Int(stop)]
  if @picks_up(index, stop) { platform.passengers[platform.boarded] } else { none }
}

spec fn keeps_people(before: Town, index: BusIndex, after: Bus, is_holding: Bool) -> Bool {
  is_held = is_holding and before.is_at(index, post)
  keeps_riders(before.buses[index], after, before.boarder(index), before.now, is_held)
    and keeps_trips(before.buses[index], after)
}

// How long the doorway is in use afterward. It takes 2 seconds to get off, and 9 to get on.
spec fn Town.next_door_seconds(self, index: BusIndex) -> Int {
  bus = @buses[index]
  if bus.leaving_seat() is not none { return 2 }
  if @boarder(index) is not none { 9 } else { max(Int(bus.door_seconds) - 1, 0) }
}

// The bus has nobody to let on or off, and has stayed long enough.
spec fn Town.is_due_out(self, index: BusIndex) -> Bool {
  bus = @buses[index]
  stay = if @is_at(index, post) { 35 } else if stop_at(bus.position) is none { 0 } else { 6 }
  @is_first_in_line(index)
    and bus.has_free_door()
    and @boarder(index) is none
    and @seconds_in_front[index] >= stay
}

spec fn Town.has_bus_due_out_of_post(self) -> Bool {
  any i in 0..bus_count { @is_at(i, post) and @is_due_out(i) }
}

spec fn Town.faces_train(self, index: BusIndex) -> Bool {
  @buses[index].position % loop_length == crossing_offset
    and any closure in @closures { closure.from <= @now < closure.until }
}

// Nothing but a train or the inspector keeps a bus that's due out.
spec fn Town.drives(self, index: BusIndex, is_signalling: Bool) -> Bool {
  @is_due_out(index) and not @faces_train(index) and not (is_signalling and @is_at(index, post))
}

// A stay is counted from nothing at each new place, and only while the bus is first in line.
spec fn moves(before: Town, after: Town, index: BusIndex, is_signalling: Bool) -> Bool {
  if before.drives(index, is_signalling) {
    after.buses[index].position == before.buses[index].position + 1
      and after.seconds_in_front[index] == 0
  } else {
    after.buses[index].position == before.buses[index].position
      and after.seconds_in_front[index]
        == before.seconds_in_front[index] + Int(before.is_first_in_line(index))
  }
}

spec fn strands_someone(before: Bus, after: Bus, platform: Platform, now: Int) -> Bool {
  before.position % loop_length == platform.stop.offset
    and after.position != before.position
    and after.riders.size < 30
    and any i in platform.boarded..platform.passengers.size {
      platform.passengers[i].arrives_at <= now
    }
}

// A held bus stays where it is, and the second counts for everyone who is staying on it. No other
// second ever counts as held.
spec fn counts_hold(before: Bus, after: Bus, is_holding: Bool) -> Bool {
  if is_holding and before.position % loop_length == post.offset {
    after.position == before.position
      and after.seconds_held == before.seconds_held + after.staying_count()
  } else {
    after.seconds_held == before.seconds_held
  }
}
