// What has to happen in one second, said of the town as it was before that second. Town.tick is
// proved to do just this. The figures are README.md's, and are written out again here so that a
// slip in the code's can't change both. Only the route is shared.
part of town

spec fn Town.is_at(self, index: BusIndex, stop: Stop) -> Bool {
  @buses[index].position % loop_length == stop.offset
}

// A bus is first in line unless it has caught up with the one that it follows.
spec fn Town.is_first_in_line(self, index: BusIndex) -> Bool {
  if index == 0 {
    @buses[0].position < @buses[2].position + loop_length
  } else {
    @buses[index].position < @buses[index - 1].position
  }
}

// Going round the loop from one of the buses, all three are reached within one stop's distance.
pub spec fn Town.is_all_within_one_stop(self) -> Bool {
  any last in @buses {
    every bus in @buses {
      (Int(bus.position) - last.position).floor_mod(loop_length) <= 100
    }
  }
}

// Whether this bus takes someone from this stop.
spec fn Town.picks_up(self, index: BusIndex, stop: Stop) -> Bool {
  platform = @platforms[Int(stop)]
  @is_at(index, stop)
    and @is_first_in_line(index)
    and @buses[index].has_free_door()
    and @buses[index].riders.size < 30
    and platform.boarded < platform.arrived
}

// Who gets on this bus, if anyone does. It's the head of the queue.
spec fn Town.boarder(self, index: BusIndex) -> Passenger? {
  stop = try stop_at(@buses[index].position)
  platform = @platforms[Int(stop)]
  if @picks_up(index, stop) { platform.passengers[platform.boarded] } else { none }
}

spec fn keeps_people(before: Town, index: BusIndex, after: Bus, is_holding: Bool) -> Bool {
  is_held = is_holding and before.is_at(index, post)
  keeps_riders(before.buses[index], after, before.boarder(index), before.now, is_held)
    and keeps_trips(before.buses[index], after)
}

// How long the doorway is in use afterward. It takes 2 seconds to get off, and 9 to get on.
spec fn Town.next_door_seconds(self, index: BusIndex) -> Int {
  bus = @buses[index]
  if bus.leaving_seat() is not none { return 2 }
  if @boarder(index) is not none { 9 } else { max(Int(bus.door_seconds) - 1, 0) }
}

// The bus has nobody to let on or off, and has stayed long enough.
spec fn Town.is_due_out(self, index: BusIndex) -> Bool {
  bus = @buses[index]
  stay = if @is_at(index, post) { 35 } else if stop_at(bus.position) is none { 0 } else { 6 }
  @is_first_in_line(index)
    and bus.has_free_door()
    and @boarder(index) is none
    and @seconds_in_front[index] >= stay
}

spec fn Town.has_bus_due_out_of_post(self) -> Bool {
  any i in 0..bus_count { @is_at(i, post) and @is_due_out(i) }
}

spec fn Town.faces_train(self, index: BusIndex) -> Bool {
  @buses[index].position % loop_length == crossing_offset
    and any closure in @closures { closure.from <= @now < closure.until }
}

// Nothing but a train or the inspector keeps a bus that's due out.
spec fn Town.drives(self, index: BusIndex, is_signalling: Bool) -> Bool {
  @is_due_out(index) and not @faces_train(index) and not (is_signalling and @is_at(index, post))
}

// A stay is counted from nothing at each new place, and only while the bus is first in line.
spec fn moves(before: Town, after: Town, index: BusIndex, is_signalling: Bool) -> Bool {
  if before.drives(index, is_signalling) {
    after.buses[index].position == before.buses[index].position + 1
      and after.seconds_in_front[index] == 0
  } else {
    after.buses[index].position == before.buses[index].position
      and after.seconds_in_front[index]
        == before.seconds_in_front[index] + Int(before.is_first_in_line(index))
  }
}

spec fn strands_someone(before: Bus, after: Bus, platform: Platform, now: Int) -> Bool {
  before.position % loop_length == platform.stop.offset
    and after.position != before.position
    and after.riders.size < 30
    and any i in platform.boarded..platform.passengers.size {
      platform.passengers[i].arrives_at <= now
    }
}

pub spec fn Town.arrived_count(self) -> Int { @platforms.sum(platform => Int(platform.arrived)) }

spec fn Town.boarded_count(self) -> Int { @platforms.sum(platform => Int(platform.boarded)) }

// The town a second later. This does run the code, so that claims can compare two ways for the same
// second to go. To a proof, it's none if the tick would panic.
pub fn Town.ticked(self, is_signalling: Bool) -> Town? {
  var later = self
  later.tick(is_signalling)
  later
}

// The signal never holds a bus that would have stayed anyway, and never misses one that's leaving.
pub proof fn holds_only_a_leaving_bus(town: Town) {
  require not town.is_holding
  claim if town.ticked(true) returns some(signalled) and town.ticked(false) returns some(ignored) {
    signalled.is_holding == any i, bus in town.buses {
      town.is_at(i, post) and ignored.buses[i].position > bus.position
    }
  }
}

// A signal that holds no bus leaves no trace, so the holds are all that a replay needs.
pub proof fn only_holds_matter(town: Town, is_signalling: Bool) {
  claim if town.ticked(is_signalling) returns some(later) {
    if town.ticked(later.is_holding) returns some(replayed) { replayed == later }
  }
}

// Nobody loses a second aboard without being in the close-up's count.
pub proof fn counts_everyone_who_is_held(town: Town, is_signalling: Bool) {
  claim if town.ticked(is_signalling) returns some(later) and later.held_count() returns count {
    later.held_time() - town.held_time() <= count
  }

  if town.ticked(is_signalling) returns some(later) {
    prove town.held_time()
      == town.buses[0].seconds_held + town.buses[1].seconds_held + town.buses[2].seconds_held
    prove later.held_time()
      == later.buses[0].seconds_held + later.buses[1].seconds_held + later.buses[2].seconds_held
    prove every i in 0..bus_count { counts_hold(town.buses[i], later.buses[i], later.is_holding) }
    prove every i in 0..bus_count {
      not later.is_at(i, post)
        or later.buses[i].staying_count()
          == later.buses[i].riders.count(rider => rider.passenger.destination != post)
    }
  }
}
