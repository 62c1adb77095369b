// The steps by which Town.tick is proved. It works each bus's door, and then holds or drives each.
part of town

// What working a door leaves alone.
spec fn has_same_setting(before: Town, after: Town) -> Bool {
  after.now == before.now
    and after.closures == before.closures
    and after.is_holding == before.is_holding
    and after.queueing_time() == before.queueing_time()
    and after.arrived_count() == before.arrived_count()
    and every i in 0..bus_count { after.buses[i].position == before.buses[i].position }
    and every i in 0..stop_count {
      after.platforms[i].passengers == before.platforms[i].passengers
        and after.platforms[i].arrived == before.platforms[i].arrived
    }
}

spec fn is_untouched(before: Town, after: Town, index: BusIndex) -> Bool {
  identical(after.buses[index], before.buses[index])
    and after.seconds_in_front[index] == before.seconds_in_front[index]
}

spec fn has_worked_door(before: Town, after: Town, index: BusIndex) -> Bool {
  (was, bus) = (before.buses[index], after.buses[index])
  keeps_riders(was, bus, before.boarder(index), before.now, false)
    and keeps_trips(was, bus)
    and bus.seconds_held == was.seconds_held
    and bus.door_seconds == before.next_door_seconds(index)
    and (bus.door_seconds > 0 or bus.has_free_door())
    and after.seconds_in_front[index]
      == before.seconds_in_front[index] + Int(before.is_first_in_line(index))
}

// The queues have lost just those whom the first `done` buses picked up.
spec fn has_picked_up(before: Town, after: Town, done: Int) -> Bool {
  every stop: Stop {
    after.platforms[Int(stop)].boarded
      == before.platforms[Int(stop)].boarded
        + Int(done > 0 and before.picks_up(0, stop))
        + Int(done > 1 and before.picks_up(1, stop))
        + Int(done > 2 and before.picks_up(2, stop))
  }
}

// Only one bus is first in line at a stop, so it finds the queue as it was when the second began.
proof fn finds_queue_untouched(before: Town, after: Town, index: BusIndex) {
  require has_same_setting(before, after), has_picked_up(before, after, index)
  require is_untouched(before, after, index)
  claim every stop: Stop { after.picks_up(index, stop) == before.picks_up(index, stop) }
  claim after.boarder(index) == before.boarder(index)
}

// This is what being due out looks like once the doors have been worked.
spec fn Town.may_go(self, index: BusIndex) -> Bool {
  bus = @buses[index]
  bus.door_seconds == 0
    and bus.has_free_door()
    and @seconds_in_front[index] > least_stay(bus.position)
}

spec fn has_moved_on(before: Town, after: Town, index: BusIndex) -> Bool {
  (was, bus) = (before.buses[index], after.buses[index])
  is_held = before.is_holding and before.is_at(index, post)
  goes = before.may_go(index) and not is_held and not before.faces_train(index)
  counts_hold(was, bus, before.is_holding)
    and adds_held_second(was, bus, is_held)
    and bus.position == was.position + Int(goes)
    and bus.door_seconds == was.door_seconds
    and after.seconds_in_front[index] == (if goes { 0 } else { before.seconds_in_front[index] })
}

proof fn strands_nobody(
  before: Town,
  index: BusIndex,
  after: Bus,
  platform: Platform,
  is_holding: Bool,
) {
  spec earlier = before.platforms[Int(platform.stop)]

  require platform.passengers == earlier.passengers, platform.boarded >= earlier.boarded
  require keeps_people(before, index, after, is_holding)
  require after.position == before.buses[index].position or before.is_due_out(index)

  claim not strands_someone(before.buses[index], after, platform, before.now)
}

// Those who were in the queue have waited a second longer, and those who join it haven't waited.
proof fn queue_ages(before: Platform, after: Platform, now: Int) {
  require after.passengers == before.passengers, after.boarded == before.boarded
  require every i, person in before.passengers {
    (i < before.arrived) == (person.arrives_at <= now)
  }

  require every i, person in after.passengers {
    (i < after.arrived) == (person.arrives_at <= now + 1)
  }

  claim after.queueing_time(now + 1) == before.queueing_time(now) + before.arrived - before.boarded

  waiting = before.passengers[before.boarded..before.arrived]
  joining = before.passengers[before.arrived..after.arrived]
  prove after.passengers[after.boarded..after.arrived] == waiting + joining
}
