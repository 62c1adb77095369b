// The steps by which Town.tick is proved. It works each bus's door, and then holds or drives each.
part of town

// What working a door leaves alone.
spec fn has_same_setting(before: Town, after: Town) -> Bool {
  after.now == before.now
    and after.closures == before.closures
    and after.is_holding == before.is_holding
    and every i in 0..bus_count { after.buses[i].position == before.buses[i].position }
    and every i in 0..stop_count {
      after.platforms[i].passengers == before.platforms[i].passengers
        and after.platforms[i].arrived == before.platforms[i].arrived
    }
}

spec fn has_worked_door(before: Town, index: BusIndex, after: Bus) -> Bool {
  keeps_riders(before.buses[index], after, before.boarder(index), before.now, false)
    and keeps_trips(before.buses[index], after)
    and after.seconds_held == before.buses[index].seconds_held
    and (after.door_seconds == 0)
      == (before.buses[index].has_free_door() and before.boarder(index) is none)
}

// The queues have lost just those whom the first `done` buses picked up.
spec fn has_picked_up(before: Town, after: Town, done: Int) -> Bool {
  every stop: Stop {
    after.platforms[Int(stop)].boarded
      == before.platforms[Int(stop)].boarded
        + Int(done > 0 and before.picks_up(0, stop))
        + Int(done > 1 and before.picks_up(1, stop))
        + Int(done > 2 and before.picks_up(2, stop))
  }
}

// Only one bus is first in line at a stop, so it finds the queue as it was when the second began.
proof fn finds_queue_untouched(before: Town, after: Town, index: BusIndex) {
  require has_same_setting(before, after), has_picked_up(before, after, index)
  require identical(after.buses[index], before.buses[index])
  claim every stop: Stop { after.picks_up(index, stop) == before.picks_up(index, stop) }
  claim after.boarder(index) == before.boarder(index)
}

spec fn has_moved_on(before: Town, index: BusIndex, after: Bus) -> Bool {
  counts_hold(before.buses[index], after, before.is_holding)
    and adds_held_second(
      before.buses[index],
      after,
      before.is_holding and before.is_at(index, post),
    )
}

proof fn halves_make_a_second(
  before: Town,
  index: BusIndex,
  between: Bus,
  after: Bus,
  is_holding: Bool,
) {
  spec is_held = is_holding and before.is_at(index, post)

  require has_worked_door(before, index, between), between.position == before.buses[index].position
  require adds_held_second(between, after, is_held)

  claim keeps_people(before, index, after, is_holding)

  unfold keeps_riders(before.buses[index], between, before.boarder(index), before.now, false)
  unfold keeps_riders(before.buses[index], after, before.boarder(index), before.now, is_held)
  unfold adds_held_second(between, after, is_held)
}
