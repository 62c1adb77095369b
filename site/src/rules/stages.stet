// The three stages of Town.tick: working the doors, moving the buses and advancing the clock. None
// of the claims here is a rule of the game. Each is a step in proving Town.tick's, and their own
// words are in proofs/town.stet.
part of town

// A driver reports to the inspector's stop whether or not an inspector is there. That gives the
// player time to let one bus go and catch the next.
const seconds_at_post = 35
const seconds_at_other_stops = 6

fn Town.work_doors(edit self) {
  claim has_same_setting(old self, self) and has_picked_up(old self, self, bus_count)
  claim every i in 0..bus_count { has_worked_door(old self, self, i) }

  for index in 0..bus_count {
    invariant has_same_setting(old self, self) and has_picked_up(old self, self, index)
    invariant every i in 0..index { has_worked_door(old self, self, i) }
    invariant every i in index..bus_count { is_untouched(old self, self, i) }

    proof finds_queue_untouched(old self, self, index)
    @work_door(index)
  }
}

fn Town.work_door(edit self, index: BusIndex) {
  claim has_same_setting(old self, self) and has_worked_door(old self, self, index)
  claim every i in 0..bus_count { i == index or is_untouched(old self, self, i) }
  claim every stop: Stop {
    @platforms[Int(stop)].boarded
      == old @platforms[Int(stop)].boarded + Int((old self).picks_up(index, stop))
  }

  @buses[index].let_off()
  if not @is_in_front(index) { return }
  @seconds_in_front[index] += 1
  if stop_at(@buses[index].position) is some(stop) {
    @buses[index].take_on(edit @platforms[Int(stop)], @now)
  }
}

// Buses never overtake, and people only board the one in front.
pub fn Town.is_in_front(self, index: BusIndex) -> Bool { @gap_ahead(index) > 0 }

fn Town.is_ready(self, index: BusIndex) -> Bool {
  claim result == @may_go(index)

  bus = @buses[index]
  @is_in_front(index) and bus.can_leave() and @seconds_in_front[index] > least_stay(bus.position)
}

fn least_stay(position: Size) -> Int {
  stop = stop_at(position) else return 0
  if stop == post { seconds_at_post } else { seconds_at_other_stops }
}

fn Town.has_bus_ready_at_post(self) -> Bool {
  claim result == any i in 0..bus_count { @is_at(i, post) and @may_go(i) }

  for index in 0..bus_count {
    if is_at_post(@buses[index]) and @is_ready(index) { return true }
  }

  false
}

fn Town.move_buses(edit self) {
  claim @queueing_time() == (old self).queueing_time()
  claim identical(@platforms, old @platforms) and @closures == old @closures
  claim @now == old @now and @is_holding == old @is_holding
  claim every i in 0..bus_count { has_moved_on(old self, self, i) }

  for index in 0..bus_count {
    invariant every i in 0..index { has_moved_on(old self, self, i) }
    invariant every i in index..bus_count { is_untouched(old self, self, i) }

    @hold_or_drive(index)
  }
}

fn Town.hold_or_drive(edit self, index: BusIndex) {
  claim @queueing_time() == (old self).queueing_time()
  claim has_moved_on(old self, self, index)
  claim every i in 0..bus_count { i == index or is_untouched(old self, self, i) }

  if @is_holding and is_at_post(@buses[index]) {
    @buses[index].count_held_second()
  } else if @is_ready(index) and not @is_barred(@buses[index].position) {
    @buses[index].drive()
    @seconds_in_front[index] = 0
  }
}

fn Town.is_barred(self, position: Size) -> Bool {
  position % loop_length == crossing_offset and @closures.any(closure => closure.covers(@now))
}

fn Town.advance_clock(edit self) {
  claim @queueing_time()
    == (old self).queueing_time() + (old self).arrived_count() - @boarded_count()
  claim identical(@buses, old @buses) and @seconds_in_front == old @seconds_in_front
  claim @now == old @now + 1 and @closures == old @closures and @is_holding == old @is_holding
  claim every i, before in old @platforms {
    @platforms[i].passengers == before.passengers and @platforms[i].boarded == before.boarded
  }

  @now += 1
  for edit platform in @platforms { platform.admit(@now) }
  prove every i, before in old @platforms {
    @platforms[i].queueing_time(@now)
      == before.queueing_time(old @now) + before.arrived - before.boarded
  } by {
    queue_ages(before, @platforms[i], old @now)
  }

  prove every n in 0..=stop_count {
    @platforms[..n].sum(platform => platform.queueing_time(@now))
      == (old @platforms)[..n].sum(platform => platform.queueing_time(old @now))
        + (old @platforms)[..n].sum(platform => Int(platform.arrived))
        - @platforms[..n].sum(platform => Int(platform.boarded))
  }
}
