// The whole loop, run one second at a time. The game's rules are the claims on Town and Town.tick.
// Their words are defined in second.stet and measures.stet, and for one bus in riding.stet.
import ./bus { Bus, adds_held_second, keeps_riders, keeps_trips }
import ./platform { Passenger, Platform }
import ./route { Stop, crossing_offset, loop_length, post, stop_at, stop_count, stop_spacing }

part measures, second, stages, theorems, proofs/town

pub const bus_count = 3

pub type BusIndex = Int where 0 <= it < bus_count

// The level crossing is closed from `from` until just before `until`.
pub data Closure { from: Size, until: Size }

pub fn Closure.covers(self, time: Int) -> Bool { @from <= time < @until }

// All that happens to the buses from outside. `starts` has their positions, with the leader first
// and the last at most a lap behind.
pub data Scenario { passengers: List<Passenger>, closures: List<Closure>, starts: List<Size> }
  where starts.size == bus_count and starts[0] >= starts[1] >= starts[2] >= starts[0] - loop_length

pub type Town {
  pub readonly now: Size = 0,
  pub readonly closures: List<Closure>,
  pub readonly platforms: List<Platform>,
  // Each bus follows the one before it, and the first follows the last.
  pub readonly buses: List<Bus>,
  // How long each bus has been first in line at the place where it is.
  seconds_in_front: List<Size>,
  pub readonly is_holding: Bool = false,
  pub readonly seconds_bunched: Size = 0,
}
  // Bookkeeping: there's an entry for each bus, and a platform for each stop, in order.
  claim @buses.size == bus_count and @seconds_in_front.size == bus_count
  claim @platforms.size == stop_count
  claim every i, platform in @platforms { Int(platform.stop) == i }
  // No bus ever overtakes another, and that includes the first coming round behind the last.
  claim @buses[0].position
    >= @buses[1].position
    >= @buses[2].position
    >= @buses[0].position - loop_length
  // A bus's stay doesn't begin while it's behind another.
  claim @buses[0].position < @buses[2].position + loop_length or @seconds_in_front[0] == 0
  claim every i in 1..bus_count {
    @buses[i].position < @buses[i - 1].position or @seconds_in_front[i] == 0
  }
  // Everyone who has left a queue is on a bus or has finished their trip.
  claim @platforms.sum(platform => Int(platform.boarded))
    == @buses.sum(bus => Int(bus.riders.size) + bus.trips.size)
  // They're the very same people, with their own times and stops, and none is lost or doubled.
  claim every person: Passenger {
    @platforms.sum(platform => platform.times_boarded(person))
      == @buses.sum(bus => bus.times_carried(person))
  }
  // People come at their own times, whatever the buses do.
  claim every platform in @platforms {
    every i, passenger in platform.passengers {
      (i < platform.arrived) == (passenger.arrives_at <= @now)
    }
  }

pub fn Town.new(scenario: Scenario) -> Town {
  claim result.now == 0 and result.closures == scenario.closures and not result.is_holding
  claim result.queueing_time() == 0 and result.seconds_bunched == 0
  claim every i, bus in result.buses {
    bus.position == scenario.starts[i]
      and bus.riders.is_empty()
      and bus.trips.is_empty()
      and result.seconds_in_front[i] == 0
  }

  claim every platform in result.platforms {
    locals = scenario.passengers.filter(passenger => passenger.origin == platform.stop)
    is_permutation(platform.passengers, locals)
      and keeps_ties(platform.passengers, locals, (a, b) => a.arrives_at < b.arrives_at)
  }

  var platforms = Stop.all.map(stop => Platform(stop, scenario.passengers))
  for edit platform in platforms { platform.admit(0) }
  prove every platform in platforms { platform.queueing_time(0) == 0 } by {
    unfold platform.queueing_time(0)
  }

  Town {
    closures: scenario.closures,
    platforms,
    buses: scenario.starts.map(position => Bus(position)),
    seconds_in_front: List.filled(bus_count, Size(0)),
  }
}

pub fn Town.seconds_queued(self) -> Int {
  claim result == @queueing_time()

  @buses.sum(bus => bus.seconds_queued())
    + @platforms.sum(platform => platform.queue().sum(person => Int(@now) - person.arrives_at))
}

pub fn Town.seconds_held(self) -> Int {
  claim result == @held_time()

  @buses.sum(bus => bus.seconds_held)
}

// A held bus also blocks any that are behind it at the stop, so their riders are held too.
pub fn Town.held_count(self) -> Int {
  claim result == @buses.sum(bus => if @is_holding and bus.position % loop_length == post.offset {
    bus.riders.count(rider => rider.passenger.destination != post)
  } else {
    0
  })

  if not @is_holding { return 0 }
  @buses.sum(bus => if is_at_post(bus) { bus.staying_count() } else { 0 })
}

pub fn is_at_post(bus: Bus) -> Bool { stop_at(bus.position) == post }

// The distance from a bus to the one that it follows.
pub fn Town.gap_ahead(self, index: BusIndex) -> Int {
  ahead = if index == 0 {
    @buses[bus_count - 1].position + loop_length
  } else {
    @buses[index - 1].position
  }

  Int(ahead) - @buses[index].position
}

pub fn Town.gap_behind(self, index: BusIndex) -> Int { @gap_ahead((index + 1) % bus_count) }

pub fn Town.is_bunched(self) -> Bool {
  claim result == @is_all_within_one_stop()

  max(@gap_ahead(0), max(@gap_ahead(1), @gap_ahead(2))) >= loop_length - stop_spacing
}

// Runs one second. `is_signalling` says whether the inspector's hand is up during it.
pub fn Town.tick(edit self, is_signalling: Bool) {
  // THE RULES OF THE GAME

  // A hold lasts for just as long as the signal does.
  claim if @is_holding { is_signalling }
  claim if old @is_holding and is_signalling { @is_holding }

  // It begins in just the second when a bus would otherwise have left the post.
  claim if not old @is_holding {
    @is_holding == (is_signalling and (old self).has_bus_due_out_of_post())
  }

  // A bus drives one step just if it's due out, and neither a train nor the signal stops it.
  claim every i in 0..bus_count { moves(old self, self, i, is_signalling) }

  // One person uses a bus's door at a time.
  claim every i in 0..bus_count { @buses[i].door_seconds == (old self).next_door_seconds(i) }

  // People get off at their own stops, and board from the head of the queue if there's room. A held
  // second is added to the wait of each rider who is going further.
  claim every i in 0..bus_count { keeps_people(old self, i, @buses[i], @is_holding) }

  // Someone leaves a queue just when a bus picks them up.
  claim every stop: Stop {
    @platforms[Int(stop)].boarded
      == old @platforms[Int(stop)].boarded
        + Int(any i in 0..bus_count { (old self).picks_up(i, stop) })
  }

  // The time in queues grows by a second for each person who had come and still hasn't boarded.
  claim @queueing_time()
    == (old self).queueing_time() + (old self).arrived_count() - @boarded_count()

  // A second counts as bunched if it began with all three buses within one stop.
  claim @seconds_bunched == old @seconds_bunched + Int((old self).is_all_within_one_stop())

  // WHAT MUST NEVER HAPPEN, in case a rule above is worded wrongly

  // No bus passes a closed crossing, or leaves the post in under 35 seconds.
  claim every i in 0..bus_count {
    is_early = (old self).is_at(i, post) and old @seconds_in_front[i] < 35
    if is_early or (old self).faces_train(i) { @buses[i].position == old @buses[i].position }
  }

  // A bus that has room never drives away from someone who has come to its stop.
  claim every i, before in old @buses {
    every platform in @platforms { not strands_someone(before, @buses[i], platform, old @now) }
  }

  // BOOKKEEPING, which the proofs in shift.stet and theorems.stet build on

  // The clock moves on, and the day's trains and passengers stay as they were.
  claim @now == old @now + 1 and @closures == old @closures
  claim every i, before in old @platforms { @platforms[i].passengers == before.passengers }

  // Each bus's total of held seconds keeps up with its riders' own.
  claim every i, before in old @buses { counts_hold(before, @buses[i], @is_holding) }

  // THE CODE, whose stages are in stages.stet. Each `prove` is only a step for the prover.

  if @is_bunched() { @seconds_bunched += 1 }
  @work_doors()
  prove every i in 0..bus_count { @may_go(i) == (old self).is_due_out(i) }

  @is_holding = is_signalling and (@is_holding or @has_bus_ready_at_post())
  @move_buses()
  prove every i in 0..bus_count { keeps_people(old self, i, @buses[i], @is_holding) }

  @advance_clock()
  prove every i, before in old @buses {
    every platform in @platforms { not strands_someone(before, @buses[i], platform, old @now) }
  } by {
    strands_nobody(old self, i, @buses[i], platform, @is_holding)
  }
}
