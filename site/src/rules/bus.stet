// One bus and the people on it.
import ./platform { Passenger, Platform }
import ./route { loop_length }

part riding

pub const capacity = 30

const seconds_to_board = 9
const seconds_to_get_off = 2

// `boarded_position` is where the bus was when they got on.
pub type Rider {
  pub readonly passenger: Passenger,
  pub readonly boarded_at: Size,
  pub readonly boarded_position: Size,
  pub readonly seconds_held: Size = 0,
}
  claim @boarded_position % loop_length == @passenger.origin.offset
  claim @boarded_at >= @passenger.arrives_at

// Time spent held aboard counts as waiting, just as time in the queue does.
pub fn Rider.seconds_waited(self) -> Int { @seconds_queued() + @seconds_held }

pub fn Rider.seconds_queued(self) -> Int { Int(@boarded_at) - @passenger.arrives_at }

pub fn Rider.gets_off_at(self, position: Size) -> Bool {
  position % loop_length == @passenger.destination.offset
}

// The position at which the bus first comes to this rider's stop.
spec fn Rider.exit_position(self) -> Int {
  @boarded_position + @passenger.origin.distance_to(@passenger.destination)
}

// A finished journey. It ends at the rider's own stop, the first time that the bus comes to it.
pub type Trip { pub readonly rider: Rider, pub readonly left_position: Size }
  claim @left_position % loop_length == @rider.passenger.destination.offset
  claim 0 < @left_position - @rider.boarded_position < loop_length

pub type Bus {
  pub readonly position: Size,
  pub readonly riders: List<Rider> = [],
  pub readonly trips: List<Trip> = [],
  // How much longer someone will be in the doorway.
  pub readonly door_seconds: Size = 0,
  pub readonly seconds_held: Int = 0,
}
  claim @seconds_held
    == @riders.sum(rider => rider.seconds_held) + @trips.sum(trip => trip.rider.seconds_held)
  claim @riders.size <= 30
  // Nobody is carried past their stop.
  claim every rider in @riders { rider.boarded_position <= @position <= rider.exit_position() }

pub fn Bus.new(position: Size) -> Bus {
  claim result.queueing_time() == 0

  Bus { position }
}

// Runs one second at the door, which one person uses at a time. People get off before others get
// on.
pub fn Bus.let_off(edit self) {
  claim @position == old @position and @seconds_held == old @seconds_held
  claim @riders.size + @trips.size == old @riders.size + old @trips.size
  claim @queueing_time() == (old self).queueing_time()
  claim every person: Passenger { @times_carried(person) == (old self).times_carried(person) }
  claim @riders == (old self).remaining_riders() and keeps_trips(old self, self)
  claim (@door_seconds == 0) == (old self).has_free_door()
  claim @door_seconds
    == (if (old self).leaving_seat() is none { max(Int(old @door_seconds) - 1, 0) } else { 2 })
  claim @door_seconds > 0 or @has_free_door()

  if @door_seconds > 0 { @door_seconds -= 1 }
  if @door_seconds > 0 { return }
  position = @position
  seat = @riders.find_where(rider => rider.gets_off_at(position)) else return
  @trips.push(Trip { rider: @riders.remove(seat), left_position: position })
  @door_seconds = seconds_to_get_off
}

// Takes on the head of the queue, if the door is free and there's room.
pub fn Bus.take_on(edit self, edit platform: Platform, now: Size) {
  proved require @position % loop_length == platform.stop.offset
  proved require every passenger in platform.queue() { passenger.arrives_at <= now }
  spec can_board = old @door_seconds == 0 and old @riders.size < capacity
  claim if can_board and (old platform).queue().first() is some(passenger) {
    @riders == old @riders + [Rider { passenger, boarded_at: now, boarded_position: @position }]
      and platform.boarded == (old platform).boarded + 1
  } else {
    identical(self, old self) and identical(platform, old platform)
  }

  claim @queueing_time() + platform.queueing_time(now)
    == (old self).queueing_time() + (old platform).queueing_time(now)

  claim every person: Passenger {
    @times_carried(person) - (old self).times_carried(person)
      == platform.times_boarded(person) - (old platform).times_boarded(person)
  }

  if @door_seconds > 0 or @riders.size == capacity { return }
  passenger = platform.call_next() else return
  @riders.push(Rider { passenger, boarded_at: now, boarded_position: @position })
  @door_seconds = seconds_to_board
}

pub fn Bus.can_leave(self) -> Bool {
  claim result == (@door_seconds == 0 and @has_free_door())

  @door_seconds == 0 and not @riders.any(rider => rider.gets_off_at(@position))
}

pub fn Bus.drive(edit self) {
  proved require @can_leave()

  @position += 1
}

// The riders who are going further, and so lose time if the bus is held here.
pub fn Bus.staying_count(self) -> Size { @riders.count(rider => not rider.gets_off_at(@position)) }

// This covers everyone who has ridden on the bus today.
pub fn Bus.seconds_queued(self) -> Int {
  claim result == @queueing_time()

  @riders.sum(rider => rider.seconds_queued()) + @trips.sum(trip => trip.rider.seconds_queued())
}

pub fn Bus.count_held_second(edit self) {
  claim adds_held_second(old self, self, true) and @queueing_time() == (old self).queueing_time()
  claim @seconds_held == old @seconds_held + @staying_count()
  claim @position == old @position and @trips == old @trips and @riders.size == old @riders.size
  claim every person: Passenger { @times_carried(person) == (old self).times_carried(person) }
  claim every seat, before in old @riders {
    @riders[seat].seconds_waited()
      == before.seconds_waited() + (if before.gets_off_at(@position) { 0 } else { 1 })
  }

  @seconds_held += @staying_count()
  position = @position
  for edit rider in @riders {
    if not rider.gets_off_at(position) { rider.seconds_held += 1 }
  }
}
