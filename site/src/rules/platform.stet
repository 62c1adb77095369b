// The people who come to one stop in the course of a day, and the queue that they form.
import ./route { Stop }

// Times are in seconds since the day began.
pub data Passenger { arrives_at: Size, origin: Stop, destination: Stop } where origin != destination

// The list of passengers never changes. Those before `boarded` have left on a bus, those from
// `arrived` on are still to come, and the ones between are the queue.
pub type Platform {
  pub readonly stop: Stop,
  pub readonly passengers: List<Passenger>,
  pub readonly boarded: Size = 0,
  pub readonly arrived: Size = 0,
}
  claim @boarded <= @arrived <= @passengers.size
  claim every passenger in @passengers { passenger.origin == @stop }
  claim every later in 0..@passengers.size {
    every earlier in 0..later {
      @passengers[earlier].arrives_at <= @passengers[later].arrives_at
    }
  }

pub fn Platform.new(stop: Stop, everyone: [Passenger]) -> Platform {
  claim is_permutation(result.passengers, everyone.filter(passenger => passenger.origin == stop))

  // People who come in the same second keep their order.
  claim keeps_ties(
    result.passengers,
    everyone.filter(passenger => passenger.origin == stop),
    (a, b) => a.arrives_at < b.arrives_at,
  )
  claim result.stop == stop and result.boarded == 0 and result.arrived == 0

  locals = everyone.filter(passenger => passenger.origin == stop)
  Platform { stop, passengers: locals.sorted_by(passenger => passenger.arrives_at) }
}

pub fn Platform.queue(self) -> [Passenger] { @passengers[@boarded..@arrived] }

pub fn Platform.queue_size(self) -> Size { @arrived - @boarded }

// Two people can have the same time and the same stops, so this may be more than one.
pub spec fn Platform.times_boarded(self, person: Passenger) -> Int {
  opaque
  @passengers[..@boarded].count(other => other == person)
}

// The seconds that the people who are in the queue have been there.
pub spec fn Platform.queueing_time(self, now: Int) -> Int {
  opaque
  @passengers[@boarded..@arrived].sum(person => now - person.arrives_at)
}

// Adds everyone whose time has come to the queue.
pub fn Platform.admit(edit self, now: Size) {
  claim @passengers == old @passengers and @boarded == old @boarded and @arrived >= old @arrived
  claim every person: Passenger { @times_boarded(person) == (old self).times_boarded(person) }
  claim every i in (old @arrived)..@passengers.size {
    (i < @arrived) == (@passengers[i].arrives_at <= now)
  }

  while @arrived < @passengers.size and @passengers[@arrived].arrives_at <= now { @arrived += 1 }
}

// Takes the person at the head of the queue. It's the only way to leave a platform.
pub fn Platform.call_next(edit self) -> Passenger? {
  claim @passengers == old @passengers and @arrived == old @arrived
  claim result == (old self).queue().first()
  claim @boarded == old @boarded + (if result is none { 0 } else { 1 })

  // Nobody is left standing while someone who came later gets on.
  claim if result is some(next) {
    every other in @queue() { next.arrives_at <= other.arrives_at }
  }

  if @boarded == @arrived { return none }
  @boarded += 1
  @passengers[@boarded - 1]
}
