import ./bus { Rider }

fn person(arrives_at: Size, origin: Stop, destination: Stop) -> Passenger {
  Passenger { arrives_at, origin, destination }
}

fn town_of(passengers: List<Passenger>, starts: List<Size>, closures: List<Closure> = []) -> Town {
  Town(Scenario { passengers, closures, starts })
}

fn run(edit town: Town, seconds: Int, is_signalling: Bool = false) {
  for _ in 0..seconds { town.tick(is_signalling) }
}

fn positions(town: Town) -> List<Int> { town.buses.map(bus => Int(bus.position)) }

test "someone waits from when they come until a bus takes them" {
  var town = town_of([person(10, :library, :park)], [450, 250, 50])
  run(edit town, 100)
  expect town.seconds_queued() == 40 and town.seconds_held() == 0
}

test "a hold counts only from when the bus would have left, and release sends it on" {
  var town = town_of(List.filled(2, person(0, :clock_tower, :park)), [800, 450, 150])
  run(edit town, 35 + 60, is_signalling: true)
  expect town.buses[0].position == 800 and town.seconds_held() == 2 * 60
  run(edit town, 1)
  expect town.buses[0].position == 801 and town.seconds_held() == 2 * 60
}

test "a hold doesn't begin until a long queue has boarded" {
  var town = town_of(List.filled(6, person(0, :clock_tower, :park)), [800, 450, 150])
  run(edit town, 6 * 9, is_signalling: true)
  expect not town.is_holding and town.seconds_held() == 0
  run(edit town, 1, is_signalling: true)
  expect town.is_holding and town.seconds_held() == 6
}

test "each bus of a bunch stays its own 35 seconds at the post" {
  var town = town_of([], [790, 790, 790]), departures = List<Int>()
  for second in 0..150 {
    before = positions(town)
    town.tick(false)
    for index, position in positions(town) {
      if before[index] == 800 and position == 801 { departures.push(second) }
    }
  }

  // It takes a second for one to pull out of the next one's way.
  expect departures == [10 + 35, 10 + 35 + 36, 10 + 35 + 36 + 36]
}

test "a bus waits for someone who comes just as it's due out, but not a second later" {
  (arrives_at, aboard) = each((35, 1), (36, 0))
  var town = town_of([person(arrives_at, :clock_tower, :park)], [800, 450, 150])
  run(edit town, 60)
  expect town.buses[0].riders.size == aboard
}

test "someone who boards a held bus goes on waiting" {
  var town = town_of([person(50, :clock_tower, :park)], [800, 450, 150])
  run(edit town, 80, is_signalling: true)
  expect town.seconds_queued() == 0 and town.seconds_held() == 30
}

test "riders who are stuck behind a held bus are held too" {
  // The second bus takes on its rider for 9 seconds, and reaches the post 100 seconds later.
  var town = town_of([person(0, :chapel, :park)], [800, 700, 150])
  run(edit town, 129, is_signalling: true)
  expect positions(town)[..2] == [800, 800] and town.seconds_held() == 20
}

test "riders who pull in behind a held bus are shown at once, and lose time from the next second" {
  var town = town_of([person(0, :chapel, :park)], [800, 700, 150])
  (seconds, shown, lost) = each((108, 0, 0), (109, 1, 0), (110, 1, 1))
  run(edit town, seconds, is_signalling: true)
  expect town.held_count() == shown and town.seconds_held() == lost
}

test "the signal stops no bus but the one at the post" {
  var town = town_of([], [450, 250, 50])
  run(edit town, 106, is_signalling: true)
  expect positions(town) == [550, 350, 150] and not town.is_holding
}

test "buses pile up at a closed crossing, and leave it in order" {
  var town = town_of([], [420, 380, 290], closures: [Closure { from: 0, until: 200 }])
  run(edit town, 200)
  expect positions(town) == [422, 422, 422]
  run(edit town, 85)
  expect positions(town) == [501, 500, 500]
}

test "the crossing stops a bus from the first second of a closure, and not after its last" {
  // The bus reaches the crossing after 10 seconds.
  (from, until, seconds_lost) = each((11, 20, 0), (10, 20, 10), (0, 11, 1), (0, 10, 0))
  var town = town_of([], [412, 250, 50], closures: [Closure { from, until }])
  run(edit town, 30)
  expect town.buses[0].position == 412 + 30 - seconds_lost
}

test "the first bus waits behind the last when it has come round a whole lap" {
  var town = town_of([], [790, 400, 0])
  run(edit town, 60, is_signalling: true)
  expect positions(town) == [800, 454, 0]
  run(edit town, 1 + 35)
  expect positions(town) == [800, 490, 36]
  run(edit town, 1)
  expect positions(town) == [801, 491, 37]
}

data Party { minute: u8, origin: Stop, stops: u8, size: u8 }

fn everyone_in(parties: [Party]) -> List<Passenger> {
  parties.flat_map(party => {
    destination = party.origin.onward(1 + party.stops % 7)
    List.filled(party.size % 45, person(Int(party.minute % 20) * 60, party.origin, destination))
  })
}

fn all_riders(town: Town) -> List<Rider> {
  town.buses.flat_map(bus => bus.riders + bus.trips.map(trip => trip.rider))
}

// A bus starts at a stop, or just short of one. Buses often share a place, or are a whole lap
// apart.
data Start { stop: u8, is_short: Bool }

fn starts_from(drawn: [Start]) -> List<Size> {
  places = drawn.map(start => Size(max(Int(start.stop % 9) * 100 - Int(start.is_short), 0)))
  places.sorted().reversed()
}

// The people who spent the last second driving up to a held bus, and will be held from now on.
fn newly_stuck(town: Town, before: [Int]) -> Int {
  pulled_in =
    [0, 1, 2].filter(index => before[index] % 800 == 799 and positions(town)[index] % 800 == 0)
  if town.is_holding { pulled_in.sum(index => town.buses[index].staying_count()) } else { 0 }
}

test "whatever the inspector does, people board in order and all their waiting counts" (
  parties: [Party; 6],
  drawn_starts: [Start; 3],
  spells: [u8; 12],
) {
  starts = if each(true, false) { [800, 700, 300] } else { starts_from(drawn_starts) }
  var town = town_of(everyone_in(parties), starts, closures: [Closure { from: 200, until: 500 }])

  // This counts heads every second, where the town subtracts one time from another.
  var queued = 0
  for i, seconds in spells {
    for _ in 0..Int(seconds) + 40 {
      come = town.platforms.sum(platform => platform.arrived)
      (held, before) = (town.seconds_held(), positions(town))
      town.tick(i % 3 == 0)
      expect town.held_count() == town.seconds_held() - held + newly_stuck(town, before)
      queued += come - town.buses.sum(bus => bus.riders.size + bus.trips.size)
      expect [0, 1, 2].all(index => town.gap_ahead(index) >= 0)
    }
  }

  riders = all_riders(town)
  expect town.seconds_queued() == queued
  expect town.seconds_held() == riders.sum(rider => rider.seconds_held)
  for platform in town.platforms {
    from_here = riders.filter(rider => rider.passenger.origin == platform.stop)
    in_boarding_order = from_here.sorted_by(rider => rider.boarded_at).map(rider => rider.passenger)
    expect in_boarding_order == platform.passengers[..platform.boarded]
  }
}
