import ./route { Stop }

fn queue_at_library(destinations: [Stop]) -> Platform {
  everyone =
    destinations.map(destination => Passenger { arrives_at: 0, origin: :library, destination })
  var platform = Platform(:library, everyone)
  platform.admit(0)
  platform
}

fn stand(edit bus: Bus, edit platform: Platform, seconds: Int) {
  for now in 0..seconds {
    bus.let_off()
    bus.take_on(edit platform, now)
  }
}

test "a full bus leaves the rest of the queue behind" {
  var platform = queue_at_library(List.filled(35, Stop.mill))
  var bus = Bus(100)
  stand(edit bus, edit platform, 600)
  expect bus.riders.size == 30 and platform.queue_size() == 5 and bus.can_leave()
}

test "people board one at a time, and each gets off at their own stop" {
  var platform = queue_at_library([:clock_tower, :market, :park])
  var bus = Bus(100)
  stand(edit bus, edit platform, 30)
  expect bus.riders.map(rider => rider.boarded_at) == [0, 9, 18]
  for _ in 0..1000 {
    bus.let_off()
    if bus.can_leave() { bus.drive() }
  }

  expect bus.trips.map(trip => (trip.rider.passenger.destination, Int(trip.left_position)))
    == [(:market, 200), (:park, 400), (:clock_tower, 800)]
}

test "a held second counts for those who are staying on, and not for one who is getting off" {
  var platform = queue_at_library([:market, :park])
  var bus = Bus(100)
  stand(edit bus, edit platform, 30)
  for _ in 0..100 { bus.drive() }
  bus.count_held_second()
  expect bus.staying_count() == 1
  expect bus.riders.map(rider => rider.seconds_waited()) == [0, 9 + 1]
}
