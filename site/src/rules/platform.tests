fn from_park(arrives_at: Size, destination: Stop) -> Passenger {
  Passenger { arrives_at, origin: :park, destination }
}

test "people are called in the order that they came, and not before they come" {
  var platform =
    Platform(:park, [from_park(30, :mill), from_park(10, :chapel), from_park(31, :school)])
  expect platform.call_next() is none
  platform.admit(30)
  expect platform.queue_size() == 2
  expect platform.call_next() == from_park(10, :chapel)
  expect platform.call_next() == from_park(30, :mill)
  expect platform.call_next() is none
}

test "people who come in the same second keep their order" {
  var platform = Platform(:park, [from_park(5, :mill), from_park(5, :library)])
  platform.admit(5)
  expect platform.queue().map(passenger => passenger.destination) == [:mill, :library]
}

test "a platform has only the passengers of its own stop" {
  expect Platform(:school, [from_park(5, :mill)]).passengers.is_empty()
}
