test "a day is the same each time that it's played" {
  day = each(Day.all)
  expect day.scenario() == day.scenario()
}

test "every day has a school dismissal and a train, and no two upsets overlap" {
  upsets = each(Day.all).upsets()
  expect upsets.any(event => event.cause == :school) and upsets.any(event => event.cause == :train)
  expect upsets.all(event => event.until < day_seconds)
  for i in 1..upsets.size { expect upsets[i - 1].until < upsets[i].from }
}

test "Monday's upsets become crowds and closures" {
  scenario = Day.monday.scenario()
  expect scenario.closures
    == [Closure { from: 720, until: 960 }, Closure { from: 8100, until: 8340 }]
  at_school = scenario.passengers.filter(passenger => passenger.origin == :school)
  expect at_school.size == 2 + 3 * 33 + 18 + 22
  expect at_school.count(passenger => 3600 <= passenger.arrives_at < 3840) >= 18
  expect scenario.passengers.size == 8 * (2 + 3 * 33) + 18 + 22
}

// The map draws its trains from the upsets, and the buses stop for the closures.
test "on every day, the crossing is closed in just the seconds when a train is shown" {
  day = each(Day.all)
  (upsets, closures) = (day.upsets(), day.scenario().closures)
  for second in 0..day_seconds {
    expect closures.any(closure => closure.covers(second))
      == upsets.any(event => event.cause == :train and event.covers(second))
  }
}

test "on every day, each crowd comes when it's announced, and everyone comes before the end" {
  day = each(Day.all)
  passengers = day.scenario().passengers
  expect passengers.size
    == 8 * (2 + 3 * day.hourly_at_each_stop) + day.upsets().sum(event => event.crowd)
  expect passengers.all(person => person.arrives_at < day_seconds)
  for event in day.upsets() {
    expect passengers.count(
      person => person.origin == event.cause.stop and event.covers(person.arrives_at)
    ) >= event.crowd
  }
}

expect Day.monday.next() == Day.tuesday and Day.friday.next() is none
