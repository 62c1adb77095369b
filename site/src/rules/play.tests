test "a replay is the very day that was played, at any second and to its end" (
  day: Day,
  spells: [u8; 16],
  cut: u8,
) {
  set_time_limit(2m)
  var shift = Shift(day), then = Shift(day)
  for i, seconds in spells {
    for _ in 0..=seconds { shift.tick(i % 2 == 0) }
    if i == cut % 16 { then = shift }
  }

  shift.run_out()
  expect Play(shift).replay() == shift and Play(shift).replay(until: then.now()) == then
}

test "a bus that's caught again, while someone is in its door, is held twice in the replay too" {
  var shift = Shift(:monday)

  // Someone comes at second 118, and takes 9 seconds to board.
  for second in 0..160 { shift.tick(second != 120) }
  shift.run_out()
  expect shift.holds == [Hold { from: 35, until: 120 }, Hold { from: 127, until: 160 }]
  expect Play(shift).replay() == shift
}

test "a hold that lasts until the end of the day is replayed" {
  var shift = Shift(:monday)
  while not shift.is_over() { shift.tick(true) }
  expect Play(shift).replay() == shift and Play(shift).replay(until: 0) == Shift(:monday)
}

expect Play { day: :monday, holds: [Hold { from: 35, until: 160 }] }.earns(-790)
expect not Play { day: :tuesday, holds: [Hold { from: 35, until: 160 }] }.earns(-790)
