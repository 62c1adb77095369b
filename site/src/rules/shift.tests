test "an inspector who does nothing changes nothing, and the buses bunch" {
  var shift = Shift(each(Day.all))
  shift.run_out()
  expect shift.inspected == shift.uninspected and shift.holds.is_empty()
  expect shift.records.all(record => record.minutes_saved() == 0)
  expect shift.uninspected.is_bunched()
}

test "the comparison day is the same whatever the inspector does" {
  var idle = Shift(:monday), busy = Shift(:monday)
  idle.run_out()
  while not busy.is_over() { busy.tick(busy.now() % 500 < 200) }
  expect busy.uninspected == idle.inspected and busy.inspected != idle.inspected
}

test "a hold is recorded from when the bus was ready until it's released" {
  var shift = Shift(:monday)
  for _ in 0..100 { shift.tick(true) }
  expect shift.seconds_into_hold() == 65
  shift.tick(false)
  expect shift.holds == [Hold { from: 35, until: 100 }] and shift.seconds_into_hold() == 0
}

test "however the signal comes and goes, the holds cover just the seconds that were held" (
  day: Day,
  spells: [u8; 16],
) {
  var shift = Shift(day), held = List<Int>(), hold_count = 0, streak = 0
  for i, seconds in spells {
    for _ in 0..=seconds {
      shift.tick(i % 2 == 0)
      streak = if shift.inspected.is_holding { streak + 1 } else { 0 }
      if streak > 0 { held.push(shift.now() - 1) }
      if streak == 1 { hold_count += 1 }
      expect shift.seconds_into_hold() == streak
    }
  }

  expect shift.holds.size == hold_count
  expect shift.holds.flat_map(hold => List.filled_by(hold.until - hold.from, i => hold.from + i))
    == held
}

test "the day ends on time, even if the first bus is never released" {
  var shift = Shift(:monday)
  for _ in 0..day_seconds + 50 { shift.tick(true) }
  expect shift.now() == day_seconds and shift.records.size == 1081
  expect shift.records[1080].minutes_saved() < 0
}

expect not Shift(:monday).inspected.is_bunched()
expect Shift(:friday).inspected.is_bunched()
