import ./day { Day }
import ../play_helpers { is_needle_under, letting_go_at, mabel_mark }

// The day's saving if Mabel takes over now, and the seconds that she holds this bus before it
// leaves.
fn take_over(start: Shift, bus: BusIndex) -> (Int, Int) {
  var shift = copy start, seconds = 0
  while not shift.is_over() {
    shift.tick(is_needle_under(mabel_mark, shift))
    is_there = shift.inspected.buses[bus].position == start.inspected.buses[bus].position
    if is_there and shift.inspected.is_holding { seconds += 1 }
  }

  (shift.minutes_saved(), seconds)
}

// A slow model, from the rules in README.md. It follows the player's own signal and not the holds,
// and has Mabel take over twice for each visit.
fn expect_visits_as_defined(day: Day, signals: fn(Shift) -> Bool) {
  var shift = Shift(day), visits = List<Visit>()
  while not shift.is_over() {
    town = copy shift.inspected
    first = [0, 1, 2].first_where(i => town.buses[i].position % 800 == 0 and town.gap_ahead(i) > 0)
    bus = first else {
      shift.tick(signals(shift))
      continue
    }

    (before, mabel_seconds) = take_over(shift, bus)
    var seconds_held = 0, has_left = false
    while not (has_left or shift.is_over()) {
      shift.tick(signals(shift))
      has_left = shift.inspected.buses[bus].position > town.buses[bus].position
      if shift.inspected.is_holding { seconds_held += 1 }
    }

    if not has_left and seconds_held == 0 { break }
    after = if has_left { take_over(shift, bus).0 } else { shift.minutes_saved() }
    visits.push(Visit {
      from: town.now,
      bus,
      seconds_held,
      mabel_seconds,
      minutes_against_mabel: after - before,
    })
  }

  expect visits_of(shift) == visits
  expect visits.sum(visit => visit.minutes_against_mabel)
    == shift.minutes_saved() - saved_by_mabel(day)
  expect visits.sum(visit => visit.seconds_held) == shift.holds.sum(hold => hold.until - hold.from)
}

type Habit = idle | tapping | long_spells | late_release | last_minutes | clocks_off

fn Habit.signals(self, shift: Shift) -> Bool {
  match self {
    :idle => false
    // This catches some buses twice.
    :tapping => shift.now() % 37 != 0
    :long_spells => shift.now() % 1700 < 1100
    :late_release => is_needle_under(58, shift)
    :last_minutes => shift.now() > 9000
    :clocks_off => shift.now() < 5000 and is_needle_under(mabel_mark, shift)
  }
}

test "on every day, each row is as the rules define it, whatever the player's habit" {
  set_time_limit(4m)
  habit = each(Habit.all)
  expect_visits_as_defined(each(Day.all), shift => habit.signals(shift))
}

test "a bus that leaves in the last second has a row, and so has one that's held through it" {
  set_time_limit(2m)

  // Red is held all day, with Blue behind it, and is let go in the last minutes or not at all.
  (lets_go_at, holds_again) = (each(10400, 10764, 10799, 10800), each(false, true))
  expect_visits_as_defined(
    :friday,
    shift => shift.now() < lets_go_at or (holds_again and shift.now() > lets_go_at),
  )
}

test "a day played just as Mabel plays it loses nothing on any bus" {
  set_time_limit(2m)
  day = each(Day.all)
  visits = visits_of(letting_go_at(mabel_mark, day))
  expect visits.all(
    visit => visit.seconds_held == visit.mabel_seconds and visit.minutes_against_mabel == 0
  )
  expect costliest(visits) is none
  if day == :friday { expect visits.size == 24 }
  if day == :monday {
    expect visits.size == 26
    expect (visits[5].from / 60, visits[5].bus, visits[5].seconds_held) == (28, 2, 175)
  }
}

fn visits_with(minutes: [Int]) -> List<Visit> {
  List.filled_by(minutes.size, i => Visit {
    from: i,
    bus: 0,
    seconds_held: 0,
    mabel_seconds: 0,
    minutes_against_mabel: minutes[i],
  })
}

fn costliest_place(minutes: [Int]) -> Size? { costliest(visits_with(minutes))?.from }

expect costliest_place([900, -3, -7, 0, -7]) == 2 and costliest_place([-1]) == 0
expect costliest_place([]) is none and costliest_place([0, 5]) is none

fn listed_places(minutes: [Int]) -> List<Size> {
  short_list(visits_with(minutes)).map(visit => visit.from)
}

expect listed_places([50, 49, 0, -49, -50, -900, 900]) == [0, 4, 5, 6]
expect listed_places([]) == [] and listed_places([0, 49]) == []

// The costliest is listed however little it lost, but not a later bus that lost the same.
expect listed_places([3, -1, 60, -1]) == [1, 2]
