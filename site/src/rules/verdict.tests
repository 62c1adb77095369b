import ./day { Day }
import ./platform { Passenger }
import ./town { Scenario }
import ../play_helpers { letting_go_at, one_hold_ends }

test "an outcome counts people who are home, held aboard and still queueing" {
  passengers: List<Passenger> = [
    // A bus takes her after 50 seconds, and she's home before the end.
    Passenger { arrives_at: 0, origin: :market, destination: :school },
    // He boards at once, and is held from second 35 to second 300.
    Passenger { arrives_at: 0, origin: :clock_tower, destination: :park },
    // No bus comes for her.
    Passenger { arrives_at: 150, origin: :library, destination: :park },
  ]
  var town = Town(Scenario { passengers, closures: [], starts: [800, 450, 150] })
  for _ in 0..300 { town.tick(true) }
  expect Outcome(town) == Outcome {
    passenger_count: 3,
    waiting: Waiting { queued_minutes: 3, held_minutes: 4 },
    average_seconds: (50 + 265 + 150) / 3,
    longest_seconds: 265,
    bunched_minutes: 0,
  }
}

test "the time bunched matches a count of the seconds" {
  var shift = Shift(each(Day.all)), seconds = 0
  while not shift.is_over() {
    if [0, 1, 2].any(index => shift.uninspected.gap_ahead(index) >= 700) { seconds += 1 }
    shift.tick(shift.now() < one_hold_ends)
  }

  expect Verdict(shift).uninspected.bunched_minutes == (seconds + 30) / 60
}

test "holding far too long costs more than it saves" {
  expect letting_go_at(76, :monday).minutes_saved() < 0
}

expect [-5, 0, 99, 100, 199, 200, 299, 300].map(saved => Int(stars(saved, 300)))
  == [0, 0, 0, 1, 1, 2, 2, 3]

// A third of 100 is more than 33.
expect [33, 34, 66, 67, 99, 100, 500].map(saved => Int(stars(saved, 100))) == [0, 1, 1, 2, 2, 3, 3]
