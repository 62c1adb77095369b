import ../rules/snapshot { BusState, Waiting }

fn moment(time: Int, position: Int = 0, queued: Int = 0, held: Int = 0) -> Snapshot {
  Snapshot {
    time,
    buses: [BusState { position, gap_ahead: 0, rider_count: 0 }],
    queue_sizes: [],
    is_holding: false,
    waiting: Waiting { queued_minutes: queued, held_minutes: held },
  }
}

test "a path is flat while its bus stands, and starts again at the bottom for a new lap" {
  history = [(0, 785), (10, 795), (20, 800), (30, 800), (40, 806)].map(
    ((time, position)) => moment(time, position: position)
  )
  expect bus_path(history, 0) == "M0 15L10 5L20 0M20 800L30 800L40 794"
}

test "the savings dip for a hold, and rise when it pays off" {
  records = [
    Record { inspected: moment(10, queued: 5, held: 2), uninspected: moment(10, queued: 5) },
    Record { inspected: moment(20, queued: 6, held: 2), uninspected: moment(20, queued: 17) },
  ]
  expect savings_path(records) == "M0 0L10 2L20 -9V0"
}

expect savings_range([0, 0]) == (0, 100)
expect savings_range([-30, 1201]) == (-100, 1300)
