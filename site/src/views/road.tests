fn pixel(position: Int, outward: F64 = 0.0) -> (F64, F64, F64) {
  spot = spot_at(position, outward: outward)
  (spot.x.round(), spot.y.round(), spot.heading.round())
}

expect pixel(0) == (380.0, 410.0, 0.0) and pixel(1600) == pixel(0)
expect pixel(200) == (670.0, 245.0, -90.0)
expect pixel(400, outward: 30.0) == (380.0, 50.0, -180.0)

test "the road has no jumps" {
  for position in 0..loop_length {
    (here, next) = (spot_at(position), spot_at(position + 1))
    expect (next.x - here.x).hypot(next.y - here.y).is_near(2.08, 0.01)
  }
}

test "a bunch is drawn nose to tail, whichever bus leads it" {
  buses = [(1600, 0), (800, 800), (800, 0)].map(((position, gap_ahead)) => BusState {
    position,
    gap_ahead,
    rider_count: 0,
  })

  expect [0, 1, 2].map(index => drawn_position(buses, index)) == [1600 - 42, 800, 800 - 21]
}
