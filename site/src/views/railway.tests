import test_tabs { css, wait }
import ../helpers { open_quietly, play_no_holds, start_monday }
import ../rules/day { Day }
import ../rules/town { Closure, Scenario, Town }

test "the crossing closes for the train that the news promised" with test_tabs {
  tab = start_monday()
  expect tab.is_visible("A slow train at 2:12") and tab.count(css(".barrier.closed")) == 0
  tab.key_down("space")
  wait(24s)
  expect tab.is_visible("The crossing is shut!") and tab.count(css(".barrier.closed")) == 1

  // The engine goes 410 pixels from the tunnel between seconds 745 and 960, and this is 840.
  wait(2270ms)
  expect tab.attribute(css(".engine"), "y") == "{186 - 410 * 95 / 215}"
}

test "the barrier waits for a bus that's already on its way over" with test_tabs {
  tab = open_quietly()
  tab.click(css(".day.friday"))
  play_no_holds(tab)

  // Friday's first train comes at record 240. Yellow is going left, and the barrier is at 311.
  for (record, x, is_down) in [(240, "346.7", false), (242, "305.1", false), (243, "284.2", true)] {
    tab.type("Time of day", "{record}")
    expect tab.attribute(css("#inspected-map .map-bus.yellow"), "transform") == "translate({x} 80)"
    expect tab.count(css("#inspected-map .barrier.closed")) == Int(is_down)
  }
}

fn expect_no_collision(starts: List<Size>, passing: Upset) {
  closures: List<Closure> = [Closure { from: passing.from, until: passing.until }]
  var town = Town(Scenario { passengers: [], closures, starts })
  for now in 0..=passing.until {
    moment = Snapshot(town)
    is_down = is_barrier_down(if passing.covers(now) { passing } else { none }, moment)
    is_train_at_road = passing.covers(now) and F64(engine_y(passing, now)) < crossing.y + 12.0
    if is_train_at_road { expect is_down }
    if not passing.covers(now) { expect not is_down }

    // A bus is 40 pixels long and 24 wide. The barrier is 4 wide, and a train is 18.
    for index in 0..3 {
      spot = road.spot_at(road.drawn_position(moment.buses, index))
      if spot.y > road.middle_y { continue }  // The railway only crosses the top of the loop.
      from_rails = spot.x - crossing.x
      if is_down { expect (from_rails - barrier_from_rails).abs() >= 20.0 + 2.0 }
      if is_train_at_road { expect from_rails.abs() >= 20.0 + 9.0 }
    }

    town.tick(false)
  }
}

test "wherever the buses are when a train comes, none is drawn through the barrier or the train" (
  steps_short: [u8; 3],
  due: u8,
  choice: u8,
) {
  trains = Day.all.flat_map(day => day.upsets()).filter(upset => upset.cause == :train)
  like = trains[choice % trains.size]
  passing = Upset { ..like, from: due % 100, until: like.until - like.from + due % 100 }
  starts = steps_short.map(steps => Size(crossing_offset - Int(steps % 50))).sorted().reversed()
  expect_no_collision(starts, passing)
}

test "the tightest bunch gets clear of the fastest train, though it only just beat it" {
  expect_no_collision([417, 417, 417], Upset { cause: :train, from: 8, until: 248, crowd: 0 })
}
