// How well the bus at the inspector's stop is spaced, and what to do about it.
import ./route { loop_length, stop_spacing }
import ./town { BusIndex, Town, bus_count }

pub type Advice = hold | send | overdue

// These bound the `progress` at which a bus is well spaced. The range lies past halfway, since a
// bus that has been held leaves an empty stop and goes on to gain time.
pub const send_from = 50
pub const overdue_from = 62

// `distance` is how far the bus still has to come, and the gaps are to the other two buses.
pub data Spacing { bus: BusIndex, distance: Int, gap_ahead: Int, gap_behind: Int }

// Describes the bus that's first in line at the post, or else the one that will come next.
pub fn Spacing.new(town: Town) -> Spacing {
  spec position = Int(town.buses[result.bus].position)
  spec follower = (result.bus + 1) % 3

  // No bus is nearer to the post, and this one isn't stuck behind another.
  claim 0 <= result.distance < loop_length and (position + result.distance) % loop_length == 0
  claim every bus in town.buses {
    every steps in 0..result.distance { (bus.position + steps) % loop_length != 0 }
  }

  claim result.gap_ahead > 0

  claim result.gap_ahead == town.position_ahead(result.bus) - position
  claim result.gap_behind == town.position_ahead(follower) - town.buses[follower].position

  var all = List<Spacing>()
  for bus in 0..bus_count {
    distance = (-Int(town.buses[bus].position)).floor_mod(loop_length)
    all.push(Spacing {
      bus,
      distance,
      gap_ahead: town.gap_ahead(bus),
      gap_behind: town.gap_behind(bus),
    })
  }

  all.min_by(spacing => (spacing.distance, -spacing.gap_ahead)) else panic("there are no buses")
}

// This runs from 0, when the bus is on the tail of the one ahead, toward 100, and is 50 when the
// gaps are even. The middle bus of a bunch has even gaps too, so a gap has to reach two stops to
// count.
pub fn Spacing.progress(self) -> Int {
  100 * @gap_ahead / (@gap_ahead + max(@gap_behind, 2 * stop_spacing))
}

pub fn Spacing.advice(self) -> Advice {
  // A bus is too close just when it's within two stops of the one ahead, or nearer to that than to
  // the one behind.
  claim if @gap_ahead >= 0 {
    (result == :hold) == (@gap_ahead < 200 or @gap_ahead < @gap_behind)
      and (result == :overdue) == (38 * @gap_ahead >= 62 * max(@gap_behind, 200))
  }

  if @progress() < send_from {
    :hold
  } else if @progress() < overdue_from {
    :send
  } else {
    :overdue
  }
}

// The gauge can't keep the town at a standstill: it never says to hold a bus that has both the
// others waiting behind it.
pub proof fn never_holds_up_a_whole_bunch(town: Town) {
  require every bus in town.buses { bus.position % loop_length == 0 }
  claim if Spacing(town) returns spacing and spacing.advice() returns advice { advice == :overdue }
}
