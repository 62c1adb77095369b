// Where things go on the map. The road is a rectangle with round corners, driven anticlockwise from
// the inspector's stop in the middle of its bottom side.
import math { tau }
import ../rules/route { loop_length }
import ../rules/snapshot { BusState }

pub const middle_x = 380.0
pub const middle_y = 245.0
pub const width = 580.0
pub const height = 330.0
pub const radius = 90.0

const corner_length = tau * radius / 4.0
const perimeter = 2.0 * (width + height) - 8.0 * radius + 4.0 * corner_length

// The steps of road that a bus takes up in a line of buses.
pub const bus_length = 21

// `heading` is in degrees clockwise from east, as SVG has it.
pub data Spot { x: F64, y: F64, heading: F64 }

fn Spot.moved(self, forward: F64, rightward: F64) -> Spot {
  (cos, sin) = (@heading.to_radians().cos(), @heading.to_radians().sin())
  Spot {
    x: @x + forward * cos - rightward * sin,
    y: @y + forward * sin + rightward * cos,
    heading: @heading,
  }
}

fn Spot.round_corner(self, length: F64) -> Spot {
  angle = length / radius
  Spot {
    ..@moved(radius * angle.sin(), radius * (angle.cos() - 1.0)),
    heading: @heading - angle.to_degrees(),
  }
}

// The spot at a position on the loop, `outward` pixels from the middle of the road.
pub fn spot_at(position: Int, outward: F64 = 0.0) -> Spot {
  (across, up) = (width - 2.0 * radius, height - 2.0 * radius)
  var left = F64(position.floor_mod(loop_length)) / F64(loop_length) * perimeter
  var spot = Spot { x: middle_x, y: middle_y + height / 2.0, heading: 0.0 }
  for side in [across / 2.0, up, across, up, across / 2.0] {
    straight = min(left, side)
    curve = min(left - straight, corner_length)
    spot = spot.moved(straight, 0.0).round_corner(curve)
    left -= straight + curve
  }

  spot.moved(0.0, outward)
}

// In the rules, buses in a bunch share one position. This sets each back far enough to be seen.
pub fn drawn_position(buses: [BusState], index: Int) -> Int {
  ahead = buses[(index - 1).floor_mod(buses.size)]
  ahead_set_back = max(0, bus_length - ahead.gap_ahead)
  buses[index].position - max(0, bus_length + ahead_set_back - buses[index].gap_ahead)
}
