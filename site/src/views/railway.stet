// The railway comes out of a tunnel and crosses the top of the loop.
import ./road
import ../rules/day { Upset }
import ../rules/route { crossing_offset, loop_length }
import ../rules/snapshot { Snapshot }

const tunnel_y = 186
const wagon_length = 32
const wagon_count = 7

// A train comes out this long after the crossing shuts, so that a whole bunch can get clear.
const seconds_in_tunnel = 25

// The rails are just past the nose of a waiting bus.
const crossing = road.spot_at(crossing_offset + 19)
const barrier_from_rails = 16.0

// `train` is the one that's passing, if there is one.
pub view Railway(train: Upset?, moment: Snapshot) {
  <g transform="translate({crossing.x} 0)">
    <path d="M0 0V{tunnel_y}" stroke="#a58b6a" stroke-width="18" stroke-dasharray="3 5"/>
    <path d="M-5 0V{tunnel_y}M5 0V{tunnel_y}" stroke="#3c434b" stroke-width="1.5"/>
    if train is some(passing) { <Train passing={passing} time={moment.time}/> }
    <g transform="translate(0 {tunnel_y})">
      <path d="M-58 44q12 -52 58 -52t58 52q-58 12 -116 0z" fill="#9dc07f"/>
      <path
        d="M-17 -3q17 -9 34 0"
        stroke="#8b8577"
        stroke-width="7"
        stroke-linecap="round"
        fill="none"
      />
    </g>
    <g
      class="barrier"
      class.closed={is_barrier_down(train, moment)}
      transform="translate({barrier_from_rails} {crossing.y - 19.0})"
    >
      <g>
        <path d="M0 0v36" stroke="#fff" stroke-width="4"/>
        <path d="M0 0v36" stroke="#d6402f" stroke-width="4" stroke-dasharray="6"/>
      </g>
      <circle r="5"/>
    </g>
  </g>
}

// The barrier waits for any bus that has beaten the train, and isn't yet drawn clear of it.
fn is_barrier_down(train: Upset?, moment: Snapshot) -> Bool {
  for index, bus in moment.buses {
    steps_past = bus.position % loop_length - crossing_offset
    set_back = bus.position - road.drawn_position(moment.buses, index)
    if 0 < steps_past <= road.bus_length + set_back { return false }
  }

  train is not none
}

fn engine_y(passing: Upset, time: Int) -> Int {
  journey = tunnel_y + wagon_count * wagon_length
  start = passing.from + seconds_in_tunnel
  tunnel_y - journey * (time - start) / (passing.until - start)
}

view Train(passing: Upset, time: Int) {
  for wagon in 0..wagon_count {
    y = engine_y(passing, time) + wagon * wagon_length
    if y > tunnel_y { continue }
    <rect
      class.engine={wagon == 0}
      x="-9"
      y={y}
      width="18"
      height={wagon_length - 3}
      rx={if wagon == 0 { 7 } else { 2 }}
      fill={if wagon == 0 { "#2f5d55" } else { "#3a3532" }}
      stroke={if wagon == 0 { "#ffd873" } else { "#9b6240" }}
      stroke-width="3"
    />
  }
}
