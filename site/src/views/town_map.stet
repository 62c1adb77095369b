// The town from above, at one moment.
import ./livery { Livery }
import ./railway { Railway }
import ./road
import ./scenery { Scenery }
import ../rules/bus { capacity }
import ../rules/day { Day }
import ../rules/route { Stop }
import ../rules/snapshot { Snapshot }

// A longer queue than this has its number on the sign, but isn't all drawn.
const most_people_drawn = 36
const long_queue = 12

pub view TownMap(day: Day, moment: Snapshot, has_inspector: Bool) {
  live train =
    day.upsets().first_where(upset => upset.cause == :train and upset.covers(moment.time))

  <svg
    class="town-map"
    viewBox="0 0 760 490"
    role="img"
    aria-label="A map of the loop, with its buses and queues"
  >
    <Scenery/>
    <Railway train={@train} moment={moment}/>
    for stop in Stop.all {
      <Queue stop={stop} size={moment.queue_sizes[Int(stop)]}/>
    }
    if has_inspector { <YouAreHere is_holding={moment.is_holding}/> }
    for index, state in moment.buses key index {
      <MapBus
        livery={Livery.all[index]}
        position={road.drawn_position(moment.buses, index)}
        rider_count={state.rider_count}
      />
    }
  </svg>
}

view Queue(stop: Stop, size: Int) {
  sign = road.spot_at(stop.offset + 8, outward: 38.0)

  <g class="queue" class.long={size >= long_queue}>
    for place in 0..min(size, most_people_drawn) { <Walker stop={stop} place={place}/> }
    <circle class="sign" cx={sign.x} cy={sign.y} r="13"/>
    <text x={sign.x} y={sign.y}>"{size}"</text>
  </g>
}

view Walker(stop: Stop, place: Int) {
  spot = road.spot_at(stop.offset - 3 - place * 5 / 2, outward: 34.0 + F64(place % 2) * 13.0)

  <g class="walker coat-{(place + Int(stop)) % 5}" transform="translate({spot.x} {spot.y})">
    <path d="M-4 7v-5a4 4 0 0 1 8 0v5z"/>
    <circle class="skin-{place % 4}" cy="-4" r="3"/>
  </g>
}

view YouAreHere(is_holding: Bool) {
  <g class="you" class.holding={is_holding} transform="translate(444 450)">
    <path d="M-14 -12l-4 -10l14 10h18a12 12 0 0 1 0 24h-28a12 12 0 0 1 0 -24z"/>
    <text>"You"</text>
  </g>
}

view MapBus(livery: Livery, position: Int, rider_count: Int) {
  spot = road.spot_at(position)

  <g class="map-bus {livery.name}" transform="translate({spot.x.round_to(1)} {spot.y.round_to(1)})">
    <g transform="rotate({spot.heading})">
      <rect
        x="-20"
        y="-12"
        width="40"
        height="24"
        rx="6"
        fill={livery.color}
        stroke="#fffaf0"
        stroke-width="1.5"
      />
      <path
        d="M14 -8q4 8 0 16"
        stroke="#dff3fa"
        stroke-width="3"
        stroke-linecap="round"
        fill="none"
      />
    </g>
    <text>
      if rider_count == capacity { "Full" } else { "{rider_count}" }
    </text>
  </g>
}
