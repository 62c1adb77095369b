// A bus from the side, with a face at the windows for everyone aboard.
import ./livery { Livery }
import ../rules/bus { Rider, capacity }

const upstairs_seats = 16
const window_pitch = 38

table Mood | features: Literal {
  content  | "M-3 2.5q3 3.5 6 0"
  restless | "M-2.5 4h5"
  cross    | "M-3 5q3 -3 6 0M-5 -5l3.5 1.5M5 -5l-3.5 1.5"
  furious  | "M-3 5.5q3 -6 6 0zM-5 -5.5l4 2.5M5 -5.5l-4 2.5"
}

table mood_after(seconds_held: Size) -> Mood {
  0..=14   => :content
  15..=59  => :restless
  60..=119 => :cross
  else     => :furious
}

pub view DoubleDecker(livery: Livery, riders: [Rider], is_door_open: Bool) {
  <rect width="350" height="146" rx="18" fill={livery.color}/>
  <path d="M0 59h350" stroke="#fff4dc" stroke-width="17"/>
  <text x="175" y="64">"3 · TOWN LOOP · {riders.size} ABOARD"</text>
  for window in 0..capacity / 2 {
    (x, y) = window_corner(window * 2)
    <rect x={x} y={y} width="35" height="32" rx="5" fill="#e3f2f5"/>
  }
  <path d="M316 12h14q13 0 13 14v18h-27zM316 75h29v38l-29 -6z" fill="#e3f2f5"/>
  <rect
    x="281"
    y="75"
    width="29"
    height="65"
    rx="3"
    fill={if is_door_open { "#26303a" } else { "#b9d5dc" }}
  />
  <Driver/>

  // Seven and the capacity have no common factor, so this spreads people out and gives each a seat.
  for place, rider in riders key place {
    <Face seat={place * 7 % capacity} mood={mood_after(rider.seconds_held)}/>
  }
  <rect x="342" y="122" width="8" height="10" rx="3" fill="#fff4dc"/>
  for x in [66, 240] {
    <circle cx={x} cy="143" r="14" fill="#c9ced3" stroke="#26303a" stroke-width="12"/>
  }
}

fn window_corner(seat: Int) -> (Int, Int) {
  (12 + seat % upstairs_seats / 2 * window_pitch, if seat < upstairs_seats { 12 } else { 75 })
}

view Face(seat: Int, mood: Mood) {
  (x, y) = window_corner(seat)

  <g transform="translate({x + 9 + seat % 2 * 17} {y + 17})">
    <path class="coat-{seat % 5}" d="M-8 15q0 -8 8 -8t8 8z"/>
    <g class="face {mood.name}">
      <circle class="skin-{seat * 3 % 7 % 4}" r="8"/>
      <path class="coat-{seat % 3 + 2}" d="M-8 -3a8 8 0 0 1 16 0q-8 -7 -16 0z"/>
      <path class="eyes" d="M-3 -1h0M3 -1h0"/>
      <path class="features" d={mood.features}/>
    </g>
  </g>
}

view Driver() {
  <path d="M320 108q0 -9 8 -9t9 12z" fill="#26303a"/>
  <circle class="skin-1" cx="329" cy="92" r="7"/>
  <path d="M321 89v-7h14v4l5 3z" fill="#26303a"/>
}
