// The parts of the map that never move.
import ./road

const trees = [
  (28, 34), (54, 22), (22, 66), (716, 30), (738, 62), (26, 440), (52, 466), (730, 440), (704, 466),
  (352, 136), (462, 134), (476, 166), (472, 356), (294, 358), (724, 150), (30, 330), (450, 214),
]

const houses = [(300, 282), (334, 262), (428, 266), (462, 284), (496, 258)]

pub view Scenery() {
  <rect width="760" height="490" fill="#cfe0b0"/>
  <RoadStripe stroke="#efe6cf" stroke-width="52" fill="#dbe8bf"/>
  <RoadStripe stroke="#59616b" stroke-width="30" fill="none"/>
  <RoadStripe stroke="#ffffff55" stroke-width="1.5" stroke-dasharray="9 12" fill="none"/>
  for i, (x, y) in trees key i { <g transform="translate({x} {y})"><Tree/></g> }
  for i, (x, y) in houses key i { <g transform="translate({x} {y})"><House/></g> }
  <Landmark x={380} y={358} name="Clock Tower"><ClockTower/></Landmark>
  <Landmark x={562} y={356} name="Library"><Library/></Landmark>
  <Landmark x={592} y={262} name="Market"><Market/></Landmark>
  <Landmark x={562} y={170} name="School"><School/></Landmark>
  <Landmark x={406} y={170} name="Park"><Pond/></Landmark>
  <Landmark x={190} y={166} name="Hospital"><Hospital/></Landmark>
  <Landmark x={158} y={272} name="Mill"><Mill/></Landmark>
  <Landmark x={212} y={356} name="Chapel"><Chapel/></Landmark>
}

view RoadStripe(...rect) {
  <rect
    x={road.middle_x - road.width / 2.0}
    y={road.middle_y - road.height / 2.0}
    width={road.width}
    height={road.height}
    rx={road.radius}
    ...
  />
}

// Each landmark is drawn standing on its origin.
view Landmark(x: Int, y: Int, name: Str, children: view()) {
  <g transform="translate({x} {y})">
    children()
    <text class="place-name" y="18">{name}</text>
  </g>
}

view Tree() {
  <path d="M0 0v12" stroke="#7a5a3c" stroke-width="3"/>
  <circle cy="-4" r="12" fill="#6f9e5c"/>
  <circle cx="-3" cy="-7" r="7" fill="#86b36d"/>
}

view House() {
  <path d="M-12 0v-16h24v16z" fill="#fbf3df"/>
  <path d="M-15 -15l15 -13l15 13z" fill="#c98a6b"/>
  <path d="M-7 0v-9h5v9zM2 -5v-5h6v5z" fill="#8aa0ad"/>
}

view ClockTower() {
  <path d="M-15 0v-7h4v-47h22v47h4v7z" fill="#d9b583"/>
  <path d="M-15 -53l15 -20l15 20zM-4 0v-12a4 4 0 0 1 8 0v12z" fill="#2f5d55"/>
  <circle cy="-41" r="8" fill="#fffaf0"/>
  <path d="M0 -47v6l4 2" stroke="#26303a" stroke-width="1.5" fill="none"/>
}

view Library() {
  <path d="M-28 0v-28h56v28z" fill="#b9ab8e"/>
  <path d="M-22 -4v-24m15 0v24m14 0v-24m15 0v24" stroke="#fbf3df" stroke-width="6"/>
  <path d="M-34 -27l34 -17l34 17zM-33 0v-5h66v5z" fill="#f1e5c8" stroke="#b9ab8e"/>
}

view Market() {
  for x in [-38, 2] {
    <g transform="translate({x} 0)">
      <path d="M2 0v-24h2v14h27v-14h2v24z" fill="#9b7248"/>
      <path
        d="M9 -13h20"
        stroke="#e9862e"
        stroke-width="6"
        stroke-dasharray="0 6"
        stroke-linecap="round"
      />
      <path d="M0 -29h35" stroke="#fffaf0" stroke-width="12"/>
      <path d="M0 -29h35" stroke="#3d8a72" stroke-width="12" stroke-dasharray="5"/>
    </g>
  }
}

view School() {
  <path d="M-38 0v-27h29v-18h18v18h29v27z" fill="#c4694b"/>
  <path d="M-42 -26l7 -10h26v10zM42 -26l-7 -10h-26v10zM-13 -44l13 -13l13 13z" fill="#4d5966"/>
  <path d="M-32 -14h20m24 0h20" stroke="#fff4dc" stroke-width="11" stroke-dasharray="8 4"/>
  <path d="M-5 0v-16h10v16zM-5 -31q1 -10 5 -10t5 10z" fill="#ffd873"/>
}

view Pond() {
  <path d="M-42 -22c0 -24 34 -28 50 -22s36 6 34 24s-30 20 -46 18s-38 -2 -38 -20z" fill="#9ccbdc"/>
  <path d="M-14 -24h12v-6a3 3 0 0 1 6 0l4 1l-4 2q2 10 -8 10t-10 -7z" fill="#fffaf0"/>
}

view Hospital() {
  <path d="M-34 0v-28h18v-16h32v16h18v28z" fill="#fdfbf4"/>
  <path d="M0 -39v16m-8 -8h16" stroke="#3d8a72" stroke-width="5"/>
  <path d="M-28 -13h56" stroke="#9ccbdc" stroke-width="9" stroke-dasharray="8 4"/>
}

view Mill() {
  <path d="M-15 0l6 -42q9 -12 18 0l6 42z" fill="#a98562"/>
  <g transform="translate(0 -40)">
    <path
      class="sails"
      d="M-6 -27h12l-12 54h12zM-27 -6v12l54 -12v12z"
      fill="#fffaf0"
      stroke="#7a5a3c"
    />
  </g>
}

view Chapel() {
  <path d="M-26 0v-34h16v14h36v20z" fill="#efe6d4"/>
  <path d="M-28 -33l10 -24l10 24zM-10 -19v-12h32l7 12z" fill="#6d7786"/>
  <path
    d="M-18 -4v-8m18 4v-4m9 4v-4m9 4v-4"
    stroke="#6d7786"
    stroke-width="5"
    stroke-linecap="round"
  />
}
