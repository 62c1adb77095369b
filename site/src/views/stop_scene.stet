// The inspector's own stop, seen from the pavement.
import ./double_decker { DoubleDecker }
import ./livery { Livery }
import ./road
import ../game
import ../rules/route { loop_length, post }

const pixels_per_step = 17
const most_people_drawn = 22

pub view StopScene() {
  live platform_size = game.current.inspected.queue_sizes[Int(post)]
  live boarded = game.shift.inspected.platforms[Int(post)].boarded
  live held_count = game.shift.inspected.held_count()

  <svg
    class="stop-scene"
    viewBox="0 0 560 290"
    role="img"
    aria-label="Your stop, with {@platform_size} waiting"
  >
    <HighStreet/>
    for index, livery in Livery.all key index { <PassingBus index={index} livery={livery}/> }
    for number in @boarded..@boarded + min(@platform_size, most_people_drawn) {
      <Queuer number={number} place={number - @boarded}/>
    }
    <Inspector is_signalling={game.is_signalling}/>
    if @held_count > 0 {
      <Grumble seconds={game.shift.seconds_into_hold()} people={@held_count}/>
    }
  </svg>
}

view HighStreet() {
  <rect width="560" height="290" fill="#d3e8ee"/>
  for i, top in [96, 66, 108, 80, 58, 100, 76] key i {
    <g class="shop shop-{i % 3}" transform="translate({i * 80} {top})">
      <path d="M0 160V0l40 -18l40 18v160z"/>
      <path d="M22 12v130M58 12v130" stroke="#fffaf0aa" stroke-width="16" stroke-dasharray="22 18"/>
    </g>
  }
  <rect y="212" width="560" height="40" fill="#59616b"/>
  <rect y="250" width="560" height="40" fill="#e6dbc0"/>
  <path d="M0 251h560" stroke="#c4b896" stroke-width="4"/>
}

view PassingBus(index: Int, livery: Livery) {
  // This is negative while the bus is on its way to the post.
  live steps_past = (
    road.drawn_position(game.current.inspected.buses, index) + loop_length / 2
  ).floor_mod(loop_length) - loop_length / 2

  if @steps_past.abs() < 80 {
    <g class="passing-bus" style.translate="{100 + @steps_past * pixels_per_step}px 78px">
      <DoubleDecker
        livery={livery}
        riders={game.shift.inspected.buses[index].riders}
        is_door_open={@steps_past == 0}
      />
    </g>
  }
}

// `number` says who this is among the day's passengers, so they keep their coat as they move up.
view Queuer(number: Int, place: Int) {
  <g
    class="queuer coat-{number % 5}"
    style.translate="{394 - place * 18}px {276 + number % 2 * 7}px"
  >
    <path d="M-3 0v-16M4 0v-16" stroke="#26303a" stroke-width="5"/>
    <path d="M-9 -13v-17a9 9 0 0 1 18 0v17z"/>
    <circle class="skin-{number % 4}" cy="-45" r="8"/>
    <path d="M-8 -42a8.5 8.5 0 0 1 15 -8q-10 0 -15 8z" fill="#4a382c"/>
  </g>
}

view Inspector(is_signalling: Bool) {
  <g transform="translate(516 282)">
    <g transform="translate(-8 -52)">
      <g class="arm" class.raised={is_signalling}>
        <path d="M0 0h-36" stroke="#7a5a3c" stroke-width="3"/>
        <path d="M0 0h-20" stroke="#1f5c50" stroke-width="8" stroke-linecap="round"/>
        <circle cx="-43" r="13"/>
      </g>
    </g>
    <path d="M-5 0v-22M6 0v-22" stroke="#26303a" stroke-width="8"/>
    <path d="M-15 -19l2 -30a13 12 0 0 1 26 0l2 30z" fill="#1f5c50"/>
    <path
      d="M-3 -49v25"
      stroke="#ffd873"
      stroke-width="3"
      stroke-dasharray="0 8"
      stroke-linecap="round"
    />
    <circle class="skin-2" cy="-69" r="11"/>
    <path d="M-19 -73l8 -4l-3 -10h28l-3 14zM-7 -70h3v3h-3z" fill="#26303a"/>
    <path d="M-11 -78h23" stroke="#ffd873" stroke-width="2"/>
  </g>
}

view Grumble(seconds: Int, people: Int) {
  <g class="grumble">
    <path d="M112 10h326a12 12 0 0 1 12 12v30a12 12 0 0 1 -12 12h-200l-18 20l2 -20h-110a12 12 0 0 1 -12 -12v-30a12 12 0 0 1 12 -12z"/>
    <text class="remark" x="275" y="34">"“…{seconds}… {remark(seconds)}”"</text>
    <text class="tally" x="275" y="54">
      "{people.with_noun("person is", "people are")} counting the seconds"
    </text>
  </g>
}

table remark(seconds: Int) -> Str {
  0..=44    => "Why have we stopped?"
  45..=89   => "I’ve a train to catch."
  90..=139  => "I could have walked."
  140..=199 => "My ice cream’s melted."
  200..=299 => "I want your number!"
  else      => "We live here now."
}
