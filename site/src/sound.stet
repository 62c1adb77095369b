// The game's few sounds, and the button that silences them.
import browser
import icons { Icon }
import storage
import ./game
import ./rules/day { Cause }

const held_seconds_per_tick = 10

table Sound  | pitch: F64 | strikes: Int | ring_seconds: F64 {
  tick       | 620.0      | 1            | 0.05
  bus_bell   | 1320.0     | 2            | 0.6
  hand_bell  | 990.0      | 5            | 0.4
  train_horn | 220.0      | 2            | 1.2
}

live is_on = storage.slot("sound", true)

// A browser allows sound only after a click or a key press, so this is made for the first note.
var audio: AudioContext? = none

live ticks = game.shift.seconds_into_hold() / held_seconds_per_tick
live finished_holds = game.shift.holds.count(hold => game.joined_at < hold.until < game.shift.now())

live current_cause =
  game.shift.day.upsets().first_where(upset => upset.covers(game.shift.now()))?.cause

task count_aloud {
  restart on @ticks

  // A best day that's opened may have ended in the middle of a hold.
  if @ticks > 0 and game.shift.now() > game.joined_at { play(:tick) }
}

task ring_bus_away {
  restart on @finished_holds

  if @finished_holds > 0 { play(:bus_bell) }
}

task announce_upset {
  restart on @current_cause

  if @current_cause is some(cause) {
    play(if cause == Cause.train { :train_horn } else { :hand_bell })
  }
}

fn play(sound: Sound) {
  if not @is_on.value { return }
  if @audio is none and window.supports("AudioContext") { @audio = AudioContext() }
  context = @audio else return
  for strike in 0..sound.strikes {
    start = context.current_time + 0.15 * F64(strike)
    tone = OscillatorNode(context, frequency: sound.pitch, type: :triangle)
    volume = GainNode(context)
    volume.gain.set_value_at_time(0.08, start)
    volume.gain.exponential_ramp_to_value_at_time(0.001, start + sound.ring_seconds)
    tone.connect(volume)
    volume.connect(context.destination)
    tone.start(start)
    tone.stop(start + sound.ring_seconds)
  }
}

pub view SoundButton() {
  <button
    class="icon ghost"
    aria-label={if @is_on.value { "Mute" } else { "Unmute" }}
    on.click={@is_on.set(not @is_on.value)}
  >
    if @is_on.value { <Icon name={icons.volume_2}/> } else { <Icon name={icons.volume_x}/> }
  </button>
}
