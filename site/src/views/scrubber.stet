// The row that plays the day back, with its button, its slider and the time.
import icons { Icon }
import ./playhead { Playhead }
import ./pointing
import ./words

pub view Scrubber(edit playhead: Playhead, time: Int, on.start) {
  task play {
    run while @playhead.is_playing

    while @playhead.is_playing {
      await sleep(30ms)
      @playhead.advance()
    }
  }

  fn start_or_stop() {
    if @playhead.is_playing { return @playhead.stop() }
    @playhead.start()
    on.start()
  }

  <div id="scrubber" class="scrubber">
    <button on.click={start_or_stop()}>
      if @playhead.is_playing {
        <Icon name={icons.pause}/>"Stop"
      } else {
        <Icon name={icons.play}/>"Replay"
      }
    </button>
    <pointing.Slider
      position={@playhead.position}
      last={@playhead.last}
      time={time}
      on.pick={@playhead.pick(value)}
    />
    <strong>{words.clock(time)}</strong>
  </div>
}
