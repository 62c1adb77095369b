// The charts and table of a finished day, beside maps of both towns at whichever moment is picked.
import icons { Icon }
import page
import ./bus_by_bus { BusByBus }
import ./charts { PathChart, SavingsChart }
import ./pointing
import ./town_map { TownMap }
import ./words
import ../rules/review { Visit }
import ../rules/shift { Record, Shift, record_at }

pub view Replay(shift: Shift, visits: List<Visit>?) {
  live last = Int(shift.records.size) - 1

  // This is a position among the day's records.
  var cursor = Int(shift.records.size) - 1
  var is_playing = false
  live record = shift.records[@cursor]
  live time = @record.inspected.time

  task play {
    run while @is_playing

    if @cursor == @last { @cursor = 0 }
    while @cursor < @last {
      await sleep(30ms)
      @cursor += 1
    }

    @is_playing = false
  }

  fn start_or_stop() {
    @is_playing = not @is_playing
    if @is_playing and not is_map_in_view() {
      Window.scroll_into_view("inspected-map")

      // Only a phone keeps the slider's row on the screen by itself.
      Window.scroll_into_view("scrubber")
    }
  }

  fn pick(position: Int) {
    @is_playing = false
    @cursor = position
  }

  fn pick_row(second: Size) {
    pick(record_at(second))
    if not is_map_in_view() { Window.scroll_into_view("inspected-map") }
  }

  fn follow_pointer(share: F64) {
    if not @is_playing {
      @cursor = (share * F64(@last)).round().to_int_clamped(0, @last)
    }
  }

  <pointing.Watch class="replay">
    <p class="key muted">
      "Each line is a bus, climbing once round the loop. Lines that run together are a bunch. The bars along the bottom are your holds."
    </p>
    <div id="scrubber" class="scrubber">
      <button on.click={start_or_stop()}>
        if @is_playing {
          <Icon name={icons.pause}/>"Stop"
        } else {
          <Icon name={icons.play}/>"Replay"
        }
      </button>
      <pointing.Slider position={@cursor} last={@last} time={@time} on.pick={pick(value)}/>
      <strong>{words.clock(@time)}</strong>
    </div>
    <div class="charts">
      <Charts shift={shift}/>
      <pointing.ChartCursor time={@time} on.point={follow_pointer(value)}/>
    </div>
    <div class="towns">
      <figure id="inspected-map">
        <figcaption>"With you, at {words.clock(@time)}"</figcaption>
        <TownMap day={shift.day} moment={@record.inspected} has_inspector={true}/>
      </figure>
      <figure id="uninspected-map">
        <figcaption>"With no inspector, at {words.clock(@time)}"</figcaption>
        <TownMap day={shift.day} moment={@record.uninspected} has_inspector={false}/>
      </figure>
      <Readout record={@record}/>
    </div>
    <div class="rows">
      <BusByBus visits={visits} cursor={@cursor} on.pick={pick_row(value)}/>
    </div>
  </pointing.Watch>
}

// Scrolling leaves a margin round the map, and so would nudge one that's only just in view.
fn is_map_in_view() -> Bool {
  map = page.rect("#inspected-map") else panic("the replay has no map")
  slider = page.rect(".scrubber") else panic("the replay has no slider")
  map.y >= 0.0 and map.y + map.height <= F64(Window.size().1) and not map.overlaps(slider)
}

view Charts(shift: Shift) {
  live inspected = shift.records.map(record => record.inspected)
  live uninspected = shift.records.map(record => record.uninspected)

  <div id="inspected">
    <PathChart title="With you" day={shift.day} history={@inspected} holds={shift.holds}/>
  </div>
  <div id="uninspected">
    <PathChart title="With no inspector" day={shift.day} history={@uninspected} holds={[]}/>
  </div>
  <SavingsChart records={shift.records}/>
}

view Readout(record: Record) {
  saved = record.minutes_saved()

  <p class="readout">
    <span>
      "By {words.clock(record.inspected.time)} you had {if saved < 0 { "lost" } else { "saved" }}"
    </span>
    <strong class.gain={saved > 0} class.loss={saved < 0}>{words.minutes(saved.abs())}</strong>
  </p>
}
