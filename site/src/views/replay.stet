// The charts and table of a finished day, beside maps of both towns at whichever moment is picked.
import ./bus_by_bus { BusByBus }
import ./charts { PathChart, SavingsChart }
import ./playhead { Playhead }
import ./pointing
import ./scrolling
import ./scrubber { Scrubber }
import ./tone { tone_of }
import ./town_map { TownMap }
import ./words
import ../rules/review { Visit }
import ../rules/shift { Record, Shift, record_at }

pub view Replay(shift: Shift, visits: List<Visit>?) {
  var playhead = Playhead(shift.records.size)
  live record = shift.records[@playhead.position]
  live time = @record.inspected.time

  fn pick_row(second: Size) {
    @playhead.pick(record_at(second))
    scrolling.show_map()
  }

  <pointing.Watch class="replay">
    <p class="key muted">
      "Each line is a bus, climbing once round the loop. Lines that run together are a bunch. The bars along the bottom are your holds."
    </p>
    <Scrubber playhead={edit @playhead} time={@time} on.start={scrolling.show_map_and_scrubber()}/>
    <div class="charts">
      <Charts shift={shift}/>
      <pointing.ChartCursor time={@time} on.point={@playhead.point_at(value)}/>
    </div>
    <div class="towns">
      <figure id="inspected-map">
        <figcaption>"With you, at {words.clock(@time)}"</figcaption>
        <TownMap day={shift.day} moment={@record.inspected} has_inspector={true}/>
      </figure>
      <figure id="uninspected-map">
        <figcaption>"With no inspector, at {words.clock(@time)}"</figcaption>
        <TownMap day={shift.day} moment={@record.uninspected} has_inspector={false}/>
      </figure>
      <Readout record={@record}/>
    </div>
    <div class="rows">
      <BusByBus visits={visits} cursor={@playhead.position} on.pick={pick_row(value)}/>
    </div>
  </pointing.Watch>
}

view Charts(shift: Shift) {
  live inspected = shift.records.map(record => record.inspected)
  live uninspected = shift.records.map(record => record.uninspected)

  <div id="inspected">
    <PathChart title="With you" day={shift.day} history={@inspected} holds={shift.holds}/>
  </div>
  <div id="uninspected">
    <PathChart title="With no inspector" day={shift.day} history={@uninspected} holds={[]}/>
  </div>
  <SavingsChart records={shift.records}/>
}

view Readout(record: Record) {
  saved = record.minutes_saved()

  <p class="readout">
    <span>
      "By {words.clock(record.inspected.time)} you had {if saved < 0 { "lost" } else { "saved" }}"
    </span>
    <strong class={tone_of(saved)}>{words.minutes(saved.abs())}</strong>
  </p>
}
