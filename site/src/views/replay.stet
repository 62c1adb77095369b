// The charts of a finished day.
import ./charts { PathChart, SavingsChart }
import ../rules/shift { Shift }

pub view Replay(shift: Shift) {
  live inspected = shift.records.map(record => record.inspected)
  live uninspected = shift.records.map(record => record.uninspected)

  <section class="replay">
    <p class="key muted">
      "Each line is a bus, climbing once round the loop. Lines that run together are a bunch. The bars along the bottom are your holds."
    </p>
    <div class="charts">
      <div id="inspected">
        <PathChart title="With you" day={shift.day} history={@inspected} holds={shift.holds}/>
      </div>
      <div id="uninspected">
        <PathChart title="With no inspector" day={shift.day} history={@uninspected} holds={[]}/>
      </div>
      <SavingsChart records={shift.records}/>
    </div>
  </section>
}
