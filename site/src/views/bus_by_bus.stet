// The table that sets the day's visits beside what Mabel would have done. A row shows one visit.
import extra/data_table
import ./livery { Livery }
import ./pointing
import ./tone { tone_of }
import ./try_again { TryAgainButton }
import ./words
import ../rules/review { Visit, costliest, left_out, minutes_that_matter, short_list }
import ../rules/shift { record_at }

// There are no `visits` until they've been worked out. `cursor` is the record that the replay is
// showing, and `on.pick` gets a row's second.
pub view BusByBus(visits: List<Visit>?, cursor: Int, on.pick: Size) {
  <section class="bus-by-bus">
    <h3>"Bus by bus"</h3>
    <p class="muted">
      "Each row has how long you held a bus, how long Mabel would have, and the minutes that your choice gained or lost against hers if she then ran the rest of the day. Pick a row to see that moment in the replay."
    </p>
    if visits is some(found) {
      <VisitTable visits={found} cursor={cursor} on.pick={on.pick(value)}/>
    } else {
      <p class="muted">"Mabel is going over your day…"</p>
    }
  </section>
}

view VisitTable(visits: List<Visit>, cursor: Int, on.pick: Size) {
  var shows_all = false
  live mattered = short_list(visits)
  live listed = if @shows_all { visits } else { @mattered }
  live others: List<Visit> = if @shows_all { [] } else { left_out(visits) }
  live worst = costliest(visits)
  live columns = [
    data_table.column("from", "Time", sortable: false),
    data_table.column("bus", "Bus", sortable: false),
    data_table.column("seconds_held", "Your seconds", sortable: false, numeric: true),
    data_table.column("mabel_seconds", "Mabel’s seconds", sortable: false, numeric: true),
    data_table.column(
      "minutes_against_mabel",
      "Minutes against Mabel",
      sortable: false,
      numeric: true,
    ),
    data_table.Column { ..data_table.actions_column("Try again"), width: none },
  ]

  // All the rows go on one page.
  live query = data_table.Query { page_size: visits.size }
  live table = data_table.table(@listed, visit => "{visit.from}", @columns, @query)

  // The button is above the rows, so that it stays on the screen as they come and go.
  if @mattered.size < visits.size {
    <div class="length">
      <p class="muted" role="status">{why_left_out(@others.size)}</p>
      <button on.click={@shows_all = not @shows_all}>
        if @shows_all { "Show fewer" } else { "Show all" }
      </button>
    </div>
  }
  <data_table.Table
    table={@table}
    label="Bus by bus"
    empty="No bus made much difference."
    cards={false}
    class="visits"
  >
    view body() {
      for index, row in @table.page key row.id {
        <data_table.TableRow
          table={@table}
          index={index}
          row={row}
          class="visit"
          class.costliest={row.record == @worst}
        >
          view cell(visit, field) {
            <Cell
              visit={visit}
              field={field}
              is_picked={record_at(visit.from) == cursor}
              on.pick={on.pick(visit.from)}
            />
          }
        </data_table.TableRow>
      }
      if not @others.is_empty() {
        <SumRow
          class="others"
          label={@others.size.with_noun("other bus", "other buses")}
          visits={@others}
        />
      }
      <SumRow class="sum" label="Total for all buses: your saving less Mabel’s" visits={visits}/>
    }
  </data_table.Table>
}

view SumRow(label: Str, visits: [Visit], ...tr) {
  <tr ...>
    <th scope="row" colspan="4">{label}</th>
    <td><Minutes count={visits.sum(visit => visit.minutes_against_mabel)}/></td>
    <td></td>
  </tr>
}

fn why_left_out(count: Int) -> Text {
  if count == 0 { return "Every bus is listed." }
  buses = count.with_noun("bus is", "buses are")
  "{buses} left out, for gaining or losing under {minutes_that_matter} minutes."
}

expect why_left_out(1) == "1 bus is left out, for gaining or losing under 50 minutes."

view Cell(visit: Visit, field: Text, is_picked: Bool, on.pick) {
  livery = Livery.all[visit.bus]

  match field {
    // A row-link takes a click from anywhere in its row.
    "from" => <pointing.RowButton
      class="link row-link"
      aria-label="Show {words.visit_name(visit)}"
      aria-current={is_picked}
      on.pick={on.pick()}
    >
      {words.clock(visit.from)}
    </pointing.RowButton>
    "bus" => <span><i class="swatch" style.background-color={livery.color}></i>{livery.label}</span>
    "seconds_held" => <span>{visit.seconds_held.with_commas()}</span>
    "mabel_seconds" => <span>{visit.mabel_seconds.with_commas()}</span>
    "minutes_against_mabel" => <Minutes count={visit.minutes_against_mabel}/>
    else => <TryAgainButton visit={visit}/>
  }
}

view Minutes(count: Int) {
  <span class={tone_of(count)}>{words.signed(count)}</span>
}
